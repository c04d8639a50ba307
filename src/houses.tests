// Houses whose files are edited at random, and a plain model of what each licence covers.
import io
import ./fixtures { Deal, Difference, Region, Tune, breaks_a_promise, terms_header }
import ./period { day_text }

// There are so few ids that a contract often has several rows.
pub type ContractId = c1 | c2 | c3

pub type Edit =
  | move_tune(Tune, Tune?)
  | move_region(Region, Region?)
  | rename_tune(Tune)
  | rename_region(Region)
  | add_row(ContractId, Deal)
  | delete_row(u8)
  | change_row(u8, Difference, Deal)
  | split_row(u8)
  | reverse_rows
  | change_case

pub type Edits = List<Edit> where it.size <= 3
pub type Moves = List<(Region, Region?)> where 1 <= it.size <= 3
pub type Rows = List<(ContractId, Deal)> where it.size <= 5

data Entry { name: Text, parent: Size? }

// The request R1 is for `asked`, and R2 is for an industry that nobody else is in.
pub type House {
  tunes: List<Entry>,
  regions: List<Entry>,
  rows: List<(ContractId, Deal)>,
  asked: Deal,
  is_upper_case: Bool = false,
}

// Leaves out each row that clashes with the request or with an earlier row.
pub fn House.new(rows: Rows, asked: Deal) -> House {
  var house = House {
    tunes: Tune.all.map(tune => Entry { name: tune.name, parent: tune.parent }),
    regions: Region.all.map(region => Entry { name: region.name, parent: region.parent }),
    rows: [],
    asked,
  }

  for (id, deal) in rows {
    others = house.rows.map(row => row.1) + [asked]
    if not others.any(other => breaks_a_promise(deal.terms(), other.terms())) {
      house.rows.push((id, deal))
    }
  }

  house
}

pub fn House.apply(edit self, change: Edit) {
  match change {
    :move_tune(tune, parent) => move(edit @tunes, Int(tune), parent.map(above => Int(above)))
    :move_region(place, parent) => move(edit @regions, Int(place), parent.map(above => Int(above)))
    :rename_tune(tune) => @tunes[Int(tune)].name += " two"
    :rename_region(place) => @regions[Int(place)].name += " two"
    :add_row(id, deal) => @rows.push((id, deal))
    :delete_row(choice) => if @row_at(choice) is some(at) { _ = @rows.remove(at) }
    :change_row(choice, difference, other) => if @row_at(choice) is some(at) {
      @rows[at].1 = @rows[at].1.changed(difference, other)
    }
    :split_row(choice) => if @row_at(choice) is some(at) {
      (id, deal) = copy @rows[at]
      (first, last) = (min(deal.days.0, deal.days.1), max(deal.days.0, deal.days.1))
      @rows[at].1.days = (first, first)
      @rows.push((id, Deal { ..deal, days: (min(first + 1, last), last) }))
    }
    :reverse_rows => @rows.reverse()
    :change_case => @is_upper_case = not @is_upper_case
  }
}

fn House.row_at(self, choice: u8) -> Size? {
  if @rows.is_empty() { none } else { Int(choice) % @rows.size }
}

// A move that would make a loop isn't made.
fn move(edit entries: List<Entry>, at: Size, parent: Size?) {
  if parent is some(above) and lineage(entries, above).has(at) { return }
  entries[at].parent = parent
}

// Returns the entry, its parent and so on, up to the root.
fn lineage(entries: [Entry], at: Size) -> List<Size> {
  var found: List<Size> = [at]
  while entries[found[found.size - 1]].parent is some(above) { found.push(above) }
  found
}

// Writes the manager's five files in the folder "house".
pub fn House.write(self) {
  rows = @rows.map(((id, deal)) => @line(id.name, deal, deal.industry.name))
  requests = @line("R1", @asked, @asked.industry.name) + @line("R2", Deal {}, "toys")
  for (name, text) in [
    ("tunes", "tune,derived_from\n" + lines_of(@tunes)),
    ("regions", "region,inside\n" + lines_of(@regions)),
    ("industries", copy "industry\nbanking\ncars\ntoys"),
    ("contracts", terms_header + rows.join("")),
    ("requests", terms_header + requests),
  ] {
    io.save("house/{name}.csv", if @is_upper_case { text.upper_ascii() } else { text })
  }
}

fn lines_of(entries: [Entry]) -> Text {
  entries.map(entry => "{entry.name},{entry.parent.map(at => entries[at].name) else ""}").join("\n")
}

fn House.line(self, id: Str, deal: Deal, industry: Str) -> Text {
  var regions = copy @regions[Int(deal.region)].name
  if deal.exception() is some(place) { regions += " (except {@regions[Int(place)].name})" }
  if deal.also is some(other) { regions += "; {@regions[Int(other)].name}" }
  days = "{day_text(deal.terms().days.first)},{day_text(deal.terms().days.last)}"
  sole = if deal.is_exclusive { "yes" } else { "no" }
  "{id},{deal.buyer.name},{@tunes[Int(deal.tune)].name},{industry},{regions},{days},{sole}\n"
}

fn House.covers(self, deal: Deal, place: Size) -> Bool {
  around = lineage(@regions, place)
  is_excepted = deal.exception() is some(exception) and around.has(Int(exception))
  around.has(Int(deal.region)) and not is_excepted
    or deal.also is some(other) and around.has(Int(other))
}

// A grant has the fewest names as the regions first stood, so it loses a region that's moved even
// if its request named that one too.
fn granted(asked: Deal) -> Deal {
  also = asked.also else return asked
  if also.includes(asked.region) {
    return Deal { ..asked, region: also, less: none, also: none }
  }

  if asked.exception() is some(exception) {
    if also.includes(exception) { return Deal { ..asked, less: none, also: none } }
    if exception.includes(also) { return asked }
  }

  if asked.region.includes(also) { Deal { ..asked, also: none } } else { asked }
}

fn House.family_of(self, deal: Deal) -> List<Text> {
  original = lineage(@tunes, Int(deal.tune)).last()
  Tune.all
    .filter(tune => lineage(@tunes, Int(tune)).last() == original)
    .map(tune => copy @tunes[Int(tune)].name)
}

pub fn House.granted_family(self) -> List<Text> { @family_of(@asked) }

// Lists each use that a licence allows, and lists it again if it's for sole use. R1 has been
// granted. Each of `places` is a name, and the listed region whose rights it has.
fn House.rights(self, places: [(Text, Size)]) -> Set<(Text, Text)> {
  var rights = Set<(Text, Text)>()
  for (id, deal) in @rows.map(((id, deal)) => (id.name, deal)) + [("r1", granted(@asked))] {
    days = deal.terms().days
    for tune in @family_of(deal) {
      for (name, place) in places {
        if not @covers(deal, place) { continue }
        for day in days.first..=days.last {
          use = "{deal.buyer},{deal.industry},{tune},{name},{day}"
          rights.add((id, use))
          if deal.is_exclusive { rights.add((id, "sole {use}")) }
        }
      }
    }
  }

  rights
}

// Returns the ids, in lower case, of the licences that had a right in `before` that they lack here.
pub fn House.shrunk_since(self, before: House) -> Set<Text> {
  // A place with a new name was an unlisted part of the nearest region that has kept its own.
  var earlier_places = before.places()
  for (name, place) in @places() {
    around =
      lineage(@regions, place).first_where(at => @regions[at].name == before.regions[at].name)
    if around is some(region) { earlier_places.push((name, region)) }
  }

  Set.of(before.rights(earlier_places).difference(@rights(@places())).map(right => right.0))
}

fn House.places(self) -> List<(Text, Size)> {
  List.filled_by(@regions.size, at => (@regions[at].name, at))
}
