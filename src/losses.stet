// Finds what contracts or grants have lost between two versions of the files. Positions in a tree
// differ from one version to the next, so tunes, places and industries are matched by name.
import unicode
import ./period { Period }
import ./register { Grant }
import ./terms { Catalog, Terms }
import ./tree { Node, Tree }

// `words` follow the id and the client, as in "loses Paris".
pub data Loss { id: Text, client: Text, words: Text }

// Two versions of the catalog. For each earlier tune and place, it has the family and the place
// that go by that name now.
pub type Comparison { before: Catalog, now: Catalog, families: List<Node?>, places: List<Node?> }

pub fn Comparison.new(before: Catalog, now: Catalog) -> Comparison {
  Comparison {
    before,
    now,
    families: List.filled_by(before.tunes.size(), tune => {
      namesake(before.tunes, tune, now.tunes).map(found => now.tunes.root(found))
    }),
    places: List.filled_by(before.regions.size(), place => {
      namesake(before.regions, place, now.regions)
    }),
  }
}

fn namesake(before: Tree, node: Node, now: Tree) -> Node? { now.find(before.name(node)) }

// The rows that share an id count together, so splitting or joining them loses nothing.
pub fn Comparison.losses(self, promised: [Grant], held: [Grant]) -> List<Loss> {
  held_by_id = held.group_by(grant => unicode.name_key(grant.id))
  var losses = Set<Loss>()
  for key, earlier in promised.group_by(grant => unicode.name_key(grant.id)) {
    rows = held_by_id.get(key).map(grants => grants.map(grant => grant.terms)) else []
    for grant in earlier {
      for words in @lost_by(grant.terms, rows, has_other_rows: earlier.size > 1) {
        losses.add(Loss { id: grant.id, client: grant.terms.client.name, words })
      }
    }
  }

  losses.keys()
}

// Says what a row had that none of its licence's rows has now.
fn Comparison.lost_by(self, was: Terms, rows: [Terms], has_other_rows: Bool) -> List<Text> {
  first = rows.first() else return ["is gone"]

  // Another client or industry may only be a rename, so it mustn't hide what else was lost.
  var lost = List<Text>()
  var kept = rows.filter(row => row.client.key == was.client.key)
  if kept.is_empty() {
    lost.push("is now for another client, {first.client.name}")
    kept = rows
  }

  industry = namesake(@before.industries, was.industry, @now.industries)
  if kept.any(row => row.industry == industry) {
    kept.retain(row => row.industry == industry)
  } else {
    other = @now.industries.name(kept[0].industry)
    lost.push("is now for {other}, and not for {@before.industries.name(was.industry)}")
  }

  which_row = if has_other_rows { ", from its row for {@row_name(was)}" } else { "" }
  lost + @describe(was, @gaps(was, kept)).map(words => "loses {words}{which_row}")
}

// Why some of a row's tunes are no longer covered in one of its places.
type Lack = tunes | place | days(lost: List<Period>, no_longer_sole: List<Period>)

// `family` is where those tunes are now, and is none if they aren't listed.
data Gap { family: Node?, place: Node, lack: Lack }

fn Comparison.gaps(self, was: Terms, rows: [Terms]) -> List<Gap> {
  places = @places_of(was)
  Set.of(@tunes_of(was).map(tune => @families[tune])).keys().flat_map(family => {
    in_family = rows.filter(row => @now.tunes.root(row.tune) == family)
    places.filter_map(place => @lack(was, in_family, place)
      .map(lack => Gap { family, place, lack }))
  })
}

fn Comparison.tunes_of(self, was: Terms) -> List<Node> {
  original = @before.tunes.root(was.tune)
  @before.tunes.nodes_where(tune => @before.tunes.root(tune) == original)
}

fn Comparison.places_of(self, was: Terms) -> List<Node> {
  @before.regions.nodes_where(place => was.regions.any(top => @before.regions.includes(top, place)))
}

fn Comparison.lack(self, was: Terms, rows: [Terms], place: Node) -> Lack? {
  if rows.is_empty() { return :tunes }
  covered = rows.filter_map(row => if @reaches(row, place) { row.days } else { none })
  if covered.is_empty() { return :place }

  lost = was.days.without(covered)
  sole =
    rows.filter_map(row => if row.is_exclusive and @reaches(row, place) { row.days } else { none })
  no_longer_sole = if was.is_exclusive { was.days.without(sole + lost) } else { List<Period>() }
  if lost.is_empty() and no_longer_sole.is_empty() { none } else { :days(lost, no_longer_sole) }
}

// Whether a row of the files as they are now covers this earlier place.
fn Comparison.reaches(self, row: Terms, place: Node) -> Bool {
  @places[place] is some(found) and row.regions.any(top => @now.regions.includes(top, found))
}

// Tunes and places are only named beside the days if the loss isn't of all of them.
fn Comparison.describe(self, was: Terms, gaps: [Gap]) -> List<Text> {
  var lost = List<Text>()
  for (family, lack), group in gaps.group_by(gap => (gap.family, gap.lack)) {
    tunes = @tunes_of(was).filter(tune => @families[tune] == family)
    tune_names = tunes.map(tune => @before.tunes.name(tune)).join("; ")
    place_names = @before.region_names(group.map(gap => gap.place))
    of_tunes = if tunes.size < @tunes_of(was).size { " for {tune_names}" } else { "" }
    in_places = if group.size < @places_of(was).size { " in {place_names}" } else { "" }
    match lack {
      :tunes => lost.push(tune_names)
      :place => lost.push(place_names + of_tunes)
      :days(days, no_longer_sole) => {
        if not days.is_empty() { lost.push("{day_names(days)}{in_places}{of_tunes}") }
        if not no_longer_sole.is_empty() {
          when = if no_longer_sole == [was.days] { "" } else { " of {day_names(no_longer_sole)}" }
          lost.push("sole use{when}{in_places}{of_tunes}")
        }
      }
    }
  }

  lost
}

fn day_names(runs: [Period]) -> Text {
  runs.map(run => "{period.day_text(run.first)} to {period.day_text(run.last)}").join("; ")
}

fn Comparison.row_name(self, was: Terms) -> Text {
  tune = @before.tunes.name(was.tune)
  industry = @before.industries.name(was.industry)
  "{tune}, {industry}, {@before.region_names(was.regions)}, {was.days.describe()}"
}
