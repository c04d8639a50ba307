import sim
import system { FakeLog }
import tasks
import ./areas
import ./decisions { decide, first_grant, grant, request_on }
import ./desk { Decision }
import ./disk { file, file_has, make_synth_an_original, replace_in, replace_in_all, summary_of }
import ./fixtures {
  Deal, Difference, Region, Tune, decided_today, places_and_days, register_of, terms_header,
}
import ./houses { Edit, Edits, House, Rows }
import ./region_cells
import ./sample { sample_disk, sample_file }

with Fs, Disk, FileInfo, FileControl = sample_disk()

pub fn books_on_disk() -> Books { read_books("house") }

// Whether the files show a mistake by themselves, such as an overlap, or a summary that names a
// region which isn't listed.
pub fn has_mistakes() -> Bool {
  desk = read_books("house").to_desk() catch _ { return true }
  not lost_grants("house", desk).is_empty()
}

type Moves = List<(Region, Region?)> where 1 <= it.size <= 3

test "wherever regions are moved, a decision leaves another's row as it was" (
  asked: Deal,
  moves: Moves,
  is_granted: Bool,
) {
  run_as_written()
  original = House([], asked)
  original.write()
  first = load("house")
  decided = if is_granted { grant(first, "R1") } else { decide(first, "R1", :held) }

  row = copy io.read_text("house/register.csv").lines()[1]

  var house = copy original
  for (place, parent) in moves { house.apply(:move_region(place, parent)) }
  house.write()
  if has_mistakes() { return }
  _ = accept("house", load("house"))
  seen = load("house")
  _ = decide(seen, "R2", :held)

  expect io.read_text("house/register.csv").lines()[1] == row

  original.write()
  expect request_on(read_books("house").to_desk(), "R1") == request_on(decided.desk, "R1")
}

test "regions that were typed by hand stay as typed, until their own request is decided again" {
  run_as_written()
  _ = decide(grant(load("house"), "R-101"), "R-103", :held)
  granted = "spain;Europe ( EXCEPT Germany;France; Paris)"
  asked = "Ohio; north america"
  typed = io.read_text("house/register.csv")
    .replace("Europe (except France; Germany)", granted)
    .replace("North America", asked)
  io.save("house/register.csv", typed)
  replace_in("requests.csv", "R-", each("R-", "r-"))

  var seen = decide(load("house"), "R-106", :held)
  seen = decide(seen, "R-106", :declined)
  expect file_has("register.csv", `"` + granted + `"`)
    and file_has("register.csv", `"` + asked + `"`)

  _ = decide(seen, "R-103", each(Decision.held, :declined))
  expect file_has("register.csv", granted) and not file_has("register.csv", asked)
  expect file_has("register.csv", "North America")
}

fn House.move_regions(edit self, moves: Moves) {
  for (place, parent) in moves { @apply(:move_region(place, parent)) }
  @write()
}

// Returns the desk without the register, unless an exception is no longer inside its region.
pub fn undecided_desk() -> Desk? {
  Books { ..read_books("house"), register: none }.to_desk() catch _ { return none }
}

test "wherever regions are moved, before and after it, a decision on an untouched request stands" (
  asked: Deal,
  also: Region,
  moves: (Moves, Moves, Moves),
) {
  run_as_written()
  var house = House([], Deal { ..asked, also })
  house.move_regions(moves.0)
  first = undecided_desk() else return
  whole = request_on(first, "R1").asked
  decision = each(Decision.held, :declined, :granted(whole))
  _ = decide(load("house"), "R1", decision)
  letter = file("offers/R1.txt")

  // The second time, she moves the very region that the request may not have needed to name.
  for later in [moves.1, moves.2.map(((_, parent)) => (also, parent))] {
    house.move_regions(later)
    now = undecided_desk() else continue
    atlas = now.register.catalog.regions
    if decision is :granted(_) {
      // A move can take a place that the request excepts into the grant, which the rules forbid.
      given = region_cells.parse(atlas, first.register.catalog.region_names(whole.regions))
      if not areas.includes(atlas, request_on(now, "R1").asked.regions, given) {
        expect asked.exception() is not none and load("house") fails Problems { .. }
        continue
      }
    }

    _ = accept("house", load("house"))
    _ = decide(load("house"), "R2", :held)
    request = request_on(load("house").desk, "R1")
    expect request.granted() is not none or request.ruling == decided_today(decision)
    expect (request.granted() is not none) == (decision is :granted(_))
    expect file("offers/R1.txt") == letter
  }
}

test "a request can be decided, whatever is typed around its region's name" {
  run_as_written()
  name = each("7x", "007", "=x", "'x", "-x")
  marks = ["", "'", " ", "\n", "\u{a0}", "Ohio;"]
  cell = each(marks) + each(marks) + name + each("", "\r\n", "\u{a0}")
  io.append_lines("house/regions.csv", "{name},World\n")
  replace_in("requests.csv", "Canada", "\"{cell}\"")
  _ = undecided_desk() else return
  _ = grant(load("house"), "R-102")
  expect request_on(load("house").desk, "R-102").status() == "granted"
}

test "after any edit that leaves the manager's own files right, a hold stands or is waiting again" (
  asked: Deal,
  edits: Edits,
  renames_industry: Bool,
) {
  run_as_written()
  var house = House([], asked)
  house.write()
  row = io.read_text("house/requests.csv").lines()[1].lower_ascii()
  decision = each(Decision.held, :declined)
  _ = decide(load("house"), "R1", decision)
  letter = file("offers/R1.txt")

  for change in edits { house.apply(change) }
  house.write()
  if renames_industry {
    replace_in_all(["industries.csv", "contracts.csv", "requests.csv"], "cars", "autos")
  }

  _ = undecided_desk() else return
  is_untouched = io.read_text("house/requests.csv").lines()[1].lower_ascii() == row

  // The second time, a save has dropped the row if it no longer stands.
  for _ in 0..2 {
    _ = accept("house", load("house"))
    seen = load("house")
    expect request_on(seen.desk, "R1").ruling
      == if is_untouched { decided_today(decision) } else { none }
    expect io.list_names("house/offers").has("R1.txt") == is_untouched
    if is_untouched { expect file("offers/R1.txt") == letter }
    _ = decide(seen, "R2", :held)
  }
}

test "a grant is never dropped for a name that's corrected, and the load says which one it is" (
  asked: Deal,
  is_withdrawn: Bool,
) {
  run_as_written()
  House([], asked).write()
  _ = grant(load("house"), "R1")

  // With these gone, only the register knows of the grant.
  io.remove("house/accepted.json")
  io.remove("house/offers/R1.txt")
  name = each(asked.tune.name, asked.industry.name, asked.region.name)
  replace_in_all(["tunes.csv", "regions.csv", "industries.csv", "requests.csv"], name, "{name} two")
  if is_withdrawn { replace_in("requests.csv", "R1,", "R3,") }
  _ = load("house") catch problems {
    expect problems.lines.size == 1
      and problems.lines[0].contains("{name} isn't listed. R1 is granted")
    return
  }

  expect false
}
