import sim
import system { FakeLog }
import tasks
import ./areas
import ./decisions { decide, first_grant, grant, request_on }
import ./desk { Decision }
import ./disk { file, file_has, make_synth_an_original, replace_in, replace_in_all, summary_of }
import ./fixtures {
  Deal, Difference, Region, Tune, decided_today, places_and_days, register_of, terms_header,
}
import ./houses { Edit, Edits, House, Rows }
import ./period { Period }
import ./region_cells
import ./sample { sample_disk, sample_file }
import ./typing { Notes, Wrapping }

with Fs, Disk, FileInfo, FileControl = sample_disk()

test "a register that has lost a grant is refused, until its summary is removed" {
  run_as_written()
  _ = grant(load("house"), "R-102")
  io.copy_file("house/offers/R-102.txt", "house/offers/a copy.txt")
  expect load("house") succeeds

  io.remove("house/offers/a copy.txt")
  io.remove("house/register.csv")
  expect load("house") fails Problems {
    lines: [
      "offers/R-102.txt grants R-102, but register.csv doesn't. Restore that row, or remove the summary.",
    ],
  }

  io.remove("house/offers/R-102.txt")
  expect request_on(load("house").desk, "R-102").status() == "waiting"
}

test "so is an older copy of the register, in which the request was only held" {
  run_as_written()
  replace_in("requests.csv", "R-102", `"R, 102"`)
  held = decide(load("house"), "R, 102", :held)
  io.copy_file("house/register.csv", "house/backup.csv")
  _ = grant(held, "R, 102")
  expect load("house") succeeds

  io.copy_file("house/backup.csv", "house/register.csv")
  expect load("house") fails Problems {
    lines: [
      "offers/R%2C%20102.txt grants R, 102, but register.csv doesn't. Restore that row, or remove the summary.",
    ],
  }
}

test "so is an older copy in which the request was granted less" {
  run_as_written()
  seen = load("house")
  april = Terms {
    ..request_on(seen.desk, "R-102").asked,
    days: Period.parse("2027-04-01", "2027-04-30"),
  }

  _ = decide(seen, "R-102", :granted(april))

  // The trim is taken back, and the whole year is granted.
  io.rename("house/register.csv", "house/backup.csv")
  io.remove("house/offers/R-102.txt")
  _ = grant(accept("house", load("house")), "R-102")

  io.copy_file("house/backup.csv", "house/register.csv")
  expect load("house") fails Problems {
    lines: [
      "offers/R-102.txt promises more than register.csv grants to R-102. Restore that row, or remove the summary.",
    ],
  }
}

test "a summary that has been made into a letter still shows a lost grant" {
  run_as_written()
  _ = grant(load("house"), "R-102")
  written = summary_of("R-102")
  io.save("house/offers/R-102.txt", "Dear Sam,\n\n{written}\nYours, Jo\n".replace("\n", "\r\n"))
  expect load("house") succeeds

  io.remove("house/register.csv")
  expect load("house") fails Problems { .. }
}

test "a summary that names what's no longer listed stops the load" {
  run_as_written()
  _ = grant(load("house"), "R-102")
  replace_in_all(["regions.csv", "requests.csv", "register.csv"], "Canada", "Quebec")
  expect load("house") fails Problems {
    lines: [
      "offers/R-102.txt doesn't match R-102 in register.csv, since the region Canada isn't listed. Restore that row, or remove the summary.",
    ],
  }
}

fn desk_granting(terms: Terms) -> Desk {
  var desk = Desk.new(register_of([]))
  desk.decide(desk.receive("R1", terms), decided_today(:granted(terms)))
  desk
}

test "the files open, and a decision is made, only if the register has all that a summary promises" (
  deal: Deal,
  other: Deal,
  greeting: Bool,
) {
  run_as_written()
  promised = deal.terms()
  kept = deal.changed(each(Difference.all), other).terms()
  write_small_house()
  io.save("house/register.csv", register_sheet.to_text(desk_granting(kept)))
  seen = load("house")

  sent = desk_granting(promised)
  letter = summary.text(sent, sent.requests[0], decided_today(:granted(promised)))
  io.save("house/offers/R1.txt", if greeting { "Dear Sam,\n{letter}" } else { letter })

  is_backed = (kept.client, kept.tune, kept.industry)
      == (promised.client, promised.tune, promised.industry)
    and (kept.is_exclusive or not promised.is_exclusive)
    and places_and_days(promised).all(use => places_and_days(kept).has(use))
  if is_backed {
    expect load("house") succeeds
    expect decide(seen, "R0", :held) succeeds
  } else {
    expect load("house") fails Problems { .. }
    expect decide(seen, "R0", :held) fails Changed {}
  }
}

// The small catalog and one waiting request. Since the summary was written, the regions have been
// put in another order and the tunes in another case.
fn write_small_house() {
  tunes = Tune.all.map(tune => "{tune.name},{tune.parent.map(at => Tune.all[at].name) else ""}")
  regions = Region.all.reversed().map(region => {
    "{region.name},{region.parent.map(at => Region.all[at].name) else ""}"
  })

  io.save("house/tunes.csv", "tune,derived_from\n" + tunes.join("\n").upper_ascii())
  io.save("house/regions.csv", "region,inside\n" + regions.join("\n"))
  io.save("house/industries.csv", "industry\nbanking\ncars")
  io.save("house/contracts.csv", terms_header)
  io.save("house/requests.csv", terms_header + "R0,di,polka,cars,asia,2027-01-01,forever,no")
}

test "nothing is decided after another copy's grant has been lost from the register" {
  run_as_written()
  seen = load("house")
  _ = grant(seen, "R-102")
  io.remove("house/register.csv")

  // A grant to Volta would break the promise to Maple, and a hold would remove its only trace.
  (id, decision) = each(("R-103", first_grant(seen.desk, "R-103")), ("R-102", Decision.held))
  expect decide(seen, id, decision) fails Changed {}
  expect file("register.csv") is none and file_has("offers/R-102.txt", "Granted")
}

pub fn books_on_disk() -> Books { read_books("house") }

// Whether the files show a mistake by themselves, such as an overlap, or a summary that names a
// region which isn't listed.
pub fn has_mistakes() -> Bool {
  desk = read_books("house").to_desk() catch _ { return true }
  not lost_grants("house", desk).is_empty()
}

test "a region that only a summary still names can't be renamed" {
  run_as_written()
  var house = House([], Deal { region: :france, also: :spain })
  house.write()
  _ = grant(load("house"), "R1")

  // The register is retyped to list France alone, since Spain is now inside it.
  house.apply(:move_region(:spain, :france))
  house.write()
  io.save("house/register.csv", register_sheet.to_text(load("house").desk))
  expect not file_has("register.csv", "spain")

  house.apply(:rename_region(:spain))
  house.write()
  expect load("house") fails Problems { .. }
}

type Moves = List<(Region, Region?)> where 1 <= it.size <= 3

test "wherever regions are moved, a decision leaves another's row as it was" (
  asked: Deal,
  moves: Moves,
  is_granted: Bool,
) {
  run_as_written()
  original = House([], asked)
  original.write()
  first = load("house")
  decided = if is_granted { grant(first, "R1") } else { decide(first, "R1", :held) }

  row = copy io.read_text("house/register.csv").lines()[1]

  var house = copy original
  for (place, parent) in moves { house.apply(:move_region(place, parent)) }
  house.write()
  if has_mistakes() { return }
  _ = accept("house", load("house"))
  seen = load("house")
  _ = decide(seen, "R2", :held)

  expect io.read_text("house/register.csv").lines()[1] == row

  original.write()
  expect request_on(read_books("house").to_desk(), "R1") == request_on(decided.desk, "R1")
}

test "regions that were typed by hand stay as typed, until their own request is decided again" {
  run_as_written()
  _ = decide(grant(load("house"), "R-101"), "R-103", :held)
  granted = "spain;Europe ( EXCEPT Germany;France; Paris)"
  asked = "Ohio; north america"
  typed = io.read_text("house/register.csv")
    .replace("Europe (except France; Germany)", granted)
    .replace("North America", asked)
  io.save("house/register.csv", typed)
  replace_in("requests.csv", "R-", each("R-", "r-"))

  var seen = decide(load("house"), "R-106", :held)
  seen = decide(seen, "R-106", :declined)
  expect file_has("register.csv", `"` + granted + `"`)
    and file_has("register.csv", `"` + asked + `"`)

  _ = decide(seen, "R-103", each(Decision.held, :declined))
  expect file_has("register.csv", granted) and not file_has("register.csv", asked)
  expect file_has("register.csv", "North America")
}

// Grants R1 sole use, types in its summary and then edits the files. Every name has two words, so
// it can be wrapped. Returns the summary, and whether R1's tune has left the family that it names.
fn grant_and_edit(asked: Deal, notes: Notes, wrapping: Wrapping?, edits: [Edit]) -> (Text, Bool) {
  var house = House([], Deal { ..asked, is_exclusive: true })
  for tune in Tune.all { house.apply(:rename_tune(tune)) }
  for place in Region.all { house.apply(:rename_region(place)) }
  house.write()
  _ = grant(load("house"), "R1")

  written = summary_of("R1")
  letter = notes.around(wrapping.map(editor => editor.apply(written)) else written)
  io.save("house/offers/R1.txt", letter)
  expect load("house") succeeds

  for change in edits { house.apply(change) }
  house.write()
  (letter, not house.granted_family().has("{asked.tune.family} two"))
}

test "y writes a summary again just if its tune has left the family, however it's been typed in" (
  asked: Deal,
  notes: Notes,
  wrapping: Wrapping?,
  parent: Tune?,
  edits: Edits,
) {
  run_as_written()
  (letter, has_left) =
    grant_and_edit(asked, notes, wrapping, [Edit.move_tune(asked.tune, parent)] + edits)
  if has_mistakes() { return }

  _ = accept("house", load("house"))
  desk = load("house").desk
  request = request_on(desk, "R1")
  ruling = request.ruling else panic("it was granted")
  expect file("offers/R1.txt")
    == if has_left { summary.text(desk, request, ruling) } else { letter }
}

test "the last sentence can be broken anywhere, even inside a word" {
  run_as_written()
  _ = grant(load("house"), "R-102")
  written = summary_of("R-102")
  at = written.size - each(2..88)
  letter = "{written[..at]}\n{written[at..]}"
  io.save("house/offers/R-102.txt", letter)

  replace_in("tunes.csv", "Acoustic,Open Road", "Acoustic,")
  _ = accept("house", load("house"))
  expect file("offers/R-102.txt") == letter
}

test "a reworded sentence promises too much just if it names a family that the tune isn't in" {
  run_as_written()
  _ = grant(load("house"), "R-102")
  (sentence, is_kept) = each(
    ("You alone may use the OPEN\nROAD family.", false),
    ("You alone may use the Open Road Synth family.", true),
    ("Regards to the Ruiz family.", true),
  )
  letter = summary_of("R-102").cut_text("No other client").0 + sentence
  io.save("house/offers/R-102.txt", letter)
  make_synth_an_original()
  _ = accept("house", load("house"))
  expect file("offers/R-102.txt") == if is_kept { letter } else { none }
}

// The ways that edited files can come to count as accepted, other than by y alone.
type Acceptance = record_deleted | record_replaced | summary_put_back

test "however the files are accepted, they open just if no summary's tune has left its family" (
  asked: Deal,
  notes: Notes,
  wrapping: Wrapping?,
  parent: Tune?,
  edits: Edits,
) {
  run_as_written()
  (letter, has_left) =
    grant_and_edit(asked, notes, wrapping, [Edit.move_tune(asked.tune, parent)] + edits)
  if has_mistakes() { return }

  match each(Acceptance.all) {
    :record_deleted => io.remove("house/accepted.json")
    :record_replaced => {
      books = read_books("house")
      io.save("house/accepted.json", Accepted(books, books.to_desk()).to_text())
    }
    :summary_put_back => {
      _ = accept("house", load("house"))
      seen = load("house")
      io.save("house/offers/R1.txt", letter)
      if has_left { expect decide(seen, "R2", :held) fails Changed {} }
    }
  }

  if has_left {
    expect load("house") fails Problems { .. }
  } else {
    expect decide(load("house"), "R2", :held) succeeds
  }

  expect file("offers/R1.txt") == letter
}

fn House.move_regions(edit self, moves: Moves) {
  for (place, parent) in moves { @apply(:move_region(place, parent)) }
  @write()
}

// Returns the desk without the register, unless an exception is no longer inside its region.
pub fn undecided_desk() -> Desk? {
  Books { ..read_books("house"), register: none }.to_desk() catch _ { return none }
}

test "wherever regions are moved, before and after it, a decision on an untouched request stands" (
  asked: Deal,
  also: Region,
  moves: (Moves, Moves, Moves),
) {
  run_as_written()
  var house = House([], Deal { ..asked, also })
  house.move_regions(moves.0)
  first = undecided_desk() else return
  whole = request_on(first, "R1").asked
  decision = each(Decision.held, :declined, :granted(whole))
  _ = decide(load("house"), "R1", decision)
  letter = file("offers/R1.txt")

  // The second time, she moves the very region that the request may not have needed to name.
  for later in [moves.1, moves.2.map(((_, parent)) => (also, parent))] {
    house.move_regions(later)
    now = undecided_desk() else continue
    atlas = now.register.catalog.regions
    if decision is :granted(_) {
      // A move can take a place that the request excepts into the grant, which the rules forbid.
      given = region_cells.parse(atlas, first.register.catalog.region_names(whole.regions))
      if not areas.includes(atlas, request_on(now, "R1").asked.regions, given) {
        expect asked.exception() is not none and load("house") fails Problems { .. }
        continue
      }
    }

    _ = accept("house", load("house"))
    _ = decide(load("house"), "R2", :held)
    request = request_on(load("house").desk, "R1")
    expect request.granted() is not none or request.ruling == decided_today(decision)
    expect (request.granted() is not none) == (decision is :granted(_))
    expect file("offers/R1.txt") == letter
  }
}

test "a request can be decided, whatever is typed around its region's name" {
  run_as_written()
  name = each("7x", "007", "=x", "'x", "-x")
  marks = ["", "'", " ", "\n", "\u{a0}", "Ohio;"]
  cell = each(marks) + each(marks) + name + each("", "\r\n", "\u{a0}")
  io.append_lines("house/regions.csv", "{name},World\n")
  replace_in("requests.csv", "Canada", "\"{cell}\"")
  _ = undecided_desk() else return
  _ = grant(load("house"), "R-102")
  expect request_on(load("house").desk, "R-102").status() == "granted"
}

test "after any edit that leaves the manager's own files right, a hold stands or is waiting again" (
  asked: Deal,
  edits: Edits,
  renames_industry: Bool,
) {
  run_as_written()
  var house = House([], asked)
  house.write()
  row = io.read_text("house/requests.csv").lines()[1].lower_ascii()
  decision = each(Decision.held, :declined)
  _ = decide(load("house"), "R1", decision)
  letter = file("offers/R1.txt")

  for change in edits { house.apply(change) }
  house.write()
  if renames_industry {
    replace_in_all(["industries.csv", "contracts.csv", "requests.csv"], "cars", "autos")
  }

  _ = undecided_desk() else return
  is_untouched = io.read_text("house/requests.csv").lines()[1].lower_ascii() == row

  // The second time, a save has dropped the row if it no longer stands.
  for _ in 0..2 {
    _ = accept("house", load("house"))
    seen = load("house")
    expect request_on(seen.desk, "R1").ruling
      == if is_untouched { decided_today(decision) } else { none }
    expect io.list_names("house/offers").has("R1.txt") == is_untouched
    if is_untouched { expect file("offers/R1.txt") == letter }
    _ = decide(seen, "R2", :held)
  }
}

test "a grant is never dropped for a name that's corrected, and the load says which one it is" (
  asked: Deal,
  is_withdrawn: Bool,
) {
  run_as_written()
  House([], asked).write()
  _ = grant(load("house"), "R1")

  // With these gone, only the register knows of the grant.
  io.remove("house/accepted.json")
  io.remove("house/offers/R1.txt")
  name = each(asked.tune.name, asked.industry.name, asked.region.name)
  replace_in_all(["tunes.csv", "regions.csv", "industries.csv", "requests.csv"], name, "{name} two")
  if is_withdrawn { replace_in("requests.csv", "R1,", "R3,") }
  _ = load("house") catch problems {
    expect problems.lines.size == 1
      and problems.lines[0].contains("{name} isn't listed. R1 is granted")
    return
  }

  expect false
}
