// These tests type into the view with no terminal, and with the sample on a fake disk.
import io
import ./decisions { request_on }
import ./disk {
  delete_row, file_has, make_synth_an_original, replace_in, replace_in_all, summary_of,
}
import ./fixtures { terms_header }
import ./sample { sample_disk, sample_file }
import ./screens {
  Screen, clear_field, down, end, escape, home, left, losses_on, page_down, right, up,
}
import ./sheet { Problems }

with Fs, Disk, FileInfo, FileControl = sample_disk()

test "a blocked request is shown with the promises it would break, and its offers" {
  screen = Screen.open().choose("R-101")
  expect screen.contains("Morning Bell Bossa (Morning Bell family) for Banking, exclusive")
  expect screen.contains("Harbor Bank was promised sole use of Morning Bell Brass (C-11)")
  expect screen.contains("The overlap is France, 2027-03-01 to 2027-06-30")
  expect screen.contains(
    "1 Europe (except France; Germany), 2027-03-01 to 2028-02-29  fewer regions"
  )
}

test "a free request names the requests that compete with it" {
  screen = Screen.open().choose("R-102")
  expect screen.contains("Free. It breaks no promise.")
  expect screen.contains("Competes with R-103 (Volta Cars, waiting)")
}

test "the arrows, Home and End choose a request" {
  var screen = Screen.open()
  expect screen.press(down + down + up).contains("R-102 for Maple Auto")
  expect screen.press(end).contains("R-106 for Harbor Bank")
  expect screen.press(home).contains("R-101 for Meridian Savings")
}

test "the list says which requests are free" {
  rows = Screen.open().press("").lines().filter(line => line.contains(" waiting "))
  expect rows[..4].map(row => (row.contains(" free "), row.contains(" blocked")))
    == [(false, true), (true, false), (false, true), (false, true)]
}

test "an overlap is shown as the smaller region, whichever side that's on" {
  expect Screen.open().choose("R-105").contains("The overlap is Mexico, 2027-02-01 to 2027-12-31")
}

test "a grant warns of every request that it blocks, even a held one, and of no other" {
  run_as_written()
  io.append_lines(
    "house/requests.csv",
    """
      A,Al,Morning Bell,Banking,Spain,2027-03-01,forever,no
      B,Bea,Morning Bell,Banking,Ireland,2027-03-01,forever,no
      C,Cy,Morning Bell,Banking,Germany,2027-03-01,2027-03-01,no

      """,
  )
  var screen = Screen.open()
  expect screen.press_on("B", "h").contains("B is held.")

  // R-101's first offer has Ireland and Spain, and it leaves Germany to C.
  warning = screen.press_on("R-101", "1").lines().first_where(line => line.contains("This blocks"))
  expect warning is some(line) and line.contains("This blocks A (Al, waiting), B (Bea, held)  ")
}

test "it says so when nothing can be offered" {
  expect Screen.open().choose("R-105").contains("No part of it is available.")
}

test "an empty queue says so" {
  Fs.files["house/requests.csv"] = copy terms_header.trim().bytes
  expect Screen.open().press(down).contains("Nothing is waiting.")
}

test "g asks first, and then grants, which blocks the rival" {
  var screen = Screen.open()
  asking = screen.press_on("R-102", "g")
  expect asking.contains("Grant R-102 to Maple Auto?") and asking.contains("This blocks R-103")
  expect not Fs.files.has("house/register.csv")

  after = screen.press("y")
  expect after.contains("R-102 is granted. Its summary is offers/R-102.txt.")
  expect after.contains("Maple Auto was promised sole use of Open Road Synth (R-102)")
  expect file_has("register.csv", "R-102,granted,2027-01-07")
  expect file_has("offers/R-102.txt", "Granted    Canada")
}

test "a blocked request can't be granted whole" {
  expect not Screen.open().press_on("R-101", "gy").contains("grant")
    and not Fs.files.has("house/register.csv")
}

test "Escape or n backs out of a decision" {
  var screen = Screen.open()
  _ = screen.press_on("R-101", each("1", "d"))
  _ = screen.press(each(escape, "n"))
  expect not screen.press("y").contains("?") and not Fs.files.has("house/register.csv")
}

test "a digit grants that offer" {
  expect Screen.open().press_on("R-101", "2y").contains("R-101 is trimmed.")
  expect file_has("register.csv", "Europe (except France),2027-03-01,2027-10-31,yes")
}

test "a held request stays in the queue, and a declined one leaves it" {
  var screen = Screen.open()
  expect screen.press_on("R-101", "h").contains("R-101 is held.") and screen.app.rows.size == 6
  expect screen.press("dy").contains("R-101 is declined.") and screen.app.rows.size == 5
  expect file_has("offers/R-101.txt", "This request is declined.")
}

test "a contract that's added while the dialog is open stops the grant" {
  run_as_written()
  var screen = Screen.open()
  _ = screen.press_on("R-102", "g")
  io.append_lines("house/contracts.csv", "C-16,Ace,Open Road,Cars,Canada,2027-01-01,forever,no\n")
  expect screen.press("y").contains("Nothing was decided")
    and not Fs.files.has("house/register.csv")
  expect screen.press("\r").contains("Ace already uses Open Road (C-16)")
}

test "r reads the files again, and the selection stays on its request" {
  run_as_written()
  var screen = Screen.open()
  _ = screen.choose("R-102")
  replace_in("requests.csv", "R-101", "R-1,Al,Open Road,Cars,Spain,2027-01-01,forever,no\nR-101")
  expect screen.press("r").contains("R-102 for Maple Auto") and screen.app.rows.size == 7

  Fs.write_file("house/tunes.csv", "")
  expect screen.press("r").contains("tunes.csv has no column named tune")
  expect screen.press("\r").contains("This is out of date.")
  expect screen.press("gy").contains("Nothing was decided")
}

test "a full disk is reported, and the request goes on waiting" {
  run_as_written()
  var screen = Screen.open()
  Fs.free_bytes = 0
  expect screen.press_on("R-102", "gy").contains("The decision may not be saved")
  expect screen.status("R-102") == "waiting"
}

test "a summary that can't be written is reported" {
  run_as_written()
  var screen = Screen.open()
  Fs.free_bytes = 400
  expect screen.press_on("R-101", "h").contains("A summary can't be written")
    and file_has("register.csv", "R-101,held")
}

test "a trim is checked as it's edited, and can be granted once it's free" {
  var screen = Screen.open()
  expect screen.press_on("R-101", "t\r").contains("Trim the request from Meridian Savings")
  expect screen.press("").contains("[x] Germany  blocked")

  // Untick Germany, and start after the promise in France.
  expect screen.press(down.repeat(4) + " ").contains("Blocked by 1 licence")
  expect screen.press("\t{clear_field}2027-07\r").contains("Not yet: the start has to be a date")
  expect screen.press("-01").contains("Free. It breaks no promise.")
  expect screen.press("\r").contains("Europe (except Germany), 2027-07-01 to 2028-02-29")

  // Saying no goes back to the draft.
  expect screen.press("n").contains("[ ] Germany")
  expect screen.press("\ry").contains("R-101 is trimmed.")
  expect file_has(
    "offers/R-101.txt",
    "Granted    Europe (except Germany), 2027-07-01 to 2028-02-29",
  )
}

test "a trim can give up sole use" {
  expect Screen.open().press_on("R-104", "t\t\t\t \ry").contains("R-104 is trimmed.")
  expect file_has("offers/R-104.txt", "Granted    Ireland, 2027-05-01 to 2028-04-30, not exclusive")
}

test "Escape drops a trim" {
  var screen = Screen.open()
  _ = screen.press_on("R-101", "t ")
  expect not screen.press(escape).contains("Trim the") and not Fs.files.has("house/register.csv")
}

test "the decided list shows what was granted, and a grant has no keys" {
  var screen = Screen.open()
  decided = screen.press_on("R-101", "1y" + right)
  expect decided.contains("Queue 5") and decided.contains("Decided 1")
  expect decided.contains("It was trimmed on 2027-01-07.")
  expect decided.contains("Europe (except France; Germany), 2027-03-01 to 2028-02-29")
  expect screen.press("hdyt2y") == decided
}

test "a declined request can be granted from the decided list" {
  expect Screen.open().press_on("R-102", "dy" + right + "gy").contains("R-102 is granted.")
}

test "the register lists the contracts and then the grants" {
  var screen = Screen.open()
  _ = screen.press_on("R-102", "gy")
  expect screen.press(right + right + down + down).contains("Texas, from 2025-01-01, with no end")
  expect screen.press(down.repeat(3)).contains("R-102 with Maple Auto")
}

test "whatever is pressed, the screen agrees with the files and no grant changes" (
  choices: List<u8>,
) {
  run_as_written()
  var screen = Screen.open()
  _ = screen.press("")
  for choice in choices.first_items(40) {
    before = copy screen.app.loaded.desk.register.grants
    events = screen.session.active_events().filter(event => event is not :key(:char('q'), _))
    screen.session.send_event(events[Int(choice) % events.size])
    _ = screen.press("")
    expect screen.app.loaded.desk.register.grants.first_items(before.size) == before
  }

  expect Screen.open().app.loaded.desk.requests == screen.app.loaded.desk.requests
}

test "the arrows reach an offer beyond the ninth" {
  run_as_written()

  // A promise on the first of each month leaves R-102 twelve gaps.
  for month in 0..12 {
    first = Date { year: 2027, month: 4, day: 1 }.plus_months(month) else panic("that's a date")
    io.append_lines("house/contracts.csv", "X,Ace,Open Road,Cars,Canada,{first},{first},yes\n")
  }

  var screen = Screen.open()
  expect screen.press_on("R-102", "9" + right.repeat(5))
    .contains("Canada, 2028-02-02 to 2028-02-29")
  expect screen.press(left + "y").contains("R-102 is trimmed.")
  expect file_has("offers/R-102.txt", "Granted    Canada, 2027-11-02 to 2027-11-30")
}

test "a grant that starts in the past is allowed, with a warning" {
  run_as_written()
  replace_in("requests.csv", "2027-04-01", "2027-01-06")
  expect Screen.open().press_on("R-102", "g").contains("It starts in the past.")
  expect Screen.open().press_on("R-102", "t\t\t\ry").contains("R-102 is granted.")
}

// Ace has all of Ohio's markets but number 1, so an offer for Ohio has to except each of them.
fn add_markets(count: Size) {
  rows = List.filled_by(count, number => "Market number {number},Ohio\n")
  io.append_lines("house/regions.csv", rows.join(""))
  taken = List
    .filled_by(count, number => "Market number {number}")
    .filter(name => name != "Market number 1")
  io.append_lines(
    "house/contracts.csv",
    "X,Ace,Open Road,Cars,{taken.join(";")},2027-01-01,forever,yes\n",
  )
}

test "a grant of too many regions to fit the screen still shows what it blocks" {
  run_as_written()
  add_markets(120)
  expect Screen.open().press_on("R-103", "1").contains("This blocks R-102 (Maple Auto, waiting)")
}

type MarketCount = Int where 2 <= it <= 150
type Columns = Int where 60 <= it <= 120
type Rows = Int where 10 <= it <= 30

test "whenever a grant is put to the manager, its warnings are in sight" (
  markets: MarketCount,
  columns: Columns,
  rows: Rows,
) {
  run_as_written()
  add_markets(markets)
  io.append_lines(
    "house/contracts.csv",
    "Y,Ace,Open Road,Cars,Market number 1,2026-01-01,2026-06-30,yes\n",
  )
  replace_in("requests.csv", "2027-06-01", "2026-06-01")
  var screen = Screen.open(columns, rows)

  // She opens an offer, or reads to the end of one and steps to the other.
  keys = each("1", "2", "1" + page_down.repeat(20) + right, "2" + page_down.repeat(20) + left)
  asking = screen.press_on("R-103", keys)
  expect asking.contains("This blocks R-102") and asking.contains("It starts in the past.")
}

test "a promise that ends the day before forever leaves nothing to offer" {
  run_as_written()
  io.append_lines("house/contracts.csv", "X,Ace,Open Road,Cars,Canada,2020-01-01,9999-12-30,yes\n")
  replace_in("requests.csv", "2028-03-31", "forever")
  expect Screen.open().press_on("R-102", "1y").contains("No part of it is available.")
}

test "a shared grant's summary doesn't deny the sole use that its client has by a contract" {
  run_as_written()
  io.append_lines(
    "house/requests.csv",
    "R-107,Harbor Bank,Morning Bell Brass,Banking,Paris,2027-02-01,2027-03-31,no\n",
  )
  expect Screen.open().press_on("R-107", "gy").contains("R-107 is granted.")
  written = summary_of("R-107")
  expect written.ends_with("\nThis grant does not give sole use.\n")
  expect not written.lower_ascii().contains("other client")

  // One that was written with the earlier wording stays valid, and stays as it is.
  earlier =
    written.replace("This grant does not give sole use.", "Other clients may use this tune too.")
  io.save("house/offers/R-107.txt", earlier)
  expect Screen.open().press("").contains("Decided 1") and file_has("offers/R-107.txt", earlier)
}

// A promise on the first of each later month leaves R-108 one offer for each month from 2030 on.
fn add_request_with_offers(count: Size) {
  start = Date { year: 2030, month: 1, day: 1 }
  for month in 1..count {
    first = start.plus_months(month) else panic("that's a date")
    io.append_lines(
      "house/contracts.csv",
      "C-20,Lone Star Motors,Open Road,Cars,Spain,{first},{first},yes\n",
    )
  }

  after = start.plus_months(count) else panic("that's a date")
  last = day_text(after.day_number() - 1)
  io.append_lines("house/requests.csv", "R-108,Volta Cars,Open Road,Cars,Spain,{start},{last},no\n")
}

test "typing 10 grants the tenth offer" {
  run_as_written()
  add_request_with_offers(12)
  var screen = Screen.open(rows: 80)
  expect screen.choose("R-108").contains("10 Spain, 2030-09-02 to 2030-09-30")

  first = screen.press("1")
  expect first.contains("offer 1 of 12") and screen.press("3") == first
  expect screen.press("0").contains("offer 10 of 12")
  expect screen.press("y").contains("R-108 is trimmed.")
  expect file_has("offers/R-108.txt", "Granted    Spain, 2030-09-02 to 2030-09-30")
}

type OfferCount = Int where 2 <= it <= 25
type Digit = Int where 0 <= it <= 9
type OfferKey = digit(Digit) | previous | next
type OfferKeys = List<OfferKey> where it.size <= 5

test "whatever number is typed, the question names the offer that y grants" (
  count: OfferCount,
  keys: OfferKeys,
  columns: Columns,
) {
  run_as_written()
  add_request_with_offers(count)
  var screen = Screen.open(columns)
  var number = min(each(1, 2, 9), count)
  expect screen.press_on("R-108", "{number}").contains("offer {number} of {count}")
  listed = copy screen.app.review?.offers else panic("R-108 is selected")

  for key in keys {
    (typed, meant) = match key {
      :digit(digit) => ("{digit}", "{number}{digit}".to_int() else panic("they're digits"))
      :previous => (left, number - 1)
      :next => (right, number + 1)
    }

    if 1 <= meant <= count { number = meant }
    expect screen.press(typed).contains("offer {number} of {count}")
  }

  _ = screen.press("y")
  expect request_on(Screen.open().app.loaded.desk, "R-108").granted() == listed[number - 1]
}

test "a refusal's summary goes when its request is changed to another client" {
  run_as_written()
  expect Screen.open().press_on("R-101", "dy").contains("R-101 is declined.")
  replace_in("requests.csv", "Meridian Savings", "Alder Bank")
  var screen = Screen.open()
  expect screen.status("R-101") == "waiting"
  expect not Fs.files.has("house/offers/R-101.txt")

  expect screen.press_on("R-101", "h").contains("R-101 is held.")
  expect file_has("offers/R-101.txt", "Offer summary for Alder Bank")
  expect not file_has("offers/R-101.txt", "Meridian Savings")
}

test "a tune that leaves its family is asked about, until it's put back" {
  run_as_written()
  var screen = Screen.open()
  _ = screen.press_on("R-102", "gy")
  make_synth_an_original()
  asking = screen.press("r")
  expect losses_on(asking) == [
    "C-13 (Lone Star Motors) loses Open Road Synth",
    "R-102 (Maple Auto) loses Open Road; Open Road Acoustic",
  ]

  files = copy Fs.files
  for key in ["g", "1", "t", "h", "d", "\r", escape] { expect screen.press(key) == asking }
  expect Fs.files == files

  Fs.write_file("house/tunes.csv", sample_file("tunes.csv"))
  queue = screen.press("r")
  expect queue.contains("R-103 for Volta Cars") and losses_on(queue).is_empty()

  // Canada is only offered from the day after Maple Auto's year ends.
  expect queue.contains("1 North America (except Canada; Texas), 2027-06-01 to 2028-05-31")
  expect queue.contains("2 North America (except Texas), 2028-04-01 to 2028-05-31")
  expect screen.app.review?.offers.size == 2
}

test "a place that leaves its region is asked about at each start, until y accepts it" {
  run_as_written()
  _ = Screen.open()
  replace_in("regions.csv", "Paris,France", "Paris,Europe")
  var declining = Screen.open()
  expect losses_on(declining.press("")) == ["C-11 (Harbor Bank) loses Paris"]
  _ = declining.press(each("n", "q"))
  expect declining.session.has_quit()

  expect losses_on(Screen.open().press("")) == ["C-11 (Harbor Bank) loses Paris"]
  expect Screen.open()
    .press("y")
    .contains("1 Europe (except France; Germany), 2027-03-01 to 2028-02-29")
  expect Screen.open().press("").contains("R-101 for Meridian Savings")
}

test "a contract that's gone is asked about, and y accepts only what was shown" {
  run_as_written()
  _ = Screen.open()
  delete_row("contracts.csv", "C-15")
  var screen = Screen.open()
  expect losses_on(screen.press("")) == ["C-15 (Fizzwell) is gone"]

  replace_in("contracts.csv", "2028-10-31", "2028-06-30")
  shortened: List<Text> = ["C-12 (Lindenkasse) loses 2028-07-01 to 2028-10-31"]
  expect losses_on(screen.press("yh")) == shortened and not Fs.files.has("house/register.csv")
  expect losses_on(Screen.open().press("")) == shortened

  _ = screen.press("y")
  after = screen.choose("R-105")
  expect after.contains("R-105 for Popsy Cola") and after.contains("Free. It breaks no promise.")
}

test "sorting, respelling and widening ask nothing, and what was added is watched from then on" {
  run_as_written()
  _ = Screen.open()
  replace_in("regions.csv", "Paris,France", "Paris,Brittany\nLyon,France")
  rows = sample_file("contracts.csv").lines().map(line => copy line)
  io.save("house/contracts.csv", rows[0] + "\n" + rows[1..].reversed().join("\n"))
  replace_in("contracts.csv", "Fizzwell", "FIZZWELL")
  replace_in("contracts.csv", "2028-10-31", "2029-10-31")
  expect Screen.open().press("").contains("R-101 for Meridian Savings")

  replace_in("regions.csv", "Lyon,France", "Lyon,Europe")
  expect losses_on(Screen.open().press("")) == ["C-11 (Harbor Bank) loses Lyon"]
}

test "y writes again a summary that would promise too much, and leaves the others as they are" {
  run_as_written()
  var screen = Screen.open()
  _ = screen.press_on("R-101", "1y")
  _ = screen.press_on("R-102", "gy")
  for name in ["R-101.txt", "R-102.txt"] {
    io.save("house/offers/{name}", "Dear Sam,\n" + io.read_text("house/offers/{name}"))
  }

  io.copy_file("house/offers/R-102.txt", "house/offers/a copy.txt")
  make_synth_an_original()
  replace_in("tunes.csv", "Three-Note Bell,Morning Bell Brass", "Three-Note Bell,")
  expect losses_on(screen.press("r")).has("R-101 (Meridian Savings) loses Three-Note Bell")
  expect file_has("offers/R-102.txt", "the Open Road family")

  expect screen.press("y").contains("The losses are accepted.")
  expect io.list_names("house/offers") == ["R-101.txt", "R-102.txt"]
  expect file_has("offers/R-102.txt", "the Open Road Synth family")
  expect file_has("offers/R-101.txt", "Dear Sam")
}

test "a folder whose accepted.json can't be saved opens, and is watched for as long as it's open" {
  run_as_written()
  if each(true, false) { _ = Screen.open() }
  io.append_lines("house/contracts.csv", "C-16,Ace,Open Road,Cars,Spain,2027-01-01,forever,no\n")
  Fs.free_bytes = 400
  var screen = Screen.open()
  expect screen.press("").contains("accepted.json can't be saved")
  expect screen.press("\rh").contains("The decision may not be saved")
  expect not Fs.files.has("house/register.csv")

  Fs.free_bytes = 1_000_000
  delete_row("contracts.csv", "C-16")
  expect losses_on(screen.press("\rr")) == ["C-16 (Ace) is gone"]
  expect screen.press("y").contains("The losses are accepted.")
}

test "deleting accepted.json while the folder is open accepts nothing" {
  run_as_written()
  var screen = Screen.open()
  io.remove("house/accepted.json")
  delete_row("contracts.csv", "C-15")
  expect screen.press("h").contains("Nothing was decided")
  expect losses_on(screen.press("\r")) == ["C-15 (Fizzwell) is gone"]
}

test "a long list of losses can be read to its end, and the next list starts at its top" {
  run_as_written()
  add_markets(300)
  for number in 0..40 {
    io.append_lines(
      "house/contracts.csv",
      "A{number},Al,Pocket Polka,Cars,Spain,2027-01-01,forever,no\n",
    )
  }

  _ = Screen.open()
  delete_row("contracts.csv", "A")
  replace_in("regions.csv", ",Ohio", ",")
  (columns, rows) = each((80, 24), (40, 10))
  var screen = Screen.open(columns, rows)

  // C-15's one loss is taller than the screen.
  first = screen.press("")
  var read = copy first, shown = copy first
  loop {
    next = screen.press(down)
    if next == shown { break }
    read += next
    shown = next
  }

  expect read.contains(" 150;") and read.contains(" 299") and shown.contains("A39 (Al) is gone")

  // The scroll bar's length depends on which items have been measured.
  expect screen.press("r").replace("┃", " ").lines()[..6] == first.replace("┃", " ").lines()[..6]
}

test "a mistake that's made while it asks is reported, and the question stays" {
  run_as_written()
  _ = Screen.open()
  delete_row("contracts.csv", "C-15")
  var screen = Screen.open()
  Fs.write_file("house/tunes.csv", "")
  expect screen.press("r").contains("tunes.csv has no column named tune")
  expect losses_on(screen.press("y\r")) == ["C-15 (Fizzwell) is gone"]

  Fs.write_file("house/tunes.csv", sample_file("tunes.csv"))
  expect losses_on(screen.press("r")) == ["C-15 (Fizzwell) is gone"]
}

test "an offer has all of a region but what's taken" {
  var screen = Screen.open()
  expect screen.choose("R-103").contains("1 North America (except Texas), 2027-06-01")
  expect screen.offers() == ["North America (except Texas), 2027-06-01 to 2028-05-31"]

  _ = screen.press_on("R-102", "gy")
  expect screen.offers() == [
    "North America (except Canada; Texas), 2027-06-01 to 2028-05-31",
    "North America (except Texas), 2028-04-01 to 2028-05-31",
  ]
}

test "a grant with exceptions has the places that are listed later, unless they're in one" {
  run_as_written()
  var screen = Screen.open()
  expect screen.offers() == [
    "Europe (except France; Germany), 2027-03-01 to 2028-02-29",
    "Europe (except France), 2027-03-01 to 2027-10-31",
    "Europe (except Germany), 2027-07-01 to 2028-02-29",
    "Europe, 2027-07-01 to 2027-10-31",
  ]

  _ = screen.press_on("R-101", "1y")
  expect file_has(each("register.csv", "offers/R-101.txt"), "Europe (except France; Germany)")
  expect file_has("offers/R-101.txt", "The excepted places are not granted.")

  io.append_lines("house/regions.csv", "Portugal,Europe\nLyon,France\n")
  io.append_lines(
    "house/requests.csv",
    "R-107,Alder Bank,Morning Bell,Banking,Portugal; Lyon,2027-08-01,2027-09-30,yes\n",
  )
  screen = Screen.open()
  shown = screen.choose("R-107")
  expect shown.contains("Portugal; Lyon, 2027-08-01") and shown.contains("Blocked by 1 licence")
  expect shown.contains("(R-101)") and shown.contains("The overlap is Portugal, 2027-08-01")
  expect screen.offers() == ["Lyon, 2027-08-01 to 2027-09-30"]
}

test "one client can have a region, and another its exception" {
  run_as_written()
  year = "2027-01-01,2027-12-31,yes\n"
  io.append_lines(
    "house/contracts.csv",
    "C-16,Tiller Trucks,Pocket Polka,Cars,Paris; Europe (except France),{year}",
  )
  io.append_lines("house/requests.csv", "R-107,Volta Cars,Pocket Polka,Cars,World,{year}")
  var screen = Screen.open()
  expect screen.choose("R-107").contains("The overlap is Europe (except France); Paris, 2027")
  expect screen.offers()
    == ["World (except Europe); France (except Paris), 2027-01-01 to 2027-12-31"]

  expect screen.press("1y").contains("R-107 is trimmed.")
  expect Screen.open().press("").contains("Decided 1")
}

test "a summary that has lost an exception stops the load" {
  run_as_written()
  expect Screen.open().press_on("R-103", "1y").contains("R-103 is trimmed.")
  path: Path = "house/offers/R-103.txt"
  io.save(path, io.read_text(path).replace(" (except Texas)", ""))
  expect Screen.open() fails Problems {
    lines: [
      "offers/R-103.txt promises more than register.csv grants to R-103. Restore that row, or remove the summary.",
    ],
  }
}

test "a trim shows its regions in words, and grants those words" {
  var screen = Screen.open()
  rest = screen.press_on("R-103", "t" + down.repeat(3) + " ")
  expect rest.contains("Regions: North America (except United States)  ")
  expect rest.contains("Free. It breaks no promise.") and rest.contains("[-] North America")

  words = "North America (except United States); Ohio"
  expect screen.press(down + down + " ").contains("Regions: {words}  ")
  expect screen.press("\ry").contains("R-103 is trimmed.")
  expect file_has("register.csv", words)
  expect file_has("offers/R-103.txt", "This is less than was asked for: fewer regions.")
}

test "a trim names Enter just when it would grant, wherever the focus is and however long it is" {
  run_as_written()
  if each(true, false) {
    add_markets(120)
    taken = List.filled_by(120, number => "Market number {number}").join(";")
    replace_in("requests.csv", "North America", "North America (except {taken})")
  }

  var screen = Screen.open()
  untick_texas = each(copy "", end + " ")
  typed = each("", "\t", "\t\t", "\tx")
  shown = screen.press_on("R-103", "t" + untick_texas + typed)
  would_grant = untick_texas != "" and typed != "\tx"
  expect shown.contains("Regions: North America")
  expect shown.contains("Enter grants") == would_grant
  expect screen.press("\r").contains("Grant R-103") == would_grant
}

test "a request's own exception can't be ticked, and retyping its places leaves it held" {
  run_as_written()
  typed = "united states ( EXCEPT texas )"
  io.append_lines(
    "house/requests.csv",
    "R-107,Volta Cars,Open Road,Cars,{typed},2027-06-01,2027-12-31,no\n",
  )
  var screen = Screen.open()
  shown = screen.choose("R-107")
  expect shown.contains("United States (except Texas), 2027") and shown.contains("Free. It breaks")

  expect screen.press("t ").contains("no region is ticked")
  trimming = screen.press(" ")
  expect trimming.contains("Regions: United States (except Texas)")
  expect not trimming.contains("] Texas") and not trimming.contains("  blocked  ")
  _ = screen.press(escape)
  expect screen.press("h").contains("R-107 is held.")

  replace_in("requests.csv", typed, "Ohio; United States (except Texas)")
  expect screen.press("r").contains("It was held")
  replace_in(
    "requests.csv",
    "Ohio; United States (except Texas)",
    "United States (except Texas); Texas",
  )
  widened = screen.press("r")
  expect screen.status("R-107") == "waiting"
  expect widened.contains("United States, 2027-06-01") and widened.contains("(C-13)")
}

test "a new exception is asked about, and dropping it isn't" {
  run_as_written()
  var screen = Screen.open()
  replace_in("contracts.csv", "World", "World (except Mexico)")
  expect losses_on(screen.press("r")) == ["C-15 (Fizzwell) loses Mexico"]
  _ = screen.press("y")
  freed = screen.choose("R-105")
  expect freed.contains("R-105 for Popsy Cola") and freed.contains("Free. It breaks no promise.")

  replace_in("contracts.csv", "World (except Mexico)", "World")
  blocked = screen.press("r")
  expect blocked.contains("R-105 for Popsy Cola") and blocked.contains("Blocked by 1 licence")

  replace_in("contracts.csv", "France", "Brittany; Paris")
  expect losses_on(screen.press("r"))
    == ["C-11 (Harbor Bank) loses France (except Brittany; Paris)"]
}

// Returns the line with the later dates, after the one that's above it.
fn later_on(screen: Str) -> (Text, Text)? {
  lines = screen.replace("│", "").replace("┃", "").lines().map(line => copy line.trim())
  at = try lines.find_where(line => line.contains("In full later"))
  (lines[at - 1], lines[at])
}

const nothing_available = "No part of it is available."

test "a request with no offers is told when it could run, and is free once it asks for then" {
  run_as_written()
  var screen = Screen.open()
  shown = screen.choose("R-105")
  expect later_on(shown) == (nothing_available, "In full later: 2030-01-01 to 2030-11-30")
  expect screen.press("1ygy") == shown and not Fs.files.has("house/register.csv")

  declined = screen.press("dy" + right)
  expect declined.contains("It was declined") and later_on(declined) == later_on(shown)
  expect summary_of("R-105").ends_with(
    "\n\nYou could ask for all of it from 2030-01-01 to 2030-11-30. Those dates are not reserved.\n"
  )

  replace_in("requests.csv", "Mexico,2027-02-01,2027-12-31", "Mexico,2030-01-01,2030-11-30")
  _ = screen.press("r" + left)
  free = screen.choose("R-105")
  expect free.contains("R-105 for Popsy Cola") and free.contains("Free. It breaks no promise.")
  expect screen.app.review?.request.status() == "waiting" and later_on(free) is none
}

test "the later dates come under the offers, have no number, and go once it's granted" {
  var screen = Screen.open(rows: 40)
  shown = screen.choose("R-101")
  expect later_on(shown)
    == (
      "4 Europe, 2027-07-01 to 2027-10-31  later start, earlier end",
      "In full later: 2028-11-01 to 2029-11-01",
    )
  expect screen.offers().size == 4 and screen.press("5y") == shown

  granted = screen.press("1y" + right)
  expect granted.contains("It was trimmed") and later_on(granted) is none
  expect not summary_of("R-101").contains("2028-11-01")
}

test "a held request keeps its later dates" {
  var screen = Screen.open(rows: 40)
  shown = screen.choose("R-104")
  expect later_on(shown)?.1 == "In full later: 2028-01-01 to 2028-12-31"
  expect screen.offers().size == 2

  held = screen.press("h")
  expect held.contains("It was held") and later_on(held) == later_on(shown)
  expect file_has("offers/R-104.txt", "all of it from 2028-01-01 to 2028-12-31.")
  expect Screen.open().press("").contains("R-101 for Meridian Savings")
}

test "a summary from before there were later dates stays as it is" {
  run_as_written()
  _ = Screen.open().press_on("R-104", "h")
  earlier = copy summary_of("R-104").cut_text("\nYou could ask").0
  io.save("house/offers/R-104.txt", earlier)
  expect Screen.open().press_on("R-101", "h").contains("R-101 is held.")
  expect summary_of("R-104") == earlier
}

test "a request that's free, is blocked for good or has no end has no later dates" {
  run_as_written()
  var screen = Screen.open(rows: 40)
  expect later_on(screen.choose(each("R-102", "R-103", "R-106"))) is none

  replace_in("requests.csv", "Mexico,2027-02-01,2027-12-31", "Mexico,2027-02-01,forever")
  _ = screen.press("r")
  expect later_on(screen.choose("R-105")) is none
  expect screen.offers() == ["Mexico, from 2030-01-01, with no end"]
}

test "the later dates follow a grant with no reload" {
  run_as_written()
  io.append_lines(
    "house/requests.csv",
    "R-107,Alder Motors,Open Road,Cars,Canada,2027-09-01,2027-11-30,yes\n",
  )
  var screen = Screen.open()
  expect screen.choose("R-107").contains("Free. It breaks no promise.")

  _ = screen.press_on("R-102", "gy")
  blocked = screen.choose("R-107")
  expect blocked.contains("R-107 for Alder Motors")
  expect later_on(blocked)?.1 == "In full later: 2028-04-01 to 2028-06-30"
}

test "the later dates can end on 9999-12-30, and no later" {
  run_as_written()
  var screen = Screen.open()
  replace_in("contracts.csv", "2029-12-31", "9999-01-30")
  expect later_on(screen.press_on("R-105", "r"))?.1 == "In full later: 9999-01-31 to 9999-12-30"

  replace_in("contracts.csv", "9999-01-30", "9999-01-31")
  shown = screen.press("r")
  expect shown.contains(nothing_available) and later_on(shown) is none
}

test "the later dates don't run into a licence that starts after the blocker has ended" {
  run_as_written()
  io.append_lines(
    "house/contracts.csv",
    "C-16,Ace,Pocket Polka,Soft drinks,Mexico,2030-06-01,2030-06-30,yes\n",
  )
  expect later_on(Screen.open().choose("R-105"))?.1 == "In full later: 2030-07-01 to 2031-05-30"
}

test "on a small screen, the details scroll to the later dates" {
  expect later_on(Screen.open().press_on("R-101", "\t" + down.repeat(3)))?.1
    == "In full later: 2028-11-01 to 2029-11-01"
}

fn register_row(id: Str) -> Text {
  saved = io.read_text("house/register.csv")
  saved.lines().first_where(line => line.contains(id)) else panic("it has been decided")
}

test "an exception that's moved into another by mistake outlasts a decision" {
  run_as_written()
  var screen = Screen.open()
  _ = screen.press_on("R-101", "1y")
  row = register_row("R-101")
  expect row.contains("Europe (except France; Germany)")

  replace_in("regions.csv", "Germany,Europe", "Germany,France")
  expect screen.press_on("R-102", "rh").contains("R-102 is held.") and register_row("R-101") == row

  replace_in("regions.csv", "Germany,France", "Germany,Europe")
  expect losses_on(screen.press("r")) == ["C-11 (Harbor Bank) loses Germany"]
  expect screen.press("y").contains("R-102 for Maple Auto")
}

test "so does a region that's moved into another, as granted and as asked for" {
  run_as_written()
  io.append_lines(
    "house/requests.csv",
    "R-107,Volta Cars,Morning Bell,Cars,Brittany; Paris,2027-06-01,2027-12-31,yes\n",
  )
  var screen = Screen.open()
  expect screen.press_on("R-107", "gy").contains("R-107 is granted.")

  replace_in("regions.csv", "Paris,France", "Paris,Brittany")
  _ = screen.press("r")
  expect screen.press_on("R-101", "h").contains("R-101 is held.")
  expect register_row("R-107").count("Brittany; Paris") == 2

  replace_in("regions.csv", "Paris,Brittany", "Paris,France")
  queue = screen.press("r")
  expect queue.contains("Loaded the files again.") and queue.contains("R-101 for Meridian Savings")
}

test "a hold's letter stays as it's typed, until its request changes" {
  run_as_written()
  _ = Screen.open().press_on("R-104", "h")
  letter =
    "Offer summary for Dana Ruiz, Green Grocer\nFee agreed by phone: $4,000\n" + summary_of("R-104")
  io.save("house/offers/R-104.txt", letter)

  var screen = Screen.open()
  expect screen.press_on("R-101", "h").contains("R-101 is held.")
  expect screen.status("R-104") == "held" and summary_of("R-104") == letter

  replace_in("requests.csv", "Green Grocer", "Blue Grocer")
  _ = screen.press("r")
  expect screen.status("R-104") == "waiting" and not Fs.files.has("house/offers/R-104.txt")
}

test "a line that begins as one of a summary's does can go above or below it" {
  run_as_written()
  _ = Screen.open().press_on("R-102", each("gy", "h"))
  line = each(
    "Request taken by phone on Monday.\n",
    "Tune approved by Dana.\n",
    "Industry contact: Dana\n",
    "Granted requests are invoiced monthly.\n",
  )
  letter = each(line + summary_of("R-102"), summary_of("R-102") + line)
  io.save("house/offers/R-102.txt", letter)
  expect Screen.open().press_on("R-101", "h").contains("R-101 is held.")
    and summary_of("R-102") == letter
}

test "y leaves a summary alone if it's wrapped, or its original is respelled or has a new one" {
  run_as_written()
  _ = Screen.open().press_on("R-101", "1y")
  (gap, original) =
    each(("\n", "Morning Bell,"), (" ", "Morning bell,"), (" ", "Morning Bell,Dawn\nDawn,"))
  letter = summary_of("R-101").replace("industry, ", "industry,{gap}") + "Fee 4000\n"
  io.save("house/offers/R-101.txt", letter)
  replace_in("regions.csv", "Ireland,Europe", "Ireland,World")
  replace_in("tunes.csv", "\nMorning Bell,", "\n{original}")

  var screen = Screen.open()
  expect losses_on(screen.press("")) == ["R-101 (Meridian Savings) loses Ireland"]
  expect screen.press("y").contains("The losses are accepted.") and summary_of("R-101") == letter
}

test "y leaves a summary alone if the slip that it asked about has been put right since" {
  run_as_written()
  _ = Screen.open().press_on("R-102", "gy")
  letter = summary_of("R-102") + "Fee 4000\n"
  io.save("house/offers/R-102.txt", letter)
  make_synth_an_original()

  var screen = Screen.open()
  io.save("house/tunes.csv", sample_file("tunes.csv"))
  expect screen.press("y").contains("The losses are accepted.") and summary_of("R-102") == letter
}

const family_left = "offers/R-102.txt promises the Open Road family, which R-102's tune has left. Remove the summary, and it will be written again."

test "a summary of a family that its tune has left stops the load, if there's nothing to ask" {
  run_as_written()
  _ = Screen.open().press_on("R-102", "gy")
  letter = summary_of("R-102").replace("the Open Road", each("the Open Road", "the Open\nRoad"))
  io.save("house/offers/R-102.txt", letter)
  make_synth_an_original()
  io.remove("house/accepted.json")

  files = copy Fs.files
  for _ in 0..2 {
    expect Screen.open() fails Problems { lines: [family_left] }
    expect Fs.files == files
  }

  io.remove("house/offers/R-102.txt")
  expect Screen.open().press("").contains("R-101 for Meridian Savings")
  expect file_has("offers/R-102.txt", "the Open Road Synth family")
}

test "if there are losses, they're asked about first, and y writes it again" {
  run_as_written()
  _ = Screen.open().press_on("R-102", "gy")
  io.save("house/offers/R-102.txt", summary_of("R-102").replace("the Open Road", "the Open\nRoad"))
  make_synth_an_original()

  var screen = Screen.open()
  expect losses_on(screen.press("")) == [
    "C-13 (Lone Star Motors) loses Open Road Synth",
    "R-102 (Maple Auto) loses Open Road; Open Road Acoustic",
  ]

  expect screen.press("y").contains("The losses are accepted.")
  expect file_has("offers/R-102.txt", "the Open Road Synth family")
}

test "such a summary that's put back stops a decision, and goes with the next losses" {
  run_as_written()
  _ = Screen.open().press_on("R-102", "gy")
  letter = summary_of("R-102")
  make_synth_an_original()
  var screen = Screen.open()
  _ = screen.press("y")

  io.save("house/offers/R-102.txt", letter)
  expect screen.press_on("R-103", "1y").contains("Nothing was decided")
  expect not file_has("register.csv", "R-103")

  delete_row("contracts.csv", "C-15")
  expect losses_on(screen.press("\rr")) == ["C-15 (Fizzwell) is gone"]
  expect screen.press("y").contains("The losses are accepted.")
  expect file_has("offers/R-102.txt", "the Open Road Synth family")
}

fn add_volta_request(regions: Str) {
  io.append_lines(
    "house/requests.csv",
    "R-107,Volta Cars,Morning Bell,Cars,{regions},2027-06-01,2027-12-31,yes\n",
  )
}

test "a refusal or a hold stands when a region that its request names is moved" {
  run_as_written()
  add_volta_request("Europe; Ireland")
  (keys, status) = each(("dy", "declined"), ("h", "held"))
  _ = Screen.open().press_on("R-107", keys)
  letter = summary_of("R-107") + "Fee 4000\n"
  io.save("house/offers/R-107.txt", letter)

  replace_in("regions.csv", "Ireland,Europe", "Ireland,World")
  var screen = Screen.open()
  expect screen.status("R-107") == status and summary_of("R-107") == letter
  expect screen.press_on("R-102", "h").contains("R-102 is held.")
  screen = Screen.open()
  expect screen.press("").contains("R-101 for Meridian Savings")
  expect screen.status("R-107") == status and summary_of("R-107") == letter

  replace_in("requests.csv", "Europe; Ireland", "Spain")
  _ = screen.press("r")
  expect screen.status("R-107") == "waiting" and not Fs.files.has("house/offers/R-107.txt")
}

test "a grant is asked about for the region that's moved, and stays granted" {
  run_as_written()
  add_volta_request("France; Paris")
  _ = Screen.open().press_on("R-107", "gy")
  replace_in("regions.csv", "Paris,France", "Paris,Europe")
  var screen = Screen.open()
  expect losses_on(screen.press(""))
    == ["C-11 (Harbor Bank) loses Paris", "R-107 (Volta Cars) loses Paris"]
  _ = screen.press("y")
  expect screen.press_on("R-102", "h").contains("R-102 is held.")

  desk = Screen.open().app.loaded.desk
  expect Screen.open().press("").contains("R-101 for Meridian Savings")
  expect request_on(desk, "R-107").granted() is some(terms)
    and desk.register.catalog.region_names(terms.regions) == "France"

  replace_in("requests.csv", "France; Paris", "Spain")
  expect Screen.open() fails Problems {
    lines: ["register.csv, line 3: R-107 has changed in requests.csv since it was granted"],
  }
}

test "a move that would give a grant a place that its request excepts stops the load" {
  run_as_written()
  add_volta_request("Europe (except France; Paris)")
  _ = Screen.open().press_on("R-107", "gy")
  replace_in("regions.csv", "Paris,France", "Paris,Europe")
  expect Screen.open() fails Problems {
    lines: [
      "register.csv, line 2: that's more than was asked for. If a region has been moved since R-107 was granted, move it back. Otherwise correct this row.",
    ],
  }

  replace_in("regions.csv", "Paris,Europe", "Paris,France")
  expect Screen.open().status("R-107") == "granted"
}

test "a hold from before the regions were kept as typed stands, until one of them is moved" {
  run_as_written()
  add_volta_request("Europe; Ireland")
  _ = Screen.open().press_on("R-107", "h")
  replace_in("register.csv", "Europe; Ireland", "Europe")
  expect Screen.open().status("R-107") == "held"

  replace_in("regions.csv", "Ireland,Europe", "Ireland,World")
  expect Screen.open().status("R-107") == "waiting"
}

fn rename(from: Str, to: Str, list: Str = "regions.csv") {
  replace_in_all([list, "requests.csv"], from, to)
}

test "a refusal is waiting again once a region's name is corrected" {
  run_as_written()
  _ = Screen.open().press_on("R-105", "dy")
  rename("Mexico", "México")
  var screen = Screen.open()
  expect losses_on(screen.press("")) == ["C-15 (Fizzwell) loses Mexico"]
  expect screen.press("y").contains("The losses are accepted.")
  expect screen.status("R-105") == "waiting" and not Fs.files.has("house/offers/R-105.txt")
  expect Screen.open().press("").contains("R-101 for Meridian Savings")
}

test "so is a hold, once an industry's name is corrected" {
  run_as_written()
  io.append_lines("house/industries.csv", "Airlnes\n")
  add_volta_request("Spain")
  replace_in("requests.csv", "Cars,Spain", "Airlnes,Spain")
  expect Screen.open().press_on("R-107", "h").contains("R-107 is held.")

  rename("Airlnes", "Airlines", "industries.csv")
  var screen = Screen.open()
  expect screen.press("").contains("R-101 for Meridian Savings")
  expect screen.status("R-107") == "waiting" and not Fs.files.has("house/offers/R-107.txt")
}

test "correcting a name that's been granted stops the load, which says what to do" {
  run_as_written()
  _ = Screen.open().press_on("R-102", "gy")
  rename("Canada", "Kanada")
  files = copy Fs.files
  expect Screen.open() fails Problems {
    lines: [
      "register.csv, line 2: the region Canada isn't listed. R-102 is granted, so undo that change to the lists, or correct this row and remove its summary.",
    ],
  }

  expect Fs.files == files
  if each(true, false) {
    rename("Kanada", "Canada")
    expect Screen.open().press("").contains("R-101 for Meridian Savings")
  } else {
    replace_in("register.csv", "Canada", "Kanada")
    io.remove("house/offers/R-102.txt")
    expect Screen.open().press("y").contains("The losses are accepted.")
    expect file_has("offers/R-102.txt", "Granted    Kanada")
  }
}

test "so does correcting one that only a withdrawn request has" {
  run_as_written()
  _ = Screen.open().press_on("R-105", each("dy", "h"))
  delete_row("requests.csv", "R-105")
  rename("Mexico", "México")
  expect Screen.open() fails Problems {
    lines: [
      "register.csv, line 2: the region Mexico isn't listed. R-105 is no longer in requests.csv, so undo that change to the lists, or correct or delete this row.",
    ],
  }

  delete_row("register.csv", "R-105")
  expect Screen.open().press("y").contains("The losses are accepted.")
}
