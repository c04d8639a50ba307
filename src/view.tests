// These tests type into the view with no terminal, and with the sample on a fake disk.
import io
import ./decisions { request_on }
import ./disk {
  add_markets, add_volta_request, delete_row, file_has, make_synth_an_original, replace_in,
  replace_in_all, summary_of,
}
import ./sample { sample_disk, sample_file }
import ./screens {
  Screen, clear_field, down, end, escape, home, left, losses_on, page_down, right, up,
}
import ./sheet { Problems }

with Fs, Disk, FileInfo, FileControl = sample_disk()

test "a contract that's added while the dialog is open stops the grant" {
  run_as_written()
  var screen = Screen.open()
  _ = screen.press_on("R-102", "g")
  io.append_lines("house/contracts.csv", "C-16,Ace,Open Road,Cars,Canada,2027-01-01,forever,no\n")
  expect screen.press("y").contains("Nothing was decided")
    and not Fs.files.has("house/register.csv")
  expect screen.press("\r").contains("Ace already uses Open Road (C-16)")
}

test "a full disk is reported, and the request goes on waiting" {
  run_as_written()
  var screen = Screen.open()
  Fs.free_bytes = 0
  expect screen.press_on("R-102", "gy").contains("The decision may not be saved")
  expect screen.status("R-102") == "waiting"
}

test "a summary that can't be written is reported" {
  run_as_written()
  var screen = Screen.open()
  Fs.free_bytes = 400
  expect screen.press_on("R-101", "h").contains("A summary can't be written")
    and file_has("register.csv", "R-101,held")
}

test "a trim is checked as it's edited, and can be granted once it's free" {
  var screen = Screen.open()
  expect screen.press_on("R-101", "t\r").contains("Trim the request from Meridian Savings")
  expect screen.press("").contains("[x] Germany  blocked")

  // Untick Germany, and start after the promise in France.
  expect screen.press(down.repeat(4) + " ").contains("Blocked by 1 licence")
  expect screen.press("\t{clear_field}2027-07\r").contains("Not yet: the start has to be a date")
  expect screen.press("-01").contains("Free. It breaks no promise.")
  expect screen.press("\r").contains("Europe (except Germany), 2027-07-01 to 2028-02-29")

  // Saying no goes back to the draft.
  expect screen.press("n").contains("[ ] Germany")
  expect screen.press("\ry").contains("R-101 is trimmed.")
  expect file_has(
    "offers/R-101.txt",
    "Granted    Europe (except Germany), 2027-07-01 to 2028-02-29",
  )
}

test "a trim can give up sole use" {
  expect Screen.open().press_on("R-104", "t\t\t\t \ry").contains("R-104 is trimmed.")
  expect file_has("offers/R-104.txt", "Granted    Ireland, 2027-05-01 to 2028-04-30, not exclusive")
}

test "Escape drops a trim" {
  var screen = Screen.open()
  _ = screen.press_on("R-101", "t ")
  expect not screen.press(escape).contains("Trim the") and not Fs.files.has("house/register.csv")
}

test "a shared grant's summary doesn't deny the sole use that its client has by a contract" {
  run_as_written()
  io.append_lines(
    "house/requests.csv",
    "R-107,Harbor Bank,Morning Bell Brass,Banking,Paris,2027-02-01,2027-03-31,no\n",
  )
  expect Screen.open().press_on("R-107", "gy").contains("R-107 is granted.")
  written = summary_of("R-107")
  expect written.ends_with("\nThis grant does not give sole use.\n")
  expect not written.lower_ascii().contains("other client")

  // One that was written with the earlier wording stays valid, and stays as it is.
  earlier =
    written.replace("This grant does not give sole use.", "Other clients may use this tune too.")
  io.save("house/offers/R-107.txt", earlier)
  expect Screen.open().press("").contains("Decided 1") and file_has("offers/R-107.txt", earlier)
}

test "a refusal's summary goes when its request is changed to another client" {
  run_as_written()
  expect Screen.open().press_on("R-101", "dy").contains("R-101 is declined.")
  replace_in("requests.csv", "Meridian Savings", "Alder Bank")
  var screen = Screen.open()
  expect screen.status("R-101") == "waiting"
  expect not Fs.files.has("house/offers/R-101.txt")

  expect screen.press_on("R-101", "h").contains("R-101 is held.")
  expect file_has("offers/R-101.txt", "Offer summary for Alder Bank")
  expect not file_has("offers/R-101.txt", "Meridian Savings")
}

test "a tune that leaves its family is asked about, until it's put back" {
  run_as_written()
  var screen = Screen.open()
  _ = screen.press_on("R-102", "gy")
  make_synth_an_original()
  asking = screen.press("r")
  expect losses_on(asking) == [
    "C-13 (Lone Star Motors) loses Open Road Synth",
    "R-102 (Maple Auto) loses Open Road; Open Road Acoustic",
  ]

  files = copy Fs.files
  for key in ["g", "1", "t", "h", "d", "\r", escape] { expect screen.press(key) == asking }
  expect Fs.files == files

  Fs.write_file("house/tunes.csv", sample_file("tunes.csv"))
  queue = screen.press("r")
  expect queue.contains("R-103 for Volta Cars") and losses_on(queue).is_empty()

  // Canada is only offered from the day after Maple Auto's year ends.
  expect queue.contains("1 North America (except Canada; Texas), 2027-06-01 to 2028-05-31")
  expect queue.contains("2 North America (except Texas), 2028-04-01 to 2028-05-31")
  expect screen.app.review?.offers.size == 2
}

test "a place that leaves its region is asked about at each start, until y accepts it" {
  run_as_written()
  _ = Screen.open()
  replace_in("regions.csv", "Paris,France", "Paris,Europe")
  var declining = Screen.open()
  expect losses_on(declining.press("")) == ["C-11 (Harbor Bank) loses Paris"]
  _ = declining.press(each("n", "q"))
  expect declining.session.has_quit()

  expect losses_on(Screen.open().press("")) == ["C-11 (Harbor Bank) loses Paris"]
  expect Screen.open()
    .press("y")
    .contains("1 Europe (except France; Germany), 2027-03-01 to 2028-02-29")
  expect Screen.open().press("").contains("R-101 for Meridian Savings")
}

test "a contract that's gone is asked about, and y accepts only what was shown" {
  run_as_written()
  _ = Screen.open()
  delete_row("contracts.csv", "C-15")
  var screen = Screen.open()
  expect losses_on(screen.press("")) == ["C-15 (Fizzwell) is gone"]

  replace_in("contracts.csv", "2028-10-31", "2028-06-30")
  shortened: List<Text> = ["C-12 (Lindenkasse) loses 2028-07-01 to 2028-10-31"]
  expect losses_on(screen.press("yh")) == shortened and not Fs.files.has("house/register.csv")
  expect losses_on(Screen.open().press("")) == shortened

  _ = screen.press("y")
  after = screen.choose("R-105")
  expect after.contains("R-105 for Popsy Cola") and after.contains("Free. It breaks no promise.")
}

test "sorting, respelling and widening ask nothing, and what was added is watched from then on" {
  run_as_written()
  _ = Screen.open()
  replace_in("regions.csv", "Paris,France", "Paris,Brittany\nLyon,France")
  rows = sample_file("contracts.csv").lines().map(line => copy line)
  io.save("house/contracts.csv", rows[0] + "\n" + rows[1..].reversed().join("\n"))
  replace_in("contracts.csv", "Fizzwell", "FIZZWELL")
  replace_in("contracts.csv", "2028-10-31", "2029-10-31")
  expect Screen.open().press("").contains("R-101 for Meridian Savings")

  replace_in("regions.csv", "Lyon,France", "Lyon,Europe")
  expect losses_on(Screen.open().press("")) == ["C-11 (Harbor Bank) loses Lyon"]
}

test "y writes again a summary that would promise too much, and leaves the others as they are" {
  run_as_written()
  var screen = Screen.open()
  _ = screen.press_on("R-101", "1y")
  _ = screen.press_on("R-102", "gy")
  for name in ["R-101.txt", "R-102.txt"] {
    io.save("house/offers/{name}", "Dear Sam,\n" + io.read_text("house/offers/{name}"))
  }

  io.copy_file("house/offers/R-102.txt", "house/offers/a copy.txt")
  make_synth_an_original()
  replace_in("tunes.csv", "Three-Note Bell,Morning Bell Brass", "Three-Note Bell,")
  expect losses_on(screen.press("r")).has("R-101 (Meridian Savings) loses Three-Note Bell")
  expect file_has("offers/R-102.txt", "the Open Road family")

  expect screen.press("y").contains("The losses are accepted.")
  expect io.list_names("house/offers") == ["R-101.txt", "R-102.txt"]
  expect file_has("offers/R-102.txt", "the Open Road Synth family")
  expect file_has("offers/R-101.txt", "Dear Sam")
}

test "a folder whose accepted.json can't be saved opens, and is watched for as long as it's open" {
  run_as_written()
  if each(true, false) { _ = Screen.open() }
  io.append_lines("house/contracts.csv", "C-16,Ace,Open Road,Cars,Spain,2027-01-01,forever,no\n")
  Fs.free_bytes = 400
  var screen = Screen.open()
  expect screen.press("").contains("accepted.json can't be saved")
  expect screen.press("\rh").contains("The decision may not be saved")
  expect not Fs.files.has("house/register.csv")

  Fs.free_bytes = 1_000_000
  delete_row("contracts.csv", "C-16")
  expect losses_on(screen.press("\rr")) == ["C-16 (Ace) is gone"]
  expect screen.press("y").contains("The losses are accepted.")
}

test "deleting accepted.json while the folder is open accepts nothing" {
  run_as_written()
  var screen = Screen.open()
  io.remove("house/accepted.json")
  delete_row("contracts.csv", "C-15")
  expect screen.press("h").contains("Nothing was decided")
  expect losses_on(screen.press("\r")) == ["C-15 (Fizzwell) is gone"]
}

test "a long list of losses can be read to its end, and the next list starts at its top" {
  run_as_written()
  add_markets(300)
  for number in 0..40 {
    io.append_lines(
      "house/contracts.csv",
      "A{number},Al,Pocket Polka,Cars,Spain,2027-01-01,forever,no\n",
    )
  }

  _ = Screen.open()
  delete_row("contracts.csv", "A")
  replace_in("regions.csv", ",Ohio", ",")
  (columns, rows) = each((80, 24), (40, 10))
  var screen = Screen.open(columns, rows)

  // C-15's one loss is taller than the screen.
  first = screen.press("")
  var read = copy first, shown = copy first
  loop {
    next = screen.press(down)
    if next == shown { break }
    read += next
    shown = next
  }

  expect read.contains(" 150;") and read.contains(" 299") and shown.contains("A39 (Al) is gone")

  // The scroll bar's length depends on which items have been measured.
  expect screen.press("r").replace("┃", " ").lines()[..6] == first.replace("┃", " ").lines()[..6]
}

test "a mistake that's made while it asks is reported, and the question stays" {
  run_as_written()
  _ = Screen.open()
  delete_row("contracts.csv", "C-15")
  var screen = Screen.open()
  Fs.write_file("house/tunes.csv", "")
  expect screen.press("r").contains("tunes.csv has no column named tune")
  expect losses_on(screen.press("y\r")) == ["C-15 (Fizzwell) is gone"]

  Fs.write_file("house/tunes.csv", sample_file("tunes.csv"))
  expect losses_on(screen.press("r")) == ["C-15 (Fizzwell) is gone"]
}

test "a grant with exceptions has the places that are listed later, unless they're in one" {
  run_as_written()
  var screen = Screen.open()
  expect screen.offers() == [
    "Europe (except France; Germany), 2027-03-01 to 2028-02-29",
    "Europe (except France), 2027-03-01 to 2027-10-31",
    "Europe (except Germany), 2027-07-01 to 2028-02-29",
    "Europe, 2027-07-01 to 2027-10-31",
  ]

  _ = screen.press_on("R-101", "1y")
  expect file_has(each("register.csv", "offers/R-101.txt"), "Europe (except France; Germany)")
  expect file_has("offers/R-101.txt", "The excepted places are not granted.")

  io.append_lines("house/regions.csv", "Portugal,Europe\nLyon,France\n")
  io.append_lines(
    "house/requests.csv",
    "R-107,Alder Bank,Morning Bell,Banking,Portugal; Lyon,2027-08-01,2027-09-30,yes\n",
  )
  screen = Screen.open()
  shown = screen.choose("R-107")
  expect shown.contains("Portugal; Lyon, 2027-08-01") and shown.contains("Blocked by 1 licence")
  expect shown.contains("(R-101)") and shown.contains("The overlap is Portugal, 2027-08-01")
  expect screen.offers() == ["Lyon, 2027-08-01 to 2027-09-30"]
}

test "one client can have a region, and another its exception" {
  run_as_written()
  year = "2027-01-01,2027-12-31,yes\n"
  io.append_lines(
    "house/contracts.csv",
    "C-16,Tiller Trucks,Pocket Polka,Cars,Paris; Europe (except France),{year}",
  )
  io.append_lines("house/requests.csv", "R-107,Volta Cars,Pocket Polka,Cars,World,{year}")
  var screen = Screen.open()
  expect screen.choose("R-107").contains("The overlap is Europe (except France); Paris, 2027")
  expect screen.offers()
    == ["World (except Europe); France (except Paris), 2027-01-01 to 2027-12-31"]

  expect screen.press("1y").contains("R-107 is trimmed.")
  expect Screen.open().press("").contains("Decided 1")
}

test "a summary that has lost an exception stops the load" {
  run_as_written()
  expect Screen.open().press_on("R-103", "1y").contains("R-103 is trimmed.")
  path: Path = "house/offers/R-103.txt"
  io.save(path, io.read_text(path).replace(" (except Texas)", ""))
  expect Screen.open() fails Problems {
    lines: [
      "offers/R-103.txt promises more than register.csv grants to R-103. Restore that row, or remove the summary.",
    ],
  }
}

test "a trim shows its regions in words, and grants those words" {
  var screen = Screen.open()
  rest = screen.press_on("R-103", "t" + down.repeat(3) + " ")
  expect rest.contains("Regions: North America (except United States)  ")
  expect rest.contains("Free. It breaks no promise.") and rest.contains("[-] North America")

  words = "North America (except United States); Ohio"
  expect screen.press(down + down + " ").contains("Regions: {words}  ")
  expect screen.press("\ry").contains("R-103 is trimmed.")
  expect file_has("register.csv", words)
  expect file_has("offers/R-103.txt", "This is less than was asked for: fewer regions.")
}

test "a trim names Enter just when it would grant, wherever the focus is and however long it is" {
  run_as_written()
  if each(true, false) {
    add_markets(120)
    taken = List.filled_by(120, number => "Market number {number}").join(";")
    replace_in("requests.csv", "North America", "North America (except {taken})")
  }

  var screen = Screen.open()
  untick_texas = each(copy "", end + " ")
  typed = each("", "\t", "\t\t", "\tx")
  shown = screen.press_on("R-103", "t" + untick_texas + typed)
  would_grant = untick_texas != "" and typed != "\tx"
  expect shown.contains("Regions: North America")
  expect shown.contains("Enter grants") == would_grant
  expect screen.press("\r").contains("Grant R-103") == would_grant
}

test "a request's own exception can't be ticked, and retyping its places leaves it held" {
  run_as_written()
  typed = "united states ( EXCEPT texas )"
  io.append_lines(
    "house/requests.csv",
    "R-107,Volta Cars,Open Road,Cars,{typed},2027-06-01,2027-12-31,no\n",
  )
  var screen = Screen.open()
  shown = screen.choose("R-107")
  expect shown.contains("United States (except Texas), 2027") and shown.contains("Free. It breaks")

  expect screen.press("t ").contains("no region is ticked")
  trimming = screen.press(" ")
  expect trimming.contains("Regions: United States (except Texas)")
  expect not trimming.contains("] Texas") and not trimming.contains("  blocked  ")
  _ = screen.press(escape)
  expect screen.press("h").contains("R-107 is held.")

  replace_in("requests.csv", typed, "Ohio; United States (except Texas)")
  expect screen.press("r").contains("It was held")
  replace_in(
    "requests.csv",
    "Ohio; United States (except Texas)",
    "United States (except Texas); Texas",
  )
  widened = screen.press("r")
  expect screen.status("R-107") == "waiting"
  expect widened.contains("United States, 2027-06-01") and widened.contains("(C-13)")
}

test "a new exception is asked about, and dropping it isn't" {
  run_as_written()
  var screen = Screen.open()
  replace_in("contracts.csv", "World", "World (except Mexico)")
  expect losses_on(screen.press("r")) == ["C-15 (Fizzwell) loses Mexico"]
  _ = screen.press("y")
  freed = screen.choose("R-105")
  expect freed.contains("R-105 for Popsy Cola") and freed.contains("Free. It breaks no promise.")

  replace_in("contracts.csv", "World (except Mexico)", "World")
  blocked = screen.press("r")
  expect blocked.contains("R-105 for Popsy Cola") and blocked.contains("Blocked by 1 licence")

  replace_in("contracts.csv", "France", "Brittany; Paris")
  expect losses_on(screen.press("r"))
    == ["C-11 (Harbor Bank) loses France (except Brittany; Paris)"]
}

// Returns the line with the later dates, after the one that's above it.
fn later_on(screen: Str) -> (Text, Text)? {
  lines = screen.replace("│", "").replace("┃", "").lines().map(line => copy line.trim())
  at = try lines.find_where(line => line.contains("In full later"))
  (lines[at - 1], lines[at])
}

const nothing_available = "No part of it is available."

test "a request with no offers is told when it could run, and is free once it asks for then" {
  run_as_written()
  var screen = Screen.open()
  shown = screen.choose("R-105")
  expect later_on(shown) == (nothing_available, "In full later: 2030-01-01 to 2030-11-30")
  expect screen.press("1ygy") == shown and not Fs.files.has("house/register.csv")

  declined = screen.press("dy" + right)
  expect declined.contains("It was declined") and later_on(declined) == later_on(shown)
  expect summary_of("R-105").ends_with(
    "\n\nYou could ask for all of it from 2030-01-01 to 2030-11-30. Those dates are not reserved.\n"
  )

  replace_in("requests.csv", "Mexico,2027-02-01,2027-12-31", "Mexico,2030-01-01,2030-11-30")
  _ = screen.press("r" + left)
  free = screen.choose("R-105")
  expect free.contains("R-105 for Popsy Cola") and free.contains("Free. It breaks no promise.")
  expect screen.app.review?.request.status() == "waiting" and later_on(free) is none
}

test "the later dates come under the offers, have no number, and go once it's granted" {
  var screen = Screen.open(rows: 40)
  shown = screen.choose("R-101")
  expect later_on(shown)
    == (
      "4 Europe, 2027-07-01 to 2027-10-31  later start, earlier end",
      "In full later: 2028-11-01 to 2029-11-01",
    )
  expect screen.offers().size == 4 and screen.press("5y") == shown

  granted = screen.press("1y" + right)
  expect granted.contains("It was trimmed") and later_on(granted) is none
  expect not summary_of("R-101").contains("2028-11-01")
}

test "a held request keeps its later dates" {
  var screen = Screen.open(rows: 40)
  shown = screen.choose("R-104")
  expect later_on(shown)?.1 == "In full later: 2028-01-01 to 2028-12-31"
  expect screen.offers().size == 2

  held = screen.press("h")
  expect held.contains("It was held") and later_on(held) == later_on(shown)
  expect file_has("offers/R-104.txt", "all of it from 2028-01-01 to 2028-12-31.")
  expect Screen.open().press("").contains("R-101 for Meridian Savings")
}

test "a summary from before there were later dates stays as it is" {
  run_as_written()
  _ = Screen.open().press_on("R-104", "h")
  earlier = copy summary_of("R-104").cut_text("\nYou could ask").0
  io.save("house/offers/R-104.txt", earlier)
  expect Screen.open().press_on("R-101", "h").contains("R-101 is held.")
  expect summary_of("R-104") == earlier
}

test "a request that's free, is blocked for good or has no end has no later dates" {
  run_as_written()
  var screen = Screen.open(rows: 40)
  expect later_on(screen.choose(each("R-102", "R-103", "R-106"))) is none

  replace_in("requests.csv", "Mexico,2027-02-01,2027-12-31", "Mexico,2027-02-01,forever")
  _ = screen.press("r")
  expect later_on(screen.choose("R-105")) is none
  expect screen.offers() == ["Mexico, from 2030-01-01, with no end"]
}

test "the later dates follow a grant with no reload" {
  run_as_written()
  io.append_lines(
    "house/requests.csv",
    "R-107,Alder Motors,Open Road,Cars,Canada,2027-09-01,2027-11-30,yes\n",
  )
  var screen = Screen.open()
  expect screen.choose("R-107").contains("Free. It breaks no promise.")

  _ = screen.press_on("R-102", "gy")
  blocked = screen.choose("R-107")
  expect blocked.contains("R-107 for Alder Motors")
  expect later_on(blocked)?.1 == "In full later: 2028-04-01 to 2028-06-30"
}

test "the later dates can end on 9999-12-30, and no later" {
  run_as_written()
  var screen = Screen.open()
  replace_in("contracts.csv", "2029-12-31", "9999-01-30")
  expect later_on(screen.press_on("R-105", "r"))?.1 == "In full later: 9999-01-31 to 9999-12-30"

  replace_in("contracts.csv", "9999-01-30", "9999-01-31")
  shown = screen.press("r")
  expect shown.contains(nothing_available) and later_on(shown) is none
}

test "the later dates don't run into a licence that starts after the blocker has ended" {
  run_as_written()
  io.append_lines(
    "house/contracts.csv",
    "C-16,Ace,Pocket Polka,Soft drinks,Mexico,2030-06-01,2030-06-30,yes\n",
  )
  expect later_on(Screen.open().choose("R-105"))?.1 == "In full later: 2030-07-01 to 2031-05-30"
}

test "on a small screen, the details scroll to the later dates" {
  expect later_on(Screen.open().press_on("R-101", "\t" + down.repeat(3)))?.1
    == "In full later: 2028-11-01 to 2029-11-01"
}

fn register_row(id: Str) -> Text {
  saved = io.read_text("house/register.csv")
  saved.lines().first_where(line => line.contains(id)) else panic("it has been decided")
}

test "an exception that's moved into another by mistake outlasts a decision" {
  run_as_written()
  var screen = Screen.open()
  _ = screen.press_on("R-101", "1y")
  row = register_row("R-101")
  expect row.contains("Europe (except France; Germany)")

  replace_in("regions.csv", "Germany,Europe", "Germany,France")
  expect screen.press_on("R-102", "rh").contains("R-102 is held.") and register_row("R-101") == row

  replace_in("regions.csv", "Germany,France", "Germany,Europe")
  expect losses_on(screen.press("r")) == ["C-11 (Harbor Bank) loses Germany"]
  expect screen.press("y").contains("R-102 for Maple Auto")
}

test "so does a region that's moved into another, as granted and as asked for" {
  run_as_written()
  io.append_lines(
    "house/requests.csv",
    "R-107,Volta Cars,Morning Bell,Cars,Brittany; Paris,2027-06-01,2027-12-31,yes\n",
  )
  var screen = Screen.open()
  expect screen.press_on("R-107", "gy").contains("R-107 is granted.")

  replace_in("regions.csv", "Paris,France", "Paris,Brittany")
  _ = screen.press("r")
  expect screen.press_on("R-101", "h").contains("R-101 is held.")
  expect register_row("R-107").count("Brittany; Paris") == 2

  replace_in("regions.csv", "Paris,Brittany", "Paris,France")
  queue = screen.press("r")
  expect queue.contains("Loaded the files again.") and queue.contains("R-101 for Meridian Savings")
}

test "a hold's letter stays as it's typed, until its request changes" {
  run_as_written()
  _ = Screen.open().press_on("R-104", "h")
  letter =
    "Offer summary for Dana Ruiz, Green Grocer\nFee agreed by phone: $4,000\n" + summary_of("R-104")
  io.save("house/offers/R-104.txt", letter)

  var screen = Screen.open()
  expect screen.press_on("R-101", "h").contains("R-101 is held.")
  expect screen.status("R-104") == "held" and summary_of("R-104") == letter

  replace_in("requests.csv", "Green Grocer", "Blue Grocer")
  _ = screen.press("r")
  expect screen.status("R-104") == "waiting" and not Fs.files.has("house/offers/R-104.txt")
}

test "a line that begins as one of a summary's does can go above or below it" {
  run_as_written()
  _ = Screen.open().press_on("R-102", each("gy", "h"))
  line = each(
    "Request taken by phone on Monday.\n",
    "Tune approved by Dana.\n",
    "Industry contact: Dana\n",
    "Granted requests are invoiced monthly.\n",
  )
  letter = each(line + summary_of("R-102"), summary_of("R-102") + line)
  io.save("house/offers/R-102.txt", letter)
  expect Screen.open().press_on("R-101", "h").contains("R-101 is held.")
    and summary_of("R-102") == letter
}

test "y leaves a summary alone if it's wrapped, or its original is respelled or has a new one" {
  run_as_written()
  _ = Screen.open().press_on("R-101", "1y")
  (gap, original) =
    each(("\n", "Morning Bell,"), (" ", "Morning bell,"), (" ", "Morning Bell,Dawn\nDawn,"))
  letter = summary_of("R-101").replace("industry, ", "industry,{gap}") + "Fee 4000\n"
  io.save("house/offers/R-101.txt", letter)
  replace_in("regions.csv", "Ireland,Europe", "Ireland,World")
  replace_in("tunes.csv", "\nMorning Bell,", "\n{original}")

  var screen = Screen.open()
  expect losses_on(screen.press("")) == ["R-101 (Meridian Savings) loses Ireland"]
  expect screen.press("y").contains("The losses are accepted.") and summary_of("R-101") == letter
}

test "y leaves a summary alone if the slip that it asked about has been put right since" {
  run_as_written()
  _ = Screen.open().press_on("R-102", "gy")
  letter = summary_of("R-102") + "Fee 4000\n"
  io.save("house/offers/R-102.txt", letter)
  make_synth_an_original()

  var screen = Screen.open()
  io.save("house/tunes.csv", sample_file("tunes.csv"))
  expect screen.press("y").contains("The losses are accepted.") and summary_of("R-102") == letter
}

const family_left = "offers/R-102.txt promises the Open Road family, which R-102's tune has left. Remove the summary, and it will be written again."

test "a summary of a family that its tune has left stops the load, if there's nothing to ask" {
  run_as_written()
  _ = Screen.open().press_on("R-102", "gy")
  letter = summary_of("R-102").replace("the Open Road", each("the Open Road", "the Open\nRoad"))
  io.save("house/offers/R-102.txt", letter)
  make_synth_an_original()
  io.remove("house/accepted.json")

  files = copy Fs.files
  for _ in 0..2 {
    expect Screen.open() fails Problems { lines: [family_left] }
    expect Fs.files == files
  }

  io.remove("house/offers/R-102.txt")
  expect Screen.open().press("").contains("R-101 for Meridian Savings")
  expect file_has("offers/R-102.txt", "the Open Road Synth family")
}

test "if there are losses, they're asked about first, and y writes it again" {
  run_as_written()
  _ = Screen.open().press_on("R-102", "gy")
  io.save("house/offers/R-102.txt", summary_of("R-102").replace("the Open Road", "the Open\nRoad"))
  make_synth_an_original()

  var screen = Screen.open()
  expect losses_on(screen.press("")) == [
    "C-13 (Lone Star Motors) loses Open Road Synth",
    "R-102 (Maple Auto) loses Open Road; Open Road Acoustic",
  ]

  expect screen.press("y").contains("The losses are accepted.")
  expect file_has("offers/R-102.txt", "the Open Road Synth family")
}

test "such a summary that's put back stops a decision, and goes with the next losses" {
  run_as_written()
  _ = Screen.open().press_on("R-102", "gy")
  letter = summary_of("R-102")
  make_synth_an_original()
  var screen = Screen.open()
  _ = screen.press("y")

  io.save("house/offers/R-102.txt", letter)
  expect screen.press_on("R-103", "1y").contains("Nothing was decided")
  expect not file_has("register.csv", "R-103")

  delete_row("contracts.csv", "C-15")
  expect losses_on(screen.press("\rr")) == ["C-15 (Fizzwell) is gone"]
  expect screen.press("y").contains("The losses are accepted.")
  expect file_has("offers/R-102.txt", "the Open Road Synth family")
}

test "a refusal or a hold stands when a region that its request names is moved" {
  run_as_written()
  add_volta_request("Europe; Ireland")
  (keys, status) = each(("dy", "declined"), ("h", "held"))
  _ = Screen.open().press_on("R-107", keys)
  letter = summary_of("R-107") + "Fee 4000\n"
  io.save("house/offers/R-107.txt", letter)

  replace_in("regions.csv", "Ireland,Europe", "Ireland,World")
  var screen = Screen.open()
  expect screen.status("R-107") == status and summary_of("R-107") == letter
  expect screen.press_on("R-102", "h").contains("R-102 is held.")
  screen = Screen.open()
  expect screen.press("").contains("R-101 for Meridian Savings")
  expect screen.status("R-107") == status and summary_of("R-107") == letter

  replace_in("requests.csv", "Europe; Ireland", "Spain")
  _ = screen.press("r")
  expect screen.status("R-107") == "waiting" and not Fs.files.has("house/offers/R-107.txt")
}

test "a grant is asked about for the region that's moved, and stays granted" {
  run_as_written()
  add_volta_request("France; Paris")
  _ = Screen.open().press_on("R-107", "gy")
  replace_in("regions.csv", "Paris,France", "Paris,Europe")
  var screen = Screen.open()
  expect losses_on(screen.press(""))
    == ["C-11 (Harbor Bank) loses Paris", "R-107 (Volta Cars) loses Paris"]
  _ = screen.press("y")
  expect screen.press_on("R-102", "h").contains("R-102 is held.")

  desk = Screen.open().app.loaded.desk
  expect Screen.open().press("").contains("R-101 for Meridian Savings")
  expect request_on(desk, "R-107").granted() is some(terms)
    and desk.register.catalog.region_names(terms.regions) == "France"

  replace_in("requests.csv", "France; Paris", "Spain")
  expect Screen.open() fails Problems {
    lines: ["register.csv, line 3: R-107 has changed in requests.csv since it was granted"],
  }
}

test "a move that would give a grant a place that its request excepts stops the load" {
  run_as_written()
  add_volta_request("Europe (except France; Paris)")
  _ = Screen.open().press_on("R-107", "gy")
  replace_in("regions.csv", "Paris,France", "Paris,Europe")
  expect Screen.open() fails Problems {
    lines: [
      "register.csv, line 2: that's more than was asked for. If a region has been moved since R-107 was granted, move it back. Otherwise correct this row.",
    ],
  }

  replace_in("regions.csv", "Paris,Europe", "Paris,France")
  expect Screen.open().status("R-107") == "granted"
}

test "a hold from before the regions were kept as typed stands, until one of them is moved" {
  run_as_written()
  add_volta_request("Europe; Ireland")
  _ = Screen.open().press_on("R-107", "h")
  replace_in("register.csv", "Europe; Ireland", "Europe")
  expect Screen.open().status("R-107") == "held"

  replace_in("regions.csv", "Ireland,Europe", "Ireland,World")
  expect Screen.open().status("R-107") == "waiting"
}

fn rename(from: Str, to: Str, list: Str = "regions.csv") {
  replace_in_all([list, "requests.csv"], from, to)
}

test "a refusal is waiting again once a region's name is corrected" {
  run_as_written()
  _ = Screen.open().press_on("R-105", "dy")
  rename("Mexico", "México")
  var screen = Screen.open()
  expect losses_on(screen.press("")) == ["C-15 (Fizzwell) loses Mexico"]
  expect screen.press("y").contains("The losses are accepted.")
  expect screen.status("R-105") == "waiting" and not Fs.files.has("house/offers/R-105.txt")
  expect Screen.open().press("").contains("R-101 for Meridian Savings")
}

test "so is a hold, once an industry's name is corrected" {
  run_as_written()
  io.append_lines("house/industries.csv", "Airlnes\n")
  add_volta_request("Spain")
  replace_in("requests.csv", "Cars,Spain", "Airlnes,Spain")
  expect Screen.open().press_on("R-107", "h").contains("R-107 is held.")

  rename("Airlnes", "Airlines", "industries.csv")
  var screen = Screen.open()
  expect screen.press("").contains("R-101 for Meridian Savings")
  expect screen.status("R-107") == "waiting" and not Fs.files.has("house/offers/R-107.txt")
}

test "correcting a name that's been granted stops the load, which says what to do" {
  run_as_written()
  _ = Screen.open().press_on("R-102", "gy")
  rename("Canada", "Kanada")
  files = copy Fs.files
  expect Screen.open() fails Problems {
    lines: [
      "register.csv, line 2: the region Canada isn't listed. R-102 is granted, so undo that change to the lists, or correct this row and remove its summary.",
    ],
  }

  expect Fs.files == files
  if each(true, false) {
    rename("Kanada", "Canada")
    expect Screen.open().press("").contains("R-101 for Meridian Savings")
  } else {
    replace_in("register.csv", "Canada", "Kanada")
    io.remove("house/offers/R-102.txt")
    expect Screen.open().press("y").contains("The losses are accepted.")
    expect file_has("offers/R-102.txt", "Granted    Kanada")
  }
}

test "so does correcting one that only a withdrawn request has" {
  run_as_written()
  _ = Screen.open().press_on("R-105", each("dy", "h"))
  delete_row("requests.csv", "R-105")
  rename("Mexico", "México")
  expect Screen.open() fails Problems {
    lines: [
      "register.csv, line 2: the region Mexico isn't listed. R-105 is no longer in requests.csv, so undo that change to the lists, or correct or delete this row.",
    ],
  }

  delete_row("register.csv", "R-105")
  expect Screen.open().press("y").contains("The losses are accepted.")
}
