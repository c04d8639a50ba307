// The box in which a request is trimmed by hand.
import ../disk { add_markets, file_has, replace_in }
import ../sample { sample_disk }
import ../screens { Screen, clear_field, down, end, escape }

with Fs, Disk, FileInfo, FileControl = sample_disk()

test "a trim is checked as it's edited, and can be granted once it's free" {
  var screen = Screen.open()
  expect screen.press_on("R-101", "t\r").contains("Trim the request from Meridian Savings")
  expect screen.press("").contains("[x] Germany  blocked")

  // Untick Germany, and start after the promise in France.
  expect screen.press(down.repeat(4) + " ").contains("Blocked by 1 licence")
  expect screen.press("\t{clear_field}2027-07\r").contains("Not yet: the start has to be a date")
  expect screen.press("-01").contains("Free. It breaks no promise.")
  expect screen.press("\r").contains("Europe (except Germany), 2027-07-01 to 2028-02-29")

  // Saying no goes back to the draft.
  expect screen.press("n").contains("[ ] Germany")
  expect screen.press("\ry").contains("R-101 is trimmed.")
  expect file_has(
    "offers/R-101.txt",
    "Granted    Europe (except Germany), 2027-07-01 to 2028-02-29",
  )
}

test "a trim can give up sole use" {
  expect Screen.open().press_on("R-104", "t\t\t\t \ry").contains("R-104 is trimmed.")
  expect file_has("offers/R-104.txt", "Granted    Ireland, 2027-05-01 to 2028-04-30, not exclusive")
}

test "Escape drops a trim" {
  var screen = Screen.open()
  _ = screen.press_on("R-101", "t ")
  expect not screen.press(escape).contains("Trim the") and not Fs.files.has("house/register.csv")
}

test "a trim shows its regions in words, and grants those words" {
  var screen = Screen.open()
  rest = screen.press_on("R-103", "t" + down.repeat(3) + " ")
  expect rest.contains("Regions: North America (except United States)  ")
  expect rest.contains("Free. It breaks no promise.") and rest.contains("[-] North America")

  words = "North America (except United States); Ohio"
  expect screen.press(down + down + " ").contains("Regions: {words}  ")
  expect screen.press("\ry").contains("R-103 is trimmed.")
  expect file_has("register.csv", words)
  expect file_has("offers/R-103.txt", "This is less than was asked for: fewer regions.")
}

test "a trim names Enter just when it would grant, wherever the focus is and however long it is" {
  run_as_written()
  if each(true, false) {
    add_markets(120)
    taken = List.filled_by(120, number => "Market number {number}").join(";")
    replace_in("requests.csv", "North America", "North America (except {taken})")
  }

  var screen = Screen.open()
  untick_texas = each(copy "", end + " ")
  typed = each("", "\t", "\t\t", "\tx")
  shown = screen.press_on("R-103", "t" + untick_texas + typed)
  would_grant = untick_texas != "" and typed != "\tx"
  expect shown.contains("Regions: North America")
  expect shown.contains("Enter grants") == would_grant
  expect screen.press("\r").contains("Grant R-103") == would_grant
}
