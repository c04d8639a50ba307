// What the three lists and a request's details show, and how the manager gets around them.
import ../disk { replace_in }
import ../fixtures { terms_header }
import ../sample { sample_disk }
import ../screens { Screen, down, end, home, right, up }

with Fs, Disk, FileInfo, FileControl = sample_disk()

test "a blocked request is shown with the promises it would break, and its offers" {
  screen = Screen.open().choose("R-101")
  expect screen.contains("Morning Bell Bossa (Morning Bell family) for Banking, exclusive")
  expect screen.contains("Harbor Bank was promised sole use of Morning Bell Brass (C-11)")
  expect screen.contains("The overlap is France, 2027-03-01 to 2027-06-30")
  expect screen.contains(
    "1 Europe (except France; Germany), 2027-03-01 to 2028-02-29  fewer regions"
  )
}

test "a free request names the requests that compete with it" {
  screen = Screen.open().choose("R-102")
  expect screen.contains("Free. It breaks no promise.")
  expect screen.contains("Competes with R-103 (Volta Cars, waiting)")
}

test "the list says which requests are free" {
  rows = Screen.open().press("").lines().filter(line => line.contains(" waiting "))
  expect rows[..4].map(row => (row.contains(" free "), row.contains(" blocked")))
    == [(false, true), (true, false), (false, true), (false, true)]
}

test "an overlap is shown as the smaller region, whichever side that's on" {
  expect Screen.open().choose("R-105").contains("The overlap is Mexico, 2027-02-01 to 2027-12-31")
}

test "a blocked request says so when no part of it can be offered" {
  expect Screen.open().choose("R-105").contains("No part of it is available.")
}

test "an empty queue says so" {
  Fs.files["house/requests.csv"] = copy terms_header.trim().bytes
  expect Screen.open().press(down).contains("Nothing is waiting.")
}

test "the decided list shows what was granted, and a grant has no keys" {
  var screen = Screen.open()
  decided = screen.press_on("R-101", "1y" + right)
  expect decided.contains("Queue 5") and decided.contains("Decided 1")
  expect decided.contains("It was trimmed on 2027-01-07.")
  expect decided.contains("Europe (except France; Germany), 2027-03-01 to 2028-02-29")
  expect screen.press("hdyt2y") == decided
}

test "the register lists the contracts and then the grants" {
  var screen = Screen.open()
  _ = screen.press_on("R-102", "gy")
  expect screen.press(right + right + down + down).contains("Texas, from 2025-01-01, with no end")
  expect screen.press(down.repeat(3)).contains("R-102 with Maple Auto")
}

test "the arrows, Home and End choose a request" {
  var screen = Screen.open()
  expect screen.press(down + down + up).contains("R-102 for Maple Auto")
  expect screen.press(end).contains("R-106 for Harbor Bank")
  expect screen.press(home).contains("R-101 for Meridian Savings")
}

test "r reads the files again, and the selection stays on its request" {
  run_as_written()
  var screen = Screen.open()
  _ = screen.choose("R-102")
  replace_in("requests.csv", "R-101", "R-1,Al,Open Road,Cars,Spain,2027-01-01,forever,no\nR-101")
  expect screen.press("r").contains("R-102 for Maple Auto") and screen.app.rows.size == 7

  Fs.write_file("house/tunes.csv", "")
  expect screen.press("r").contains("tunes.csv has no column named tune")
  expect screen.press("\r").contains("This is out of date.")
  expect screen.press("gy").contains("Nothing was decided")
}
