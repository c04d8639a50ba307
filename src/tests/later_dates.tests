// The later dates of a blocked request, on the screen and in its summary.
import io
import ../disk { file_has, replace_in, summary_of }
import ../sample { sample_disk }
import ../screens { Screen, down, left, right }

with Fs, Disk, FileInfo, FileControl = sample_disk()

const nothing_available = "No part of it is available."

// Returns the line with the later dates, after the one that's above it.
fn later_on(screen: Str) -> (Text, Text)? {
  lines = screen.replace("│", "").replace("┃", "").lines().map(line => copy line.trim())
  at = try lines.find_where(line => line.contains("In full later"))
  (lines[at - 1], lines[at])
}

test "a request with no offers is told when it could run, and is free once it asks for then" {
  run_as_written()
  var screen = Screen.open()
  shown = screen.choose("R-105")
  expect later_on(shown) == (nothing_available, "In full later: 2030-01-01 to 2030-11-30")
  expect screen.press("1ygy") == shown and not Fs.files.has("house/register.csv")

  declined = screen.press("dy" + right)
  expect declined.contains("It was declined") and later_on(declined) == later_on(shown)
  expect summary_of("R-105").ends_with(
    "\n\nYou could ask for all of it from 2030-01-01 to 2030-11-30. Those dates are not reserved.\n"
  )

  replace_in("requests.csv", "Mexico,2027-02-01,2027-12-31", "Mexico,2030-01-01,2030-11-30")
  _ = screen.press("r" + left)
  free = screen.choose("R-105")
  expect free.contains("R-105 for Popsy Cola") and free.contains("Free. It breaks no promise.")
  expect screen.app.review?.request.status() == "waiting" and later_on(free) is none
}

test "the later dates come under the offers, have no number, and go once it's granted" {
  var screen = Screen.open(rows: 40)
  shown = screen.choose("R-101")
  expect later_on(shown)
    == (
      "4 Europe, 2027-07-01 to 2027-10-31  later start, earlier end",
      "In full later: 2028-11-01 to 2029-11-01",
    )
  expect screen.offers().size == 4 and screen.press("5y") == shown

  granted = screen.press("1y" + right)
  expect granted.contains("It was trimmed") and later_on(granted) is none
  expect not summary_of("R-101").contains("2028-11-01")
}

test "a held request keeps its later dates" {
  var screen = Screen.open(rows: 40)
  shown = screen.choose("R-104")
  expect later_on(shown)?.1 == "In full later: 2028-01-01 to 2028-12-31"
  expect screen.offers().size == 2

  held = screen.press("h")
  expect held.contains("It was held") and later_on(held) == later_on(shown)
  expect file_has("offers/R-104.txt", "all of it from 2028-01-01 to 2028-12-31.")
  expect Screen.open().press("").contains("R-101 for Meridian Savings")
}

test "a summary from before there were later dates stays as it is" {
  run_as_written()
  _ = Screen.open().press_on("R-104", "h")
  earlier = copy summary_of("R-104").cut_text("\nYou could ask").0
  io.save("house/offers/R-104.txt", earlier)
  expect Screen.open().press_on("R-101", "h").contains("R-101 is held.")
  expect summary_of("R-104") == earlier
}

test "a request that's free, is blocked for good or has no end has no later dates" {
  run_as_written()
  var screen = Screen.open(rows: 40)
  expect later_on(screen.choose(each("R-102", "R-103", "R-106"))) is none

  replace_in("requests.csv", "Mexico,2027-02-01,2027-12-31", "Mexico,2027-02-01,forever")
  _ = screen.press("r")
  expect later_on(screen.choose("R-105")) is none
  expect screen.offers() == ["Mexico, from 2030-01-01, with no end"]
}

test "the later dates follow a grant with no reload" {
  run_as_written()
  io.append_lines(
    "house/requests.csv",
    "R-107,Alder Motors,Open Road,Cars,Canada,2027-09-01,2027-11-30,yes\n",
  )
  var screen = Screen.open()
  expect screen.choose("R-107").contains("Free. It breaks no promise.")

  _ = screen.press_on("R-102", "gy")
  blocked = screen.choose("R-107")
  expect blocked.contains("R-107 for Alder Motors")
  expect later_on(blocked)?.1 == "In full later: 2028-04-01 to 2028-06-30"
}

test "the later dates can end on 9999-12-30, and no later" {
  run_as_written()
  var screen = Screen.open()
  replace_in("contracts.csv", "2029-12-31", "9999-01-30")
  expect later_on(screen.press_on("R-105", "r"))?.1 == "In full later: 9999-01-31 to 9999-12-30"

  replace_in("contracts.csv", "9999-01-30", "9999-01-31")
  shown = screen.press("r")
  expect shown.contains(nothing_available) and later_on(shown) is none
}

test "the later dates don't run into a licence that starts after the blocker has ended" {
  run_as_written()
  io.append_lines(
    "house/contracts.csv",
    "C-16,Ace,Pocket Polka,Soft drinks,Mexico,2030-06-01,2030-06-30,yes\n",
  )
  expect later_on(Screen.open().choose("R-105"))?.1 == "In full later: 2030-07-01 to 2031-05-30"
}

test "on a small screen, the details scroll to the later dates" {
  expect later_on(Screen.open().press_on("R-101", "\t" + down.repeat(3)))?.1
    == "In full later: 2028-11-01 to 2029-11-01"
}
