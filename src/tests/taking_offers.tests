// The offers on the screen, and the keys that grant one.
import io
import time { Date }
import ../decisions { request_on }
import ../disk { file_has, replace_in }
import ../period { day_text }
import ../sample { sample_disk }
import ../screens { Columns, Screen, left, right }

with Fs, Disk, FileInfo, FileControl = sample_disk()

type OfferCount = Int where 2 <= it <= 25
type Digit = Int where 0 <= it <= 9
type OfferKey = digit(Digit) | previous | next
type OfferKeys = List<OfferKey> where it.size <= 5

// A promise on the first of each later month leaves R-108 one offer for each month from 2030 on.
fn add_request_with_offers(count: Size) {
  start = Date { year: 2030, month: 1, day: 1 }
  for month in 1..count {
    first = start.plus_months(month) else panic("that's a date")
    io.append_lines(
      "house/contracts.csv",
      "C-20,Lone Star Motors,Open Road,Cars,Spain,{first},{first},yes\n",
    )
  }

  after = start.plus_months(count) else panic("that's a date")
  last = day_text(after.day_number() - 1)
  io.append_lines("house/requests.csv", "R-108,Volta Cars,Open Road,Cars,Spain,{start},{last},no\n")
}

test "an offer has all of a region but what's taken" {
  var screen = Screen.open()
  expect screen.choose("R-103").contains("1 North America (except Texas), 2027-06-01")
  expect screen.offers() == ["North America (except Texas), 2027-06-01 to 2028-05-31"]

  _ = screen.press_on("R-102", "gy")
  expect screen.offers() == [
    "North America (except Canada; Texas), 2027-06-01 to 2028-05-31",
    "North America (except Texas), 2028-04-01 to 2028-05-31",
  ]
}

test "a promise that ends the day before forever leaves nothing to offer" {
  run_as_written()
  io.append_lines("house/contracts.csv", "X,Ace,Open Road,Cars,Canada,2020-01-01,9999-12-30,yes\n")
  replace_in("requests.csv", "2028-03-31", "forever")
  expect Screen.open().press_on("R-102", "1y").contains("No part of it is available.")
}

test "a digit grants that offer" {
  expect Screen.open().press_on("R-101", "2y").contains("R-101 is trimmed.")
  expect file_has("register.csv", "Europe (except France),2027-03-01,2027-10-31,yes")
}

test "the arrows reach an offer beyond the ninth" {
  run_as_written()

  // A promise on the first of each month leaves R-102 twelve gaps.
  for month in 0..12 {
    first = Date { year: 2027, month: 4, day: 1 }.plus_months(month) else panic("that's a date")
    io.append_lines("house/contracts.csv", "X,Ace,Open Road,Cars,Canada,{first},{first},yes\n")
  }

  var screen = Screen.open()
  expect screen.press_on("R-102", "9" + right.repeat(5))
    .contains("Canada, 2028-02-02 to 2028-02-29")
  expect screen.press(left + "y").contains("R-102 is trimmed.")
  expect file_has("offers/R-102.txt", "Granted    Canada, 2027-11-02 to 2027-11-30")
}

test "typing 10 grants the tenth offer" {
  run_as_written()
  add_request_with_offers(12)
  var screen = Screen.open(rows: 80)
  expect screen.choose("R-108").contains("10 Spain, 2030-09-02 to 2030-09-30")

  first = screen.press("1")
  expect first.contains("offer 1 of 12") and screen.press("3") == first
  expect screen.press("0").contains("offer 10 of 12")
  expect screen.press("y").contains("R-108 is trimmed.")
  expect file_has("offers/R-108.txt", "Granted    Spain, 2030-09-02 to 2030-09-30")
}

test "whatever number is typed, the question names the offer that y grants" (
  count: OfferCount,
  keys: OfferKeys,
  columns: Columns,
) {
  run_as_written()
  add_request_with_offers(count)
  var screen = Screen.open(columns)
  var number = min(each(1, 2, 9), count)
  expect screen.press_on("R-108", "{number}").contains("offer {number} of {count}")
  listed = copy screen.app.review?.offers else panic("R-108 is selected")

  for key in keys {
    (typed, meant) = match key {
      :digit(digit) => ("{digit}", "{number}{digit}".to_int() else panic("they're digits"))
      :previous => (left, number - 1)
      :next => (right, number + 1)
    }

    if 1 <= meant <= count { number = meant }
    expect screen.press(typed).contains("offer {number} of {count}")
  }

  _ = screen.press("y")
  expect request_on(Screen.open().app.loaded.desk, "R-108").granted() == listed[number - 1]
}
