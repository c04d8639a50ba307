test "a period is read and shown with both of its ends" {
  leap = Period.parse("2028-02-28", " 2028-03-01 ")
  expect leap.day_count() == 3 and leap.describe() == "2028-02-28 to 2028-03-01"
  expect Period.parse("2027-01-01", "Forever").describe() == "from 2027-01-01, with no end"
  expect Period.parse("2027-01-01", "9999-12-31") == Period.parse("2027-01-01", "forever")
}

test "what isn't a period is refused" {
  expect Period.parse(each("", "2027-02-29", "1/3/2027", "forever"), "forever") fails :start
  expect Period.parse("2027-01-01", each("", "2027-13-01")) fails :end
  expect Period.parse("2027-01-02", "2027-01-01") fails :backwards
}

test "any period could be written in a file" (days: Period) {
  expect Period.parse(day_text(days.first), day_text(days.last)) == days
}

test "periods overlap if they share even one day" {
  week = Period { first: 1, last: 7 }
  expect week.overlaps(Period { first: 7, last: 9 }) and week.overlaps(Period { first: 0, last: 1 })
  expect not week.overlaps(Period { first: 8, last: 9 })
}

test "nothing is free after a period with no end" {
  free = Period { first: 0, last: end_of_time }.without([Period { first: 5, last: end_of_time }])
  expect free == [Period { first: 0, last: 4 }]
}

type SmallDay = Int where 0 <= it <= 12

test "the free runs have just the days that aren't taken, and don't touch" (
  pairs: List<(SmallDay, SmallDay)>,
) {
  taken = pairs.map(((a, b)) => Period { first: min(a, b), last: max(a, b) })
  free = Period { first: 2, last: 10 }.without(taken)
  for day in 0..=12 {
    is_free = 2 <= day <= 10 and not taken.any(busy => busy.first <= day <= busy.last)
    expect free.any(run => run.first <= day <= run.last) == is_free
  }

  for i in 1..free.size { expect free[i - 1].last + 1 < free[i].first }
}
