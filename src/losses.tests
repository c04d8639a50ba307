import ./books { Books }
import ./fixtures { terms_header }
import ./sample { sample_books }

fn lost_between(before: Books, now: Books) -> List<Text> {
  (earlier, later) = (before.to_desk().register, now.to_desk().register)
  Comparison(earlier.catalog, later.catalog)
    .losses(earlier.grants, later.grants)
    .map(loss => "{loss.id} ({loss.client}) {loss.words}")
}

// What the sample's contracts lose when this is replaced in all of its files.
fn lost_by_replacing(from: Str, to: Str) -> List<Text> {
  before = sample_books()
  lost_between(before, Books {
    tunes: before.tunes.replace(from, to),
    regions: before.regions.replace(from, to),
    industries: before.industries.replace(from, to),
    contracts: before.contracts.replace(from, to),
    requests: before.requests.replace(from, to),
  })
}

test "a tune or a place that's moved is lost only by the licences that it has left" {
  expect lost_by_replacing("Synth,Open Road", "Synth,")
    == ["C-13 (Lone Star Motors) loses Open Road Synth"]
  expect lost_by_replacing("Acoustic,Open Road", "Acoustic,")
    == ["C-13 (Lone Star Motors) loses Open Road; Open Road Synth"]
  expect lost_by_replacing("Paris,France", "Paris,Europe") == ["C-11 (Harbor Bank) loses Paris"]
}

test "a row can lose days, sole use, its client or its industry, or be gone" {
  expect lost_by_replacing("2028-10-31", "2028-06-30")
    == ["C-12 (Lindenkasse) loses 2028-07-01 to 2028-10-31"]
  expect lost_by_replacing("2025-01-01,forever", "2025-01-02,2030-12-31")
    == ["C-13 (Lone Star Motors) loses 2025-01-01 to 2025-01-01; 2031-01-01 to forever"]
  expect lost_by_replacing("forever", "9999-12-30")
    == ["C-13 (Lone Star Motors) loses its open end"]
  expect lost_by_replacing("forever,yes", "forever,no")
    == ["C-13 (Lone Star Motors) loses sole use"]
  expect lost_by_replacing("Ireland; Spain", "Spain") == ["C-14 (Corner Basket) loses Ireland"]
  expect lost_by_replacing("Fizzwell", "Popsy Cola")
    == ["C-15 (Fizzwell) is now for another client, Popsy Cola"]
  expect lost_by_replacing("Cars,Texas", "Banking,Texas")
    == ["C-13 (Lone Star Motors) is now for Banking, and not for Cars"]
  expect lost_by_replacing("C-15", "C-16") == ["C-15 (Fizzwell) is gone"]
}

test "a rename is a loss, and a client's doesn't hide another" {
  expect lost_by_replacing("Brittany", "Bretagne")
    == ["C-11 (Harbor Bank) loses Brittany", "C-15 (Fizzwell) loses Brittany"]
  expect lost_by_replacing(
    "Lindenkasse,Morning Bell,Banking,Germany,2027",
    "Linde,Morning Bell,Banking,Germany,2028-01-01,2028-10-31,yes\nX,Xi,Open Road,Cars,Spain,2027",
  )
    == [
      "C-12 (Lindenkasse) is now for another client, Linde",
      "C-12 (Lindenkasse) loses 2027-11-01 to 2027-12-31",
    ]
}

test "another case, a wider licence or another tune of the family loses nothing" {
  (from, to) = each(
    ("C-15,Fizzwell", "c-15,FIZZWELL"),
    ("Open Road", "OPEN ROAD"),
    ("Paris,France", "Paris,Brittany"),
    ("Cars,Texas", "Cars,United States"),
    ("2027-12-31,no", "forever,yes"),
    ("Open Road Acoustic,Cars", "Open Road Synth,Cars"),
  )
  expect lost_by_replacing(from, to).is_empty()
}

test "a new exception is a loss, and lost places are written with the fewest names" {
  expect lost_by_replacing("Soft drinks,World", "Soft drinks,World (except Europe); Paris")
    == ["C-15 (Fizzwell) loses Europe (except Paris)"]
  expect lost_by_replacing("Banking,France", "Banking,Spain") == ["C-11 (Harbor Bank) loses France"]
}

// Ace's contract has these rows, each from its regions to its sole use.
fn with_rows(rows: [Str]) -> Books {
  lines = rows.map(row => "C,Ace,Open Road,Cars,{row}\n")
  Books { ..sample_books(), contracts: terms_header + lines.join("") }
}

test "the rows of one contract count together" {
  whole = with_rows(["France; Spain,2027-01-01,2027-12-31,yes"])
  split = with_rows([
    "France,2027-01-01,2027-12-31,yes",
    "Spain,2027-01-01,2027-06-30,yes",
    "Spain,2027-07-01,2027-12-31,yes",
  ])
  expect lost_between(whole, split).is_empty() and lost_between(split, whole).is_empty()
  expect lost_between(split, with_rows([])) == ["C (Ace) is gone"]

  less = with_rows([
    "Brittany; Paris,2027-01-01,2027-12-31,yes",
    "Spain,2027-01-01,2027-05-31,yes",
    "Spain,2027-07-01,2027-12-31,no",
  ])
  expect lost_between(whole, less) == [
    "C (Ace) loses France (except Brittany; Paris)",
    "C (Ace) loses 2027-06-01 to 2027-06-30 in Spain",
    "C (Ace) loses sole use of 2027-07-01 to 2027-12-31 in Spain",
  ]
  expect lost_between(split, less)[2]
    == "C (Ace) loses sole use, from its row for Open Road, Cars, Spain, 2027-07-01 to 2027-12-31"
}

// Ace's contract is for these regions, and the sample's list of regions has this replacement.
fn with_regions(regions: Str, from: Str = "Paris", to: Str = "Paris") -> Books {
  books = with_rows(["{regions},2027-01-01,2027-12-31,yes"])
  Books { ..books, regions: books.regions.replace(from, to) }
}

test "a place that's moved into an exception is lost, and dropping an exception loses nothing" {
  before = with_regions("Europe (except France)")
  expect lost_between(before, with_regions("Europe (except France)", "Spain,Europe", "Spain,Paris"))
    == ["C (Ace) loses Spain"]
  expect lost_between(before, with_regions(each("Europe", "Europe (except Paris)"))).is_empty()
}

test "a place that's listed and excepted in one edit is lost, if its region had it" {
  before = with_regions("France; Spain")
  with_lyon = "Lyon,France\nParis"
  expect lost_between(before, with_regions("France (except Lyon); Spain", "Paris", with_lyon))
    == ["C (Ace) loses Lyon"]
  expect lost_between(before, with_regions("Ireland", "Paris", with_lyon))
    == ["C (Ace) loses France; Spain"]

  expect lost_between(before, with_regions("France; Spain", "Paris", with_lyon)).is_empty()
  expect lost_between(
    with_regions("Europe (except France)"),
    with_regions("Europe (except France; Lyon)", "Paris", with_lyon),
  ).is_empty()
}

test "lost places are in the order that the list has now" {
  var now = with_regions("Europe (except France; Spain; Malta)", "France,Europe\n", "")
  now.regions += "Malta,Europe\nFrance,Europe\n"
  expect lost_between(with_regions("Europe"), now) == ["C (Ace) loses Spain; Malta; France"]
}
