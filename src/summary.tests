import ./books { Books }
import ./fixtures { Deal, breaks_a_promise, decided_today, register_of, terms_header }
import ./overpromises
import ./region_cells
import ./sample { sample_desk }
import ./summary_reader
import ./terms { Client }

fn summary_of(at: Size, decision: Decision) -> Text {
  var desk = sample_desk()
  ruling = decided_today(decision)
  desk.decide(at, ruling)
  text(desk, desk.requests[at], ruling)
}

test "a trim's summary says what was asked for and what was granted" {
  desk = sample_desk()
  first_offer = offers.find(desk.register, desk.requests[0].asked)[0]
  expect summary_of(0, :granted(first_offer)) == """
    Offer summary for Meridian Savings
    Request R-101, 2027-01-07

    Tune       Morning Bell Bossa
    Industry   Banking
    Asked for  Europe, 2027-03-01 to 2028-02-29, exclusive
    Granted    Europe (except France; Germany), 2027-03-01 to 2028-02-29, exclusive

    This is less than was asked for: fewer regions.
    The first and last days are included.
    The excepted places are not granted.
    No other client may use a tune of the Morning Bell family in this industry, there and then.

    """
}

test "a summary says that every place is included just if nothing is excepted" {
  desk = sample_desk()
  (cell, has_exceptions) =
    each(("Ireland; Spain", false), ("Europe (except France; Germany)", true))
  regions = region_cells.parse(desk.register.catalog.regions, cell)
  terms = Terms { ..desk.requests[0].asked, regions }
  summary = summary_of(0, :granted(terms))
  expect summary.contains("\nGranted    {cell}, 2027")
  expect summary_reader.read("R-101.txt", summary).promises[0].terms(desk.register.catalog, terms)
    == terms
  expect summary.contains("The first and last days are included")
  expect summary.contains(", as is every place inside a region.\n") == not has_exceptions
  expect summary.contains("\nThe excepted places are not granted.\n") == has_exceptions
}

test "a shared grant promises no sole use" {
  summary =
    summary_of(3, :granted(Terms { ..sample_desk().requests[3].asked, is_exclusive: false }))
  expect summary.contains("Granted    Ireland, 2027-05-01 to 2028-04-30, not exclusive")
  expect summary.ends_with("\nThis grant does not give sole use.\n")
  expect not summary.contains("No other client")
}

test "whatever a grant's summary says of other clients is true, whoever holds what" (
  contracts: List<Deal>,
  deal: Deal,
) {
  var desk = Desk.new(register_of(contracts))
  ruling = decided_today(:granted(deal.terms()))
  desk.decide(desk.receive("R1", deal.terms()), ruling) catch _ { return }

  stranger = Terms { ..deal.terms(), client: Client("a stranger"), is_exclusive: false }
  is_shut_out = desk.register.grants.any(grant => breaks_a_promise(grant.terms, stranger))
  for line in text(desk, desk.requests[0], ruling).lower_ascii().lines() {
    if line.contains("other client") { expect line.starts_with("no other client") == is_shut_out }
  }
}

test "a refusal or a hold grants nothing, and lists what's available" {
  summary = summary_of(2, each(Decision.declined, :held))
  expect summary.contains("Nothing is granted") and not summary.contains("Granted")
  expect summary.ends_with(
    "1. North America (except Texas), 2027-06-01 to 2028-05-31, not exclusive\n"
  )
}

test "a refusal or a hold ends with the later dates, after any offers" {
  decision = each(Decision.declined, :held)
  expect summary_of(3, decision).ends_with("""

    These parts are available, but not reserved:
    1. Ireland, 2027-05-01 to 2028-04-30, not exclusive
    2. Ireland, 2028-01-01 to 2028-04-30, exclusive

    You could ask for all of it from 2028-01-01 to 2028-12-31. Those dates are not reserved.

    """)

  expect summary_of(4, decision).lines()[8..] == [
    "",
    "You could ask for all of it from 2030-01-01 to 2030-11-30. Those dates are not reserved.",
  ]

  // These are free, or blocked for good.
  expect not summary_of(each(1, 2, 5), decision).contains("You could ask")
}

test "no summary names another client or its contract" {
  desk = sample_desk()
  at = each(0..6)
  summary = summary_of(at, each(Decision.declined, :held))
  for grant in desk.register.grants {
    is_own = grant.terms.client == desk.requests[at].asked.client
    expect not summary.contains(grant.id) and summary.contains(grant.terms.client.name) == is_own
  }
}

test "any id makes one file name" {
  expect file_name(Request { ..sample_desk().requests[0], id: "../2027/14" })
    == "..%2F2027%2F14.txt"
}

test "a grant reads back from its summary, even if its names look like the summary's own words" {
  name = each(
    "Granted",
    "Request 7, 2027-01-07",
    "A, from B to C",
    "X, with no end",
    "not exclusive",
    "Tune 4 Industry",
    "An Offer summary for X",
    "Asked for it",
    "the family",
  )
  terms = each("2027-03-01,2027-03-01", "2027-03-01,forever") + each(",yes", ",no")
  cell = "\"{name}\""
  var desk = Books {
    tunes: "tune,derived_from\n{cell},",
    regions: "region,inside\nOhio,\n{cell},",
    industries: "industry\n{cell}",
    contracts: terms_header,
    requests: terms_header + "{cell},{cell},{cell},{cell},\"Ohio;{name}\",{terms}",
  }.to_desk()

  asked = copy desk.requests[0].asked

  held = decided_today(:held)
  desk.decide(0, held)
  file = file_name(desk.requests[0])
  expect summary_reader.read(file, text(desk, desk.requests[0], held)).promises.is_empty()

  granted = decided_today(:granted(asked))
  desk.decide(0, granted)
  found = summary_reader.read(file, text(desk, desk.requests[0], granted))
  [promise] = found.promises else panic("it's a grant")
  expect promise.heading.id == name and promise.terms(desk.register.catalog, asked) == asked
  expect overpromises.of_family(desk, [found]).is_empty()
}
