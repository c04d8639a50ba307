import ./fixtures { Deal, breaks_a_promise, register_of, small_catalog, terms_header }
import ./sheet { Problems }

fn requests(rows: Str) -> Desk { parse_requests(register_of([]), terms_header + rows).desk }

test "a row is read in any case, and its regions are tidied" {
  desk = requests("R1,ann,SUNRISE,Banking,Paris; europe;Spain,1970-01-01,1970-01-10,Yes")
  expect desk.requests.map(request => (request.id, request.asked)) == [("R1", Deal {}.terms())]
}

fn refusal(row: Str) -> Text {
  _ = requests(row) catch e {
    return e.lines.join("\n").trim_prefix("requests.csv, line 2: ")
  }

  "accepted"
}

test refusal {
  ",ann,polka,cars,asia,2027-01-01,forever,no"        => "the id is blank"
  "R1, ,polka,cars,asia,2027-01-01,forever,no"        => "the client is blank"
  "R1,ann,poker,cars,asia,2027-01-01,forever,no"      => "the tune poker isn't listed"
  "R1,ann,polka,car,asia,2027-01-01,forever,no"       => "the industry car isn't listed"
  "R1,ann,polka,cars,asia;mars,2027-01-01,forever,no" => "the region mars isn't listed"
  "R1,ann,polka,cars,,2027-01-01,forever,no"          => "the region is blank"
  "R1,ann,polka,cars,asia,2027-01-02,2027-01-01,no"   => "the end is before the start"
  "R1,ann,polka,cars,asia,2027-01-01,forever,"        => "exclusive has to be yes or no"
}

test "a request's id has to be its own, and short enough to name a file" {
  rest = ",ann,polka,cars,asia,2027-01-01,forever,no\n"
  expect refusal("R1{rest}r1{rest}") == "requests.csv, line 3: r1 is already on line 2"
  expect refusal("x".repeat(64) + rest) == "accepted"
  expect refusal("x".repeat(65) + rest) == "the id is over 64 bytes long"
}

test "contracts that overlap each other are refused" {
  rows = """
    C1,Ann,bossa,cars,europe,2027-01-01,2027-06-30,yes
    C1,Ann,bossa,banking,europe,2027-01-01,2027-06-30,yes
    C2,Bo,brass,cars,paris,2027-06-30,2027-12-31,no
    """
  expect parse_contracts(small_catalog(), terms_header + rows) fails Problems {
    lines: ["contracts.csv, line 4: C2 overlaps C1 (Ann), and sole use was promised"],
  }
}

// Writes the row by hand, without the program's own wording of regions and dates.
fn row_of(id: Str, deal: Deal) -> Text {
  exception = deal.exception().map(place => "(except {place.name})") else ""
  regions = deal.region.name + exception + (deal.also.map(other => ";{other.name}") else "")
  first = (min(deal.days.0, deal.days.1) + 1).zero_pad(2)
  last = (max(deal.days.0, deal.days.1) + 1).zero_pad(2)
  exclusive = if deal.is_exclusive { "yes" } else { "no" }
  "{id},{deal.buyer.name},{deal.tune.name},{deal.industry.name},{regions},"
    + "1970-01-{first},1970-01-{last},{exclusive}\n"
}

test "every row of contracts is enforced as it's written, even if they share an id" (
  deals: List<Deal>,
) {
  var kept = List<Deal>()
  for deal in deals {
    if not kept.any(earlier => breaks_a_promise(earlier.terms(), deal.terms())) { kept.push(deal) }
  }

  read =
    parse_contracts(small_catalog(), terms_header + kept.map(deal => row_of("C1", deal)).join(""))
  expect read.grants.map(grant => grant.terms) == kept.map(deal => deal.terms())
}
