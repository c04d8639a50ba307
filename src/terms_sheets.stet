// Reads contracts and requests, which have the same columns.
import csv
import json { Json }
import unicode
import ./desk { Desk }
import ./ids
import ./period { Period }
import ./region_cells
import ./register { Blocked, Grant, Register }
import ./sheet { Mistake }
import ./terms { Catalog, Client, Terms, is_listed }

pub data TermsRow is csv.Csv {
  id: Text,
  client: Text,
  tune: Text,
  industry: Text,
  regions: Text,
  start: Text,
  end: Text,
  exclusive: Text,
}

pub TermsRow is Json

pub fn TermsRow.new(catalog: Catalog, grant: Grant) -> TermsRow {
  terms = grant.terms
  TermsRow {
    id: grant.id,
    client: terms.client.name,
    tune: catalog.tunes.name(terms.tune),
    industry: catalog.industries.name(terms.industry),
    regions: catalog.region_names(terms.regions),
    start: period.day_text(terms.days.first),
    end: period.day_text(terms.days.last),
    exclusive: yes_or_no(terms.is_exclusive),
  }
}

pub fn yes_or_no(answer: Bool) -> Str {
  if answer { "yes" } else { "no" }
}

// A request's id names its summary, and file systems stop at 255 bytes.
const max_id_bytes = 64

// A contract that covers several tunes or industries takes a row for each, so ids may repeat.
pub fn parse_contracts(catalog: Catalog, text: Str) -> Register {
  var contracts = Register.new(catalog)
  sheet.each_row<TermsRow>("contracts.csv", text, (row, _) => {
    grant = row.grant(catalog)
    contracts.add(grant) catch blocked { fail overlap(grant.id, blocked) }
  })

  contracts
}

pub fn overlap(id: Str, blocked: Blocked) -> Mistake {
  others = blocked.by.map(grant => "{grant.id} ({grant.terms.client.name})").join(", ")
  Mistake { message: "{id} overlaps {others}, and sole use was promised" }
}

// `typed_regions` has each request's regions as they're typed, in the order of the desk's requests.
pub data Requests { desk: Desk, typed_regions: List<Text> }

pub fn parse_requests(contracts: Register, text: Str) -> Requests {
  claim if succeeds {
    identical(result.desk.register, contracts)
      and every request in result.desk.requests { request.ruling is none }
      and result.typed_regions.size == result.desk.requests.size
  }

  var desk = Desk.new(contracts), typed_regions = List<Text>(), lines_by_id = Map<Text, Int>()
  sheet.each_row<TermsRow>("requests.csv", text, (row, line) => {
    id = row.request_id()
    key = ids.key(id)
    if lines_by_id.get(key) is some(earlier) {
      fail Mistake { message: "{id} is already on line {earlier}" }
    }

    lines_by_id[key] = line
    _ = desk.receive(id, row.terms(contracts.catalog))
    typed_regions.push(unicode.trim(row.regions))
  })

  Requests { desk, typed_regions }
}

pub fn TermsRow.request_id(self) -> Text {
  id = sheet.name_in("id", @id)
  if id.size > max_id_bytes {
    fail Mistake { message: "the id is over {max_id_bytes} bytes long" }
  }

  id
}

pub fn TermsRow.grant(self, catalog: Catalog) -> Grant {
  Grant { id: sheet.name_in("id", @id), terms: @terms(catalog) }
}

pub fn TermsRow.terms(self, catalog: Catalog) -> Terms {
  claim if succeeds { is_listed(catalog, result) }

  client = Client(sheet.name_in("client", @client))
  tune = sheet.look_up(catalog.tunes, "tune", @tune)
  industry = sheet.look_up(catalog.industries, "industry", @industry)
  regions = region_cells.parse(catalog.regions, @regions)
  days = Period.parse(@start, @end) catch e { fail Mistake { message: e.message } }
  is_exclusive = match @exclusive.lower_ascii() {
    "yes" => true
    "no" => false
    else => fail Mistake { message: "exclusive has to be yes or no" }
  }

  Terms { client, tune, industry, regions, days, is_exclusive }
}
