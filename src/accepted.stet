// accepted.json, which has the contracts, the grants and the trees as they were last accepted.
import json { Json }
import ./books { Books }
import ./catalog_sheets
import ./desk { Desk }
import ./ids
import ./losses { Comparison, Loss }
import ./register { Grant }
import ./sheet { Problems }
import ./terms { Catalog }
import ./terms_sheets { TermsRow }

// The first four are the texts of those files.
pub data Accepted {
  tunes: Text,
  regions: Text,
  industries: Text,
  contracts: Text,
  grants: List<TermsRow>,
  // A grant that was about to be saved. It only counts if it reached the register.
  pending: TermsRow? = none,
}

pub Accepted is Json { is_saved = true }

pub fn Accepted.new(books: Books, desk: Desk) -> Accepted {
  Accepted {
    tunes: books.tunes,
    regions: books.regions,
    industries: books.industries,
    contracts: books.contracts,
    grants: desk.grants().map(grant => TermsRow(desk.register.catalog, grant)),
  }
}

pub fn Accepted.to_text(self) -> Text { json.encode(self) }

pub fn parse(text: Str) -> Accepted {
  json.decode_saved<Accepted>(text) catch _ { fail damaged() }
}

fn damaged() -> Problems {
  Problems {
    lines: ["accepted.json is damaged. Restore it, or remove it to accept the files as they are."],
  }
}

// Returns what the contracts and then the grants have lost, if the files now describe this desk.
pub fn Accepted.losses(self, desk: Desk) -> List<Loss> {
  grants = desk.grants()

  // The register lists the contracts before the grants.
  contracts = desk.register.grants[..desk.register.grants.size - grants.size]
  (catalog, earlier_contracts, earlier_grants) = @read(grants) catch _ { fail damaged() }
  comparison = Comparison(catalog, desk.register.catalog)
  comparison.losses(earlier_contracts, contracts) + comparison.losses(earlier_grants, grants)
}

// Returns the catalog, the contracts and the grants. They were checked against each other when they
// were accepted, so that isn't done again.
fn Accepted.read(self, in_register: [Grant]) -> (Catalog, List<Grant>, List<Grant>) {
  catalog = catalog_sheets.parse(@tunes, @regions, @industries, were_accepted: true)
  var contracts = List<Grant>(), grants = @grants.map(row => row.grant(catalog))
  sheet.each_row<TermsRow>(
    "contracts.csv",
    @contracts,
    (row, _) => contracts.push(row.grant(catalog)),
  )
  if @pending is some(row) and in_register.any(grant => ids.are_same(grant.id, row.id)) {
    grants.push(row.grant(catalog))
  }

  (catalog, contracts, grants)
}
