// The text of a jingle house's files, and the desk that they describe.
import ./catalog_sheets
import ./desk { Desk }
import ./register_replay { agrees_with }
import ./register_sheet { Saved }
import ./terms { Catalog }
import ./terms_sheets

pub data Books {
  tunes: Text,
  regions: Text,
  industries: Text,
  contracts: Text,
  requests: Text,
  // There's none until the first decision.
  register: Text? = none,
  // There's none until the folder has been opened.
  accepted: Text? = none,
}

pub fn Books.to_desk(self) -> Desk {
  claim if succeeds { agrees_with(result, @register) }

  // Every contract that was read is enforced too.
  claim if succeeds {
    any terms_sheets.parse_contracts(_, text) returned read {
      text == @contracts and read.grants.is_prefix_of(result.register.grants)
    }
  }

  catalog = catalog_sheets.parse(@tunes, @regions, @industries)
  contracts = terms_sheets.parse_contracts(catalog, @contracts)
  var desk = terms_sheets.parse_requests(contracts, @requests)
  if @register is some(saved) { register_replay.replay(edit desk, saved) }
  desk
}

// Returns the rows of the register as they're written, before any is checked against its request.
pub fn Books.saved_rows(self, catalog: Catalog) -> Saved {
  register_sheet.parse(catalog, @register else return Saved {})
}
