// The text of a jingle house's files, and the desk that they describe.
import ./catalog_sheets
import ./desk { Desk }
import ./register_replay { agrees_with }
import ./register_sheet { Saved }
import ./terms_sheets
import ./wordings { Wordings, are_wordings_in }

pub data Books {
  tunes: Text,
  regions: Text,
  industries: Text,
  contracts: Text,
  requests: Text,
  // There's none until the first decision.
  register: Text? = none,
  // There's none until the folder has been opened.
  accepted: Text? = none,
}

// `saved` has every row of the register, even one whose decision no longer stands.
pub data Contents { desk: Desk, saved: Saved, wordings: Wordings }

pub fn Books.parse(self) -> Contents {
  claim if succeeds { agrees_with(result.desk, @register) }
  claim if succeeds {
    are_wordings_in(result.wordings, result.desk.register.catalog, @requests, @register)
  }

  // Every contract that was read is enforced too.
  claim if succeeds {
    any terms_sheets.parse_contracts(_, text) returned read {
      text == @contracts and read.grants.is_prefix_of(result.desk.register.grants)
    }
  }

  catalog = catalog_sheets.parse(@tunes, @regions, @industries)
  contracts = terms_sheets.parse_contracts(catalog, @contracts)
  requests = terms_sheets.parse_requests(contracts, @requests)
  var desk = take requests.desk
  saved = if @register is some(text) { register_replay.replay(edit desk, text) } else { Saved {} }
  Contents { desk, wordings: Wordings(requests.typed_regions, saved), saved }
}

pub fn Books.to_desk(self) -> Desk { @parse().desk }
