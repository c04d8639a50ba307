// The text of a jingle house's files, and the desk that they describe.
import ./catalog_sheets
import ./desk { Desk }
import ./terms_sheets

pub data Books { tunes: Text, regions: Text, industries: Text, contracts: Text, requests: Text }

pub fn Books.to_desk(self) -> Desk {
  catalog = catalog_sheets.parse(@tunes, @regions, @industries)
  contracts = terms_sheets.parse_contracts(catalog, @contracts)
  terms_sheets.parse_requests(contracts, @requests)
}
