// How each row of register.csv words its regions.
//
// The same places may take fewer names while a region is misplaced, but those names would mean
// other places once it's moved back. So a row is only worded when its own decision is made.
import ./desk { Desk }
import ./ids { is_same_id }
import ./register { Register }
import ./register_sheet { Saved, Wording, parse }
import ./terms { Catalog }
import ./terms_sheets { parse_requests }

pub type Wordings {
  // The regions that each request in requests.csv asks for, as they're typed there. Those requests
  // are the first on the desk, in the same order.
  pub readonly typed: List<Text>,
  // By the keys of the requests' ids.
  pub readonly rows: Map<Text, Wording>,
}

pub fn Wordings.new(take typed: List<Text>, saved: Saved) -> Wordings {
  proved require every a in saved.entries {
    every b in saved.entries {
      if is_same_id(a.request.id, b.request.id) { a.wording == b.wording }
    }
  }

  claim result.typed == old typed
  claim every entry in saved.entries { result.rows.get(ids.key(entry.request.id)) == entry.wording }

  rows = Map.of(saved.entries, entry => (ids.key(entry.request.id), entry.wording))
  Wordings { typed, rows }
}

// Words the row of a request that has just been decided. What's granted has the fewest names. What
// was asked for is as it's typed, if the request is still in requests.csv, so that the two go on
// meaning the same places wherever a region is moved.
pub fn Wordings.word_row(edit self, desk: Desk, at: Size) {
  catalog = desk.register.catalog
  request = desk.requests[at]
  granted = request.granted().map(terms => catalog.region_names(terms.regions)) else ""
  asked = copy @typed.get(at) else catalog.region_names(request.asked.regions)
  @rows[ids.key(request.id)] = Wording { granted, asked }
}

pub fn Wordings.of_row(self, id: Str) -> Wording {
  @rows.get(ids.key(id)) else panic("a decided request's row has been read or worded")
}

// Whether these are the wordings in those texts of requests.csv and register.csv.
pub spec fn are_wordings_in(
  wordings: Wordings,
  catalog: Catalog,
  requests: Str,
  register: Text?,
) -> Bool {
  (any contracts: Register {
    parse_requests(contracts, requests) returns read and read.typed_regions == wordings.typed
  }) and if register is some(text) { is_worded_by(wordings, catalog, text) }
}

pub spec fn is_worded_by(wordings: Wordings, catalog: Catalog, text: Str) -> Bool {
  parse(catalog, text) returns rows
    and every row in rows.entries { wordings.rows.get(ids.key(row.request.id)) == row.wording }
}

// Whether this request's row has the regions that it asks for just as they were typed.
pub spec fn is_worded_as_typed(catalog: Catalog, typed: Str, text: Str, id: Str) -> Bool {
  parse(catalog, text) returns rows and every row in rows.entries {
    if is_same_id(row.request.id, id) { row.wording.asked == typed }
  }
}

// Whether each row that's in both texts, other than this request's, words its regions as it did.
pub spec fn rewords_no_other(catalog: Catalog, earlier: Text?, text: Str, id: Str) -> Bool {
  saved = earlier else return true
  parse(catalog, saved) returns old_rows
    and parse(catalog, text) returns rows
    and every was in old_rows.entries {
      every row in rows.entries {
        if is_same_id(row.request.id, was.request.id) and not is_same_id(row.request.id, id) {
          row.wording == was.wording
        }
      }
    }
}
