// How each row of register.csv words its regions.
//
// The same places may take fewer names while a region is misplaced, but those names would mean
// other places once it's moved back. So a row is only worded when its own decision is made.
import ./desk { Request }
import ./ids { is_same_id }
import ./register_sheet { Saved, Wording, parse }
import ./terms { Catalog }
import ./terms_sheets { typed_regions }

// Both maps go by the keys of the requests' ids.
pub type Wordings {
  // The regions that each request asks for, as they're typed in requests.csv.
  pub readonly typed: Map<Text, Text>,
  pub readonly rows: Map<Text, Wording>,
}

// `requests` is the text of requests.csv.
pub fn Wordings.new(requests: Str, saved: Saved) -> Wordings {
  Wordings {
    typed: typed_regions(requests),
    rows: Map.of(saved.entries, entry => (ids.key(entry.request.id), entry.wording)),
  }
}

// Words the row of a request that has just been decided. What's granted has the fewest names. What
// was asked for is as it's typed, if the request is still in requests.csv, so that the two go on
// meaning the same places wherever a region is moved.
pub fn Wordings.word_row(edit self, catalog: Catalog, request: Request) {
  key = ids.key(request.id)
  granted = request.granted().map(terms => catalog.region_names(terms.regions)) else ""
  asked = copy @typed.get(key) else catalog.region_names(request.asked.regions)
  @rows[key] = Wording { granted, asked }
}

pub fn Wordings.of_row(self, id: Str) -> Wording {
  @rows.get(ids.key(id)) else panic("a decided request's row has been read or worded")
}

// Whether these are the wordings in those texts of requests.csv and register.csv.
pub spec fn are_wordings_in(
  wordings: Wordings,
  catalog: Catalog,
  requests: Str,
  register: Text?,
) -> Bool {
  typed_regions(requests) returns typed
    and wordings.typed == typed
    and if register is some(text) { is_worded_by(wordings, catalog, text) }
}

pub spec fn is_worded_by(wordings: Wordings, catalog: Catalog, text: Str) -> Bool {
  parse(catalog, text) returns rows
    and every row in rows.entries { wordings.rows.get(ids.key(row.request.id)) == row.wording }
}

// Whether this request's row has the regions that it asks for just as requests.csv does.
pub spec fn is_worded_as_typed(catalog: Catalog, requests: Str, text: Str, id: Str) -> Bool {
  typed_regions(requests) returns typed
    and parse(catalog, text) returns rows
    and every row in rows.entries {
      if is_same_id(row.request.id, id) and typed.get(ids.key(id)) is some(cell) {
        row.wording.asked == cell
      }
    }
}

// Whether each row that's in both texts, other than this request's, words its regions as it did.
pub spec fn rewords_no_other(catalog: Catalog, earlier: Text?, text: Str, id: Str) -> Bool {
  saved = earlier else return true
  parse(catalog, saved) returns old_rows
    and parse(catalog, text) returns rows
    and every was in old_rows.entries {
      every row in rows.entries {
        if is_same_id(row.request.id, was.request.id) and not is_same_id(row.request.id, id) {
          row.wording == was.wording
        }
      }
    }
}
