// The ids of requests and contracts, which are the same in any case.
import unicode

// This doesn't use `key`, so a slip there breaks the claim on `are_same`.
pub spec fn is_same_id(a: Str, b: Str) -> Bool { unicode.name_key(a) == unicode.name_key(b) }

// Returns what all the spellings of an id have in common, for a Map or a Set of ids.
pub fn key(id: Str) -> Text { unicode.name_key(id) }

pub fn are_same(a: Str, b: Str) -> Bool {
  claim result == is_same_id(a, b)

  key(a) == key(b)
}
