// Finds the summaries that promise too much. There are two kinds, since only one can be mended by
// writing the summary again.
import unicode
import ./desk { Desk }
import ./ids
import ./summary_reader { Promise, SummaryFile }
import ./terms { Catalog, Terms }
import ./tree { Node, Tree }
import ./wrapped_text { spells, unwrapped }

// `message` says what the file in offers/ with this name promises, and what to do about it.
pub data Overpromise { file: Text, message: Text }

// Finds each promise of terms that the register doesn't grant. A register that was deleted, edited
// or replaced by an older copy would make promised tunes look free, and these are its only trace.
pub fn of_terms(desk: Desk, files: [SummaryFile]) -> List<Overpromise> {
  grants = grants_by_id(desk)
  files.flat_map(file => file.promises.filter_map(promise => {
    granted = grants.get(ids.key(promise.heading.id))
    reason = try why_not_granted(desk.register.catalog, promise, granted)
    Overpromise {
      file: file.name,
      message: "offers/{file.name} {reason}. Restore that row, or remove the summary.",
    }
  }))
}

fn why_not_granted(catalog: Catalog, promise: Promise, grant: Terms?) -> Text? {
  id = promise.heading.id
  granted = grant else return "grants {id}, but register.csv doesn't"
  promised = promise.terms(catalog, granted) catch mistake {
    return "doesn't match {id} in register.csv, since {mistake.message}"
  }

  if catalog.is_part_of(promised.respelled(granted.client), granted) { return none }
  "promises more than register.csv grants to {id}"
}

// Finds each file that promises sole use of a family which the granted tune has left. If it makes
// several such promises, the last is reported.
pub fn of_family(desk: Desk, files: [SummaryFile]) -> List<Overpromise> {
  grants = grants_by_id(desk)
  files.filter_map(file => {
    found = file.promises.filter_map(promise => {
      id = promise.heading.id
      granted = try grants.get(ids.key(id))
      family = try other_family(desk.register.catalog.tunes, promise, granted.tune)
      "offers/{file.name} promises the {family} family, which {id}'s tune has left. "
        + "Remove the summary, and it will be written again."
    })

    Overpromise { file: file.name, message: try found.last() }
  })
}

// Returns the family that's promised for sole use, if the granted tune isn't in that one now.
fn other_family(tunes: Tree, promise: Promise, granted: Node) -> Text? {
  if not promise.extent.is_exclusive { return none }
  family = tunes.root(granted)
  original = promise.original() else return other_family_named_in(promise.closing, tunes, family)
  if names_a_member(original, tunes, family) { none } else { unwrapped(original) }
}

// Whether these words, which may be broken anywhere, are the name of a tune in the family.
fn names_a_member(words: Str, tunes: Tree, family: Node) -> Bool {
  if tunes.find(unwrapped(words)) is some(tune) { return tunes.root(tune) == family }
  members = tunes.nodes_where(tune => tunes.root(tune) == family)
  members.any(tune => spells(words, tunes.name(tune)))
}

// Once the sentence about sole use has been reworded, any family that's named could be the one
// that's promised.
fn other_family_named_in(closing: Str, tunes: Tree, family: Node) -> Text? {
  text = unicode.name_key(unwrapped(closing))
  named = tunes.nodes_where(tune => {
    tunes.root(tune) != family and text.contains("the {unicode.name_key(tunes.name(tune))} family")
  })

  tunes.name(try named.first())
}

fn grants_by_id(desk: Desk) -> Map<Text, Terms> {
  Map.of(desk.grants(), grant => (ids.key(grant.id), grant.terms))
}
