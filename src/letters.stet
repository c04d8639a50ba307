// Reads summaries back from the files in offers/, which the manager may have made into letters.
//
// Her own lines may begin with any words, so a summary is only recognized as a whole. Her editor
// may have wrapped it, so a line break can stand for a space.
import time { Date }
import unicode
import ./ids
import ./period { Period }
import ./summary
import ./summary_words
import ./terms { Catalog, Client, Terms }
import ./terms_sheets { TermsRow, yes_or_no }
import ./tree { Tree }
import ./wrapped_text {
  beginnings, begins_with_name, first_line, positions_of, spells, split_at_label, split_at_phrase,
  unwrapped,
}

// Each name runs on to the next label, so it has any lines that were typed in between. `granted`
// is all that follows that label.
data Letter { id: Text, client: Text, tune: Text, industry: Text, granted: Text? }

// What a summary grants. `closing` is all that follows its extent.
pub type Promise { letter: Letter, extent: Extent, closing: Text }

// Returns what the file with this name and text grants.
pub fn promises_in(name: Str, text: Str) -> List<Promise> {
  var found = letters_in(name, text)
  if found.is_empty() and reworded_letter(text) is some(letter) { found.push(letter) }
  found.filter_map(letter => {
    granted = try letter.granted
    (words, closing) = split_after_extent(granted) else (first_line(granted), granted[..])
    Promise { letter, extent: extent_in(words), closing }
  })
}

// A file that has no whole summary isn't taken to be for anyone.
pub fn is_for_another_client(name: Str, text: Str, client: Client) -> Bool {
  found = letters_in(name, text)
  not found.is_empty() and not found.any(letter => letter.is_for(client))
}

// If the client's own name has the greeting in it, a letter only has what comes after that.
fn Letter.is_for(self, client: Client) -> Bool {
  begins_with_name(@client, client.name)
    or client.name.cut_last_text("{summary_words.greeting} ").1 is some(rest)
      and begins_with_name(@client, rest)
}

pub fn Promise.id(self) -> Str { @letter.id }

// Only the name that's expected, from `kept`, can show whether a line is the rest of it or a note.
pub fn Promise.terms(self, catalog: Catalog, kept: Terms) -> Terms {
  TermsRow {
    id: @id(),
    client: if @letter.is_for(kept.client) {
      kept.client.name[..]
    } else {
      first_line(@letter.client)
    },
    tune: name_at_start(@letter.tune, catalog.tunes.name(kept.tune)),
    industry: name_at_start(@letter.industry, catalog.industries.name(kept.industry)),
    regions: @extent.regions,
    start: @extent.start,
    end: @extent.end,
    exclusive: yes_or_no(@extent.is_exclusive),
  }.terms(catalog)
}

// Returns the family that it promises sole use of, if the granted tune isn't in that one now.
pub fn Promise.family_left(self, tunes: Tree, kept: Terms) -> Text? {
  if not @extent.is_exclusive { return none }
  family = tunes.root(kept.tune)
  if original_in(@closing) is some(words) {
    name = unwrapped(words)
    original = tunes.find(name)
      else tunes
        .nodes_where(tune => tunes.root(tune) == family and spells(words, tunes.name(tune)))
        .first()
    return if original.map(tune => tunes.root(tune)) == family { none } else { name }
  }

  // The sentence has been reworded, so any family that's named could be the one that's promised.
  closing = unicode.name_key(unwrapped(@closing))
  named = tunes.nodes_where(tune => {
    tunes.root(tune) != family
      and closing.contains("the {unicode.name_key(tunes.name(tune))} family")
  })

  tunes.name(try named.first())
}

// Returns the name in the first sentence about sole use. Any later one is the manager's.
fn original_in(closing: Str) -> Str? {
  (_, sentence) = try split_at_phrase(closing, summary_words.before_original)
  (try split_at_phrase(sentence, summary_words.after_original)).0
}

// Returns the whole summaries of the request that the file is named for, or else any others.
fn letters_in(name: Str, text: Str) -> List<Letter> {
  whole = sections(text).filter_map(section => whole_letter(section))
  own = whole.filter(letter => ids.key(letter.id) == summary.id_key_in(name))
  if own.is_empty() { whole } else { own }
}

// Splits the text before each greeting, and drops indents and blank lines.
fn sections(text: Str) -> List<Text> {
  lines = text.trim_prefix("\u{feff}").lines().map(line => line.trim())
  tidy = "\n{lines.filter(line => not line.is_empty()).join("\n")}\n"
  var found = List<Text>(), start: Size = 0
  for at in positions_of(tidy, summary_words.greeting) {
    found.push("{tidy[start..at]}\n")
    start = at
  }

  found + [copy tidy[start..]]
}

fn whole_letter(section: Str) -> Letter? {
  (heading, outcome) = try split_after_extent(section)
  (_, from_client) = try split_at_label(heading, summary_words.greeting)
  (client, from_request) = try split_at_label(from_client, summary_words.request)
  (request, from_tune) = try split_at_label(from_request, summary_words.tune)
  (tune, from_industry) = try split_at_label(from_tune, summary_words.industry)
  (industry, _) = try split_at_label(from_industry, summary_words.asked)
  id = try beginnings(request).filter_map(lines => id_before_date(lines)).first()

  letter = Letter { id, client, tune, industry, granted: none }
  grant = split_at_phrase(outcome, summary_words.granted)
  before_grant = unwrapped(grant?.0 else outcome)
  if before_grant.contains(summary_words.held) or before_grant.contains(summary_words.declined) {
    return letter
  }

  Letter { ..letter, granted: (try grant).1 }
}

fn id_before_date(words: Str) -> Text? {
  line = unwrapped(words)
  (id, date) = line.cut_last(',')
  _ = try Date.parse((try date).trim())
  id
}

// What's left of a grant's summary can still show that the register has lost it. This goes by the
// first line that begins with each label.
fn reworded_letter(text: Str) -> Letter? {
  lines = "\n{text.lines().join("\n")}"
  Letter {
    id: first_line(try after_label(lines, summary_words.request)).cut_last(',').0,
    client: after_label(lines, summary_words.greeting) else "",
    tune: after_label(lines, summary_words.tune) else "",
    industry: after_label(lines, summary_words.industry) else "",
    granted: try after_label(lines, summary_words.granted),
  }
}

fn after_label(text: Str, label: Str) -> Str? { text.cut_text("\n{label} ").1 }

// The parts of "Canada, 2027-04-01 to 2028-03-31, exclusive".
data Extent { regions: Text, start: Text, end: Text, is_exclusive: Bool }

// A region's name may have commas, so this works from the right.
fn extent_in(words: Str) -> Extent {
  line = unwrapped(words)
  (place_and_days, exclusivity) = line.cut_last(',')
  (regions, days) = place_and_days.trim_suffix(", with no end").cut_last(',')
  (start, end) = if (days else "").strip_prefix(" from ") is some(first) {
    (first, some("forever"))
  } else {
    (days else "").cut_text(" to ")
  }

  Extent { regions, start, end: end else "", is_exclusive: exclusivity != " not exclusive" }
}

// Splits the text where its first extent ends.
fn split_after_extent(text: Str) -> (Str, Str)? {
  var rest = text
  while rest.cut_text("exclusive").1 is some(later) {
    head = text[..text.size - later.size]
    if extent_in(head).has_days() { return (head, later) }
    rest = later
  }

  none
}

fn Extent.has_days(self) -> Bool {
  _ = Period.parse(@start, @end) catch _ { return false }
  true
}

fn name_at_start(text: Str, expected: Str) -> Text {
  if begins_with_name(text, expected) { expected } else { first_line(text) }
}
