// Finds the summaries in a file of offers/, which the manager may have made into a letter.
//
// Her own lines may begin with any words, so a summary is only recognized as a whole. Her editor
// may have wrapped it, so a line break can stand for a space.
import time { Date }
import ./ids
import ./period { Period }
import ./summary
import ./summary_words as words
import ./terms { Catalog, Client, Terms }
import ./terms_sheets { TermsRow, yes_or_no }
import ./wrapped_text {
  beginnings, begins_with_name, first_line, positions_of, split_at_label, split_at_phrase,
  unwrapped,
}

// `headings` are those of its whole summaries. A promise can outlast a summary's rewording.
pub data SummaryFile { name: Text, headings: List<Heading>, promises: List<Promise> }

// Each name runs on to the next label, so it has any lines that were typed in between.
pub data Heading { id: Text, client: Text, tune: Text, industry: Text }

// What a summary grants. `closing` is all that follows its extent.
pub data Promise { heading: Heading, extent: Extent, closing: Text }

// The parts of "Canada, 2027-04-01 to 2028-03-31, exclusive".
pub data Extent { regions: Text, start: Text, end: Text, is_exclusive: Bool }

// `granted` is all that follows that label, and is none for a hold or a refusal.
data Summary { heading: Heading, granted: Text? }

pub fn read(name: Str, text: Str) -> SummaryFile {
  var found = whole_summaries(name, text)
  headings = found.map(whole => copy whole.heading)
  if found.is_empty() and reworded_summary(text) is some(remains) { found.push(remains) }
  SummaryFile { name, headings, promises: found.filter_map(each => each.promise()) }
}

// Returns those of the request that the file is named for, or else any others.
fn whole_summaries(name: Str, text: Str) -> List<Summary> {
  whole = sections(text).filter_map(section => whole_summary(section))
  own = whole.filter(found => ids.key(found.heading.id) == summary.id_key_in(name))
  if own.is_empty() { whole } else { own }
}

// Splits the text before each greeting, and drops indents and blank lines.
fn sections(text: Str) -> List<Text> {
  lines = text.trim_prefix("\u{feff}").lines().map(line => line.trim())
  tidy = "\n{lines.filter(line => not line.is_empty()).join("\n")}\n"
  var found = List<Text>(), start: Size = 0
  for at in positions_of(tidy, words.greeting) {
    found.push("{tidy[start..at]}\n")
    start = at
  }

  found + [copy tidy[start..]]
}

fn whole_summary(section: Str) -> Summary? {
  (opening, outcome) = try split_after_extent(section)
  (_, from_client) = try split_at_label(opening, words.greeting)
  (client, from_request) = try split_at_label(from_client, words.request)
  (request, from_tune) = try split_at_label(from_request, words.tune)
  (tune, from_industry) = try split_at_label(from_tune, words.industry)
  (industry, _) = try split_at_label(from_industry, words.asked)
  id = try beginnings(request).filter_map(lines => id_before_date(lines)).first()
  heading = Heading { id, client, tune, industry }

  grant = split_at_phrase(outcome, words.granted)
  before_grant = unwrapped(grant?.0 else outcome)
  if before_grant.contains(words.held) or before_grant.contains(words.declined) {
    return Summary { heading, granted: none }
  }

  Summary { heading, granted: (try grant).1 }
}

fn id_before_date(lines: Str) -> Text? {
  line = unwrapped(lines)
  (id, date) = line.cut_last(',')
  _ = try Date.parse((try date).trim())
  id
}

// What's left of a grant's summary can still show that the register has lost it. This goes by the
// first line that begins with each label.
fn reworded_summary(text: Str) -> Summary? {
  lines = "\n{text.lines().join("\n")}"
  heading = Heading {
    id: first_line(try after_label(lines, words.request)).cut_last(',').0,
    client: after_label(lines, words.greeting) else "",
    tune: after_label(lines, words.tune) else "",
    industry: after_label(lines, words.industry) else "",
  }

  Summary { heading, granted: try after_label(lines, words.granted) }
}

fn after_label(text: Str, label: Str) -> Str? { text.cut_text("\n{label} ").1 }

fn Summary.promise(self) -> Promise? {
  granted = try @granted
  (extent, closing) = split_after_extent(granted) else (first_line(granted), granted[..])
  Promise { heading: @heading, extent: extent_in(extent), closing }
}

// Splits the text where its first extent ends.
fn split_after_extent(text: Str) -> (Str, Str)? {
  var rest = text
  while rest.cut_text("exclusive").1 is some(later) {
    head = text[..text.size - later.size]
    if extent_in(head).has_days() { return (head, later) }
    rest = later
  }

  none
}

// A region's name may have commas, so this works from the right.
fn extent_in(lines: Str) -> Extent {
  line = unwrapped(lines)
  (place_and_days, exclusivity) = line.cut_last(',')
  (regions, days) = place_and_days.trim_suffix(", with no end").cut_last(',')
  (start, end) = if (days else "").strip_prefix(" from ") is some(first) {
    (first, some("forever"))
  } else {
    (days else "").cut_text(" to ")
  }

  Extent { regions, start, end: end else "", is_exclusive: exclusivity != " not exclusive" }
}

fn Extent.has_days(self) -> Bool {
  _ = Period.parse(@start, @end) catch _ { return false }
  true
}

// If the client's own name has the greeting in it, a heading only has what comes after that.
pub fn Heading.is_for(self, client: Client) -> Bool {
  after_greeting = client.name.cut_last_text("{words.greeting} ").1
  begins_with_name(@client, client.name)
    or after_greeting is some(rest) and begins_with_name(@client, rest)
}

// Only the name that's expected can show whether a line is the rest of it or a note.
pub fn Promise.terms(self, catalog: Catalog, expected: Terms) -> Terms {
  client = expected.client
  TermsRow {
    id: @heading.id,
    client: if @heading.is_for(client) { client.name[..] } else { first_line(@heading.client) },
    tune: name_at_start(@heading.tune, catalog.tunes.name(expected.tune)),
    industry: name_at_start(@heading.industry, catalog.industries.name(expected.industry)),
    regions: @extent.regions,
    start: @extent.start,
    end: @extent.end,
    exclusive: yes_or_no(@extent.is_exclusive),
  }.terms(catalog)
}

fn name_at_start(text: Str, expected: Str) -> Text {
  if begins_with_name(text, expected) { expected } else { first_line(text) }
}

// Returns the name in the first sentence about sole use, as it's wrapped. Any later sentence is the
// manager's.
pub fn Promise.original(self) -> Str? {
  (_, sentence) = try split_at_phrase(@closing, words.before_original)
  (try split_at_phrase(sentence, words.after_original)).0
}
