// Reads summaries back from the files in offers/, which the manager may have made into letters.
//
// Her own lines may begin with any words, so a summary is only recognized as a whole.
import time { Date }
import unicode
import ./period { Period }
import ./summary
import ./terms { Client }
import ./terms_sheets { TermsRow }

const greeting = "Offer summary for "

// Each name runs on to the next label, so it has any lines that were typed in between. `granted`
// is all that follows that label.
data Letter { id: Text, client: Text, tune: Text, industry: Text, granted: Text? }

// Returns what the file with this name and text grants.
pub fn promises_in(name: Str, text: Str) -> List<TermsRow> {
  found = letters_in(name, text)
  if found.is_empty() and reworded_letter("\n{text}") is some(letter) {
    return promises_of([letter])
  }

  promises_of(found)
}

// A file that has no whole summary isn't taken to be for anyone.
pub fn is_for_another_client(name: Str, text: Str, client: Client) -> Bool {
  found = letters_in(name, text)
  not found.is_empty()
    and found.all(letter => unicode.name_key(first_line(letter.client)) != client.key)
}

// Returns the whole summaries of the request that the file is named for, or else any others.
fn letters_in(name: Str, text: Str) -> List<Letter> {
  whole = sections(text).filter_map(section => whole_letter(section))
  own = whole.filter(letter => unicode.name_key(letter.id) == summary.id_key_in(name))
  if own.is_empty() { whole } else { own }
}

// Splits the text before each line that could begin a summary.
fn sections(text: Str) -> List<Text> {
  var found = List<Text>(), section = ""
  for line in text.lines() {
    if line.starts_with(greeting) { found.push(replace(edit section, "")) }
    section += "\n{line}"
  }

  found + [section]
}

fn whole_letter(section: Str) -> Letter? {
  (heading, outcome) = try cut_after_extent(section)
  (_, from_client) = try cut_at(heading, greeting)
  (client, from_request) = try cut_at(from_client, "Request ")
  (request, from_tune) = try cut_at(from_request, "Tune ")
  (tune, from_industry) = try cut_at(from_tune, "Industry ")
  (industry, _) = try cut_at(from_industry, "Asked for ")
  (id, date) = first_line(request).cut_last(',')
  _ = try Date.parse((try date).trim())

  letter = Letter { id, client, tune, industry, granted: none }
  grant = cut_at(outcome, "Granted ")
  before_grant = grant?.0 else outcome
  if ["on hold", "declined"].any(state => before_grant.contains("This request is {state}")) {
    return letter
  }

  Letter { ..letter, granted: (try grant).1 }
}

// What's left of a grant's summary can still show that the register has lost it. This goes by the
// first line that begins with each label.
fn reworded_letter(text: Str) -> Letter? {
  Letter {
    id: first_line(try after(text, "Request ")).cut_last(',').0,
    client: after(text, greeting) else "",
    tune: after(text, "Tune ") else "",
    industry: after(text, "Industry ") else "",
    granted: try after(text, "Granted "),
  }
}

fn promises_of(found: [Letter]) -> List<TermsRow> {
  found.filter_map(letter => {
    extent = extent_in(first_line(try letter.granted))
    TermsRow {
      id: letter.id,
      client: first_line(letter.client),
      tune: first_line(letter.tune),
      industry: first_line(letter.industry),
      regions: extent.regions,
      start: extent.start,
      end: extent.end,
      exclusive: if extent.exclusivity == " not exclusive" { "no" } else { "yes" },
    }
  })
}

// The parts of "Canada, 2027-04-01 to 2028-03-31, exclusive".
data Extent { regions: Text, start: Text, end: Text, exclusivity: Text }

// A region's name may have commas, so this works from the right.
fn extent_in(text: Str) -> Extent {
  (place_and_days, exclusivity) = text.cut_last(',')
  (regions, days) = place_and_days.trim_suffix(", with no end").cut_last(',')
  (start, end) = if (days else "").strip_prefix(" from ") is some(first) {
    (first, some("forever"))
  } else {
    (days else "").cut_text(" to ")
  }

  Extent { regions, start, end: end else "", exclusivity: exclusivity else "" }
}

// Cuts the text where its first extent ends.
fn cut_after_extent(text: Str) -> (Str, Str)? {
  last_word = "exclusive"
  var rest = text
  while rest.cut_text(last_word).1 is some(later) {
    head = text[..text.size - later.size]
    if extent_in(head).has_days() { return (head, later) }
    rest = later
  }

  none
}

fn Extent.has_days(self) -> Bool {
  _ = Period.parse(@start, @end) catch _ { return false }
  true
}

// Returns what comes before and after the first label that follows a line break.
fn cut_at(text: Str, label: Str) -> (Str, Str)? {
  (before, rest) = text.cut_text("\n{label}")
  (before, try rest)
}

fn after(text: Str, label: Str) -> Str? { cut_at(text, label)?.1 }

fn first_line(text: Str) -> Str { text.cut('\n').0.trim() }
