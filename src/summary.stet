// The offer summary, which is written for the client. So it never says who else holds a licence.
import ./desk { Decision, Desk, Request, Ruling }
import ./ids
import ./offers { could_grant, could_run }
import ./period { Period, day_text }
import ./register { Register, differ_only_in_names }
import ./summary_words as words
import ./terms { Catalog, Terms, gives_no_more }

pub fn file_name(request: Request) -> Text { "{request.id.percent_encode()}.txt" }

// Whether this is the request's file name, under any spelling of its id.
pub fn is_file_of(name: Str, request: Request) -> Bool { id_key_in(name) == ids.key(request.id) }

// Returns the key of the id that a file is named for.
pub fn id_key_in(name: Str) -> Text? {
  ids.key(try (try name.strip_suffix(".txt")).percent_decode())
}

pub fn text(desk: Desk, request: Request, ruling: Ruling) -> Text {
  proved require desk.requests.has(request) and request.ruling == ruling

  claim any lines_of(_, _, _, _, _) returned lines {
    result == joined(lines) and is_backed(desk.register, request, lines)
  }

  // What it lists as available could be granted.
  claim before lines_of(_, _, _, listed, _) {
    every offer in listed { could_grant(desk.register, request.asked, offer) }
  }

  // A hold or a refusal has the later dates, which are free, and a grant has none.
  claim before lines_of(_, _, _, _, dates) {
    if ruling.decision is :granted(_) {
      dates is none
    } else {
      dates == offers.later_dates(desk.register, request.asked)
        and if dates is some(days) { could_run(desk.register, request.asked, days) }
    }
  }

  is_grant = ruling.decision is :granted(_)
  available = if is_grant { List<Terms>() } else { offers.find(desk.register, request.asked) }
  later = if is_grant { none } else { offers.later_dates(desk.register, request.asked) }
  joined(lines_of(desk.register.catalog, request, ruling, available, later))
}

// A summary is the same whoever the other clients are, whatever their licences are called, and
// whatever else is in the queue. So it can't name another client.
pub proof fn other_clients_stay_hidden(a: Desk, b: Desk, request: Request, ruling: Ruling) {
  require a.requests.has(request) and b.requests.has(request) and request.ruling == ruling
  require identical(a.register.catalog, b.register.catalog)
  require differ_only_in_names(a.register.grants, b.register.grants, request.asked.client)

  claim if text(a, request, ruling) returns one and text(b, request, ruling) returns other {
    one == other
  }

  offers.offers_ignore_names(a.register, b.register, request.asked)
  offers.later_dates_ignore_names(a.register, b.register, request.asked)
}

fn joined(lines: [Text]) -> Text { lines.join("\n") + "\n" }

// The lines promise nothing, or just a grant that the register has for this request.
spec fn is_backed(register: Register, request: Request, lines: [Text]) -> Bool {
  promises_only(register.catalog, lines, none) or any grant in register.grants {
    grant.id == request.id
      and gives_no_more(register.catalog, grant.terms, request.asked)
      and promises_only(register.catalog, lines, grant.terms)
  }
}

// Only two kinds of line promise anything. One says what's granted, and one that it's for sole use.
// Their words are spelled out again here, so that the claim doesn't follow a slip in summary_words.
spec fn promises_only(catalog: Catalog, lines: [Text], granted: Terms?) -> Bool {
  every line in lines {
    (not line.starts_with("Granted")
        or granted is some(terms) and line == granted_line(catalog, terms))
      and (not line.starts_with("No other client") or granted is some(given) and given.is_exclusive)
  }
}

// This isn't given the register, so it has no other client to name.
fn lines_of(
  catalog: Catalog,
  request: Request,
  ruling: Ruling,
  available: [Terms],
  later: Period?,
) -> List<Text> {
  proved require request.ruling == ruling

  claim promises_only(catalog, result, request.granted())
  claim if request.granted() is some(terms) { result.has(granted_line(catalog, terms)) }

  var lines = heading(catalog, request, ruling) + outcome(catalog, request.asked, ruling.decision)
  if not available.is_empty() {
    lines += ["", "These parts are available, but not reserved:"]
  }

  for index, offer in available {
    invariant promises_only(catalog, lines, request.granted())

    lines.push("{index + 1}. {extent(catalog, offer)}")
  }

  if later is some(days) { lines += ["", later_line(days)] }
  lines
}

fn heading(catalog: Catalog, request: Request, ruling: Ruling) -> List<Text> {
  claim promises_only(catalog, result, none)

  asked = request.asked

  // The spaces after the labels line their values up.
  [
    words.greeting + " {asked.client.name}",
    words.request + " {request.id}, {ruling.on}",
    "",
    words.tune + "       {catalog.tunes.name(asked.tune)}",
    words.industry + "   {catalog.industries.name(asked.industry)}",
    words.asked + "  {extent(catalog, asked)}",
  ]
}

fn later_line(days: Period) -> Text {
  dates = "from {day_text(days.first)} to {day_text(days.last)}"
  "You could ask for all of it {dates}. Those dates are not reserved."
}

fn outcome(catalog: Catalog, asked: Terms, decision: Decision) -> List<Text> {
  claim promises_only(catalog, result, if decision is :granted(terms) { terms } else { none })
  claim if decision is :granted(terms) { result.has(granted_line(catalog, terms)) }

  match decision {
    :granted(terms) => [granted_line(catalog, terms), ""] + grant_notes(catalog, asked, terms)
    :held => ["", words.held + ". Nothing is granted or reserved."]
    :declined => ["", words.declined + ". Nothing is granted."]
  }
}

fn granted_line(catalog: Catalog, terms: Terms) -> Text {
  words.granted + "    {extent(catalog, terms)}"
}

fn grant_notes(catalog: Catalog, asked: Terms, terms: Terms) -> List<Text> {
  claim promises_only(catalog, result, terms)

  var notes = List<Text>()
  if terms != asked {
    notes.push("This is less than was asked for: {offers.concession_labels(terms, asked)}.")
  }

  if terms.regions.all(area => area.exceptions.is_empty()) {
    notes.push("The first and last days are included, as is every place inside a region.")
  } else {
    notes += ["The first and last days are included.", "The excepted places are not granted."]
  }

  notes.push(
    if terms.is_exclusive {
      sole_use_line(catalog, terms)
    } else {
      // Others may still be shut out, by another licence of the same client.
      "This grant does not give sole use."
    }
  )
  notes
}

fn sole_use_line(catalog: Catalog, terms: Terms) -> Text {
  original = catalog.tunes.name(catalog.tunes.root(terms.tune))
  words.before_original + " {original} {words.after_original} there and then."
}

fn extent(catalog: Catalog, terms: Terms) -> Text {
  "{catalog.region_names(terms.regions)}, {terms.days.describe()}, {terms.exclusivity()}"
}
