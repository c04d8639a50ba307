// The offer summary, which is written for the client. So it never says who else holds a licence.
import ./desk { Decision, Desk, Request, Ruling }
import ./offers
import ./terms { Catalog, Terms }

pub fn file_name(request: Request) -> Text { "{request.id.percent_encode()}.txt" }

pub fn text(desk: Desk, request: Request, ruling: Ruling) -> Text {
  proved require desk.requests.has(request)

  is_grant = ruling.decision is :granted(_)
  available = if is_grant { List<Terms>() } else { offers.find(desk.register, request.asked) }
  letter(desk.register.catalog, request, ruling, available)
}

// Returns the request's id, if this is the summary of a grant.
pub fn granted_id(summary: Str) -> Text? {
  lines = summary.lines()
  if not lines.any(line => line.starts_with("Granted ")) { return none }
  id_and_date = try (try lines.get(1)).strip_prefix("Request ")
  id_and_date.cut_last(',').0
}

// This isn't given the register, so it has no other client to name.
fn letter(catalog: Catalog, request: Request, ruling: Ruling, available: [Terms]) -> Text {
  asked = request.asked
  var lines: List<Text> = [
    "Offer summary for {asked.client.name}",
    "Request {request.id}, {ruling.on}",
    "",
    "Tune       {catalog.tunes.name(asked.tune)}",
    "Industry   {catalog.industries.name(asked.industry)}",
    "Asked for  {extent(catalog, asked)}",
  ]

  lines += outcome(catalog, asked, ruling.decision)
  if not available.is_empty() {
    lines += ["", "These parts are available, but not reserved:"]
  }

  for index, offer in available { lines.push("{index + 1}. {extent(catalog, offer)}") }
  lines.join("\n") + "\n"
}

fn outcome(catalog: Catalog, asked: Terms, decision: Decision) -> List<Text> {
  match decision {
    :granted(terms) =>
      ["Granted    {extent(catalog, terms)}", ""] + grant_notes(catalog, asked, terms)
    :held => ["", "This request is on hold. Nothing is granted or reserved."]
    :declined => ["", "This request is declined. Nothing is granted."]
  }
}

fn grant_notes(catalog: Catalog, asked: Terms, terms: Terms) -> List<Text> {
  var notes = List<Text>()
  if terms != asked {
    notes.push("This is less than was asked for: {offers.concession_labels(terms, asked)}.")
  }

  notes.push("The first and last days are included, as is every place inside a region.")
  notes.push(
    if terms.is_exclusive {
      original = catalog.tunes.name(catalog.tunes.root(terms.tune))
      "No other client may use a tune of the {original} family in this industry, there and then."
    } else {
      "Other clients may use this tune too."
    }
  )
  notes
}

fn extent(catalog: Catalog, terms: Terms) -> Text {
  "{catalog.region_names(terms.regions)}, {terms.days.describe()}, {terms.exclusivity()}"
}
