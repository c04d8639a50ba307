// Describes terms, and all that stands for or against a request.
import extra/term_ui as ui
import extra/tui { Run, Style }
import ./app { Review }
import ./desk { Request }
import ./offers
import ./period { Period }
import ./register { Grant }
import ./terms { Catalog, Terms }

pub const good = Style { color: :green, bold: true }
pub const bad = Style { color: :red, bold: true }
pub const caution = Style { color: :yellow }
pub const strong = Style { bold: true }
pub const muted = Style { dim: true }

pub fn show_terms(catalog: Catalog, terms: Terms) {
  original = catalog.tunes.root(terms.tune)
  family = if original == terms.tune { "" } else { " ({catalog.tunes.name(original)} family)" }
  ui.styled_text([
    Run { text: catalog.tunes.name(terms.tune), style: strong },
    Run { text: family, style: muted },
    Run { text: " for {catalog.industries.name(terms.industry)}, " },
    Run { text: terms.exclusivity(), style: strong },
  ])
  ui.text("{catalog.region_names(terms.regions)}, {terms.days.describe()}")
}

pub fn show_review(catalog: Catalog, review: Review) {
  asked = review.request.asked
  show_terms(catalog, asked)
  if review.request.ruling is some(ruling) {
    ui.text("It was {review.request.status()} on {ruling.on}.", strong)
  }

  if review.request.granted() is some(terms) {
    if terms != asked { show_terms(catalog, terms) }
    return
  }

  show_check(review.blockers)
  show_blockers(catalog, asked, review.blockers)
  if not review.blockers.is_empty() { show_offers(catalog, asked, review.offers) }
  if review.later_dates is some(days) { ui.text("In full later: {days.describe()}") }
  show_rivals("Competes with", review.rivals)
}

pub fn show_check(blockers: [Grant]) {
  if blockers.is_empty() { return ui.text("Free. It breaks no promise.", good) }
  ui.text("Blocked by {blockers.size.with_noun("licence", "licences")}", bad)
}

pub fn show_blockers(catalog: Catalog, asked: Terms, blockers: [Grant]) {
  for grant in blockers {
    theirs = grant.terms
    holds = if theirs.is_exclusive { "was promised sole use of" } else { "already uses" }
    regions = catalog.region_names(catalog.shared_regions(asked.regions, theirs.regions))
    days = Period {
      first: max(asked.days.first, theirs.days.first),
      last: min(asked.days.last, theirs.days.last),
    }

    item("×", bad, () => {
      ui.text("{theirs.client.name} {holds} {catalog.tunes.name(theirs.tune)} ({grant.id})")
      ui.text("The overlap is {regions}, {days.describe()}", muted)
    })
  }
}

fn show_offers(catalog: Catalog, asked: Terms, available: [Terms]) {
  if available.is_empty() { return ui.text("No part of it is available.", caution) }
  ui.text("Still available", good)
  for index, offer in available {
    item("{index + 1}", good, () => ui.styled_text([
      Run { text: "{catalog.region_names(offer.regions)}, {offer.days.describe()}  " },
      Run { text: offers.concession_labels(offer, asked), style: caution },
    ]))
  }
}

pub fn show_rivals(lead: Str, rivals: [Request]) {
  if rivals.is_empty() { return }
  names = rivals.map(rival => "{rival.id} ({rival.asked.client.name}, {rival.status()})")
  ui.text("{lead} {names.join(", ")}", caution)
}

fn item(marker: Str, style: Style, content: fn()) {
  ui.row(gap: 1, () => {
    ui.label(marker, style, width: :fit)
    ui.column(width: :fill, content)
  })
}
