// The boxes that trim a request, confirm a decision or report trouble.
import time { Date }
import extra/term_ui as ui
import ./app { App, Proposal }
import ./details
import ./offers
import ./terms { Terms }
import ./trim_dialog

const width = ui.Length.percent(90)

pub fn show(edit app: App, today: Date) {
  match app.dialog {
    :closed => trim(edit app)
    :confirm(proposal) => confirm(edit app, proposal, today)
    :trouble(title, lines) => trouble(edit app, title, lines)
  }
}

fn trim(edit app: App) {
  var draft = copy app.draft else return
  title = "Trim the request from {draft.asked.client.name}"
  outcome = trim_dialog.show(title, app.loaded.desk.register, edit draft)
  app.set_draft(if outcome is :canceled { none } else { draft })
  if outcome is :finished(terms) { app.ask_to_confirm(:grant(terms)) }
}

fn confirm(edit app: App, proposal: Proposal, today: Date) {
  proved require app.dialog == :confirm(proposal)

  request = copy app.review?.request else panic("only a selected request can be decided")
  question = match proposal {
    :grant(_) => "Grant {request.id} to {request.asked.client.name}?"
    :decline => "Decline {request.id}?"
  }

  // The number comes first, so that a long name can't push it out of sight.
  title = if which_offer(app, proposal) is some(offer) {
    "Take {offer}: {question}"
  } else {
    question
  }

  // Each offer has a dialog of its own, so that it starts at its top.
  ui.dialog(title, title, width, () => {
    if proposal is :grant(terms) {
      consequences(app, request.asked, terms, today)
    } else {
      details.show_terms(app.loaded.desk.register.catalog, request.asked)
    }

    ui.separator()
    if ui.is_pressed(:char('y'), help: "yes") { app.decide(proposal.decision(), today) }
    if ui.is_pressed(:char('n'), help: "no") or ui.is_pressed(:escape) { app.close_dialog() }
    if app.draft is none and proposal is :grant(terms) { browse_offers(edit app, terms) }
    ui.key_help()
  })
}

// This is none unless the proposal is to take an offer. A trim by hand isn't one.
fn which_offer(app: App, proposal: Proposal) -> Text? {
  :grant(terms) = proposal else return none
  if app.draft is not none { return none }
  listed = (try app.review).offers
  "offer {(try listed.find(terms)) + 1} of {listed.size}"
}

// The arrows lead from one offer to the next, and a digit extends the offer's number.
fn browse_offers(edit app: App, shown: Terms) {
  review = copy app.review else return
  at = review.offers.find(shown) else return
  if at > 0 and ui.is_pressed(:left, help: "offer {at}") {
    app.ask_to_confirm(:grant(review.offers[at - 1]))
  }

  if at + 1 < review.offers.size and ui.is_pressed(:right, help: "offer {at + 2}") {
    app.ask_to_confirm(:grant(review.offers[at + 1]))
  }

  for digit in 0..10 {
    number = (at + 1) * 10 + digit
    if number <= review.offers.size and ui.is_pressed(:char(Char(u8('0' + digit)))) {
      app.ask_to_confirm(:grant(review.offers[number - 1]))
    }
  }
}

// The warnings come first, since the regions alone can fill the screen.
fn consequences(app: App, asked: Terms, terms: Terms, today: Date) {
  desk = app.loaded.desk
  if terms != asked {
    ui.text("Trimmed: {offers.concession_labels(terms, asked)}", details.caution)
  }

  if terms.days.first < today.day_number() { ui.text("It starts in the past.", details.caution) }
  details.show_rivals("This blocks", desk.rivals(terms))
  details.show_terms(desk.register.catalog, terms)
  ui.text("A grant is final.")
}

fn trouble(edit app: App, title: Str, lines: [Text]) {
  ui.dialog("trouble", title, width, () => {
    for line in lines { ui.text(line) }
    ui.separator()
    if ui.is_pressed(:enter, help: "close") or ui.is_pressed(:escape) { app.close_dialog() }
    ui.key_help()
  })
}
