// What the screen shows, and what each key does.
import time { Date }
import extra/term_ui as ui
import ./app { App, Review, Tab }
import ./desk { Desk, Request }
import ./details
import ./dialogs
import ./period { day_text }
import ./register { Grant }
import ./terms { Catalog }
import ./trim { Draft }

const request_columns = [
  ui.TableColumn { title: "Request", width: :weighted(2) },
  ui.TableColumn { title: "Client", width: :weighted(4) },
  ui.TableColumn { title: "Tune", width: :weighted(5) },
  ui.TableColumn { title: "Status", width: :fixed(8) },
  ui.TableColumn { title: "Check", width: :fixed(7) },
]

const grant_columns = [
  ui.TableColumn { title: "Licence", width: :weighted(2) },
  ui.TableColumn { title: "Client", width: :weighted(4) },
  ui.TableColumn { title: "Tune", width: :weighted(5) },
  ui.TableColumn { title: "Use", width: :fixed(6) },
  ui.TableColumn { title: "Until", width: :fixed(10) },
]

// This runs again after every key, so the state changes only inside a handler.
pub fn show(edit app: App, today: Date) {
  if app.loaded.losses.is_empty() { lists(edit app, today) } else { losses(edit app) }
  notice(app)
  ui.key_help()
  dialogs.show(edit app, today)
}

// This takes the place of the lists, whose checks can't be trusted until it's answered.
fn losses(edit app: App) {
  shown = copy app.loaded
  ui.row(gap: 2, () => {
    ui.label(" Promises have shrunk. Accept these losses?", details.bad)
    ui.label("↑↓ scroll", details.muted, :right, :fill)
  })

  ui.panel(shown.losses.size.with_noun("loss", "losses"), height: :fill, padding: (1, 0), () => {
    ui.scroll_list("losses", shown.losses.size, at => {
      loss = shown.losses[at]
      ui.text("{loss.id} ({loss.client}) {loss.words}")
    })
  })

  is_accepted = ui.is_pressed(:char('y'), help: "accept for good")
  is_reloaded = ui.is_pressed(:char('r'), help: "reload")
  if is_accepted { app.accept_losses() }
  if is_reloaded { app.reload() }
  if is_accepted or is_reloaded { ui.scroll_to("losses", 0) }
  if ui.is_pressed(:char('n'), help: "or q quit") or ui.is_pressed(:char('q')) { ui.quit() }
}

fn lists(edit app: App, today: Date) {
  header(edit app)
  ui.panel("", height: :percent(33), () => row_list(edit app))
  selection(app)
  shown = copy app.review
  if shown is some(review) and review.request.granted() is none {
    decision_keys(edit app, review, today)
  }

  if ui.is_pressed(:char('r'), help: "reload") { app.reload() }
  if ui.is_pressed(:char('q'), help: "quit") { ui.quit() }
}

fn header(edit app: App) {
  titles = Tab.all.map(tab => "{tab.title} {app.row_count(tab)}")
  var position: Size = Int(app.tab)
  ui.row(gap: 2, () => {
    ui.label(" Is This Tune Free", details.strong)
    ui.tabs("tabs", titles.map(title => title[..]), edit position, takes_focus: false)
    ui.label("←→ lists  Tab details", details.muted, :right, :fill)
  })

  app.switch_to(Tab.all[position])
}

fn notice(app: App) {
  if app.is_out_of_date {
    ui.label("This is out of date. Mend the files, and press r.", details.bad)
  } else if not app.notice.is_empty() {
    ui.label(app.notice, details.good)
  }
}

fn decision_keys(edit app: App, review: Review, today: Date) {
  proved require app.review is some(selected)
    and selected.value == review
    and review.request.granted() is none

  if review.blockers.is_empty() and ui.is_pressed(:char('g'), help: "grant") {
    app.ask_to_confirm(:grant(review.request.asked))
  }

  // The help has one entry for all of the digits, which reads "1 to 4 take offer".
  count = review.offers.size
  offers_help = if count == 1 { "take offer" } else { "to {count} take offer" }
  for index, offer in review.offers.first_items(9) {
    digit = Char(u8('1' + index))
    if ui.is_pressed(:char(digit), help: if index == 0 { offers_help } else { "" }) {
      app.ask_to_confirm(:grant(offer))
    }
  }

  if ui.is_pressed(:char('t'), help: "trim") {
    app.set_draft(Draft.new(app.loaded.desk.register.catalog.regions, review.request.asked))
  }

  // A hold moves on from this review, so it's made after the other keys have been read.
  is_held = ui.is_pressed(:char('h'), help: "hold")
  if ui.is_pressed(:char('d'), help: "decline") { app.ask_to_confirm(:decline) }
  if is_held { app.decide(:held, today) }
}

fn row_list(edit app: App) {
  columns = if app.tab is :register { grant_columns } else { request_columns }
  selected = ui.table_list("rows", columns, app.row_count(app.tab), app.selected, (row, column) => {
    desk = app.loaded.desk
    if app.tab is :register {
      grant_cell(desk.register.catalog, desk.register.grants[row], column)
    } else {
      request_cell(desk, desk.requests[app.rows[row]], column)
    }
  })

  app.select(selected)
}

fn grant_cell(catalog: Catalog, grant: Grant, column: Size) {
  match column {
    0 => ui.label(grant.id)
    1 => ui.label(grant.terms.client.name)
    2 => ui.label(catalog.tunes.name(grant.terms.tune))
    3 => ui.label(if grant.terms.is_exclusive { "sole" } else { "shared" })
    else => ui.label(day_text(grant.terms.days.last))
  }
}

fn request_cell(desk: Desk, request: Request, column: Size) {
  match column {
    0 => ui.label(request.id)
    1 => ui.label(request.asked.client.name)
    2 => ui.label(desk.register.catalog.tunes.name(request.asked.tune))
    3 => ui.label(request.status())
    _ if request.granted() is not none => ui.label("")
    _ if desk.register.blockers(request.asked).is_empty() => ui.label("free", details.good)
    else => ui.label("blocked", details.bad)
  }
}

fn selection(app: App) {
  register = app.loaded.desk.register
  if app.review is some(review) {
    detail_panel("{review.request.id} for {review.request.asked.client.name}", () => {
      details.show_review(register.catalog, review)
    })
  } else if app.tab is :register and register.grants.get(app.selected) is some(grant) {
    detail_panel("{grant.id} with {grant.terms.client.name}", () => {
      details.show_terms(register.catalog, grant.terms)
    })
  } else {
    detail_panel("", () => ui.text(app.tab.when_empty))
  }
}

// The scroll is named after the title, so that each selection starts at its top.
fn detail_panel(title: Str, content: fn()) {
  ui.panel(title, height: :fill, padding: (1, 0), () => ui.scroll(title, content))
}
