// What the screen shows, and what each key does.
import time { Date }
import extra/term_ui as ui
import ./app { App, Review }
import ./desk { Desk, Request }
import ./details
import ./dialogs
import ./trim { Draft }

const request_columns = [
  ui.TableColumn { title: "Request", width: :weighted(2) },
  ui.TableColumn { title: "Client", width: :weighted(4) },
  ui.TableColumn { title: "Tune", width: :weighted(5) },
  ui.TableColumn { title: "Status", width: :fixed(8) },
  ui.TableColumn { title: "Check", width: :fixed(7) },
]

// This runs again after every key, so the state changes only inside a handler.
pub fn show(edit app: App, today: Date) {
  ui.panel("Is This Tune Free", height: :percent(33), () => request_list(edit app))
  selection(app)
  shown = copy app.review
  if shown is some(review) { decision_keys(edit app, review, today) }
  if ui.is_pressed(:char('r'), help: "reload") { app.reload() }
  if ui.is_pressed(:char('q'), help: "quit") { ui.quit() }
  notice(app)
  ui.key_help()
  dialogs.show(edit app, today)
}

fn notice(app: App) {
  if app.is_out_of_date {
    ui.label("This is out of date. Mend the files, and press r.", details.bad)
  } else if not app.notice.is_empty() {
    ui.label(app.notice, details.good)
  }
}

fn decision_keys(edit app: App, review: Review, today: Date) {
  if review.blockers.is_empty() and ui.is_pressed(:char('g'), help: "grant") {
    app.dialog = :confirm(:granted(review.request.asked))
  }

  // The help has one entry for all of the digits, which reads "1 to 4 take offer".
  numbered = review.offers.first_items(9)
  offers_help = if numbered.size == 1 { "take offer" } else { "to {numbered.size} take offer" }
  for index, offer in numbered {
    digit = Char(u8('1' + index))
    if ui.is_pressed(:char(digit), help: if index == 0 { offers_help } else { "" }) {
      app.dialog = :confirm(:granted(offer))
    }
  }

  if ui.is_pressed(:char('t'), help: "trim") {
    app.draft = Draft.new(app.loaded.desk.register.catalog.regions, review.request.asked)
  }

  if ui.is_pressed(:char('h'), help: "hold") { app.decide(:held, today) }
  if ui.is_pressed(:char('d'), help: "decline") { app.dialog = :confirm(:declined) }
}

fn request_list(edit app: App) {
  selected = ui.table_list("rows", request_columns, app.rows.size, app.selected, (row, column) => {
    request_cell(app.loaded.desk, app.loaded.desk.requests[app.rows[row]], column)
  })

  app.select(selected)
}

fn request_cell(desk: Desk, request: Request, column: Size) {
  match column {
    0 => ui.label(request.id)
    1 => ui.label(request.asked.client.name)
    2 => ui.label(desk.register.catalog.tunes.name(request.asked.tune))
    3 => ui.label(request.status())
    _ if desk.register.blockers(request.asked).is_empty() => ui.label("free", details.good)
    else => ui.label("blocked", details.bad)
  }
}

fn selection(app: App) {
  review = app.review else return ui.panel("", height: :fill, () => ui.text("Nothing is waiting."))
  request = review.request
  detail_panel("{request.id} for {request.asked.client.name}", () => {
    details.show_review(app.loaded.desk.register.catalog, review)
  })
}

// The scroll is named after the title, so that each selection starts at its top.
fn detail_panel(title: Str, content: fn()) {
  ui.panel(title, height: :fill, padding: (1, 0), () => ui.scroll(title, content))
}
