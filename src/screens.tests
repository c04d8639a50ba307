// Types into the view with no terminal. The folder is "house", on the test's fake disk.
import extra/term_ui as ui
import ./app { App }
import ./fixtures { today }
import ./sample { sample_disk }
import ./view

with Fs, Disk, FileInfo, FileControl = sample_disk()

pub const up = "\x1b[A"
pub const down = "\x1b[B"
pub const right = "\x1b[C"
pub const left = "\x1b[D"
pub const home = "\x1b[H"
pub const end = "\x1b[F"
pub const page_down = "\x1b[6~"
pub const escape = "\x1b"
pub const clear_field = "\x15"

pub type Columns = Int where 60 <= it <= 120

pub data Screen { app: App, session: ui.Session }

// Starts the program.
pub fn Screen.open(columns: Size = 80, rows: Size = 24) -> Screen {
  Screen { app: App.open("house"), session: ui.Session.new((columns, rows)) }
}

// A start stops with just this line, and changes no file.
pub fn expect_stop(line: Str) {
  files = copy Fs.files
  _ = Screen.open() catch problems {
    expect problems.lines == [copy line] and Fs.files == files
    return
  }

  panic("the folder opened")
}

// Returns the text on the screen after these keys are typed.
pub fn Screen.press(edit self, keys: Str) -> Text {
  @session.send_keys(keys)
  @session
    .render((edit provider) => with ui.View = edit provider { view.show(edit @app, today) })
    .text()
}

// Goes to a request in the list that's shown, by the arrows. Returns the text on the screen.
pub fn Screen.choose(edit self, id: Str) -> Text {
  row = @app.rows.find_where(at => @app.loaded.desk.requests[at].id == id)
    else panic("{id} isn't in this list")
  steps = row - @app.selected
  shown = @press(if steps < 0 { up.repeat(-steps) } else { down.repeat(steps) })
  expect @app.review?.request.id == id
  shown
}

pub fn Screen.press_on(edit self, id: Str, keys: Str) -> Text {
  _ = @choose(id)
  @press(keys)
}

pub fn Screen.status(self, id: Str) -> Text {
  request = @app.loaded.desk.requests.first_where(request => request.id == id)
  (request else panic("{id} isn't on the desk")).status()
}

// The selected request's offers, each with its regions and days.
pub fn Screen.offers(self) -> List<Text> {
  listed = @app.review?.offers else panic("a request is selected")
  listed.map(offer => {
    "{@app.loaded.desk.register.catalog.region_names(offer.regions)}, {offer.days.describe()}"
  })
}

// Returns each line of the screen that says what a licence has lost.
pub fn losses_on(screen: Str) -> List<Text> {
  screen.lines()
    .map(line => copy line.replace("│", "").trim())
    .filter(line => line.contains(") loses ") or line.contains(") is "))
}
