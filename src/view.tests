// These tests type into the view with no terminal, and with the sample on a fake disk.
import ./sample { sample_disk }

with Fs, Disk, FileInfo, FileControl = sample_disk()

const down = "\x1b[B"

type Screen { app: App, session: ui.Session }

fn Screen.open() -> Screen {
  Screen { app: App.open("house"), session: ui.Session.new((80, 24)) }
}

// Returns the text on the screen after these keys are typed.
fn Screen.press(edit self, keys: Str) -> Text {
  @session.send_keys(keys)
  @session.render((edit provider) => with ui.View = edit provider { show(edit @app) }).text()
}

fn screen_after(keys: Str) -> Text {
  var screen = Screen.open()
  screen.press(keys)
}

test "a blocked request is shown with the promises it would break, and its offers" {
  screen = screen_after("")
  expect screen.contains("Morning Bell Bossa (Morning Bell family) for Banking, exclusive")
  expect screen.contains("Harbor Bank was promised sole use of Morning Bell Brass (C-11)")
  expect screen.contains("The overlap is France, 2027-03-01 to 2027-06-30")
  expect screen.contains("1 Ireland; Spain, 2027-03-01 to 2028-02-29  fewer regions")
}

test "a free request names the requests that compete with it" {
  screen = screen_after(down)
  expect screen.contains("Free. It breaks no promise.")
  expect screen.contains("Competes with R-103 (Volta Cars, waiting)")
}

test "it says so when nothing can be offered" {
  expect screen_after(down.repeat(4)).contains("No part of it is available.")
}

test "an empty queue says so" {
  Fs.files["house/requests.csv"] = copy "id,client,tune,industry,regions,start,end,exclusive".bytes
  expect screen_after(down).contains("Nothing is waiting.")
}
