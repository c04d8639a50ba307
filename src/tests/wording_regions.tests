// How register.csv words a row's regions.
import io
import ../decisions { decide, grant, request_on }
import ../desk { Decision }
import ../disk { add_volta_request, delete_row, file_has, replace_in }
import ../fixtures { Deal }
import ../folder { accept, books_on_disk, has_mistakes, load, undecided_desk }
import ../houses { House, Moves }
import ../sample { sample_disk }
import ../screens { Screen, losses_on }

with Fs, Disk, FileInfo, FileControl = sample_disk()

fn register_row(id: Str) -> Text {
  saved = io.read_text("house/register.csv")
  saved.lines().first_where(line => line.contains(id)) else panic("it has been decided")
}

// Returns a row's `regions` and `asked_regions`.
fn regions_in_row(id: Str) -> (Text, Text) {
  cells = register_row(id).replace("\"", "").split(',').map(cell => copy cell)
  (cells[6], cells[10])
}

test "an exception that's moved into another by mistake outlasts a decision" {
  run_as_written()
  var screen = Screen.open()
  _ = screen.press_on("R-101", "1y")
  row = register_row("R-101")
  expect row.contains("Europe (except France; Germany)")

  replace_in("regions.csv", "Germany,Europe", "Germany,France")
  expect screen.press_on("R-102", "rh").contains("R-102 is held.") and register_row("R-101") == row

  replace_in("regions.csv", "Germany,France", "Germany,Europe")
  expect losses_on(screen.press("r")) == ["C-11 (Harbor Bank) loses Germany"]
  expect screen.press("y").contains("R-102 for Maple Auto")
}

test "a granted region that's moved into another by mistake outlasts a decision, in both of its cells" {
  run_as_written()
  add_volta_request("Brittany; Paris")
  var screen = Screen.open()
  expect screen.press_on("R-107", "gy").contains("R-107 is granted.")

  replace_in("regions.csv", "Paris,France", "Paris,Brittany")
  _ = screen.press("r")
  expect screen.press_on("R-101", "h").contains("R-101 is held.")
  expect register_row("R-107").count("Brittany; Paris") == 2

  replace_in("regions.csv", "Paris,Brittany", "Paris,France")
  queue = screen.press("r")
  expect queue.contains("Loaded the files again.") and queue.contains("R-101 for Meridian Savings")
}

test "wherever regions are moved, a decision leaves another's row as it was" (
  asked: Deal,
  moves: Moves,
  is_granted: Bool,
) {
  run_as_written()
  original = House([], asked)
  original.write()
  first = load("house")
  decided = if is_granted { grant(first, "R1") } else { decide(first, "R1", :held) }

  row = copy io.read_text("house/register.csv").lines()[1]

  var house = copy original
  for (place, parent) in moves { house.apply(:move_region(place, parent)) }
  house.write()
  if has_mistakes() { return }
  _ = accept("house", load("house"))
  seen = load("house")
  _ = decide(seen, "R2", :held)

  expect io.read_text("house/register.csv").lines()[1] == row

  original.write()
  expect request_on(books_on_disk().to_desk(), "R1") == request_on(decided.desk, "R1")
}

test "regions that were typed by hand stay as typed, until their own request is decided again" {
  run_as_written()
  _ = decide(grant(load("house"), "R-101"), "R-103", :held)
  granted = "spain;Europe ( EXCEPT Germany;France; Paris)"
  asked = "Ohio; north america"
  typed = io.read_text("house/register.csv")
    .replace("Europe (except France; Germany)", granted)
    .replace("North America", asked)
  io.save("house/register.csv", typed)
  replace_in("requests.csv", "R-", each("R-", "r-"))

  var seen = decide(load("house"), "R-106", :held)
  seen = decide(seen, "R-106", :declined)
  expect file_has("register.csv", `"` + granted + `"`)
    and file_has("register.csv", `"` + asked + `"`)

  _ = decide(seen, "R-103", each(Decision.held, :declined))
  expect file_has("register.csv", granted) and not file_has("register.csv", asked)
  expect file_has("register.csv", "North America")
}

test "a withdrawn request's regions stay as typed, until its own decision gives them the fewest names" {
  run_as_written()
  add_volta_request("France; Paris")
  _ = Screen.open().press_on("R-107", "h")
  delete_row("requests.csv", "R-107")
  var screen = Screen.open()
  expect screen.press_on("R-101", "h").contains("R-101 is held.")
  expect screen.status("R-107") == "held" and regions_in_row("R-107") == ("", "France; Paris")

  expect screen.press_on("R-107", "gy").contains("R-107 is granted.")
  expect regions_in_row("R-107") == ("France", "France")
}

test "a request can be decided, whatever is typed around its region's name" {
  run_as_written()
  name = each("7x", "007", "=x", "'x", "-x")
  marks = ["", "'", " ", "\n", "\u{a0}", "Ohio;"]
  cell = each(marks) + each(marks) + name + each("", "\r\n", "\u{a0}")
  io.append_lines("house/regions.csv", "{name},World\n")
  replace_in("requests.csv", "Canada", "\"{cell}\"")
  _ = undecided_desk() else return
  _ = grant(load("house"), "R-102")
  expect request_on(load("house").desk, "R-102").status() == "granted"
}
