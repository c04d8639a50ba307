// The keys that grant, hold and decline, and the warnings before a grant.
import io
import ../disk { add_markets, file_has, replace_in, summary_of }
import ../sample { sample_disk }
import ../screens { Columns, Screen, escape, left, page_down, right }

with Fs, Disk, FileInfo, FileControl = sample_disk()

type MarketCount = Int where 2 <= it <= 150
type Rows = Int where 10 <= it <= 30

test "g asks first, and then grants, which blocks the rival" {
  var screen = Screen.open()
  asking = screen.press_on("R-102", "g")
  expect asking.contains("Grant R-102 to Maple Auto?") and asking.contains("This blocks R-103")
  expect not Fs.files.has("house/register.csv")

  after = screen.press("y")
  expect after.contains("R-102 is granted. Its summary is offers/R-102.txt.")
  expect after.contains("Maple Auto was promised sole use of Open Road Synth (R-102)")
  expect file_has("register.csv", "R-102,granted,2027-01-07")
  expect file_has("offers/R-102.txt", "Granted    Canada")
}

test "a blocked request can't be granted whole" {
  expect not Screen.open().press_on("R-101", "gy").contains("grant")
    and not Fs.files.has("house/register.csv")
}

test "Escape or n backs out of a decision" {
  var screen = Screen.open()
  _ = screen.press_on("R-101", each("1", "d"))
  _ = screen.press(each(escape, "n"))
  expect not screen.press("y").contains("?") and not Fs.files.has("house/register.csv")
}

test "a held request stays in the queue, and a declined one leaves it" {
  var screen = Screen.open()
  expect screen.press_on("R-101", "h").contains("R-101 is held.") and screen.app.rows.size == 6
  expect screen.press("dy").contains("R-101 is declined.") and screen.app.rows.size == 5
  expect file_has("offers/R-101.txt", "This request is declined.")
}

test "a declined request can be granted from the decided list" {
  expect Screen.open().press_on("R-102", "dy" + right + "gy").contains("R-102 is granted.")
}

test "h turns a refusal into a hold with no question, and replaces what was typed in its summary" {
  run_as_written()
  _ = Screen.open().press_on("R-105", "dy")
  io.append_lines("house/offers/R-105.txt", "Fee 4000\n")
  var screen = Screen.open()
  _ = screen.press(right)
  held = screen.press_on("R-105", "h")
  expect held.contains("R-105 is held.") and held.contains("Queue 6") and held.contains("Decided 0")
  expect summary_of("R-105").contains("This request is on hold.")
  expect not summary_of("R-105").contains("Fee 4000")
}

test "whatever is pressed, the screen agrees with the files and no grant changes" (
  choices: List<u8>,
) {
  run_as_written()
  var screen = Screen.open()
  _ = screen.press("")
  for choice in choices.first_items(40) {
    before = copy screen.app.loaded.desk.register.grants
    events = screen.session.active_events().filter(event => event is not :key(:char('q'), _))
    screen.session.send_event(events[Int(choice) % events.size])
    _ = screen.press("")
    expect screen.app.loaded.desk.register.grants.first_items(before.size) == before
  }

  expect Screen.open().app.loaded.desk.requests == screen.app.loaded.desk.requests
}

test "a grant warns of every request that it blocks, even a held one, and of no other" {
  run_as_written()
  io.append_lines(
    "house/requests.csv",
    """
      A,Al,Morning Bell,Banking,Spain,2027-03-01,forever,no
      B,Bea,Morning Bell,Banking,Ireland,2027-03-01,forever,no
      C,Cy,Morning Bell,Banking,Germany,2027-03-01,2027-03-01,no

      """,
  )
  var screen = Screen.open()
  expect screen.press_on("B", "h").contains("B is held.")

  // R-101's first offer has Ireland and Spain, and it leaves Germany to C.
  warning = screen.press_on("R-101", "1").lines().first_where(line => line.contains("This blocks"))
  expect warning is some(line) and line.contains("This blocks A (Al, waiting), B (Bea, held)  ")
}

test "a grant that starts in the past is allowed, with a warning" {
  run_as_written()
  replace_in("requests.csv", "2027-04-01", "2027-01-06")
  expect Screen.open().press_on("R-102", "g").contains("It starts in the past.")
  expect Screen.open().press_on("R-102", "t\t\t\ry").contains("R-102 is granted.")
}

test "a grant of too many regions to fit the screen still shows what it blocks" {
  run_as_written()
  add_markets(120)
  expect Screen.open().press_on("R-103", "1").contains("This blocks R-102 (Maple Auto, waiting)")
}

test "whenever a grant is put to the manager, its warnings are in sight" (
  markets: MarketCount,
  columns: Columns,
  rows: Rows,
) {
  run_as_written()
  add_markets(markets)
  io.append_lines(
    "house/contracts.csv",
    "Y,Ace,Open Road,Cars,Market number 1,2026-01-01,2026-06-30,yes\n",
  )
  replace_in("requests.csv", "2027-06-01", "2026-06-01")
  var screen = Screen.open(columns, rows)

  // She opens an offer, or reads to the end of one and steps to the other.
  keys = each("1", "2", "1" + page_down.repeat(20) + right, "2" + page_down.repeat(20) + left)
  asking = screen.press_on("R-103", keys)
  expect asking.contains("This blocks R-102") and asking.contains("It starts in the past.")
}
