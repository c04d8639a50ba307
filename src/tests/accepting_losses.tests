// Which edits to the files are losses, and how the manager is asked about them.
import io
import ../decisions { decide, grant }
import ../disk { add_markets, delete_row, make_synth_an_original, replace_in, summary_of }
import ../fixtures { Deal }
import ../folder { Changed, accept, has_mistakes, load }
import ../houses { Edits, House, Rows }
import ../sample { sample_disk, sample_file }
import ../screens { Screen, down, escape, losses_on }
import ../sheet { Problems }

with Fs, Disk, FileInfo, FileControl = sample_disk()

test "a tune that leaves its family is asked about, until it's put back" {
  run_as_written()
  var screen = Screen.open()
  _ = screen.press_on("R-102", "gy")
  make_synth_an_original()
  asking = screen.press("r")
  expect losses_on(asking) == [
    "C-13 (Lone Star Motors) loses Open Road Synth",
    "R-102 (Maple Auto) loses Open Road; Open Road Acoustic",
  ]

  files = copy Fs.files
  for key in ["g", "1", "t", "h", "d", "\r", escape] { expect screen.press(key) == asking }
  expect Fs.files == files

  Fs.write_file("house/tunes.csv", sample_file("tunes.csv"))
  queue = screen.press("r")
  expect queue.contains("R-103 for Volta Cars") and losses_on(queue).is_empty()

  // Canada is only offered from the day after Maple Auto's year ends.
  expect queue.contains("1 North America (except Canada; Texas), 2027-06-01 to 2028-05-31")
  expect queue.contains("2 North America (except Texas), 2028-04-01 to 2028-05-31")
  expect screen.app.review?.offers.size == 2
}

test "a place that leaves its region is asked about at each start, until y accepts it" {
  run_as_written()
  _ = Screen.open()
  replace_in("regions.csv", "Paris,France", "Paris,Europe")
  var declining = Screen.open()
  expect losses_on(declining.press("")) == ["C-11 (Harbor Bank) loses Paris"]
  _ = declining.press(each("n", "q"))
  expect declining.session.has_quit()

  expect losses_on(Screen.open().press("")) == ["C-11 (Harbor Bank) loses Paris"]
  expect Screen.open()
    .press("y")
    .contains("1 Europe (except France; Germany), 2027-03-01 to 2028-02-29")
  expect Screen.open().press("").contains("R-101 for Meridian Savings")
}

test "a contract that's gone is asked about, and y accepts only what was shown" {
  run_as_written()
  _ = Screen.open()
  delete_row("contracts.csv", "C-15")
  var screen = Screen.open()
  expect losses_on(screen.press("")) == ["C-15 (Fizzwell) is gone"]

  replace_in("contracts.csv", "2028-10-31", "2028-06-30")
  shortened: List<Text> = ["C-12 (Lindenkasse) loses 2028-07-01 to 2028-10-31"]
  expect losses_on(screen.press("yh")) == shortened and not Fs.files.has("house/register.csv")
  expect losses_on(Screen.open().press("")) == shortened

  _ = screen.press("y")
  after = screen.choose("R-105")
  expect after.contains("R-105 for Popsy Cola") and after.contains("Free. It breaks no promise.")
}

test "sorting, respelling and widening ask nothing, and what was added is watched from then on" {
  run_as_written()
  _ = Screen.open()
  replace_in("regions.csv", "Paris,France", "Paris,Brittany\nLyon,France")
  rows = sample_file("contracts.csv").lines().map(line => copy line)
  io.save("house/contracts.csv", rows[0] + "\n" + rows[1..].reversed().join("\n"))
  replace_in("contracts.csv", "Fizzwell", "FIZZWELL")
  replace_in("contracts.csv", "2028-10-31", "2029-10-31")
  expect Screen.open().press("").contains("R-101 for Meridian Savings")

  replace_in("regions.csv", "Lyon,France", "Lyon,Europe")
  expect losses_on(Screen.open().press("")) == ["C-11 (Harbor Bank) loses Lyon"]
}

test "a new exception is asked about, and dropping it isn't" {
  run_as_written()
  var screen = Screen.open()
  replace_in("contracts.csv", "World", "World (except Mexico)")
  expect losses_on(screen.press("r")) == ["C-15 (Fizzwell) loses Mexico"]
  _ = screen.press("y")
  freed = screen.choose("R-105")
  expect freed.contains("R-105 for Popsy Cola") and freed.contains("Free. It breaks no promise.")

  replace_in("contracts.csv", "World (except Mexico)", "World")
  blocked = screen.press("r")
  expect blocked.contains("R-105 for Popsy Cola") and blocked.contains("Blocked by 1 licence")

  replace_in("contracts.csv", "France", "Brittany; Paris")
  expect losses_on(screen.press("r"))
    == ["C-11 (Harbor Bank) loses France (except Brittany; Paris)"]
}

test "after any edits to the files, a decision is saved just if no licence has lost anything" (
  rows: Rows,
  asked: Deal,
  rounds: (Edits, Edits),
  is_accepting: Bool,
) {
  run_as_written()
  var house = House(rows, asked)
  house.write()
  _ = grant(load("house"), "R1")

  var accepted = house
  for edits in [rounds.0, rounds.1] {
    for change in edits { house.apply(change) }
    house.write()

    if has_mistakes() {
      expect load("house") fails Problems { .. }
      continue
    }

    seen = load("house")
    shrunk = house.shrunk_since(accepted)
    expect Set.of(seen.losses.map(loss => loss.id.lower_ascii())) == shrunk
    if shrunk.is_empty() {
      expect decide(seen, "R2", :held) succeeds
      accepted = house
    } else {
      files = copy Fs.files
      expect decide(seen, "R2", :held) fails Changed {}
      expect Fs.files == files
      if not is_accepting { continue }
      _ = accept("house", seen)
      expect load("house").losses.is_empty()
      accepted = house
    }

    // The summary only promises a family that the granted tune is still in.
    if asked.is_exclusive {
      letter = summary_of("R1").lower_ascii()
      expect house.granted_family().any(tune => letter.contains("of the {tune} family"))
    }
  }
}

test "a long list of losses can be read to its end, and the next list starts at its top" {
  run_as_written()
  add_markets(300)
  for number in 0..40 {
    io.append_lines(
      "house/contracts.csv",
      "A{number},Al,Pocket Polka,Cars,Spain,2027-01-01,forever,no\n",
    )
  }

  _ = Screen.open()
  delete_row("contracts.csv", "A")
  replace_in("regions.csv", ",Ohio", ",")
  (columns, rows) = each((80, 24), (40, 10))
  var screen = Screen.open(columns, rows)

  // C-15's one loss is taller than the screen.
  first = screen.press("")
  var read = copy first, shown = copy first
  loop {
    next = screen.press(down)
    if next == shown { break }
    read += next
    shown = next
  }

  expect read.contains(" 150;") and read.contains(" 299") and shown.contains("A39 (Al) is gone")

  // The scroll bar's length depends on which items have been measured.
  expect screen.press("r").replace("┃", " ").lines()[..6] == first.replace("┃", " ").lines()[..6]
}

test "a mistake that's made while losses are shown is reported, and the question stays" {
  run_as_written()
  _ = Screen.open()
  delete_row("contracts.csv", "C-15")
  var screen = Screen.open()
  Fs.write_file("house/tunes.csv", "")
  expect screen.press("r").contains("tunes.csv has no column named tune")
  expect losses_on(screen.press("y\r")) == ["C-15 (Fizzwell) is gone"]

  Fs.write_file("house/tunes.csv", sample_file("tunes.csv"))
  expect losses_on(screen.press("r")) == ["C-15 (Fizzwell) is gone"]
}
