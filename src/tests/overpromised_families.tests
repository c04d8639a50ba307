// A summary can't go on promising sole use of a family that its tune has left.
import io
import ../accepted { Accepted }
import ../decisions { decide, grant, request_on }
import ../disk { delete_row, file, file_has, make_synth_an_original, replace_in, summary_of }
import ../fixtures { Deal, Region, Tune }
import ../folder { Changed, accept, books_on_disk, has_mistakes, load }
import ../houses { Edit, Edits, House }
import ../sample { sample_disk, sample_file }
import ../screens { Screen, expect_stop, losses_on }
import ../sheet { Problems }
import ../summary
import ../typing { Notes, Wrapping }

with Fs, Disk, FileInfo, FileControl = sample_disk()

const family_left = "offers/R-102.txt promises the Open Road family, which R-102's tune has left. Remove the summary, and it will be written again."

// The ways that edited files can come to count as accepted, other than by y alone.
type Acceptance = record_deleted | record_replaced | summary_put_back

// Grants R1 sole use, types in its summary and then edits the files. Every name has two words, so
// it can be wrapped. Returns the summary, and whether R1's tune has left the family that it names.
fn grant_and_edit(asked: Deal, notes: Notes, wrapping: Wrapping?, edits: [Edit]) -> (Text, Bool) {
  var house = House([], Deal { ..asked, is_exclusive: true })
  for tune in Tune.all { house.apply(:rename_tune(tune)) }
  for place in Region.all { house.apply(:rename_region(place)) }
  house.write()
  _ = grant(load("house"), "R1")

  written = summary_of("R1")
  letter = notes.around(wrapping.map(editor => editor.apply(written)) else written)
  io.save("house/offers/R1.txt", letter)
  expect load("house") succeeds

  for change in edits { house.apply(change) }
  house.write()
  (letter, not house.granted_family().has("{asked.tune.family} two"))
}

test "a summary of a family that its tune has left stops the load, if there's nothing to ask" {
  run_as_written()
  _ = Screen.open().press_on("R-102", "gy")
  letter = summary_of("R-102").replace("the Open Road", each("the Open Road", "the Open\nRoad"))
  io.save("house/offers/R-102.txt", letter)
  make_synth_an_original()
  io.remove("house/accepted.json")

  for _ in 0..2 { expect_stop(family_left) }

  io.remove("house/offers/R-102.txt")
  expect Screen.open().press("").contains("R-101 for Meridian Savings")
  expect file_has("offers/R-102.txt", "the Open Road Synth family")
}

test "a grant that the register has lost is reported before a family that a tune has left" {
  run_as_written()
  var screen = Screen.open()
  _ = screen.press_on("R-101", "1y")
  _ = screen.press_on("R-102", "gy")
  delete_row("register.csv", "R-101")
  make_synth_an_original()
  io.remove("house/accepted.json")
  expect_stop(
    "offers/R-101.txt grants R-101, but register.csv doesn't. Restore that row, or remove the summary."
  )

  io.remove("house/offers/R-101.txt")
  expect_stop(family_left)
}

test "a file that promises two families which its tune isn't in is reported once, for the last" {
  run_as_written()
  _ = Screen.open().press_on("R-102", "gy")
  letter = summary_of("R-102")
  io.save("house/offers/R-102.txt", letter.replace("the Open Road", "the Pocket Polka") + letter)
  make_synth_an_original()
  io.remove("house/accepted.json")
  expect_stop(family_left)
}

test "a summary of an old family doesn't stop a load that removes it as another client's" {
  run_as_written()
  _ = Screen.open().press_on("R-102", "gy")
  io.rename("house/offers/R-102.txt", "house/offers/R-103.txt")
  make_synth_an_original()
  io.remove("house/accepted.json")
  expect Screen.open().press("").contains("R-101 for Meridian Savings")
  expect io.list_names("house/offers") == ["R-102.txt"]
}

test "however the files are accepted, they open just if no summary's tune has left its family" (
  asked: Deal,
  notes: Notes,
  wrapping: Wrapping?,
  parent: Tune?,
  edits: Edits,
) {
  run_as_written()
  (letter, has_left) =
    grant_and_edit(asked, notes, wrapping, [Edit.move_tune(asked.tune, parent)] + edits)
  if has_mistakes() { return }

  match each(Acceptance.all) {
    :record_deleted => io.remove("house/accepted.json")
    :record_replaced => {
      books = books_on_disk()
      io.save("house/accepted.json", Accepted(books, books.to_desk()).to_text())
    }
    :summary_put_back => {
      _ = accept("house", load("house"))
      seen = load("house")
      io.save("house/offers/R1.txt", letter)
      if has_left { expect decide(seen, "R2", :held) fails Changed {} }
    }
  }

  if has_left {
    expect load("house") fails Problems { .. }
  } else {
    expect decide(load("house"), "R2", :held) succeeds
  }

  expect file("offers/R1.txt") == letter
}

test "a summary of an old family that's put back stops a decision, and goes with the next losses" {
  run_as_written()
  _ = Screen.open().press_on("R-102", "gy")
  letter = summary_of("R-102")
  make_synth_an_original()
  var screen = Screen.open()
  _ = screen.press("y")

  io.save("house/offers/R-102.txt", letter)
  expect screen.press_on("R-103", "1y").contains("Nothing was decided")
  expect not file_has("register.csv", "R-103")

  delete_row("contracts.csv", "C-15")
  expect losses_on(screen.press("\rr")) == ["C-15 (Fizzwell) is gone"]
  expect screen.press("y").contains("The losses are accepted.")
  expect file_has("offers/R-102.txt", "the Open Road Synth family")
}

test "if a tune has left its summary's family and there are losses, y writes the summary again" {
  run_as_written()
  _ = Screen.open().press_on("R-102", "gy")
  io.save("house/offers/R-102.txt", summary_of("R-102").replace("the Open Road", "the Open\nRoad"))
  make_synth_an_original()

  var screen = Screen.open()
  expect losses_on(screen.press("")) == [
    "C-13 (Lone Star Motors) loses Open Road Synth",
    "R-102 (Maple Auto) loses Open Road; Open Road Acoustic",
  ]

  expect screen.press("y").contains("The losses are accepted.")
  expect file_has("offers/R-102.txt", "the Open Road Synth family")
}

test "y writes again a summary that would promise too much, and leaves the others as they are" {
  run_as_written()
  var screen = Screen.open()
  _ = screen.press_on("R-101", "1y")
  _ = screen.press_on("R-102", "gy")
  for name in ["R-101.txt", "R-102.txt"] {
    io.save("house/offers/{name}", "Dear Sam,\n" + io.read_text("house/offers/{name}"))
  }

  io.copy_file("house/offers/R-102.txt", "house/offers/a copy.txt")
  make_synth_an_original()
  replace_in("tunes.csv", "Three-Note Bell,Morning Bell Brass", "Three-Note Bell,")
  expect losses_on(screen.press("r")).has("R-101 (Meridian Savings) loses Three-Note Bell")
  expect file_has("offers/R-102.txt", "the Open Road family")

  expect screen.press("y").contains("The losses are accepted.")
  expect io.list_names("house/offers") == ["R-101.txt", "R-102.txt"]
  expect file_has("offers/R-102.txt", "the Open Road Synth family")
  expect file_has("offers/R-101.txt", "Dear Sam")
}

test "y writes a summary again just if its tune has left the family, however it's been typed in" (
  asked: Deal,
  notes: Notes,
  wrapping: Wrapping?,
  parent: Tune?,
  edits: Edits,
) {
  run_as_written()
  (letter, has_left) =
    grant_and_edit(asked, notes, wrapping, [Edit.move_tune(asked.tune, parent)] + edits)
  if has_mistakes() { return }

  _ = accept("house", load("house"))
  desk = load("house").desk
  request = request_on(desk, "R1")
  ruling = request.ruling else panic("it was granted")
  expect file("offers/R1.txt")
    == if has_left { summary.text(desk, request, ruling) } else { letter }
}

test "y leaves a summary alone if it's wrapped, or its original is respelled or has a new one" {
  run_as_written()
  _ = Screen.open().press_on("R-101", "1y")
  (gap, original) =
    each(("\n", "Morning Bell,"), (" ", "Morning bell,"), (" ", "Morning Bell,Dawn\nDawn,"))
  letter = summary_of("R-101").replace("industry, ", "industry,{gap}") + "Fee 4000\n"
  io.save("house/offers/R-101.txt", letter)
  replace_in("regions.csv", "Ireland,Europe", "Ireland,World")
  replace_in("tunes.csv", "\nMorning Bell,", "\n{original}")

  var screen = Screen.open()
  expect losses_on(screen.press("")) == ["R-101 (Meridian Savings) loses Ireland"]
  expect screen.press("y").contains("The losses are accepted.") and summary_of("R-101") == letter
}

test "y leaves a summary alone if the slip that it asked about has been put right since" {
  run_as_written()
  _ = Screen.open().press_on("R-102", "gy")
  letter = summary_of("R-102") + "Fee 4000\n"
  io.save("house/offers/R-102.txt", letter)
  make_synth_an_original()

  var screen = Screen.open()
  io.save("house/tunes.csv", sample_file("tunes.csv"))
  expect screen.press("y").contains("The losses are accepted.") and summary_of("R-102") == letter
}

test "y keeps a summary whose last sentence is broken anywhere, even inside a word" {
  run_as_written()
  _ = grant(load("house"), "R-102")
  written = summary_of("R-102")
  at = written.size - each(2..88)
  letter = "{written[..at]}\n{written[at..]}"
  io.save("house/offers/R-102.txt", letter)

  replace_in("tunes.csv", "Acoustic,Open Road", "Acoustic,")
  _ = accept("house", load("house"))
  expect file("offers/R-102.txt") == letter
}

test "a reworded sentence promises too much just if it names a family that the tune isn't in" {
  run_as_written()
  _ = grant(load("house"), "R-102")
  (sentence, is_kept) = each(
    ("You alone may use the OPEN\nROAD family.", false),
    ("You alone may use the Open Road Synth family.", true),
    ("Regards to the Ruiz family.", true),
  )
  letter = summary_of("R-102").cut_text("No other client").0 + sentence
  io.save("house/offers/R-102.txt", letter)
  make_synth_an_original()
  _ = accept("house", load("house"))
  expect file("offers/R-102.txt") == if is_kept { letter } else { none }
}
