// What the manager types in and around a summary is kept, and hides nothing.
import io
import ../decisions { decide, grant, request_on }
import ../desk { Decision }
import ../disk { file, file_has, replace_in, replace_in_all, summary_of }
import ../fixtures { decided_today }
import ../folder { load }
import ../sample { sample_disk }
import ../screens { Screen }
import ../sheet { Problems }
import ../typing { Notes, Wrapping }

with Fs, Disk, FileInfo, FileControl = sample_disk()

// Returns R-102's summary as it is afterward.
fn type_in_summary(notes: Notes) -> Text {
  letter = notes.around(summary_of("R-102"))
  io.save("house/offers/R-102.txt", letter)
  letter
}

test "a hold's letter stays as it's typed, until its request changes" {
  run_as_written()
  _ = Screen.open().press_on("R-104", "h")
  letter =
    "Offer summary for Dana Ruiz, Green Grocer\nFee agreed by phone: $4,000\n" + summary_of("R-104")
  io.save("house/offers/R-104.txt", letter)

  var screen = Screen.open()
  expect screen.press_on("R-101", "h").contains("R-101 is held.")
  expect screen.status("R-104") == "held" and summary_of("R-104") == letter

  replace_in("requests.csv", "Green Grocer", "Blue Grocer")
  _ = screen.press("r")
  expect screen.status("R-104") == "waiting" and not Fs.files.has("house/offers/R-104.txt")
}

test "a line that begins as one of a summary's does can go above or below it" {
  run_as_written()
  _ = Screen.open().press_on("R-102", each("gy", "h"))
  line = each(
    "Request taken by phone on Monday.\n",
    "Tune approved by Dana.\n",
    "Industry contact: Dana\n",
    "Granted requests are invoiced monthly.\n",
  )
  letter = each(line + summary_of("R-102"), summary_of("R-102") + line)
  io.save("house/offers/R-102.txt", letter)
  expect Screen.open().press_on("R-101", "h").contains("R-101 is held.")
    and summary_of("R-102") == letter
}

test "whatever is typed around a summary, it stays so while its decision stands" (notes: Notes) {
  run_as_written()
  seen = load("house")
  decision = each(Decision.held, :declined, :granted(request_on(seen.desk, "R-102").asked))
  _ = decide(seen, "R-102", decision)
  letter = type_in_summary(notes)

  _ = decide(load("house"), "R-101", :held)
  expect request_on(load("house").desk, "R-102").ruling == decided_today(decision)
  expect file("offers/R-102.txt") == letter
}

test "a letter stays, however it's wrapped along with the notes around it" (
  notes: Notes,
  wrapping: Wrapping,
) {
  run_as_written()
  seen = load("house")
  decision = each(Decision.held, :declined, :granted(request_on(seen.desk, "R-102").asked))
  _ = decide(seen, "R-102", decision)
  letter = wrapping.apply(type_in_summary(notes))
  io.save("house/offers/R-102.txt", letter)
  expect load("house") succeeds
  expect file("offers/R-102.txt") == letter
}

test "a line inside a summary, or another request's summary beside it, changes nothing" {
  run_as_written()
  _ = grant(load("house"), "R-102")
  written = summary_of("R-102")
  other = written.replace("R-102", "R-9").replace("Canada", "World")
  label = each("Request", "Tune", "Industry", "Asked for", "Granted", "No other")
  letter = each(
    written.replace("\n{label}", "\nApproved, fee 4000\n{label}"),
    written.replace("\nAsked for", "\nTune approved by Dana\nAsked for"),
    other + written,
    written + other,
  )
  io.save("house/offers/R-102.txt", letter)
  expect load("house") succeeds
  expect file("offers/R-102.txt") == letter
}

test "a summary that's no longer whole still shows a lost grant, and isn't removed as another client's" {
  run_as_written()
  _ = decide(grant(load("house"), "R-102"), "R-103", :held)
  replace_in_all(["offers/R-102.txt", "offers/R-103.txt"], "Asked for", "You wanted")
  replace_in("offers/R-103.txt", "Volta Cars", "Sam at Volta Cars")
  expect load("house") succeeds
  expect file_has("offers/R-103.txt", "Sam at Volta Cars")

  io.remove("house/register.csv")
  expect load("house") fails Problems { .. }
}

test "nothing that's typed around a summary hides that it promises too much" (notes: Notes) {
  run_as_written()
  _ = grant(load("house"), "R-102")
  _ = type_in_summary(notes)
  (from, to) = each(("2028-03-31", "2027-04-30"), ("Maple Auto", "Alder Bank"))
  replace_in_all(["requests.csv", "register.csv"], from, to)
  expect load("house") fails Problems {
    lines: [
      "offers/R-102.txt promises more than register.csv grants to R-102. Restore that row, or remove the summary.",
    ],
  }
}

test "nothing that's typed around a summary hides that it's for another client" (notes: Notes) {
  run_as_written()
  _ = decide(load("house"), "R-102", :held)
  _ = type_in_summary(notes)
  replace_in_all(["requests.csv", "register.csv"], "Maple Auto", "Alder Bank")
  _ = load("house")
  expect file_has("offers/R-102.txt", "Alder Bank") and not file_has("offers/R-102.txt", "Maple")
}
