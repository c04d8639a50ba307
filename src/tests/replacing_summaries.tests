// Which summaries in offers/ are replaced or removed as their requests change, and which stay.
import io
import ../decisions { decide, grant, request_on }
import ../desk { Decision }
import ../disk { file_has, replace_in, replace_in_all, summary_of }
import ../fixtures { terms_header }
import ../folder { load }
import ../sample { sample_disk, sample_file }
import ../screens { Screen, end }

with Fs, Disk, FileInfo, FileControl = sample_disk()

// One id in four spellings, with its accent typed as one character or as two.
table Spelling | id: Str {
  upper        | "\u{c9}T/1"
  lower        | "\u{e9}t/1"
  mixed        | "\u{c9}t/1"
  decomposed   | "E\u{301}T/1"
}

type Step = respell(Spelling) | hold | decline
type Steps = List<Step> where it.size <= 8

// Each changes one cell of R-102's row in requests.csv, or changes it back.
table Change | cell: Str         | other: Str {
  client     | "Maple Auto"      | "Alder Bank"
  tune       | "Open Road Synth" | "Pocket Polka"
  industry   | "Cars"            | "Groceries"
  regions    | "Canada"          | "Ohio"
  end        | "2028-03-31"      | "forever"
  sole_use   | "yes"             | "no"
}

type Event = change(Change) | hold | decline | decide_another | reword | respell
type Events = List<Event> where it.size <= 8

fn summaries() -> List<Text> {
  io.list_names("house/offers").map(name => io.read_text("house/offers/{name}"))
}

test "a load leaves an unchanged hold's summary alone, and a note that isn't a summary" {
  run_as_written()
  _ = grant(decide(load("house"), "R-103", :held), "R-102")
  io.save("house/offers/R-101.txt", "Ring Sam")
  before = summaries()
  expect file_has("offers/R-103.txt", "1. North America (except Texas)")

  replace_in("requests.csv", "Volta", "VOLTA")
  _ = load("house")
  expect summaries() == before
}

test "a shared grant's summary doesn't deny the sole use that its client has by a contract" {
  run_as_written()
  io.append_lines(
    "house/requests.csv",
    "R-107,Harbor Bank,Morning Bell Brass,Banking,Paris,2027-02-01,2027-03-31,no\n",
  )
  expect Screen.open().press_on("R-107", "gy").contains("R-107 is granted.")
  written = summary_of("R-107")
  expect written.ends_with("\nThis grant does not give sole use.\n")
  expect not written.lower_ascii().contains("other client")

  // One that was written with the earlier wording stays valid, and stays as it is.
  earlier =
    written.replace("This grant does not give sole use.", "Other clients may use this tune too.")
  io.save("house/offers/R-107.txt", earlier)
  expect Screen.open().press("").contains("Decided 1") and file_has("offers/R-107.txt", earlier)
}

test "a refusal's summary goes when its request is changed to another client" {
  run_as_written()
  expect Screen.open().press_on("R-101", "dy").contains("R-101 is declined.")
  replace_in("requests.csv", "Meridian Savings", "Alder Bank")
  var screen = Screen.open()
  expect screen.status("R-101") == "waiting"
  expect not Fs.files.has("house/offers/R-101.txt")

  expect screen.press_on("R-101", "h").contains("R-101 is held.")
  expect file_has("offers/R-101.txt", "Offer summary for Alder Bank")
  expect not file_has("offers/R-101.txt", "Meridian Savings")
}

test "a summary for another client goes, even if its row has left the register or was changed too" {
  run_as_written()
  _ = decide(load("house"), "R-102", :declined)
  replace_in_all(["requests.csv", "register.csv"], "Maple Auto", "Alder Bank")
  has_row = each(true, false)
  if not has_row { io.remove("house/register.csv") }
  _ = load("house")
  expect summaries().map(text => text.contains("Alder Bank")) == if has_row { [true] } else { [] }
}

test "after any changes and decisions, a request has a summary only of the decision that stands" (
  events: Events,
) {
  run_as_written()
  other_row = "X,Xi,Open Road,Cars,Spain,2027-01-01,forever,no\n"
  var row = "R-102,Maple Auto,Open Road Synth,Cars,Canada,2027-04-01,2028-03-31,yes"
  for event in [Event.decline] + events {
    if event is :change(change) {
      is_as_asked = row.contains(change.cell)
      (from, to) = if is_as_asked {
        (change.cell, change.other)
      } else {
        (change.other, change.cell)
      }

      row = row.replace(from, to)
    }

    if event is :respell { row = row.replace("R-102", "r-102") }
    io.save("house/requests.csv", terms_header + other_row + row)
    var seen = load("house")
    if event is :hold { seen = decide(seen, "R-102", :held) }
    if event is :decline { seen = decide(seen, "R-102", :declined) }

    if event is :decide_another { seen = decide(seen, "X", :held) }

    request = request_on(seen.desk, "R-102")
    own = io.list_names("house/offers").filter(name => name != "X.txt")
    expect own.is_empty() == (request.ruling is none)
    for name in own {
      expect file_has("offers/{name}", request.asked.client.name)
      if event is :reword {
        io.save("house/offers/{name}", "Sorry, {request.asked.client.name}.")
      }
    }
  }
}

test "a granted request can be respelled in another case" {
  run_as_written()
  _ = grant(load("house"), "R-102")
  replace_in("requests.csv", "R-102", "r-102")
  expect request_on(load("house").desk, "R-102").status() == "granted"
}

test "a new decision replaces the summary from before the id was respelled" {
  run_as_written()
  _ = decide(load("house"), "R-102", :declined)
  replace_in("requests.csv", "R-102", "r-102")
  _ = grant(load("house"), "R-102")
  expect io.list_names("house/offers") == ["r-102.txt"]
}

test "however a request is respelled, a decision leaves it just the new summary" (steps: Steps) {
  run_as_written()
  other_id = "\u{c9}T/10"
  requests = sample_file("requests.csv").replace("R-103", other_id)
  Fs.write_file("house/requests.csv", requests.replace("R-102", Spelling.upper.id))
  _ = decide(load("house"), other_id, :held)
  io.save("house/offers/notes.txt", "Ring Sam")
  others = summaries()

  for step in [Step.hold] + steps {
    if step is :respell(spelling) {
      Fs.write_file("house/requests.csv", requests.replace("R-102", spelling.id))
      continue
    }

    (decision, words) = if step is :hold {
      (Decision.held, "on hold")
    } else {
      (:declined, "declined")
    }

    _ = decide(load("house"), Spelling.upper.id, decision)
    own = summaries().filter(text => text.contains("Maple Auto"))
    expect own.size == 1 and own[0].contains(words)
    expect summaries().filter(text => not text.contains("Maple Auto")) == others
  }
}
