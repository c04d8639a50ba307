// What becomes of a decision when a name or an id is corrected.
import io
import ../decisions { decide, grant, request_on }
import ../desk { Decision }
import ../disk {
  add_volta_request, delete_row, file, file_has, replace_in, replace_in_all, summary_of,
}
import ../fixtures { Deal, decided_today }
import ../folder { accept, load, undecided_desk }
import ../houses { Edits, House }
import ../sample { sample_disk }
import ../screens { Screen, losses_on }
import ../sheet { Problems }

with Fs, Disk, FileInfo, FileControl = sample_disk()

fn rename(from: Str, to: Str, list: Str = "regions.csv") {
  replace_in_all([list, "requests.csv"], from, to)
}

test "a refusal is waiting again once a region's name is corrected" {
  run_as_written()
  _ = Screen.open().press_on("R-105", "dy")
  rename("Mexico", "México")
  var screen = Screen.open()
  expect losses_on(screen.press("")) == ["C-15 (Fizzwell) loses Mexico"]
  expect screen.press("y").contains("The losses are accepted.")
  expect screen.status("R-105") == "waiting" and not Fs.files.has("house/offers/R-105.txt")
  expect Screen.open().press("").contains("R-101 for Meridian Savings")
}

test "a hold is waiting again once an industry's name is corrected" {
  run_as_written()
  io.append_lines("house/industries.csv", "Airlnes\n")
  add_volta_request("Spain")
  replace_in("requests.csv", "Cars,Spain", "Airlnes,Spain")
  expect Screen.open().press_on("R-107", "h").contains("R-107 is held.")

  rename("Airlnes", "Airlines", "industries.csv")
  var screen = Screen.open()
  expect screen.press("").contains("R-101 for Meridian Savings")
  expect screen.status("R-107") == "waiting" and not Fs.files.has("house/offers/R-107.txt")
}

test "after any edit that leaves the manager's own files right, a hold stands or is waiting again" (
  asked: Deal,
  edits: Edits,
  renames_industry: Bool,
) {
  run_as_written()
  var house = House([], asked)
  house.write()
  row = io.read_text("house/requests.csv").lines()[1].lower_ascii()
  decision = each(Decision.held, :declined)
  _ = decide(load("house"), "R1", decision)
  letter = file("offers/R1.txt")

  for change in edits { house.apply(change) }
  house.write()
  if renames_industry {
    replace_in_all(["industries.csv", "contracts.csv", "requests.csv"], "cars", "autos")
  }

  _ = undecided_desk() else return
  is_untouched = io.read_text("house/requests.csv").lines()[1].lower_ascii() == row

  // The second time, a save has dropped the row if it no longer stands.
  for _ in 0..2 {
    _ = accept("house", load("house"))
    seen = load("house")
    expect request_on(seen.desk, "R1").ruling
      == if is_untouched { decided_today(decision) } else { none }
    expect io.list_names("house/offers").has("R1.txt") == is_untouched
    if is_untouched { expect file("offers/R1.txt") == letter }
    _ = decide(seen, "R2", :held)
  }
}

test "correcting a name that's been granted stops the load, which says what to do" {
  run_as_written()
  _ = Screen.open().press_on("R-102", "gy")
  rename("Canada", "Kanada")
  files = copy Fs.files
  expect Screen.open() fails Problems {
    lines: [
      "register.csv, line 2: the region Canada isn't listed. R-102 is granted, so undo that change to the lists, or correct this row and remove its summary.",
    ],
  }

  expect Fs.files == files
  if each(true, false) {
    rename("Kanada", "Canada")
    expect Screen.open().press("").contains("R-101 for Meridian Savings")
  } else {
    replace_in("register.csv", "Canada", "Kanada")
    io.remove("house/offers/R-102.txt")
    expect Screen.open().press("y").contains("The losses are accepted.")
    expect file_has("offers/R-102.txt", "Granted    Kanada")
  }
}

test "a grant is never dropped for a name that's corrected, and the load says which one it is" (
  asked: Deal,
  is_withdrawn: Bool,
) {
  run_as_written()
  House([], asked).write()
  _ = grant(load("house"), "R1")

  // With these gone, only the register knows of the grant.
  io.remove("house/accepted.json")
  io.remove("house/offers/R1.txt")
  name = each(asked.tune.name, asked.industry.name, asked.region.name)
  replace_in_all(["tunes.csv", "regions.csv", "industries.csv", "requests.csv"], name, "{name} two")
  if is_withdrawn { replace_in("requests.csv", "R1,", "R3,") }
  _ = load("house") catch problems {
    expect problems.lines.size == 1
      and problems.lines[0].contains("{name} isn't listed. R1 is granted")
    return
  }

  expect false
}

test "correcting a name that only a withdrawn request has stops the load, which says what to do" {
  run_as_written()
  _ = Screen.open().press_on("R-105", each("dy", "h"))
  delete_row("requests.csv", "R-105")
  rename("Mexico", "México")
  expect Screen.open() fails Problems {
    lines: [
      "register.csv, line 2: the region Mexico isn't listed. R-105 is no longer in requests.csv, so undo that change to the lists, or correct or delete this row.",
    ],
  }

  delete_row("register.csv", "R-105")
  expect Screen.open().press("y").contains("The losses are accepted.")
}

test "correcting a held request's id leaves the old one in the queue, with its summary" {
  run_as_written()
  _ = Screen.open().press_on("R-105", "h")
  letter = summary_of("R-105")
  replace_in("requests.csv", "R-105", "R-205")
  var screen = Screen.open()
  rows = screen.app.rows.map(at => copy screen.app.loaded.desk.requests[at].id)
  expect rows == ["R-101", "R-102", "R-103", "R-104", "R-205", "R-106", "R-105"]
  expect screen.status("R-205") == "waiting" and screen.status("R-105") == "held"
  expect screen.press("").contains("Queue 7") and summary_of("R-105") == letter
}
