// Saving a decision, even if the files change, the disk fails or another copy is running.
import io
import sim
import tasks
import ../decisions { decide, grant, request_on }
import ../disk { file, file_has }
import ../folder { Changed, load }
import ../register { Blocked }
import ../sample { sample_disk }
import ../screens { Screen }
import ../sheet { Problems }

with Fs, Disk, FileInfo, FileControl = sample_disk()

// Holds R-102 and then grants it, carrying on from whatever has been saved.
fn hold_and_grant() {
  var seen = load("house")
  if request_on(seen.desk, "R-102").ruling is none { seen = decide(seen, "R-102", :held) }

  if request_on(seen.desk, "R-102").is_open() { _ = grant(seen, "R-102") }
}

fn summary_agrees_with_register() -> Bool {
  file("offers/R-102.txt") is none
    or file_has("offers/R-102.txt", "on hold") and file_has("register.csv", "R-102,held")
    or file_has("offers/R-102.txt", "Granted") and file_has("register.csv", "R-102,granted")
}

test "a decision updates the register and replaces the summary" {
  held = decide(load("house"), "R-102", :held)
  expect file_has("offers/R-102.txt", "on hold")
  granted = grant(held, "R-102")
  expect file_has("offers/R-102.txt", "Granted    Canada")
  expect load("house").desk.requests == granted.desk.requests
}

test "nothing is written for a grant that's blocked" {
  seen = load("house")
  expect decide(seen, "R-103", :granted(request_on(seen.desk, "R-103").asked)) fails Blocked { .. }
  expect file("register.csv") is none and file("offers/R-103.txt") is none
}

test "nothing is decided from files that have since changed" {
  run_as_written()
  seen = load("house")
  name = each("tunes", "regions", "industries", "contracts", "requests")
  Fs.write_file("house/{name}.csv", "changed")
  expect grant(seen, "R-102") fails Changed {}
  expect file("register.csv") is none
}

test "a contract that's added while the dialog is open stops the grant" {
  run_as_written()
  var screen = Screen.open()
  _ = screen.press_on("R-102", "g")
  io.append_lines("house/contracts.csv", "C-16,Ace,Open Road,Cars,Canada,2027-01-01,forever,no\n")
  expect screen.press("y").contains("Nothing was decided")
    and not Fs.files.has("house/register.csv")
  expect screen.press("\r").contains("Ace already uses Open Road (C-16)")
}

test "a register or a folder of summaries that can't be read isn't taken for a missing one" {
  run_as_written()
  Fs.files[each("house/register.csv", "house/offers")] = [0xff]
  expect load("house") fails Problems { .. }
}

test "a full disk is reported, and the request goes on waiting" {
  run_as_written()
  var screen = Screen.open()
  Fs.free_bytes = 0
  expect screen.press_on("R-102", "gy").contains("The decision may not be saved")
  expect screen.status("R-102") == "waiting"
}

test "a summary that can't be written is reported" {
  run_as_written()
  var screen = Screen.open()
  Fs.free_bytes = 400
  expect screen.press_on("R-101", "h").contains("A summary can't be written")
    and file_has("register.csv", "R-101,held")
}

test "a grant stands when its summary can't be written, and the next load writes it" {
  run_as_written()
  _ = grant(load("house"), "R-102")
  io.remove("house/offers/R-102.txt")
  Fs.free_bytes = 0
  loaded = load("house")
  expect loaded.summary_failure is not none
    and request_on(loaded.desk, "R-102").status() == "granted"

  Fs.free_bytes = 1_000_000
  expect load("house").summary_failure is none and file_has("offers/R-102.txt", "Granted")
}

test "of two managers who grant rival requests at once, just one succeeds" {
  seen = load("house")

  // Both want Open Road for cars in Canada.
  rivals = ["R-102", "R-103"]
  outcomes = simulate(only: [], () => tasks.map(rivals, id => {
    _ = grant(seen, id) catch e {
      return if e is Changed(_) { "changed" } else { "failed" }
    }

    "granted"
  }))

  desk = load("house").desk
  expect outcomes.sorted() == ["changed", "granted"]
  for index, id in rivals {
    expect (request_on(desk, id).granted() is not none) == (outcomes[index] == "granted")
  }
}

test "through crashes, disk faults and a power cut, no grant is lost and no summary is wrong" {
  _ = decide(load("house"), "R-103", :declined)
  _ = grant(load("house"), "R-101")
  always(summary_agrees_with_register, () => {
    is_acknowledged = simulate(() => sim.with_crashes(() => {
      hold_and_grant() catch _ { return false }
      file_has("offers/R-102.txt", "Granted")
    }))

    Disk.restart(Sim.below(9))
    if is_acknowledged { expect file_has("register.csv", "R-102,granted") }
  })

  desk = load("house").desk
  expect request_on(desk, "R-101").status() == "trimmed"
    and request_on(desk, "R-103").status() == "declined"
  expect (file("offers/R-102.txt") is none) == (request_on(desk, "R-102").ruling is none)
}
