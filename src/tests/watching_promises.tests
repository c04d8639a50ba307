// accepted.json keeps every promise watched, whatever happens to it or to the program.
import io
import sim
import system { FakeLog }
import tasks
import ../decisions { grant }
import ../disk { delete_row, file_has, make_synth_an_original }
import ../folder { Changed, accept, load }
import ../sample { sample_disk, sample_file }
import ../screens { Screen, losses_on }
import ../sheet { Problems }

with Fs, Disk, FileInfo, FileControl = sample_disk()

fn shrunk_ids() -> List<Text> { load("house").losses.map(loss => copy loss.id) }

test "a folder from before accepted.json opens, and its grants are watched from then on" {
  run_as_written()
  _ = grant(load("house"), "R-102")
  io.remove("house/accepted.json")
  expect shrunk_ids().is_empty()
  make_synth_an_original()
  expect shrunk_ids() == ["C-13", "R-102"]
}

test "a damaged accepted.json isn't taken for a missing one" {
  run_as_written()
  Fs.files["house/accepted.json"] = each(List<u8>(), [0xff], copy `{"tunes":""}`.bytes)
  expect load("house") fails Problems { .. }
}

test "deleting accepted.json while the folder is open accepts nothing" {
  run_as_written()
  var screen = Screen.open()
  io.remove("house/accepted.json")
  delete_row("contracts.csv", "C-15")
  expect screen.press("h").contains("Nothing was decided")
  expect losses_on(screen.press("\r")) == ["C-15 (Fizzwell) is gone"]
}

test "a folder whose accepted.json can't be saved opens, and is watched for as long as it's open" {
  run_as_written()
  if each(true, false) { _ = Screen.open() }
  io.append_lines("house/contracts.csv", "C-16,Ace,Open Road,Cars,Spain,2027-01-01,forever,no\n")
  Fs.free_bytes = 400
  var screen = Screen.open()
  expect screen.press("").contains("accepted.json can't be saved")
  expect screen.press("\rh").contains("The decision may not be saved")
  expect not Fs.files.has("house/register.csv")

  Fs.free_bytes = 1_000_000
  delete_row("contracts.csv", "C-16")
  expect losses_on(screen.press("\rr")) == ["C-16 (Ace) is gone"]
  expect screen.press("y").contains("The losses are accepted.")
}

test "a contract that only another copy has loaded is missed before any decision" {
  run_as_written()
  seen = load("house")
  io.append_lines("house/contracts.csv", "C-16,Ace,Open Road,Cars,Canada,2027-01-01,forever,yes\n")
  _ = load("house")
  io.save("house/contracts.csv", sample_file("contracts.csv"))
  expect grant(seen, "R-102") fails Changed {}
  expect load("house", Frozen.of(seen)).losses.map(loss => copy loss.id) == ["C-16"]
}

test "a copy of the program that's asking can't accept away a grant that another copy makes" {
  _ = load("house")
  make_synth_an_original()
  asking = load("house")
  io.save("house/tunes.csv", sample_file("tunes.csv"))
  deciding = load("house")

  // One copy presses y on the list that it has, while the other grants R-102.
  outcomes = simulate(only: [], () => tasks.map([true, false], is_accepting => {
    _ = (if is_accepting { accept("house", asking) } else { grant(deciding, "R-102") }) catch e {
      return if e is Changed(_) { "changed" } else { "failed" }
    }

    if is_accepting { "accepted" } else { "granted" }
  }))

  make_synth_an_original()
  if outcomes[0] == "accepted" {
    expect outcomes[1] == "changed" and shrunk_ids().is_empty()
  } else {
    expect outcomes == ["changed", "granted"] and shrunk_ids() == ["C-13", "R-102"]
  }
}

test "wherever a grant is cut short, it's watched just if it reached the register"
    with Log = FakeLog.new() {
  seen = load("house")

  // Nothing runs after a crash, since a load would mend accepted.json.
  simulate(() => sim.with_crashes(() => {
    if not Log.lines.is_empty() { return }
    Log.line("started")
    _ = grant(seen, "R-102") catch _ {}
  }))

  Disk.restart(Sim.below(9))
  make_synth_an_original()
  expect shrunk_ids()
    == if file_has("register.csv", "R-102") { ["C-13", "R-102"] } else { ["C-13"] }
}

test "wherever y is cut short, the loss is asked about again or no summary promises too much" {
  _ = grant(load("house"), "R-102")
  make_synth_an_original()
  is_acknowledged = simulate(() => sim.with_crashes(() => {
    _ = accept("house", load("house")) catch _ { return false }
    _ = load("house") catch _ {}
    true
  }))

  Disk.restart(Sim.below(9))
  if shrunk_ids().is_empty() {
    expect file_has("offers/R-102.txt", "the Open Road Synth family")
  } else {
    expect not is_acknowledged and shrunk_ids() == ["C-13", "R-102"]
  }
}

test "a summary that a killed run removed doesn't come back once the loss is accepted" {
  _ = grant(load("house"), "R-102")
  make_synth_an_original()
  faults = "crash_after(Fs.remove, 1), error(Disk.open_above, 3, failed(other))"
  simulate(replay: faults, () => sim.with_crashes(() => {
    _ = accept("house", load("house")) catch _ { return }
    _ = load("house") catch _ {}
  }))

  Disk.restart(each(0..9))
  expect not shrunk_ids().is_empty() or file_has("offers/R-102.txt", "the Open Road Synth family")
}
