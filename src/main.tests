// These tests run the real main on a fake terminal. Time is simulated, so waiting takes no time.
import sockets { FakeSignals }
import system { FakeEnv, FakeLog, FakeStdin, FakeStdout }
import unix { FakeStderr, FakeTerminal }
import ./disk { replace_in }
import ./sample { sample_disk }

with Env = FakeEnv { vars: Map(), arguments: ["house"] },
  Fs, Disk, FileInfo, FileControl = sample_disk(),
  Log = FakeLog.new(),
  Signals = FakeSignals.new(),
  Stderr = FakeStderr {},
  Stdin = FakeStdin { input: [], stays_open: true },
  Stdout, Console = FakeStdout.new(),
  Terminal = FakeTerminal.new()

test "q quits, and the terminal is put back" {
  // If the q were lost, the program would rightly keep running.
  run_as_written()
  Stdin.after(2s, "q")
  expect main() == 0 and Terminal.mode is :normal
  expect Stdout.out.contains("R-101")
}

test "Ctrl-C isn't a success" {
  run_as_written()
  Stdin.after(1s, "\x03")
  expect main() == 130
}

test "the terminal is put back after SIGTERM" {
  run_as_written()  // If the signal were lost, the program would rightly keep running.
  Signals.after(1s, :term)
  _ = main()
  expect Terminal.mode is :normal and Signals.exit_signal == :term
}

test "a start with no terminal says so" {
  Terminal.attached = false
  expect main() == 1 and Log.lines.any(line => line.contains("can't use the terminal"))
}

test "a file that's missing or wrong is named, and the screen doesn't open" {
  run_as_written()
  Fs.files["house/industries.csv"] = copy "industry\nCars\n".bytes
  expect main() == 1 and Stdout.out.is_empty()
  expect Stderr.bytes.contains("tunefree: contracts.csv, line 2: the industry Banking isn't listed")

  _ = Fs.files.swap_remove("house/contracts.csv")
  expect main() == 1
    and Stderr.bytes.contains("tunefree: house/contracts.csv: no such file or folder")
}

test "a load that stops exits with 1, prints just its line and changes no file" {
  run_as_written()
  Stdin.after(1s, "hq")
  expect main() == 0
  replace_in("register.csv", "R-101,held", "R-101,granted")
  files = copy Fs.files
  expect main() == 1 and Fs.files == files
  expect Stderr.bytes.utf8() == "tunefree: register.csv, line 2: the region is blank\n"
}

test "a command line with no folder, or with two, exits with 2 and writes no file" {
  run_as_written()
  Env.arguments = List.filled(each(0, 2), copy "house")
  files = copy Fs.files
  expect main() == 2 and Fs.files == files
}

test "a decision is saved at once, under the date in the manager's time zone" {
  // The clock starts on 2027-03-01 at 09:00 UTC, which is still February in Hawaii.
  run_as_written()
  Env.vars["TZ"] = "HST10"
  Stdin.after(1s, "h")
  Stdin.after(2s, "\x03")
  _ = main()
  expect Fs.files["house/register.csv"].contains("R-101,held,2027-02-28")
}
