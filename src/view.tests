// These tests type into the view with no terminal, and with the sample on a fake disk.
import io
import ./decisions { request_on }
import ./disk {
  add_markets, add_volta_request, delete_row, file_has, make_synth_an_original, replace_in,
  replace_in_all, summary_of,
}
import ./sample { sample_disk, sample_file }
import ./screens {
  Screen, clear_field, down, end, escape, home, left, losses_on, page_down, right, up,
}
import ./sheet { Problems }

with Fs, Disk, FileInfo, FileControl = sample_disk()

fn register_row(id: Str) -> Text {
  saved = io.read_text("house/register.csv")
  saved.lines().first_where(line => line.contains(id)) else panic("it has been decided")
}

test "an exception that's moved into another by mistake outlasts a decision" {
  run_as_written()
  var screen = Screen.open()
  _ = screen.press_on("R-101", "1y")
  row = register_row("R-101")
  expect row.contains("Europe (except France; Germany)")

  replace_in("regions.csv", "Germany,Europe", "Germany,France")
  expect screen.press_on("R-102", "rh").contains("R-102 is held.") and register_row("R-101") == row

  replace_in("regions.csv", "Germany,France", "Germany,Europe")
  expect losses_on(screen.press("r")) == ["C-11 (Harbor Bank) loses Germany"]
  expect screen.press("y").contains("R-102 for Maple Auto")
}

test "so does a region that's moved into another, as granted and as asked for" {
  run_as_written()
  io.append_lines(
    "house/requests.csv",
    "R-107,Volta Cars,Morning Bell,Cars,Brittany; Paris,2027-06-01,2027-12-31,yes\n",
  )
  var screen = Screen.open()
  expect screen.press_on("R-107", "gy").contains("R-107 is granted.")

  replace_in("regions.csv", "Paris,France", "Paris,Brittany")
  _ = screen.press("r")
  expect screen.press_on("R-101", "h").contains("R-101 is held.")
  expect register_row("R-107").count("Brittany; Paris") == 2

  replace_in("regions.csv", "Paris,Brittany", "Paris,France")
  queue = screen.press("r")
  expect queue.contains("Loaded the files again.") and queue.contains("R-101 for Meridian Savings")
}

test "a refusal or a hold stands when a region that its request names is moved" {
  run_as_written()
  add_volta_request("Europe; Ireland")
  (keys, status) = each(("dy", "declined"), ("h", "held"))
  _ = Screen.open().press_on("R-107", keys)
  letter = summary_of("R-107") + "Fee 4000\n"
  io.save("house/offers/R-107.txt", letter)

  replace_in("regions.csv", "Ireland,Europe", "Ireland,World")
  var screen = Screen.open()
  expect screen.status("R-107") == status and summary_of("R-107") == letter
  expect screen.press_on("R-102", "h").contains("R-102 is held.")
  screen = Screen.open()
  expect screen.press("").contains("R-101 for Meridian Savings")
  expect screen.status("R-107") == status and summary_of("R-107") == letter

  replace_in("requests.csv", "Europe; Ireland", "Spain")
  _ = screen.press("r")
  expect screen.status("R-107") == "waiting" and not Fs.files.has("house/offers/R-107.txt")
}

test "a grant is asked about for the region that's moved, and stays granted" {
  run_as_written()
  add_volta_request("France; Paris")
  _ = Screen.open().press_on("R-107", "gy")
  replace_in("regions.csv", "Paris,France", "Paris,Europe")
  var screen = Screen.open()
  expect losses_on(screen.press(""))
    == ["C-11 (Harbor Bank) loses Paris", "R-107 (Volta Cars) loses Paris"]
  _ = screen.press("y")
  expect screen.press_on("R-102", "h").contains("R-102 is held.")

  desk = Screen.open().app.loaded.desk
  expect Screen.open().press("").contains("R-101 for Meridian Savings")
  expect request_on(desk, "R-107").granted() is some(terms)
    and desk.register.catalog.region_names(terms.regions) == "France"

  replace_in("requests.csv", "France; Paris", "Spain")
  expect Screen.open() fails Problems {
    lines: ["register.csv, line 3: R-107 has changed in requests.csv since it was granted"],
  }
}

test "a move that would give a grant a place that its request excepts stops the load" {
  run_as_written()
  add_volta_request("Europe (except France; Paris)")
  _ = Screen.open().press_on("R-107", "gy")
  replace_in("regions.csv", "Paris,France", "Paris,Europe")
  expect Screen.open() fails Problems {
    lines: [
      "register.csv, line 2: that's more than was asked for. If a region has been moved since R-107 was granted, move it back. Otherwise correct this row.",
    ],
  }

  replace_in("regions.csv", "Paris,Europe", "Paris,France")
  expect Screen.open().status("R-107") == "granted"
}

test "a hold from before the regions were kept as typed stands, until one of them is moved" {
  run_as_written()
  add_volta_request("Europe; Ireland")
  _ = Screen.open().press_on("R-107", "h")
  replace_in("register.csv", "Europe; Ireland", "Europe")
  expect Screen.open().status("R-107") == "held"

  replace_in("regions.csv", "Ireland,Europe", "Ireland,World")
  expect Screen.open().status("R-107") == "waiting"
}

fn rename(from: Str, to: Str, list: Str = "regions.csv") {
  replace_in_all([list, "requests.csv"], from, to)
}

test "a refusal is waiting again once a region's name is corrected" {
  run_as_written()
  _ = Screen.open().press_on("R-105", "dy")
  rename("Mexico", "México")
  var screen = Screen.open()
  expect losses_on(screen.press("")) == ["C-15 (Fizzwell) loses Mexico"]
  expect screen.press("y").contains("The losses are accepted.")
  expect screen.status("R-105") == "waiting" and not Fs.files.has("house/offers/R-105.txt")
  expect Screen.open().press("").contains("R-101 for Meridian Savings")
}

test "so is a hold, once an industry's name is corrected" {
  run_as_written()
  io.append_lines("house/industries.csv", "Airlnes\n")
  add_volta_request("Spain")
  replace_in("requests.csv", "Cars,Spain", "Airlnes,Spain")
  expect Screen.open().press_on("R-107", "h").contains("R-107 is held.")

  rename("Airlnes", "Airlines", "industries.csv")
  var screen = Screen.open()
  expect screen.press("").contains("R-101 for Meridian Savings")
  expect screen.status("R-107") == "waiting" and not Fs.files.has("house/offers/R-107.txt")
}

test "correcting a name that's been granted stops the load, which says what to do" {
  run_as_written()
  _ = Screen.open().press_on("R-102", "gy")
  rename("Canada", "Kanada")
  files = copy Fs.files
  expect Screen.open() fails Problems {
    lines: [
      "register.csv, line 2: the region Canada isn't listed. R-102 is granted, so undo that change to the lists, or correct this row and remove its summary.",
    ],
  }

  expect Fs.files == files
  if each(true, false) {
    rename("Kanada", "Canada")
    expect Screen.open().press("").contains("R-101 for Meridian Savings")
  } else {
    replace_in("register.csv", "Canada", "Kanada")
    io.remove("house/offers/R-102.txt")
    expect Screen.open().press("y").contains("The losses are accepted.")
    expect file_has("offers/R-102.txt", "Granted    Kanada")
  }
}

test "so does correcting one that only a withdrawn request has" {
  run_as_written()
  _ = Screen.open().press_on("R-105", each("dy", "h"))
  delete_row("requests.csv", "R-105")
  rename("Mexico", "México")
  expect Screen.open() fails Problems {
    lines: [
      "register.csv, line 2: the region Mexico isn't listed. R-105 is no longer in requests.csv, so undo that change to the lists, or correct or delete this row.",
    ],
  }

  delete_row("register.csv", "R-105")
  expect Screen.open().press("y").contains("The losses are accepted.")
}
