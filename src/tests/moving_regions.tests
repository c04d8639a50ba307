// What becomes of a decision when a region is moved in regions.csv.
import io
import ../areas
import ../decisions { decide, request_on }
import ../desk { Decision }
import ../disk { add_volta_request, file, replace_in, summary_of }
import ../fixtures { Deal, Region, decided_today }
import ../folder { accept, load, undecided_desk }
import ../houses { House, Moves }
import ../region_cells
import ../sample { sample_disk }
import ../screens { Screen, down, expect_stop, losses_on }
import ../sheet { Problems }

with Fs, Disk, FileInfo, FileControl = sample_disk()

fn House.move_regions(edit self, moves: Moves) {
  for (place, parent) in moves { @apply(:move_region(place, parent)) }
  @write()
}

test "a refusal or a hold stands when a region that its request names is moved" {
  run_as_written()
  add_volta_request("Europe; Ireland")
  (keys, status) = each(("dy", "declined"), ("h", "held"))
  _ = Screen.open().press_on("R-107", keys)
  letter = summary_of("R-107") + "Fee 4000\n"
  io.save("house/offers/R-107.txt", letter)

  replace_in("regions.csv", "Ireland,Europe", "Ireland,World")
  var screen = Screen.open()
  expect screen.status("R-107") == status and summary_of("R-107") == letter
  expect screen.press_on("R-102", "h").contains("R-102 is held.")
  screen = Screen.open()
  expect screen.press("").contains("R-101 for Meridian Savings")
  expect screen.status("R-107") == status and summary_of("R-107") == letter

  replace_in("requests.csv", "Europe; Ireland", "Spain")
  _ = screen.press("r")
  expect screen.status("R-107") == "waiting" and not Fs.files.has("house/offers/R-107.txt")
}

test "a hold from before the regions were kept as typed stands, until one of them is moved" {
  run_as_written()
  add_volta_request("Europe; Ireland")
  _ = Screen.open().press_on("R-107", "h")
  replace_in("register.csv", "Europe; Ireland", "Europe")
  expect Screen.open().status("R-107") == "held"

  replace_in("regions.csv", "Ireland,Europe", "Ireland,World")
  expect Screen.open().status("R-107") == "waiting"
}

test "a grant is asked about for the region that's moved, and stays granted" {
  run_as_written()
  add_volta_request("France; Paris")
  _ = Screen.open().press_on("R-107", "gy")
  replace_in("regions.csv", "Paris,France", "Paris,Europe")
  var screen = Screen.open()
  expect losses_on(screen.press(""))
    == ["C-11 (Harbor Bank) loses Paris", "R-107 (Volta Cars) loses Paris"]
  _ = screen.press("y")
  expect screen.press_on("R-102", "h").contains("R-102 is held.")

  desk = Screen.open().app.loaded.desk
  expect Screen.open().press("").contains("R-101 for Meridian Savings")
  expect request_on(desk, "R-107").granted() is some(terms)
    and desk.register.catalog.region_names(terms.regions) == "France"

  replace_in("requests.csv", "France; Paris", "Spain")
  expect Screen.open() fails Problems {
    lines: ["register.csv, line 3: R-107 has changed in requests.csv since it was granted"],
  }
}

test "a move that would give a grant a place that its request excepts stops the load" {
  run_as_written()
  add_volta_request("Europe (except France; Paris)")
  _ = Screen.open().press_on("R-107", "gy")
  replace_in("regions.csv", "Paris,France", "Paris,Europe")
  expect Screen.open() fails Problems {
    lines: [
      "register.csv, line 2: that's more than was asked for. If a region has been moved since R-107 was granted, move it back. Otherwise correct this row.",
    ],
  }

  replace_in("regions.csv", "Paris,Europe", "Paris,France")
  expect Screen.open().status("R-107") == "granted"
}

test "moving the one region that a trim granted out of its request stops the load, until it's back" {
  run_as_written()
  var screen = Screen.open()
  ireland_alone = "t " + down.repeat(5) + " "
  expect screen.press_on("R-101", ireland_alone).contains("Regions: Ireland  ")
  expect screen.press("\ry").contains("R-101 is trimmed.")
  replace_in("regions.csv", "Ireland,Europe", "Ireland,World")
  expect_stop(
    "register.csv, line 2: that's more than was asked for. If a region has been moved since R-101 was granted, move it back. Otherwise correct this row."
  )

  replace_in("regions.csv", "Ireland,World", "Ireland,Europe")
  expect Screen.open().press("").contains("R-102 for Maple Auto")
}

test "moving a grant's exception out of its region stops the load, until its row is corrected" {
  run_as_written()
  _ = Screen.open().press_on("R-101", "1y")
  replace_in("regions.csv", "Germany,Europe", "Germany,World")
  expect_stop(
    "register.csv, line 2: the exception Germany isn't inside Europe. R-101 is granted, so undo that change to the lists, or correct this row and remove its summary."
  )

  replace_in("register.csv", "Europe (except France; Germany)", "Europe (except France)")
  io.remove("house/offers/R-101.txt")
  expect Screen.open().press("").contains("R-102 for Maple Auto")
  expect summary_of("R-101")
    .lines()
    .has("Granted    Europe (except France), 2027-03-01 to 2028-02-29, exclusive")
}

test "wherever regions are moved, before or after, a decision on an untouched request stands" (
  asked: Deal,
  also: Region,
  moves: (Moves, Moves, Moves),
) {
  run_as_written()
  var house = House([], Deal { ..asked, also })
  house.move_regions(moves.0)
  first = undecided_desk() else return
  whole = request_on(first, "R1").asked
  decision = each(Decision.held, :declined, :granted(whole))
  _ = decide(load("house"), "R1", decision)
  letter = file("offers/R1.txt")

  // The second time, she moves the very region that the request may not have needed to name.
  for later in [moves.1, moves.2.map(((_, parent)) => (also, parent))] {
    house.move_regions(later)
    now = undecided_desk() else continue
    atlas = now.register.catalog.regions
    if decision is :granted(_) {
      // A move can take a place that the request excepts into the grant, which the rules forbid.
      given = region_cells.parse(atlas, first.register.catalog.region_names(whole.regions))
      if not areas.includes(atlas, request_on(now, "R1").asked.regions, given) {
        expect asked.exception() is not none and load("house") fails Problems { .. }
        continue
      }
    }

    _ = accept("house", load("house"))
    _ = decide(load("house"), "R2", :held)
    request = request_on(load("house").desk, "R1")
    expect request.granted() is not none or request.ruling == decided_today(decision)
    expect (request.granted() is not none) == (decision is :granted(_))
    expect file("offers/R1.txt") == letter
  }
}
