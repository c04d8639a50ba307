// A summary that grants what the register doesn't stops a load or a decision.
import io
import ../decisions { decide, first_grant, grant, request_on }
import ../desk { Decision, Desk }
import ../disk { file, file_has, replace_in, replace_in_all, summary_of }
import ../fixtures {
  Deal, Difference, Region, Tune, decided_today, places_and_days, register_of, terms_header,
}
import ../folder { Changed, accept, load }
import ../houses { House }
import ../period { Period }
import ../register_writer { register_text }
import ../sample { sample_disk }
import ../screens { Screen, expect_stop }
import ../sheet { Problems }
import ../summary
import ../terms { Terms }

with Fs, Disk, FileInfo, FileControl = sample_disk()

fn desk_granting(terms: Terms) -> Desk {
  var desk = Desk.new(register_of([]))
  desk.decide(desk.receive("R1", terms), decided_today(:granted(terms)))
  desk
}

// The small catalog and one waiting request. Since the summary was written, the regions have been
// put in another order and the tunes in another case.
fn write_small_house() {
  tunes = Tune.all.map(tune => "{tune.name},{tune.parent.map(at => Tune.all[at].name) else ""}")
  regions = Region.all.reversed().map(region => {
    "{region.name},{region.parent.map(at => Region.all[at].name) else ""}"
  })

  io.save("house/tunes.csv", "tune,derived_from\n" + tunes.join("\n").upper_ascii())
  io.save("house/regions.csv", "region,inside\n" + regions.join("\n"))
  io.save("house/industries.csv", "industry\nbanking\ncars")
  io.save("house/contracts.csv", terms_header)
  io.save("house/requests.csv", terms_header + "R0,di,polka,cars,asia,2027-01-01,forever,no")
}

test "a register that has lost a grant is refused, until its summary is removed" {
  run_as_written()
  _ = grant(load("house"), "R-102")
  io.copy_file("house/offers/R-102.txt", "house/offers/a copy.txt")
  expect load("house") succeeds

  io.remove("house/offers/a copy.txt")
  io.remove("house/register.csv")
  expect load("house") fails Problems {
    lines: [
      "offers/R-102.txt grants R-102, but register.csv doesn't. Restore that row, or remove the summary.",
    ],
  }

  io.remove("house/offers/R-102.txt")
  expect request_on(load("house").desk, "R-102").status() == "waiting"
}

test "an older copy of the register, in which a granted request was only held, is refused" {
  run_as_written()
  replace_in("requests.csv", "R-102", `"R, 102"`)
  held = decide(load("house"), "R, 102", :held)
  io.copy_file("house/register.csv", "house/backup.csv")
  _ = grant(held, "R, 102")
  expect load("house") succeeds

  io.copy_file("house/backup.csv", "house/register.csv")
  expect load("house") fails Problems {
    lines: [
      "offers/R%2C%20102.txt grants R, 102, but register.csv doesn't. Restore that row, or remove the summary.",
    ],
  }
}

test "an older copy of the register, in which a request was granted less, is refused" {
  run_as_written()
  seen = load("house")
  april = Terms {
    ..request_on(seen.desk, "R-102").asked,
    days: Period.parse("2027-04-01", "2027-04-30"),
  }

  _ = decide(seen, "R-102", :granted(april))

  // The trim is taken back, and the whole year is granted.
  io.rename("house/register.csv", "house/backup.csv")
  io.remove("house/offers/R-102.txt")
  _ = grant(accept("house", load("house")), "R-102")

  io.copy_file("house/backup.csv", "house/register.csv")
  expect load("house") fails Problems {
    lines: [
      "offers/R-102.txt promises more than register.csv grants to R-102. Restore that row, or remove the summary.",
    ],
  }
}

test "a summary that has been made into a letter still shows a lost grant" {
  run_as_written()
  _ = grant(load("house"), "R-102")
  written = summary_of("R-102")
  io.save("house/offers/R-102.txt", "Dear Sam,\n\n{written}\nYours, Jo\n".replace("\n", "\r\n"))
  expect load("house") succeeds

  io.remove("house/register.csv")
  expect load("house") fails Problems { .. }
}

test "an empty summary stays empty, and of the other files in offers/ only a .txt is checked" {
  run_as_written()
  _ = Screen.open().press_on("R-102", "gy")
  letter = summary_of("R-102")
  io.save("house/offers/R-102.txt", "")
  expect Screen.open().press("").contains("R-101 for Meridian Savings")
    and summary_of("R-102") == ""

  io.save("house/offers/R-102.bak", letter.replace("Canada", "World"))
  expect Screen.open().press("").contains("R-101 for Meridian Savings")

  io.rename("house/offers/R-102.bak", "house/offers/old.txt")
  expect_stop(
    "offers/old.txt promises more than register.csv grants to R-102. Restore that row, or remove the summary."
  )
}

test "a summary that has lost an exception stops the load" {
  run_as_written()
  expect Screen.open().press_on("R-103", "1y").contains("R-103 is trimmed.")
  path: Path = "house/offers/R-103.txt"
  io.save(path, io.read_text(path).replace(" (except Texas)", ""))
  expect Screen.open() fails Problems {
    lines: [
      "offers/R-103.txt promises more than register.csv grants to R-103. Restore that row, or remove the summary.",
    ],
  }
}

test "a summary that names what's no longer listed stops the load" {
  run_as_written()
  _ = grant(load("house"), "R-102")
  replace_in_all(["regions.csv", "requests.csv", "register.csv"], "Canada", "Quebec")
  expect load("house") fails Problems {
    lines: [
      "offers/R-102.txt doesn't match R-102 in register.csv, since the region Canada isn't listed. Restore that row, or remove the summary.",
    ],
  }
}

test "a region that only a summary still names can't be renamed" {
  run_as_written()
  var house = House([], Deal { region: :france, also: :spain })
  house.write()
  _ = grant(load("house"), "R1")

  // The register is retyped to list France alone, since Spain is now inside it.
  house.apply(:move_region(:spain, :france))
  house.write()
  io.save("house/register.csv", register_text(load("house").desk))
  expect not file_has("register.csv", "spain")

  house.apply(:rename_region(:spain))
  house.write()
  expect load("house") fails Problems { .. }
}

test "nothing is decided after another copy's grant has been lost from the register" {
  run_as_written()
  seen = load("house")
  _ = grant(seen, "R-102")
  io.remove("house/register.csv")

  // A grant to Volta would break the promise to Maple, and a hold would remove its only trace.
  (id, decision) = each(("R-103", first_grant(seen.desk, "R-103")), ("R-102", Decision.held))
  expect decide(seen, id, decision) fails Changed {}
  expect file("register.csv") is none and file_has("offers/R-102.txt", "Granted")
}

test "the files open, and a decision is made, only if the register has all that a summary promises" (
  deal: Deal,
  other: Deal,
  greeting: Bool,
) {
  run_as_written()
  promised = deal.terms()
  kept = deal.changed(each(Difference.all), other).terms()
  write_small_house()
  io.save("house/register.csv", register_text(desk_granting(kept)))
  seen = load("house")

  sent = desk_granting(promised)
  letter = summary.text(sent, sent.requests[0], decided_today(:granted(promised)))
  io.save("house/offers/R1.txt", if greeting { "Dear Sam,\n{letter}" } else { letter })

  is_backed = (kept.client, kept.tune, kept.industry)
      == (promised.client, promised.tune, promised.industry)
    and (kept.is_exclusive or not promised.is_exclusive)
    and places_and_days(promised).all(use => places_and_days(kept).has(use))
  if is_backed {
    expect load("house") succeeds
    expect decide(seen, "R0", :held) succeeds
  } else {
    expect load("house") fails Problems { .. }
    expect decide(seen, "R0", :held) fails Changed {}
  }
}
