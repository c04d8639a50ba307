// Regions with exceptions, from the request to the saved grant.
import io
import ../accepted { Accepted }
import ../decisions { decide }
import ../disk { file, file_has, replace_in }
import ../folder { load }
import ../sample { sample_books, sample_desk, sample_disk }
import ../screens { Screen, escape }
import ../terms_sheets { TermsRow }

with Fs, Disk, FileInfo, FileControl = sample_disk()

test "a grant with exceptions has the places that are listed later, unless they're in one" {
  run_as_written()
  var screen = Screen.open()
  expect screen.offers() == [
    "Europe (except France; Germany), 2027-03-01 to 2028-02-29",
    "Europe (except France), 2027-03-01 to 2027-10-31",
    "Europe (except Germany), 2027-07-01 to 2028-02-29",
    "Europe, 2027-07-01 to 2027-10-31",
  ]

  _ = screen.press_on("R-101", "1y")
  expect file_has(each("register.csv", "offers/R-101.txt"), "Europe (except France; Germany)")
  expect file_has("offers/R-101.txt", "The excepted places are not granted.")

  io.append_lines("house/regions.csv", "Portugal,Europe\nLyon,France\n")
  io.append_lines(
    "house/requests.csv",
    "R-107,Alder Bank,Morning Bell,Banking,Portugal; Lyon,2027-08-01,2027-09-30,yes\n",
  )
  screen = Screen.open()
  shown = screen.choose("R-107")
  expect shown.contains("Portugal; Lyon, 2027-08-01") and shown.contains("Blocked by 1 licence")
  expect shown.contains("(R-101)") and shown.contains("The overlap is Portugal, 2027-08-01")
  expect screen.offers() == ["Lyon, 2027-08-01 to 2027-09-30"]
}

test "one client can have a region, and another its exception" {
  run_as_written()
  year = "2027-01-01,2027-12-31,yes\n"
  io.append_lines(
    "house/contracts.csv",
    "C-16,Tiller Trucks,Pocket Polka,Cars,Paris; Europe (except France),{year}",
  )
  io.append_lines("house/requests.csv", "R-107,Volta Cars,Pocket Polka,Cars,World,{year}")
  var screen = Screen.open()
  expect screen.choose("R-107").contains("The overlap is Europe (except France); Paris, 2027")
  expect screen.offers()
    == ["World (except Europe); France (except Paris), 2027-01-01 to 2027-12-31"]

  expect screen.press("1y").contains("R-107 is trimmed.")
  expect Screen.open().press("").contains("Decided 1")
}

test "a request's own exception can't be ticked, and retyping its places leaves it held" {
  run_as_written()
  typed = "united states ( EXCEPT texas )"
  io.append_lines(
    "house/requests.csv",
    "R-107,Volta Cars,Open Road,Cars,{typed},2027-06-01,2027-12-31,no\n",
  )
  var screen = Screen.open()
  shown = screen.choose("R-107")
  expect shown.contains("United States (except Texas), 2027") and shown.contains("Free. It breaks")

  expect screen.press("t ").contains("no region is ticked")
  trimming = screen.press(" ")
  expect trimming.contains("Regions: United States (except Texas)")
  expect not trimming.contains("] Texas") and not trimming.contains("  blocked  ")
  _ = screen.press(escape)
  expect screen.press("h").contains("R-107 is held.")

  replace_in("requests.csv", typed, "Ohio; United States (except Texas)")
  expect screen.press("r").contains("It was held")
  replace_in(
    "requests.csv",
    "Ohio; United States (except Texas)",
    "United States (except Texas); Texas",
  )
  widened = screen.press("r")
  expect screen.status("R-107") == "waiting"
  expect widened.contains("United States, 2027-06-01") and widened.contains("(C-13)")
}

test "a grant from before there were exceptions asks nothing, and stays as it is" {
  run_as_written()
  listed = "Canada; Mexico; California; Ohio"
  row = `"R-103","granted","2027-01-07","Volta Cars","Open Road","Cars","Canada; Mexico; California; Ohio","2027-06-01","2028-05-31","no","North America","2027-06-01","2028-05-31","no"`
  header = "id,decision,decided_on,client,tune,industry,regions,start,end,exclusive,"
    + "asked_regions,asked_start,asked_end,asked_exclusive"
  letter = """
    Offer summary for Volta Cars
    Request R-103, 2027-01-07

    Tune       Open Road
    Industry   Cars
    Asked for  North America, 2027-06-01 to 2028-05-31, not exclusive
    Granted    {listed}, 2027-06-01 to 2028-05-31, not exclusive

    This is less than was asked for: fewer regions.
    The first and last days are included, as is every place inside a region.
    This grant does not give sole use.

    """
  watched = TermsRow {
    id: "R-103",
    client: "Volta Cars",
    tune: "Open Road",
    industry: "Cars",
    regions: listed,
    start: "2027-06-01",
    end: "2028-05-31",
    exclusive: "no",
  }

  before = Accepted { ..Accepted(sample_books(), sample_desk()), grants: [watched] }
  io.save("house/accepted.json", before.to_text())
  io.save("house/register.csv", "\u{feff}{header}\r\n{row}\r\n")
  io.make_folders("house/offers")
  io.save("house/offers/R-103.txt", letter)

  files = copy Fs.files
  seen = load("house")
  expect seen.losses.is_empty() and Fs.files == files
  _ = decide(seen, "R-102", :held)
  expect file_has("register.csv", row) and file("offers/R-103.txt") == letter
}
