fn with_regions(regions: Str) -> Catalog { parse("tune,derived_from\n", regions, "industry\n") }

fn problems(regions: Str) -> List<Text> {
  _ = with_regions(regions) catch e { return e.lines }
  []
}

test "a child can be listed before its parent" {
  tunes = parse(
    "tune,derived_from\nSting,bossa\nBossa,Sunrise\nSunrise,\nPolka,\n",
    "region,inside",
    "industry",
  ).tunes
  expect tunes.find("Sting") is some(sting) and tunes.name(tunes.root(sting)) == "Sunrise"
  expect tunes.size() == 4
}

test "a spreadsheet's headings, notes and empty rows are accepted" {
  regions = with_regions(
    "\u{feff}Notes, Inside ,REGION\r\nbig,,Europe\r\n,,\r\n,Europe, France \r\n"
  ).regions
  expect regions.parents == [none, 0] and regions.name(1) == "France"
}

test "every bad row is reported with its line" {
  expect problems("region,inside\nEurope,\nEUROPE,\n,Europe\nA;B,\n\"A\nB\",\n") == [
    "regions.csv, line 3: EUROPE is already on line 2",
    "regions.csv, line 4: the region is blank",
    "regions.csv, line 5: a region's name can't have a semicolon",
    "regions.csv, line 6: the region has a line break or a control character",
  ]
}

test "a missing parent and a loop are reported, and not what's under them" {
  expect problems("region,inside\nParis,France\nFrance,Eurpoe\nA,B\nB,A\nC,A\nD,D\n") == [
    "regions.csv, line 3: Eurpoe isn't listed",
    "regions.csv, line 4: A is under itself",
    "regions.csv, line 5: B is under itself",
    "regions.csv, line 7: D is under itself",
  ]
}

test "a file that's empty, lacks a column or isn't CSV is refused" {
  expect problems("region\nEurope\n") == ["regions.csv has no column named inside"]
  expect problems("").size == 2
  expect problems("region,inside\nEurope,,\n")[0].starts_with("regions.csv, line 2: ")
}
