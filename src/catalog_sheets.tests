import ./areas { Area }

fn with_regions(regions: Str) -> Catalog { parse("tune,derived_from\n", regions, "industry\n") }

fn problems(regions: Str) -> List<Text> {
  _ = with_regions(regions) catch e { return e.lines }
  []
}

test "a child can be listed before its parent" {
  tunes = parse(
    "tune,derived_from\nSting,bossa\nBossa,Sunrise\nSunrise,\nPolka,\n",
    "region,inside",
    "industry",
  ).tunes
  expect tunes.find("Sting") is some(sting) and tunes.name(tunes.root(sting)) == "Sunrise"
  expect tunes.size() == 4
}

test "a spreadsheet's headings, notes and empty rows are accepted" {
  regions = with_regions(
    "\u{feff}Notes, Inside ,REGION\r\nbig,,Europe\r\n,,\r\n,Europe, France \r\n"
  ).regions
  expect regions.parents == [none, 0] and regions.name(1) == "France"
}

test "every bad row is reported with its line" {
  expect problems("region,inside\nEurope,\nEUROPE,\n,Europe\nA;B,\n\"A\nB\",\n") == [
    "regions.csv, line 3: EUROPE is already on line 2",
    "regions.csv, line 4: the region is blank",
    "regions.csv, line 5: a region's name can't have a semicolon",
    "regions.csv, line 6: the region has a line break or a control character",
  ]
}

test "a missing parent and a loop are reported, and not what's under them" {
  expect problems("region,inside\nParis,France\nFrance,Eurpoe\nA,B\nB,A\nC,A\nD,D\n") == [
    "regions.csv, line 3: Eurpoe isn't listed",
    "regions.csv, line 4: A is under itself",
    "regions.csv, line 5: B is under itself",
    "regions.csv, line 7: D is under itself",
  ]
}

test "a file that's empty, lacks a column or isn't CSV is refused" {
  expect problems("region\nEurope\n") == ["regions.csv has no column named inside"]
  expect problems("").size == 2
  expect problems("region,inside\nEurope,,\n")[0].starts_with("regions.csv, line 2: ")
}

// Node n is under `picks[n] % (n + 1)`, unless that's itself. The rows are sorted by their ranks.
test "any tree is read with each name under its own parent, in whatever order the rows come" (
  picks: List<(u8, u8)>,
) {
  var parents = List<Text>(), rows = List<(u8, Text)>()
  for node, (pick, rank) in picks {
    above = Int(pick) % (node + 1)
    parents.push(if above == node { "" } else { "Name number {above}" })
    rows.push((rank, "Name number {node},{parents[node].upper_ascii()}\n"))
  }

  text = rows.sorted().map(row => row.1).join("")
  catalog = parse("tune,derived_from\n" + text, "region,inside\n" + text, "industry\n")
  for tree in [catalog.tunes, catalog.regions] {
    expect tree.size() == picks.size
    for number, parent in parents {
      node = tree.find("Name number {number}") else panic("a row was lost")
      expect (tree.parents[node].map(above => copy tree.name(above)) else "") == parent
    }
  }
}

test "regions are written in the order of their rows, whatever they're inside" {
  catalog =
    with_regions("region,inside\nParis,France\nEurope,\nFrance,Europe\nSpain,Europe\nLyon,France")
  regions = ["Lyon", "Spain", "Paris"].filter_map(name => catalog.regions.find(name))
  expect catalog.region_names(regions.map(region => Area(region))) == "Paris; Spain; Lyon"
  expect catalog.region_names([Area(0, regions)]) == "Europe (except Paris; Spain; Lyon)"
}

test "a region's name can't look like a list of exceptions" {
  name = each("Europe (except UK)", "Europe ( EXCEPT UK", "A (B) (exceptional)")
  expect problems("region,inside\n{name},")
    == [`regions.csv, line 2: a region's name can't have "(except"`]
}
