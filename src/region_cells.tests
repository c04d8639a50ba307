import ./catalog_sheets
import ./sample { sample_file }
import ./terms { Catalog }

// The sample's regions, and then these inside the United States.
fn catalog_with(states: [Str]) -> Catalog {
  rows = states.map(name => "{name},United States\n").join("")
  catalog_sheets.parse("tune,derived_from", sample_file("regions.csv") + rows, "industry")
}

fn rewritten(cell: Str, states: [Str] = ["Georgia (US)"]) -> Text {
  catalog = catalog_with(states)
  catalog.region_names(parse(catalog.regions, cell) catch Mistake(e) { return e.message })
}

test rewritten {
  "North America (except Canada; Texas); Spain"   => "Spain; North America (except Canada; Texas)"
  "Paris; Europe (except France)"                 => "Europe (except France); Paris"
  "united states ( EXCEPT texas )"                => "United States (except Texas)"
  "Europe(\u{a0}Except\u{a0}Spain;France)\u{a0}"  => "Europe (except France; Spain)"
  "Ohio; United States (except Texas)"            => "United States (except Texas)"
  "United States (except Texas); Texas"           => "United States"
  "Europe (except Paris; France; France)"         => "Europe (except France)"
  "Europe (except France); France (except Paris)" => "Europe (except Paris)"
  "Europe (except France); Europe (except Spain)" => "Europe"
  "France (except Paris; Brittany)"               => "France (except Brittany; Paris)"
  "United States (except Georgia (US); Texas)"    => "United States (except Texas; Georgia (US))"
  "World (except North America); Georgia (US)"    => "World (except North America); Georgia (US)"
}

fn refusal(cell: Str) -> Text { rewritten(cell) }

test refusal {
  "Europe (except Texas)"                       => "the exception Texas isn't inside Europe"
  "France (except Europe)"                      => "the exception Europe isn't inside France"
  "France (except France)"                      => "France can't be an exception to itself"
  "Europe (except Narnia)"                      => "the exception Narnia isn't listed"
  "Europe (except )"                            => "the exception is blank"
  "Europe (except France;)"                     => "the exception is blank"
  "(except France)"                             => "the region is blank"
  "Europe (except France"                       => "a list of exceptions isn't closed"
  "Europe (except France) Spain"                => "a list of exceptions isn't closed"
  "World (except Georgia (US)"                  => "a list of exceptions isn't closed"
  "Europe (except France); Spain)"              => "the region Spain) isn't listed"
  "World (except Europe (except France))"       => "a list of exceptions has another inside it"
  "World (except Ohio; Europe (except France))" => "a list of exceptions has another inside it"
}

test "a list that could be read in two ways is refused" {
  expect rewritten("World (except Ohio); Texas)", ["Ohio)", "Texas)"])
    == "a list of exceptions could end at more than one bracket"
}

test "any places read back as they're written, whatever brackets their names have" (
  is_covered: [Bool; 22],
) {
  catalog = catalog_with(["Georgia (US)", "Ohio)", "(Utah", ")", "(", "Except", "A (B) (C))"])
  regions = areas.outline(catalog.regions, is_covered)
  if regions.is_empty() { return }
  expect parse(catalog.regions, catalog.region_names(regions)) == regions
}
