// Reads the tunes, regions and industries that contracts and requests can name.
import csv
import unicode
import ./region_cells
import ./sheet { Mistake, Problems }
import ./terms { Catalog }
import ./tree { Node, Tree }

data TuneRow is csv.Csv { tune: Text, derived_from: Text }
data RegionRow is csv.Csv { region: Text, inside: Text }
data IndustryRow is csv.Csv { industry: Text }

// `parent` is empty for a root.
data Entry { line: Int, name: Text, parent: Text }

// Lists that were accepted before there were exceptions may have any name, and are still compared.
pub fn parse(tunes: Str, regions: Str, industries: Str, were_accepted: Bool = false) -> Catalog {
  Catalog {
    tunes: parse_tree<TuneRow>("tunes.csv", tunes, row => {
      (sheet.name_in("tune", row.tune), row.derived_from)
    }),
    regions: parse_tree<RegionRow>("regions.csv", regions, row => {
      if row.region.has(';') {
        fail Mistake { message: "a region's name can't have a semicolon" }
      }

      if not were_accepted and region_cells.cut_at_opening(row.region) is not none {
        fail Mistake { message: "a region's name can't have \"(except\"" }
      }

      (sheet.name_in("region", row.region), row.inside)
    }),
    industries: parse_tree<IndustryRow>("industries.csv", industries, row => {
      (sheet.name_in("industry", row.industry), "")
    }),
  }
}

fn parse_tree<T: csv.Csv + Owned>(
  file: Str,
  text: Str,
  name_and_parent: fn(T) -> (Text, Text) fails Mistake,
) -> Tree {
  var entries = Map<Text, Entry>()
  sheet.each_row<T>(file, text, (row, line) => {
    (name, parent) = name_and_parent(row)
    key = unicode.name_key(name)
    if entries.get(key) is some(earlier) {
      fail Mistake { message: "{name} is already on line {earlier.line}" }
    }

    entries[key] = Entry { line, name, parent }
  })

  tree = grow(entries.values())
  problems = entries.values()
    .filter(entry => tree.find(entry.name) is none)
    .filter_map(entry => { stray(file, entry, entries) })
  if tree.size() < entries.size { fail Problems { lines: problems } }
  tree
}

// The rows can be in any order. This leaves out those that don't lead up to a root.
fn grow(entries: [Entry]) -> Tree {
  var children = Map<Text, List<Entry>>()
  for entry in reverse entries {
    children.get_or_insert(unicode.name_key(entry.parent), []).push(entry)
  }

  var tree = Tree.new(), pending = children.swap_remove("") else List<Entry>()
  while pending.pop() is some(entry) {
    _ = tree.add(entry.name, tree.find(entry.parent), entry.line)
    if children.get(unicode.name_key(entry.name)) is some(below) { pending.extend(below) }
  }

  tree
}

// Says why an entry was left out, unless it's only because its parent was.
fn stray(file: Str, entry: Entry, entries: Map<Text, Entry>) -> Text? {
  var above = entries.get(unicode.name_key(entry.parent))
    else return sheet.located(file, entry.line, "{entry.parent} isn't listed")
  for _ in 0..entries.size {
    if above.line == entry.line {
      return sheet.located(file, entry.line, "{entry.name} is under itself")
    }

    above = try entries.get(unicode.name_key(above.parent))
  }

  none
}
