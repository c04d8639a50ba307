// Reads a cell of regions, such as "North America (except Canada; Texas); Spain".
//
// A name may have brackets of its own, even ones that don't match, so they can't be counted. But it
// has no semicolon and no "(except", so the cell is cut at those.
import unicode
import ./areas { Area, are_listed }
import ./sheet { Mistake }
import ./tree { Tree }

const keyword = "except"

pub fn parse(atlas: Tree, cell: Str) -> List<Area> {
  claim if succeeds { are_listed(atlas, result) }

  items = cell.split(';').map(item => unicode.trim(item))
  var found = List<Area>(), at: Size = 0
  while at < items.size {
    // An accepted.json from before there were exceptions may list a name that has "(except".
    if cut_at_opening(items[at]) is some((name, first)) and atlas.find(items[at]) is none {
      exceptions = exception_names(atlas, first, items[at + 1..])
      found.push(area_of(atlas, name, exceptions))
      at += exceptions.size
    } else {
      found.push(area_of(atlas, items[at], []))
      at += 1
    }
  }

  areas.tidy(atlas, found)
}

// Returns what comes before and after the first "(except", in any case and with any spaces.
pub fn cut_at_opening(text: Str) -> (Str, Str)? {
  for at, byte in text.bytes {
    if byte != '(' { continue }
    rest = unicode.trim(text[at + 1..])
    if rest.first_bytes(keyword.size).equals_no_case_ascii(keyword) {
      return (text[..at], unicode.trim(rest[keyword.size..]))
    }
  }

  none
}

// Returns the names in a list that opens with `first`, and goes on into the `later` items.
fn exception_names(atlas: Tree, first: Str, later: [Str]) -> List<Text> {
  items = [first] + later
  next_list = items.find_where(item => cut_at_opening(item) is not none)
  last = closing_item(atlas, items[..next_list else items.size]) else {
    problem = if next_list is none { "isn't closed" } else { "has another inside it" }
    fail Mistake { message: "a list of exceptions {problem}" }
  }

  items[..last].map(item => copy item) + [copy items[last].trim_suffix(")")]
}

// Finds the item whose last bracket closes the list, and isn't part of a name such as Georgia (US).
fn closing_item(atlas: Tree, items: [Str]) -> Size? {
  if items.find_where(item => item.ends_with(")") and atlas.find(item) is none) is some(at) {
    return at
  }

  // That leaves a name that's listed both with and without a last bracket.
  if items.count(item => could_close(atlas, item)) > 1 {
    fail Mistake { message: "a list of exceptions could end at more than one bracket" }
  }

  items.find_where(item => could_close(atlas, item))
}

fn could_close(atlas: Tree, item: Str) -> Bool {
  item.strip_suffix(")") is some(name) and atlas.find(name) is not none
}

fn area_of(atlas: Tree, name: Str, excepted: [Text]) -> Area {
  region = sheet.look_up(atlas, "region", name)
  exceptions = excepted.map(exception => sheet.look_up(atlas, "exception", exception))
  for exception in exceptions {
    if exception == region {
      fail Mistake { message: "{atlas.name(region)} can't be an exception to itself" }
    }

    if not atlas.includes(region, exception) {
      fail Mistake {
        message: "the exception {atlas.name(exception)} isn't inside {atlas.name(region)}",
        depends_on_lists: true,
      }
    }
  }

  Area(region, exceptions)
}
