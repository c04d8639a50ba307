// Searches text that an editor may have wrapped, so that a line break can stand for a space.
import unicode

// Returns the position of the space or line break before each occurrence of the phrase.
pub fn positions_of(text: Str, phrase: Str) -> List<Size> {
  flat = text.replace("\n", " ")
  var found = List<Size>(), from: Size = 0
  while flat.bytes[from..].find_bytes(" {phrase} ") is some(offset) {
    found.push(from + offset)
    from += offset + 1
  }

  found
}

// Returns what comes before and after the first occurrence of the phrase.
pub fn split_at_phrase(text: Str, phrase: Str) -> (Str, Str)? {
  either_side(text, try positions_of(text, phrase).first(), phrase)
}

// Does the same for a label. A name may have a label's words in it, so an occurrence that begins a
// line goes before any other.
pub fn split_at_label(text: Str, label: Str) -> (Str, Str)? {
  found = positions_of(text, label)
  either_side(text, try (found.first_where(at => text[at] == '\n') else found.first()), label)
}

fn either_side(text: Str, position: Size, phrase: Str) -> (Str, Str) {
  (text[..position], text[position + 1 + phrase.size..].trim_start())
}

pub fn first_line(text: Str) -> Str { text.cut('\n').0.trim() }

// Returns the first line, the first two and so on.
pub fn beginnings(text: Str) -> List<Str> {
  var found = List<Str>()
  for at, byte in text.bytes {
    if byte == '\n' { found.push(text[..at]) }
  }

  found + [text]
}

// A line that was broken after a hyphen had no space there.
pub fn unwrapped(text: Str) -> Text {
  text.replace(" -\n", " - ").replace("-\n", "-").replace("\n", " ")
}

// Whether the words are this name, in any case and wherever it was broken.
pub fn spells(words: Str, name: Str) -> Bool {
  key = unicode.name_key(name)
  var rest = key[..]
  for line in words.lines() {
    rest = (rest.strip_prefix(unicode.name_key(line)) else return false).trim_start()
  }

  rest.is_empty()
}

// Whether the name fills the first lines of the text.
pub fn begins_with_name(text: Str, name: Str) -> Bool {
  beginnings(text).any(lines => spells(lines, name))
}
