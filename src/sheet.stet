// Reads the rows of a CSV file that a person keeps, and reports every mistake with its line.
import csv
import unicode
import ./tree { Node, Tree }

// What's wrong with one row. One that `depends_on_lists` may have been right until the tunes,
// regions or industries were edited.
pub data Mistake { message: Text, depends_on_lists: Bool = false }

// What's wrong with the files. Each line says where.
pub data Problems { lines: List<Text> }

pub fn located(file: Str, line: Int, message: Str) -> Text { "{file}, line {line}: {message}" }

const cell_options = csv.RecordOptions { trim_cells: true, unescape_formulas: true }

// Passes on each row with its line. Columns are found by name. Others are ignored, unless the
// program rewrites the file and so would drop them.
pub fn each_row<T: csv.Csv + Owned>(
  file: Str,
  text: Str,
  is_rewritten: Bool = false,
  handle: fn(T, Int) fails Mistake,
) {
  var problems = List<Text>()
  {
    var reader = csv.named_reader(text, ',')
    reader.rename_columns(name => unicode.name_key(name).replace(" ", "_"))
    for column in csv.column_names<T>() {
      if not reader.names.has(column) { problems.push("{file} has no column named {column}") }
    }

    if is_rewritten and reader.names.size > csv.column_names<T>().size {
      problems.push("{file} has an extra column, which the next save would drop")
    }

    has_columns = problems.is_empty()
    while has_columns and reader.next() {
      if reader.row.all(cell => cell.is_blank()) { continue }
      handle(reader.decode<T>(cell_options), reader.line) catch e {
        problems.push(match e {
          Mistake(mistake) => located(file, reader.line, mistake.message)
          csv.RecordError(unreadable) => "{file}: {unreadable}"
        })
      }
    }
  } catch e {
    problems.push(located(file, e.line, e.kind.message().text()))
  }

  if not problems.is_empty() { fail Problems { lines: problems } }
}

// Returns a cell that names something. It will be shown on one line of a screen or a letter.
pub fn name_in(column: Str, cell: Str) -> Text {
  name = unicode.trim(cell)
  if name.is_empty() { fail Mistake { message: "the {column} is blank" } }
  if name.char_list().any(char => char.is_unsafe_to_print()) {
    fail Mistake { message: "the {column} has a line break or a control character" }
  }

  name
}

// A name that isn't listed is refused, since a misspelled one would slip past every promise.
pub fn look_up(listed: Tree, kind: Str, cell: Str) -> Node {
  name = name_in(kind, cell)
  listed.find(name)
    else fail Mistake { message: "the {kind} {name} isn't listed", depends_on_lists: true }
}
