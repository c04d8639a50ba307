// The folder that holds a jingle house's files. No other module reads or writes them.
import io
import ./books { Books }
import ./desk { Desk }
import ./sheet { Problems }

// A desk, and the text of the files that describe it.
pub type Loaded { books: Books, pub readonly desk: Desk }

pub fn load(folder: Path) -> Loaded fails Problems {
  books = read_books(folder) catch e { fail Problems { lines: ["{e.unquoted()}"] } }
  Loaded { books, desk: books.to_desk() }
}

fn read_books(folder: Path) -> Books {
  Books {
    tunes: io.read_text("{folder}/tunes.csv"),
    regions: io.read_text("{folder}/regions.csv"),
    industries: io.read_text("{folder}/industries.csv"),
    contracts: io.read_text("{folder}/contracts.csv"),
    requests: io.read_text("{folder}/requests.csv"),
    register: read_register(folder),
  }
}

fn read_register(folder: Path) -> Text? {
  io.read_text("{folder}/register.csv") catch io.Error { reason: :missing, .. } { none }
}
