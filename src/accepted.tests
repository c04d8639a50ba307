import ./fixtures { decided_today }
import ./register_writer { register_text }
import ./sample { sample_books, sample_desk }

// The sample after R-102 is granted.
fn granted_books() -> Books {
  var desk = sample_desk()
  desk.decide(1, decided_today(:granted(desk.requests[1].asked)))
  Books { ..sample_books(), register: register_text(desk) }
}

fn accepted(books: Books) -> Accepted { Accepted(books, books.to_desk()) }

fn lost_since(before: Accepted, now: Books) -> List<Text> {
  parse(before.to_text()).losses(now.to_desk()).map(loss => "{loss.id} {loss.words}")
}

fn without_parent(books: Books) -> Books {
  Books { ..books, tunes: books.tunes.replace("Synth,Open Road", "Synth,") }
}

test "contracts and grants are both watched" {
  before = accepted(granted_books())
  expect lost_since(before, granted_books()).is_empty()
  expect lost_since(before, sample_books()) == ["R-102 is gone"]
  expect lost_since(before, without_parent(granted_books()))
    == ["C-13 loses Open Road Synth", "R-102 loses Open Road; Open Road Acoustic"]
}

test "a contract doesn't stand in for a grant of the same id" {
  var books = sample_books()
  books.contracts += "R-102,Maple Auto,Open Road Synth,Cars,Canada,2027-04-01,2028-03-31,yes\n"
  expect lost_since(accepted(granted_books()), books) == ["R-102 is gone"]
}

test "a pending grant is watched just if it reached the register" {
  before = Accepted { ..accepted(sample_books()), pending: accepted(granted_books()).grants[0] }
  expect lost_since(before, sample_books()).is_empty()
  expect lost_since(before, without_parent(granted_books()))
    .has("R-102 loses Open Road; Open Road Acoustic")
}

test "a record that's cut short or makes no sense is refused" {
  before = accepted(granted_books())
  text = before.to_text()
  expect parse(text.first_bytes(each(0, 1, text.size / 2, text.size - 1))) fails Problems { .. }
  expect lost_since(
    Accepted { ..before, regions: "region,inside" },
    granted_books(),
  ) fails Problems { .. }
}

test "a record from when a name could have (except in it isn't taken for a damaged one" {
  now = accepted(sample_books())
  before = Accepted {
    ..now,
    regions: now.regions.replace("Germany", "Germany (except Berlin)"),
    contracts: now.contracts.replace("Germany", "Germany (except Berlin)"),
  }

  expect lost_since(before, sample_books()).has("C-12 loses Germany (except Berlin)")
}
