import ./books { Books }
import ./register_writer { sample_register }
import ./sample { sample_books }

fn decided_books() -> Books { Books { ..sample_books(), register: sample_register() } }

fn problems(books: Books) -> List<Text> {
  _ = books.to_desk() catch e { return e.lines }
  []
}

test "a grant still blocks others after its request is deleted" {
  var books = decided_books()
  books.requests = books.requests.lines().filter(line => not line.starts_with("R-102")).join("\n")
  desk = books.to_desk()
  expect desk.register.blockers(desk.requests[1].asked).map(grant => grant.id) == ["C-13", "R-102"]
}

test "a held request that changes is waiting again, and a granted one can't change" {
  var books = decided_books()
  books.requests = books.requests.replace("North America", "Mexico")
  expect books.to_desk().requests[2].status() == "waiting"
  books.requests = books.requests.replace("Canada", "Ohio")
  expect problems(books)
    == ["register.csv, line 2: R-102 has changed in requests.csv since it was granted"]
}

test "a decided request's client can be respelled in another case, but not replaced" {
  var books = decided_books()
  books.requests = books.requests.replace("Maple Auto", "MAPLE AUTO").replace("Volta", "volta")
  expect books.to_desk().requests[1..3].map(request => request.status()) == ["granted", "held"]
  books.requests = books.requests.replace("MAPLE AUTO", "Maple Autos")
  expect problems(books)
    == ["register.csv, line 2: R-102 has changed in requests.csv since it was granted"]
}

test "a contract that's added later can't overlap a grant" {
  var books = decided_books()
  books.contracts += "C-16,Volta Cars,Open Road,Cars,Canada,2028-03-31,forever,no\n"
  expect problems(books)
    == ["register.csv, line 2: R-102 overlaps C-16 (Volta Cars), and sole use was promised"]
}

test "a register that was edited badly is refused" {
  edited = each(
    "",
    sample_register().replace("Cars,Canada", "Cars,Mexico"),
    sample_register().replace("granted", "given"),
    sample_register() + sample_register().lines()[2],
  )
  expect not problems(Books { ..sample_books(), register: edited }).is_empty()
}

test "a column that was added to the register is refused, since the next save would drop it" {
  noted = sample_register().lines().map(line => "{line},note").join("\n")
  expect not problems(Books { ..sample_books(), register: noted }).is_empty()
}

test "a hold is waiting again once an exception that's been moved away is taken out of it" {
  var books = decided_books()
  books.register = sample_register().replace("North America", "North America (except Mexico)")
  books.regions = books.regions.replace("Mexico,North America", "Mexico,World")
  expect books.to_desk().requests[2].status() == "waiting"
}

test "a hold's row that's damaged in another way still stops the load" {
  (from, to) = each(("Open Road,Cars", ",Cars"), ("2028-05-31,no", "2028-05-31,maybe"))
  expect not problems(Books { ..sample_books(), register: sample_register().replace(from, to) })
    .is_empty()
}
