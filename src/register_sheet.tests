import ./books { Books }
import ./fixtures { Deal, decided_today, register_of, small_catalog }
import ./period { Period }
import ./register { Register }
import ./sample { sample_books, sample_desk }
import ./terms { Client }

// The sample's register after R-102 is granted and R-103 is held.
fn saved() -> Text {
  var desk = sample_desk()
  desk.decide(1, decided_today(:granted(desk.requests[1].asked)))
  desk.decide(2, decided_today(:held))
  to_text(desk)
}

fn decided_books() -> Books { Books { ..sample_books(), register: saved() } }

fn problems(books: Books) -> List<Text> {
  _ = books.to_desk() catch e { return e.lines }
  []
}

test "the register has what was granted and what was asked for" {
  expect saved().lines()[1..] == [
    "R-102,granted,2027-01-07,Maple Auto,Open Road Synth,Cars,Canada,2027-04-01,2028-03-31,yes,Canada,2027-04-01,2028-03-31,yes",
    "R-103,held,2027-01-07,Volta Cars,Open Road,Cars,,,,,North America,2027-06-01,2028-05-31,no",
  ]
}

type Choice = grant | trim(Deal) | hold | decline

test "any decisions read back the same, even without the requests" (steps: List<(Deal, Choice)>) {
  var desk = Desk.new(register_of([]))
  for index, (deal, choice) in steps {
    at = desk.receive("R{index}", deal.terms())
    decision: Decision = match choice {
      :grant => :granted(deal.terms())
      :trim(part) => :granted(Deal { ..deal, days: part.days, region: part.region }.terms())
      :hold => :held
      :decline => :declined
    }

    desk.decide(at, decided_today(decision)) catch _ {}
  }

  var reread = Desk.new(register_of([]))
  replay(edit reread, to_text(desk))
  expect reread.requests == desk.requests.filter(request => request.ruling is not none)
  expect reread.register.grants == desk.register.grants
}

test "a name that a spreadsheet would run or change reads back the same" {
  name = each("=1+1", "007", "'007", "'=x", "'tis", "+44", "Smith, \"Bo\"", "Crédit", "3-4")
  var desk = Desk.new(register_of([])), reread = Desk.new(register_of([]))
  at = desk.receive(name, Terms { ..Deal {}.terms(), client: Client(name) })
  desk.decide(at, decided_today(:held))
  replay(edit reread, to_text(desk))
  expect reread.requests == desk.requests
  expect not to_text(desk).contains(`"=`) and not to_text(desk).contains(",=")
}

test "any name that's made of the marks that CSV and spreadsheets treat specially reads back" {
  marks = ["", "'", "=", "-", ",", ";", "\"", " ", "7", "a", "\u{feff}"]
  name = sheet.name_in("name", each(marks) + each(marks) + each(marks)) catch _ { return }
  var desk = Desk.new(register_of([]))
  at = desk.receive(name, Terms { ..Deal {}.terms(), client: Client(name) })
  desk.decide(at, decided_today(:granted(desk.requests[at].asked)))
  expect parse(desk.register.catalog, to_text(desk)).entries.map(entry => entry.request)
    == desk.requests
}

test "a cell of regions that's kept reads back the same, whatever is typed around its name" {
  name = each("x", "7x", "007", "=x", "'x", "-x")
  marks = ["", "'", " ", "\t", "\n", "\r", "\u{a0}", "paris;"]
  cell = each(marks) + each(marks) + name + each("", " ", "\n", "\u{a0}")
  var catalog = small_catalog()
  _ = catalog.regions.add(name, none)

  header = csv.column_names<RegisterRow>().join(",")
  typed = "{header}\nR0,held,2027-01-07,ann,polka,cars,,,,,\"{cell}\",2027-01-01,2027-01-01,no"
  var desk = Desk.new(Register.new(catalog))
  replay(edit desk, typed) catch _ { return }
  kept = other_wordings(catalog, typed, "R1")
  expect other_wordings(catalog, to_text(desk, kept), "R1") == kept
}

test "the first and the last possible days read back the same" {
  var desk = Desk.new(register_of([]))
  at = desk.receive("R0", Terms { ..Deal {}.terms(), days: Period.parse("0000-01-01", "forever") })
  desk.decide(at, decided_today(:granted(desk.requests[at].asked)))
  expect parse(desk.register.catalog, to_text(desk)).entries.map(entry => entry.request)
    == desk.requests
}

test "a grant still blocks others after its request is deleted" {
  var books = decided_books()
  books.requests = books.requests.lines().filter(line => not line.starts_with("R-102")).join("\n")
  desk = books.to_desk()
  expect desk.register.blockers(desk.requests[1].asked).map(grant => grant.id) == ["C-13", "R-102"]
}

test "a held request that changes is waiting again, and a granted one can't change" {
  var books = decided_books()
  books.requests = books.requests.replace("North America", "Mexico")
  expect books.to_desk().requests[2].status() == "waiting"
  books.requests = books.requests.replace("Canada", "Ohio")
  expect problems(books)
    == ["register.csv, line 2: R-102 has changed in requests.csv since it was granted"]
}

test "a decided request's client can be respelled in another case, but not replaced" {
  var books = decided_books()
  books.requests = books.requests.replace("Maple Auto", "MAPLE AUTO").replace("Volta", "volta")
  expect books.to_desk().requests[1..3].map(request => request.status()) == ["granted", "held"]
  books.requests = books.requests.replace("MAPLE AUTO", "Maple Autos")
  expect problems(books)
    == ["register.csv, line 2: R-102 has changed in requests.csv since it was granted"]
}

test "a contract that's added later can't overlap a grant" {
  var books = decided_books()
  books.contracts += "C-16,Volta Cars,Open Road,Cars,Canada,2028-03-31,forever,no\n"
  expect problems(books)
    == ["register.csv, line 2: R-102 overlaps C-16 (Volta Cars), and sole use was promised"]
}

test "a register that was edited badly is refused" {
  edited = each(
    "",
    saved().replace("Cars,Canada", "Cars,Mexico"),
    saved().replace("granted", "given"),
    saved() + saved().lines()[2],
  )
  expect not problems(Books { ..sample_books(), register: edited }).is_empty()
}

test "a column that was added to the register is refused, since the next save would drop it" {
  noted = saved().lines().map(line => "{line},note").join("\n")
  expect not problems(Books { ..sample_books(), register: noted }).is_empty()
}

test "a hold is waiting again once an exception that's been moved away is taken out of it" {
  var books = decided_books()
  books.register = saved().replace("North America", "North America (except Mexico)")
  books.regions = books.regions.replace("Mexico,North America", "Mexico,World")
  expect books.to_desk().requests[2].status() == "waiting"
}

test "a hold's row that's damaged in another way still stops the load" {
  (from, to) = each(("Open Road,Cars", ",Cars"), ("2028-05-31,no", "2028-05-31,maybe"))
  expect not problems(Books { ..sample_books(), register: saved().replace(from, to) }).is_empty()
}
