import ./desk { Decision }
import ./fixtures { Deal, decided_today, register_of, small_catalog }
import ./period { Period }
import ./register { Register }
import ./register_replay { replay }
import ./register_sheet { Saved }
import ./sample { sample_desk }
import ./sheet
import ./terms { Client, Terms }

type Choice = grant | trim(Deal) | hold | decline

// Words each row as its own decision would, for requests that aren't in requests.csv.
pub fn register_text(desk: Desk) -> Text {
  var wordings = Wordings([], Saved {})
  for at in 0..desk.requests.size { wordings.word_row(desk, at) }
  to_text(desk, wordings)
}

// The sample's register after R-102 is granted and R-103 is held.
pub fn sample_register() -> Text {
  var desk = sample_desk()
  desk.decide(1, decided_today(:granted(desk.requests[1].asked)))
  desk.decide(2, decided_today(:held))
  register_text(desk)
}

test "the register has what was granted and what was asked for" {
  expect sample_register().lines()[1..] == [
    "R-102,granted,2027-01-07,Maple Auto,Open Road Synth,Cars,Canada,2027-04-01,2028-03-31,yes,Canada,2027-04-01,2028-03-31,yes",
    "R-103,held,2027-01-07,Volta Cars,Open Road,Cars,,,,,North America,2027-06-01,2028-05-31,no",
  ]
}

test "any decisions read back the same, even without the requests" (steps: List<(Deal, Choice)>) {
  var desk = Desk.new(register_of([]))
  for index, (deal, choice) in steps {
    at = desk.receive("R{index}", deal.terms())
    decision: Decision = match choice {
      :grant => :granted(deal.terms())
      :trim(part) => :granted(Deal { ..deal, days: part.days, region: part.region }.terms())
      :hold => :held
      :decline => :declined
    }

    desk.decide(at, decided_today(decision)) catch _ {}
  }

  var reread = Desk.new(register_of([]))
  _ = replay(edit reread, register_text(desk))
  expect reread.requests == desk.requests.filter(request => request.ruling is not none)
  expect reread.register.grants == desk.register.grants
}

test "a name that a spreadsheet would run or change reads back the same" {
  name = each("=1+1", "007", "'007", "'=x", "'tis", "+44", "Smith, \"Bo\"", "Crédit", "3-4")
  var desk = Desk.new(register_of([])), reread = Desk.new(register_of([]))
  at = desk.receive(name, Terms { ..Deal {}.terms(), client: Client(name) })
  desk.decide(at, decided_today(:held))
  _ = replay(edit reread, register_text(desk))
  expect reread.requests == desk.requests
  expect not register_text(desk).contains(`"=`) and not register_text(desk).contains(",=")
}

test "any name that's made of the marks that CSV and spreadsheets treat specially reads back" {
  marks = ["", "'", "=", "-", ",", ";", "\"", " ", "7", "a", "\u{feff}"]
  name = sheet.name_in("name", each(marks) + each(marks) + each(marks)) catch _ { return }
  var desk = Desk.new(register_of([]))
  at = desk.receive(name, Terms { ..Deal {}.terms(), client: Client(name) })
  desk.decide(at, decided_today(:granted(desk.requests[at].asked)))
  expect parse(desk.register.catalog, register_text(desk)).entries.map(entry => entry.request)
    == desk.requests
}

test "a cell of regions that's kept reads back the same, whatever is typed around its name" {
  name = each("x", "7x", "007", "=x", "'x", "-x")
  marks = ["", "'", " ", "\t", "\n", "\r", "\u{a0}", "paris;"]
  cell = each(marks) + each(marks) + name + each("", " ", "\n", "\u{a0}")
  var catalog = small_catalog()
  _ = catalog.regions.add(name, none)

  header = csv.column_names<RegisterRow>().join(",")
  typed = "{header}\nR0,held,2027-01-07,ann,polka,cars,,,,,\"{cell}\",2027-01-01,2027-01-01,no"
  var desk = Desk.new(Register.new(catalog))
  read = Wordings([], replay(edit desk, typed) catch _ { return })
  expect Wordings([], parse(catalog, to_text(desk, read))).rows == read.rows
}

test "the first and the last possible days read back the same" {
  var desk = Desk.new(register_of([]))
  at = desk.receive("R0", Terms { ..Deal {}.terms(), days: Period.parse("0000-01-01", "forever") })
  desk.decide(at, decided_today(:granted(desk.requests[at].asked)))
  expect parse(desk.register.catalog, register_text(desk)).entries.map(entry => entry.request)
    == desk.requests
}
