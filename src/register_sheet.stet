// register.csv, which has a row for each request that has been decided.
import csv
import time { Date }
import unicode
import ./desk { Decision, Desk, Refusal, Request, Ruling }
import ./register { Blocked }
import ./sheet { Mistake }
import ./terms { Catalog, Terms }
import ./terms_sheets { TermsRow }

type Outcome = granted | held | declined

// A row has the whole request, so that a grant stays in force after it has left requests.csv.
// `regions` to `exclusive` say what was granted, and are blank for other decisions.
data RegisterRow {
  id: Text,
  decision: Outcome,
  decided_on: Date,
  client: Text,
  tune: Text,
  industry: Text,
  regions: Text = "",
  start: Date? = none,
  end: Date? = none,
  exclusive: Text = "",
  asked_regions: Text,
  asked_start: Date,
  asked_end: Date,
  asked_exclusive: Text,
}

RegisterRow is csv.Csv { is_saved = true }

pub fn to_text(desk: Desk) -> Text {
  var writer = csv.Writer.for_people(',')
  writer.write_header<RegisterRow>()
  for request in desk.requests {
    ruling = request.ruling else continue
    writer.write_record(row_for(desk.register.catalog, request, ruling)) catch _ {
      panic("a row has the header's columns")
    }
  }

  // Without this mark, Excel misreads accented names.
  "\u{feff}{writer.take_text()}"
}

fn row_for(catalog: Catalog, request: Request, ruling: Ruling) -> RegisterRow {
  asked = request.asked
  row = RegisterRow {
    id: request.id,
    decision: :held,
    decided_on: ruling.on,
    client: asked.client.name,
    tune: catalog.tunes.name(asked.tune),
    industry: catalog.industries.name(asked.industry),
    asked_regions: catalog.region_names(asked.regions),
    asked_start: Date.from_day_number(asked.days.first),
    asked_end: Date.from_day_number(asked.days.last),
    asked_exclusive: yes_or_no(asked.is_exclusive),
  }

  match ruling.decision {
    :held => row
    :declined => RegisterRow { ..row, decision: :declined }
    :granted(terms) => RegisterRow {
      ..row,
      decision: :granted,
      regions: catalog.region_names(terms.regions),
      start: Date.from_day_number(terms.days.first),
      end: Date.from_day_number(terms.days.last),
      exclusive: yes_or_no(terms.is_exclusive),
    }
  }
}

fn yes_or_no(answer: Bool) -> Str {
  if answer { "yes" } else { "no" }
}

// Makes each saved decision again, so that an edited file gets the same checks as the manager does.
pub fn replay(edit desk: Desk, text: Str) {
  var positions = Map<Text, Size>(), seen = Set<Text>()
  for at, request in desk.requests { positions[unicode.name_key(request.id)] = at }

  sheet.each_row<RegisterRow>("register.csv", text, is_rewritten: true, (row, _) => {
    id = row.asked().request_id()
    key = unicode.name_key(id)
    if seen.has(key) { fail Mistake { message: "{id} has been decided twice" } }
    seen.add(key)

    asked = row.asked().terms(desk.register.catalog)
    var decision = row.to_decision(desk.register.catalog)
    at = positions.get(key) else desk.receive(id, asked)
    client = desk.requests[at].asked.client
    if desk.requests[at].asked != asked.respelled(client) {
      // A request that has changed since it was held or declined is waiting again.
      if decision is not :granted(_) { return }
      fail Mistake { message: "{id} has changed in requests.csv since it was granted" }
    }

    if decision is :granted(terms) { decision = :granted(terms.respelled(client)) }
    desk.decide(at, Ruling { decision, on: row.decided_on }) catch e {
      fail match e {
        Blocked(blocked) => terms_sheets.overlap(id, blocked)
        Refusal(refusal) => Mistake { message: refusal.message }
      }
    }
  })
}

fn RegisterRow.asked(self) -> TermsRow {
  TermsRow {
    id: @id,
    client: @client,
    tune: @tune,
    industry: @industry,
    regions: @asked_regions,
    start: "{@asked_start}",
    end: "{@asked_end}",
    exclusive: @asked_exclusive,
  }
}

fn RegisterRow.to_decision(self, catalog: Catalog) -> Decision {
  given = TermsRow {
    ..@asked(),
    regions: @regions,
    start: cell(@start),
    end: cell(@end),
    exclusive: @exclusive,
  }

  match @decision {
    :granted => :granted(given.terms(catalog))
    :held => :held
    :declined => :declined
  }
}

fn cell(date: Date?) -> Text {
  if date is some(day) { "{day}" } else { "" }
}
