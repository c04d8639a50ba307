// Writes the text of register.csv.
import csv
import time { Date }
import ./desk { Desk, Request, Ruling }
import ./register_replay { agrees_with }
import ./register_sheet { RegisterRow, Wording, parse }
import ./terms { Catalog }
import ./terms_sheets { yes_or_no }
import ./wordings { Wordings, is_worded_by }

// Whether the text reads back as just the decided ones among these requests.
pub spec fn reads_back_as(catalog: Catalog, text: Str, requests: [Request]) -> Bool {
  parse(catalog, text) returns rows
    and rows.entries.map(entry => entry.request)
      == requests.filter(request => request.ruling is not none)
}

pub fn to_text(desk: Desk, wordings: Wordings) -> Text {
  claim reads_back_as(desk.register.catalog, result, desk.requests)
  claim agrees_with(desk, result)
  claim is_worded_by(wordings, desk.register.catalog, result)

  // Nothing is proved of how csv writes a record, so the text is read back before it can be saved.
  text = write_rows(desk, wordings)
  read = parse(desk.register.catalog, text) catch _ { panic("the new register can't be read") }
  entries = read.entries
  if entries.map(entry => entry.request)
      != desk.requests.filter(request => request.ruling is not none) {
    panic("the new register doesn't read back the same")
  }

  if entries.any(entry => entry.wording != wordings.of_row(entry.request.id)) {
    panic("the new register's regions don't read back as they were worded")
  }

  prove every request in desk.requests {
    if request.ruling is not none {
      any entry in entries { entry.request == request }
    }
  }

  prove every at, entry in entries {
    entries.map(other => other.request)[at] == entry.request and desk.requests.has(entry.request)
  }

  text
}

fn write_rows(desk: Desk, wordings: Wordings) -> Text {
  var writer = csv.Writer.for_people(',')
  writer.write_header<RegisterRow>()
  for request in desk.requests {
    ruling = request.ruling else continue
    row = row_for(desk.register.catalog, request, ruling, wordings.of_row(request.id))
    writer.write_record(row) catch _ { panic("a row has the header's columns") }
  }

  // Without this mark, Excel misreads accented names.
  "\u{feff}{writer.take_text()}"
}

fn row_for(catalog: Catalog, request: Request, ruling: Ruling, wording: Wording) -> RegisterRow {
  asked = request.asked
  row = RegisterRow {
    id: request.id,
    decision: :held,
    decided_on: ruling.on,
    client: asked.client.name,
    tune: catalog.tunes.name(asked.tune),
    industry: catalog.industries.name(asked.industry),
    regions: wording.granted,
    asked_regions: wording.asked,
    asked_start: Date.from_day_number(asked.days.first),
    asked_end: Date.from_day_number(asked.days.last),
    asked_exclusive: yes_or_no(asked.is_exclusive),
  }

  match ruling.decision {
    :held => row
    :declined => RegisterRow { ..row, decision: :declined }
    :granted(terms) => RegisterRow {
      ..row,
      decision: :granted,
      start: Date.from_day_number(terms.days.first),
      end: Date.from_day_number(terms.days.last),
      exclusive: yes_or_no(terms.is_exclusive),
    }
  }
}
