// register.csv, which has a row for each request that has been decided.
import csv
import time { Date }
import unicode
import ./desk { Decision, Desk, Refusal, Request, Ruling }
import ./ids { is_same_id }
import ./register { Blocked, Grant }
import ./sheet { Mistake, Problems }
import ./terms { Catalog, Terms, is_listed }
import ./terms_sheets { TermsRow, yes_or_no }

const file_name = "register.csv"

type Outcome = granted | held | declined

// A row has the whole request, so that a grant stays in force after it has left requests.csv.
// `regions` to `exclusive` say what was granted, and are blank for other decisions.
data RegisterRow {
  id: Text,
  decision: Outcome,
  decided_on: Date,
  client: Text,
  tune: Text,
  industry: Text,
  regions: Text = "",
  start: Date? = none,
  end: Date? = none,
  exclusive: Text = "",
  asked_regions: Text,
  asked_start: Date,
  asked_end: Date,
  asked_exclusive: Text,
}

RegisterRow is csv.Csv { is_saved = true }

// A row's `regions` and `asked_regions` as they're typed, less any spaces at either end. The same
// places may take fewer names while a region is misplaced, but those names would mean other places
// once it's moved back.
pub data Wording { granted: Text, asked: Text }

// Returns the wording of every saved row but this request's, by the keys of their ids.
pub fn other_wordings(catalog: Catalog, saved: Text?, id: Str) -> Map<Text, Wording> {
  claim if succeeds and saved is some(text) {
    parse(catalog, text) returns rows and every entry in rows.entries {
      result.get(ids.key(entry.request.id))
        == if is_same_id(entry.request.id, id) { none } else { entry.wording }
    }
  }

  var wordings = Map<Text, Wording>()
  entries = parse(catalog, saved else return wordings).entries
  for at, entry in entries {
    invariant not wordings.has(ids.key(id))
    invariant every done in entries[..at] {
      is_same_id(done.request.id, id) or wordings.get(ids.key(done.request.id)) == done.wording
    }

    if not ids.are_same(entry.request.id, id) {
      wordings[ids.key(entry.request.id)] = entry.wording
    }
  }

  wordings
}

// What was asked for is saved as it's typed in requests.csv, so that the two go on meaning the same
// places wherever a region is moved. What's granted has the fewest names.
pub fn own_wording(catalog: Catalog, request: Request, typed: Str) -> Wording {
  granted = request.granted().map(terms => catalog.region_names(terms.regions))
  Wording { granted: granted else "", asked: typed }
}

// Whether this request's row has the regions that it asks for just as requests.csv does.
pub spec fn is_worded_as_typed(catalog: Catalog, requests: Str, text: Str, id: Str) -> Bool {
  terms_sheets.typed_regions(requests, id) returns typed
    and parse(catalog, text) returns rows
    and every row in rows.entries {
      if is_same_id(row.request.id, id) and typed is some(cell) { row.wording.asked == cell }
    }
}

// Whether each row that's in both texts, other than this request's, words its regions as it did.
pub spec fn rewords_no_other(catalog: Catalog, earlier: Text?, text: Str, id: Str) -> Bool {
  saved = earlier else return true
  parse(catalog, saved) returns old_rows
    and parse(catalog, text) returns rows
    and every was in old_rows.entries {
      every row in rows.entries {
        if is_same_id(row.request.id, was.request.id) and not is_same_id(row.request.id, id) {
          row.wording == was.wording
        }
      }
    }
}

// Whether the text reads back as just the decided ones among these requests.
pub spec fn reads_back_as(catalog: Catalog, text: Str, requests: [Request]) -> Bool {
  parse(catalog, text) returns rows
    and rows.entries.map(entry => entry.request)
      == requests.filter(request => request.ruling is not none)
}

// A row that has no wording in `kept` is written with the fewest names.
pub fn to_text(desk: Desk, kept: Map<Text, Wording> = Map()) -> Text {
  claim reads_back_as(desk.register.catalog, result, desk.requests)
  claim agrees_with(desk, result)
  claim parse(desk.register.catalog, result) returns rows and every row in rows.entries {
    if kept.get(ids.key(row.request.id)) is some(wording) { row.wording == wording }
  }

  // Nothing is proved of how csv writes a record, so the text is read back before it can be saved.
  text = write_rows(desk, kept)
  read = parse(desk.register.catalog, text) catch _ { panic("the new register can't be read") }
  entries = read.entries
  if entries.map(entry => entry.request)
      != desk.requests.filter(request => request.ruling is not none) {
    panic("the new register doesn't read back the same")
  }

  if entries.any(entry => {
    kept.get(ids.key(entry.request.id)) is some(wording) and entry.wording != wording
  }) {
    panic("the new register rewords another request's regions")
  }

  prove every request in desk.requests {
    if request.ruling is not none {
      any entry in entries { entry.request == request }
    }
  }

  prove every at, entry in entries {
    entries.map(other => other.request)[at] == entry.request and desk.requests.has(entry.request)
  }

  text
}

fn write_rows(desk: Desk, kept: Map<Text, Wording>) -> Text {
  var writer = csv.Writer.for_people(',')
  writer.write_header<RegisterRow>()
  for request in desk.requests {
    ruling = request.ruling else continue
    var row = row_for(desk.register.catalog, request, ruling)
    if kept.get(ids.key(request.id)) is some(wording) {
      (row.regions, row.asked_regions) = (wording.granted, wording.asked)
    }

    writer.write_record(row) catch _ { panic("a row has the header's columns") }
  }

  // Without this mark, Excel misreads accented names.
  "\u{feff}{writer.take_text()}"
}

fn row_for(catalog: Catalog, request: Request, ruling: Ruling) -> RegisterRow {
  asked = request.asked
  row = RegisterRow {
    id: request.id,
    decision: :held,
    decided_on: ruling.on,
    client: asked.client.name,
    tune: catalog.tunes.name(asked.tune),
    industry: catalog.industries.name(asked.industry),
    asked_regions: catalog.region_names(asked.regions),
    asked_start: Date.from_day_number(asked.days.first),
    asked_end: Date.from_day_number(asked.days.last),
    asked_exclusive: yes_or_no(asked.is_exclusive),
  }

  match ruling.decision {
    :held => row
    :declined => RegisterRow { ..row, decision: :declined }
    :granted(terms) => RegisterRow {
      ..row,
      decision: :granted,
      regions: catalog.region_names(terms.regions),
      start: Date.from_day_number(terms.days.first),
      end: Date.from_day_number(terms.days.last),
      exclusive: yes_or_no(terms.is_exclusive),
    }
  }
}

// A decided request, the line of the file that it's on, and how that words its regions.
pub data Entry { line: Int, request: Request, wording: Wording }

// A hold or a refusal whose terms no longer fit the lists, and the reason.
pub data Outdated { line: Int, id: Text, reason: Text }

pub data Saved { entries: List<Entry> = [], outdated: List<Outdated> = [] }

// Returns the keys of all the rows' ids.
pub fn Saved.keys(self) -> Set<Text> {
  Set.of(@entries.map(entry => ids.key(entry.request.id)) + @outdated.map(row => ids.key(row.id)))
}

pub fn parse(catalog: Catalog, text: Str) -> Saved {
  claim if succeeds {
    every entry in result.entries { is_listed(catalog, entry.request.asked) }
  }

  claim if succeeds {
    every a in result.entries {
      every b in result.entries {
        if is_same_id(a.request.id, b.request.id) { a.wording == b.wording }
      }
    }
  }

  var entries = List<Entry>(), outdated = List<Outdated>(), seen = Set<Text>()
  sheet.each_row<RegisterRow>(file_name, text, is_rewritten: true, (row, line) => {
    invariant every entry in entries { seen.has(ids.key(entry.request.id)) }
    invariant every a in entries {
      every b in entries {
        if is_same_id(a.request.id, b.request.id) { a.wording == b.wording }
      }
    }

    id = row.asked().request_id()
    if not seen.add(ids.key(id)) { fail Mistake { message: "{id} has been decided twice" } }

    (asked, decision) = (row.asked().terms(catalog), row.to_decision(catalog)) catch mistake {
      if not mistake.depends_on_lists { fail mistake }
      if row.decision is :granted {
        fail Mistake {
          message: "{mistake.message}. {id} is granted, so undo that change to the lists, "
            + "or correct this row and remove its summary.",
        }
      }

      return outdated.push(Outdated { line, id, reason: mistake.message })
    }

    ruling = Ruling { decision, on: row.decided_on }
    wording = Wording { granted: unicode.trim(row.regions), asked: unicode.trim(row.asked_regions) }
    entries.push(Entry { line, request: Request { id, asked, ruling }, wording })
  })

  Saved { entries, outdated }
}

// Whether this is the grant that was saved. requests.csv may spell its id and client in another
// case.
pub spec fn is_grant_of(grant: Grant, saved: Request) -> Bool {
  saved.granted() is some(terms)
    and is_same_id(grant.id, saved.id)
    and grant.terms == terms.respelled(grant.terms.client)
}

// Makes each saved decision again, so that an edited file gets the same checks as the manager does.
pub fn replay(edit desk: Desk, text: Str) {
  // No saved grant is skipped or changed, and no other is made up.
  claim if succeeds {
    parse(old desk.register.catalog, text) returns rows
      and has_just_these_grants(old desk.register.grants, rows.entries, desk.register.grants)
  }

  claim if succeeds and every request in old desk.requests { request.ruling is none } {
    parse(old desk.register.catalog, text) returns rows
      and has_every_grant(rows.entries, desk.requests)
  }

  claim identical(desk.register.catalog, old desk.register.catalog)

  spec was_undecided = every request in desk.requests { request.ruling is none }
  Saved { entries, outdated } = parse(desk.register.catalog, text)
  var positions = positions_by_id(desk.requests)

  // A request in requests.csv fits the lists, so it has changed since, and is left waiting.
  var problems = outdated.filter(row => not positions.has(ids.key(row.id))).map(row => {
    advice = "{row.id} is no longer in requests.csv, so undo that change to the lists, "
      + "or correct or delete this row."
    sheet.located(file_name, row.line, "{row.reason}. {advice}")
  })

  for index, entry in entries {
    invariant if problems.is_empty() {
      has_just_these_grants(old desk.register.grants, entries[..index], desk.register.grants)
    }

    invariant if was_undecided { has_every_grant(entries, desk.requests) }

    saved = entry.request
    at = positions.get(ids.key(saved.id)) else desk.receive(saved.id, saved.asked)
    restore(edit desk, at, saved) catch mistake {
      problems.push(sheet.located(file_name, entry.line, mistake.message))
    }
  }

  if not problems.is_empty() { fail Problems { lines: problems } }
}

pub spec fn has_just_these_grants(contracts: [Grant], entries: [Entry], grants: [Grant]) -> Bool {
  contracts.is_prefix_of(grants)
    and (every entry in entries {
      entry.request.granted() is none or any grant in grants { is_grant_of(grant, entry.request) }
    })
    and (every grant in grants {
      contracts.has(grant) or any entry in entries { is_grant_of(grant, entry.request) }
    })
}

pub spec fn has_every_grant(entries: [Entry], requests: [Request]) -> Bool {
  every request in requests {
    if request.granted() is some(terms) {
      any entry in entries { is_grant_of(Grant { id: request.id, terms }, entry.request) }
    }
  }
}

// The file has each request that the desk has granted, and the desk enforces each grant in the
// file.
pub spec fn agrees_with(desk: Desk, text: Text?) -> Bool {
  opaque

  saved = text else return every request in desk.requests { request.granted() is none }
  parse(desk.register.catalog, saved) returns rows
    and has_every_grant(rows.entries, desk.requests)
    and every entry in rows.entries {
      entry.request.granted() is none
        or any grant in desk.register.grants { is_grant_of(grant, entry.request) }
    }
}

spec fn are_positions_in(requests: [Request], positions: Map<Text, Size>) -> Bool {
  every key, at in positions { at < requests.size and ids.key(requests[at].id) == key }
}

fn positions_by_id(requests: [Request]) -> Map<Text, Size> {
  claim are_positions_in(requests, result)

  var positions = Map<Text, Size>()
  for at, request in requests { positions[ids.key(request.id)] = at }

  positions
}

fn restore(edit desk: Desk, at: Size, saved: Request) {
  require at < desk.requests.size

  spec request = old desk.requests[at]
  claim desk.register.grants
    == if succeeds and saved.granted() is some(terms) {
      old desk.register.grants
        + [Grant { id: request.id, terms: terms.respelled(request.asked.client) }]
    } else {
      old desk.register.grants
    }

  claim identical(desk.register.catalog, old desk.register.catalog)
  claim desk.requests.size == old desk.requests.size
  claim every other in 0..desk.requests.size {
    desk.requests[other].id == old desk.requests[other].id
  }

  claim every other in 0..desk.requests.size {
    desk.requests[other].granted() == old desk.requests[other].granted()
      or (other == at
        and saved.granted() is some(terms)
        and desk.requests[at].granted() == terms.respelled(request.asked.client))
  }

  var ruling = saved.ruling else panic("the register only has decided requests")
  client = desk.requests[at].asked.client
  if desk.requests[at].asked != saved.asked.respelled(client) {
    // A request that has changed since it was held or declined is waiting again.
    if saved.granted() is none { return }
    fail Mistake { message: "{saved.id} has changed in requests.csv since it was granted" }
  }

  if saved.granted() is some(terms) { ruling.decision = :granted(terms.respelled(client)) }
  desk.decide(at, ruling) catch e {
    fail match e {
      Blocked(blocked) => terms_sheets.overlap(saved.id, blocked)
      Refusal(refusal) => Mistake {
        message: "{refusal.message}. If a region has been moved since {saved.id} was granted, "
          + "move it back. Otherwise correct this row.",
      }
    }
  }
}

fn RegisterRow.asked(self) -> TermsRow {
  TermsRow {
    id: @id,
    client: @client,
    tune: @tune,
    industry: @industry,
    regions: @asked_regions,
    start: "{@asked_start}",
    end: "{@asked_end}",
    exclusive: @asked_exclusive,
  }
}

fn RegisterRow.to_decision(self, catalog: Catalog) -> Decision {
  given = TermsRow {
    ..@asked(),
    regions: @regions,
    start: cell(@start),
    end: cell(@end),
    exclusive: @exclusive,
  }

  match @decision {
    :granted => :granted(given.terms(catalog))
    :held => :held
    :declined => :declined
  }
}

fn cell(date: Date?) -> Text {
  if date is some(day) { "{day}" } else { "" }
}
