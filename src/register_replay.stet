// Puts the decisions that are saved in register.csv back on a desk.
import ./desk { Desk, Refusal, Request }
import ./ids { is_same_id }
import ./register { Blocked, Grant }
import ./register_sheet { Entry, Saved, file_name, parse }
import ./sheet { Mistake, Problems }
import ./terms_sheets

// Makes each saved decision again, so that an edited file gets the same checks as the manager does.
// Returns the rows that it read.
pub fn replay(edit desk: Desk, text: Str) -> Saved {
  claim if succeeds {
    parse(old desk.register.catalog, text) returns rows and identical(rows, result)
  }

  // No saved grant is skipped or changed, and no other is made up.
  claim if succeeds {
    parse(old desk.register.catalog, text) returns rows
      and has_just_these_grants(old desk.register.grants, rows.entries, desk.register.grants)
  }

  claim if succeeds and every request in old desk.requests { request.ruling is none } {
    parse(old desk.register.catalog, text) returns rows
      and has_every_grant(rows.entries, desk.requests)
  }

  claim identical(desk.register.catalog, old desk.register.catalog)

  spec was_undecided = every request in desk.requests { request.ruling is none }
  Saved { entries, outdated } = parse(desk.register.catalog, text)
  var positions = positions_by_id(desk.requests)

  // A request in requests.csv fits the lists, so it has changed since, and is left waiting.
  var problems = outdated.filter(row => not positions.has(ids.key(row.id))).map(row => {
    advice = "{row.id} is no longer in requests.csv, so undo that change to the lists, "
      + "or correct or delete this row."
    sheet.located(file_name, row.line, "{row.reason}. {advice}")
  })

  for index, entry in entries {
    invariant if problems.is_empty() {
      has_just_these_grants(old desk.register.grants, entries[..index], desk.register.grants)
    }

    invariant if was_undecided { has_every_grant(entries, desk.requests) }

    saved = entry.request
    at = positions.get(ids.key(saved.id)) else desk.receive(saved.id, saved.asked)
    restore(edit desk, at, saved) catch mistake {
      problems.push(sheet.located(file_name, entry.line, mistake.message))
    }
  }

  if not problems.is_empty() { fail Problems { lines: problems } }
  Saved { entries, outdated }
}

fn restore(edit desk: Desk, at: Size, saved: Request) {
  require at < desk.requests.size

  spec request = old desk.requests[at]
  claim desk.register.grants
    == if succeeds and saved.granted() is some(terms) {
      old desk.register.grants
        + [Grant { id: request.id, terms: terms.respelled(request.asked.client) }]
    } else {
      old desk.register.grants
    }

  claim identical(desk.register.catalog, old desk.register.catalog)
  claim desk.requests.size == old desk.requests.size
  claim every other in 0..desk.requests.size {
    desk.requests[other].id == old desk.requests[other].id
  }

  claim every other in 0..desk.requests.size {
    desk.requests[other].granted() == old desk.requests[other].granted()
      or (other == at
        and saved.granted() is some(terms)
        and desk.requests[at].granted() == terms.respelled(request.asked.client))
  }

  var ruling = saved.ruling else panic("the register only has decided requests")
  client = desk.requests[at].asked.client
  if desk.requests[at].asked != saved.asked.respelled(client) {
    // A request that has changed since it was held or declined is waiting again.
    if saved.granted() is none { return }
    fail Mistake { message: "{saved.id} has changed in requests.csv since it was granted" }
  }

  if saved.granted() is some(terms) { ruling.decision = :granted(terms.respelled(client)) }
  desk.decide(at, ruling) catch e {
    fail match e {
      Blocked(blocked) => terms_sheets.overlap(saved.id, blocked)
      Refusal(refusal) => Mistake {
        message: "{refusal.message}. If a region has been moved since {saved.id} was granted, "
          + "move it back. Otherwise correct this row.",
      }
    }
  }
}

fn positions_by_id(requests: [Request]) -> Map<Text, Size> {
  claim are_positions_in(requests, result)

  var positions = Map<Text, Size>()
  for at, request in requests { positions[ids.key(request.id)] = at }

  positions
}

// The file has each request that the desk has granted, and the desk enforces each grant in the
// file.
pub spec fn agrees_with(desk: Desk, text: Text?) -> Bool {
  opaque

  saved = text else return every request in desk.requests { request.granted() is none }
  parse(desk.register.catalog, saved) returns rows
    and has_every_grant(rows.entries, desk.requests)
    and every entry in rows.entries {
      entry.request.granted() is none
        or any grant in desk.register.grants { is_grant_of(grant, entry.request) }
    }
}

// Whether this is the grant that was saved. requests.csv may spell its id and client in another
// case.
pub spec fn is_grant_of(grant: Grant, saved: Request) -> Bool {
  saved.granted() is some(terms)
    and is_same_id(grant.id, saved.id)
    and grant.terms == terms.respelled(grant.terms.client)
}

pub spec fn has_just_these_grants(contracts: [Grant], entries: [Entry], grants: [Grant]) -> Bool {
  contracts.is_prefix_of(grants)
    and (every entry in entries {
      entry.request.granted() is none or any grant in grants { is_grant_of(grant, entry.request) }
    })
    and (every grant in grants {
      contracts.has(grant) or any entry in entries { is_grant_of(grant, entry.request) }
    })
}

pub spec fn has_every_grant(entries: [Entry], requests: [Request]) -> Bool {
  every request in requests {
    if request.granted() is some(terms) {
      any entry in entries { is_grant_of(Grant { id: request.id, terms }, entry.request) }
    }
  }
}

spec fn are_positions_in(requests: [Request], positions: Map<Text, Size>) -> Bool {
  every key, at in positions { at < requests.size and ids.key(requests[at].id) == key }
}
