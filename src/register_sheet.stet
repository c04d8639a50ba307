// The columns of register.csv, which has a row for each decided request, and how it's read.
import csv
import time { Date }
import unicode
import ./desk { Decision, Request, Ruling }
import ./ids { is_same_id }
import ./register
import ./sheet { Mistake }
import ./terms { Catalog, is_listed }
import ./terms_sheets { TermsRow }

pub const file_name = "register.csv"

pub type Outcome = granted | held | declined

// A row has the whole request, so that a grant stays in force after it has left requests.csv.
// `regions` to `exclusive` say what was granted, and are blank for other decisions.
pub data RegisterRow {
  id: Text,
  decision: Outcome,
  decided_on: Date,
  client: Text,
  tune: Text,
  industry: Text,
  regions: Text = "",
  start: Date? = none,
  end: Date? = none,
  exclusive: Text = "",
  asked_regions: Text,
  asked_start: Date,
  asked_end: Date,
  asked_exclusive: Text,
}

pub RegisterRow is csv.Csv { is_saved = true }

// A row's `regions` and `asked_regions` as they're typed, less any spaces at either end.
pub data Wording { granted: Text, asked: Text }

// A decided request, the line of the file that it's on, and how that words its regions.
pub data Entry { line: Int, request: Request, wording: Wording }

// A hold or a refusal whose terms no longer fit the lists, and the reason.
pub data Outdated { line: Int, id: Text, reason: Text }

pub data Saved { entries: List<Entry> = [], outdated: List<Outdated> = [] }

// Returns the keys of all the rows' ids.
pub fn Saved.keys(self) -> Set<Text> {
  Set.of(@entries.map(entry => ids.key(entry.request.id)) + @outdated.map(row => ids.key(row.id)))
}

pub fn parse(catalog: Catalog, text: Str) -> Saved {
  claim if succeeds {
    every entry in result.entries { is_listed(catalog, entry.request.asked) }
  }

  claim if succeeds {
    every a in result.entries {
      every b in result.entries {
        if is_same_id(a.request.id, b.request.id) { a.wording == b.wording }
      }
    }
  }

  var entries = List<Entry>(), outdated = List<Outdated>(), seen = Set<Text>()
  sheet.each_row<RegisterRow>(file_name, text, is_rewritten: true, (row, line) => {
    invariant every entry in entries { seen.has(ids.key(entry.request.id)) }
    invariant every a in entries {
      every b in entries {
        if is_same_id(a.request.id, b.request.id) { a.wording == b.wording }
      }
    }

    id = row.asked().request_id()
    if not seen.add(ids.key(id)) { fail Mistake { message: "{id} has been decided twice" } }

    (asked, decision) = (row.asked().terms(catalog), row.to_decision(catalog)) catch mistake {
      if not mistake.depends_on_lists { fail mistake }
      if row.decision is :granted {
        fail Mistake {
          message: "{mistake.message}. {id} is granted, so undo that change to the lists, "
            + "or correct this row and remove its summary.",
        }
      }

      return outdated.push(Outdated { line, id, reason: mistake.message })
    }

    ruling = Ruling { decision, on: row.decided_on }
    wording = Wording { granted: unicode.trim(row.regions), asked: unicode.trim(row.asked_regions) }
    entries.push(Entry { line, request: Request { id, asked, ruling }, wording })
  })

  Saved { entries, outdated }
}

fn RegisterRow.asked(self) -> TermsRow {
  TermsRow {
    id: @id,
    client: @client,
    tune: @tune,
    industry: @industry,
    regions: @asked_regions,
    start: "{@asked_start}",
    end: "{@asked_end}",
    exclusive: @asked_exclusive,
  }
}

fn RegisterRow.to_decision(self, catalog: Catalog) -> Decision {
  given = TermsRow {
    ..@asked(),
    regions: @regions,
    start: cell(@start),
    end: cell(@end),
    exclusive: @exclusive,
  }

  match @decision {
    :granted => :granted(given.terms(catalog))
    :held => :held
    :declined => :declined
  }
}

fn cell(date: Date?) -> Text {
  if date is some(day) { "{day}" } else { "" }
}
