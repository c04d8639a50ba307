// The box in which a request is trimmed by hand. It's checked again after every key.
import extra/term_ui as ui
import ./details
import ./offers { could_grant }
import ./register { Register }
import ./terms { Catalog, Terms }
import ./trim { Choice, Draft, is_draft_of }

pub type Outcome = editing | canceled | finished(Terms)

const max_checklist_rows = 9

pub fn show(title: Str, register: Register, edit draft: Draft) -> Outcome {
  spec asked = old draft.asked
  spec was_sound = is_draft_of(register.catalog.regions, asked, old draft)

  claim if was_sound { is_draft_of(register.catalog.regions, asked, draft) }
  claim if was_sound and result is :finished(terms) { could_grant(register, asked, terms) }

  var outcome = Outcome.editing
  ui.dialog("trim", title, :percent(90), () => {
    checklist(register, edit draft)
    is_submitted = fields(edit draft)
    ui.separator()
    grantable = verdict(register, draft)
    ui.separator()

    if grantable is some(terms) and (ui.is_pressed(:enter, help: "grant") or is_submitted) {
      outcome = :finished(terms)
    }

    if ui.is_pressed(:escape, help: "cancel") { outcome = :canceled }
    ui.key_help()
  })

  outcome
}

fn checklist(register: Register, edit draft: Draft) {
  claim if is_draft_of(register.catalog.regions, old draft.asked, old draft) {
    is_draft_of(register.catalog.regions, old draft.asked, draft)
  }

  height = ui.Length.fixed(min(draft.choices.size, max_checklist_rows))
  draft.selected = ui.list("regions", draft.choices.size, draft.selected, height: height, row => {
    choice_line(register, draft, draft.choices[row])
  })

  if ui.has_focus("regions") and ui.is_pressed(:char(' '), help: "tick") {
    draft.toggle(register.catalog.regions, draft.choices[draft.selected].region)
  }
}

fn choice_line(register: Register, draft: Draft, choice: Choice) {
  atlas = register.catalog.regions
  ui.row(gap: 2, () => {
    mark = draft.tick(atlas, choice.region).mark
    ui.label("{"  ".repeat(choice.depth)}{mark} {atlas.name(choice.region)}")

    // While a date is half typed, there's nothing to check.
    days = draft.days() catch _ { return }
    alone = Terms {
      ..draft.asked,
      regions: draft.asked_of(atlas, choice.region),
      days,
      is_exclusive: draft.is_exclusive,
    }

    if not register.blockers(alone).is_empty() { ui.label("blocked", details.bad) }
  })
}

// Returns true if Enter was pressed in a date.
fn fields(edit draft: Draft) -> Bool {
  var is_submitted = false
  ui.row(gap: 1, () => {
    ui.label("Start")
    if ui.text_input("start", edit draft.start, width: :fixed(12)) { is_submitted = true }
    ui.label("End")
    if ui.text_input("end", edit draft.end, width: :fixed(12)) { is_submitted = true }
    if draft.asked.is_exclusive {
      ui.checkbox("exclusive", "Exclusive", edit draft.is_exclusive)
    }

    ui.spacer()
    ui.label("Tab moves", details.muted)
  })

  is_submitted
}

// Says whether the draft is free, and returns its terms if it is. That comes before the regions,
// which alone can fill the screen.
fn verdict(register: Register, draft: Draft) -> Terms? {
  claim if is_draft_of(register.catalog.regions, draft.asked, draft) and result is some(terms) {
    could_grant(register, draft.asked, terms)
  }

  terms = draft.terms() catch unfinished {
    ui.text("Not yet: {unfinished.message}", details.caution)
    regions(register.catalog, draft)
    return none
  }

  blockers = register.blockers(terms)
  ui.row(gap: 1, () => {
    details.show_check(blockers)
    ui.spacer()

    // The key help leaves Enter out while a date has the focus.
    if blockers.is_empty() { ui.label("Enter grants", details.muted) }
  })

  regions(register.catalog, draft)
  details.show_blockers(register.catalog, terms, blockers)
  if blockers.is_empty() { terms } else { none }
}

fn regions(catalog: Catalog, draft: Draft) {
  if not draft.regions.is_empty() { ui.text("Regions: {catalog.region_names(draft.regions)}") }
}
