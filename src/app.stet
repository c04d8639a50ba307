// The state of the interface, and what the manager can do to it.
import io
import time { Date }
import ./desk { Decision, Desk, Refusal, Request, Ruling, can_decide }
import ./folder { Changed, Loaded }
import ./offers { could_grant }
import ./period { Period }
import ./register { Blocked, Grant, in_the_way }
import ./summary
import ./terms { Terms }
import ./trim { Draft, is_draft_of }

pub table Tab | title: Str | when_empty: Str {
  queue       | "Queue"    | "Nothing is waiting."
  decided     | "Decided"  | "Nothing has been granted or declined."
  register    | "Register" | "There are no contracts or grants."
}

// What there is to know about the selected request, whose position on the desk is `at`. The
// lists are empty once it's granted, and it has no later dates.
pub data Review {
  at: Size,
  request: Request,
  blockers: List<Grant> = [],
  offers: List<Terms> = [],
  later_dates: Period? = none,
  rivals: List<Request> = [],
}

pub spec fn is_review_of(desk: Desk, review: Review) -> Bool {
  asked = review.request.asked
  review.at < desk.requests.size
    and review.request == desk.requests[review.at]
    and if review.request.granted() is not none {
      review.offers.is_empty() and review.later_dates is none
    } else {
      review.blockers == in_the_way(desk.register.catalog, desk.register.grants, asked)
        and review.offers == offers.find(desk.register, asked)
        and review.later_dates == offers.later_dates(desk.register, asked)
        and review.rivals == desk.rivals(asked)
        and every offer in review.offers { could_grant(desk.register, asked, offer) }
    }
}

// The decisions that the manager is asked to confirm. A hold is made at once.
pub type Proposal = grant(Terms) | decline

pub fn Proposal.decision(self) -> Decision {
  match self {
    :grant(terms) => :granted(terms)
    :decline => :declined
  }
}

// A dialog that confirms a proposal is about the selected request.
pub type Dialog = closed | confirm(Proposal) | trouble(title: Text, lines: List<Text>)

// The state is copied for every key, so its large parts are Frozen.
pub type App {
  path: Path,
  pub readonly loaded: Frozen<Loaded>,
  pub readonly tab: Tab = :queue,
  // The position on the desk of each row's request. The register's tab lists grants, and has none.
  pub readonly rows: Frozen<List<Size>> = Frozen.of(List<Size>()),
  pub readonly selected: Size = 0,
  pub readonly review: Frozen<Review>? = none,
  pub readonly dialog: Dialog = :closed,
  // A trim of the selected request. It's kept while it's being confirmed, so she can go back to it.
  pub readonly draft: Draft? = none,
  // The files had mistakes when they were last read, so `loaded` is from before that.
  pub readonly is_out_of_date: Bool = false,
  // What was last done.
  pub readonly notice: Text = "",
}
  // The review is never left over from before a decision or a load.
  claim if @review is some(review) { is_review_of(@loaded.desk, review) }
  claim if @dialog is :confirm(proposal) { can_make(@loaded.desk, @review, proposal.decision()) }
  claim if @draft is some(draft) { can_trim(@loaded.desk, @review, draft) }

// Whether the desk would accept this decision on the selected request.
pub spec fn can_make(desk: Desk, selection: Frozen<Review>?, decision: Decision) -> Bool {
  selection is some(review) and can_decide(desk.register, review.request, decision)
}

pub spec fn can_trim(desk: Desk, selection: Frozen<Review>?, draft: Draft) -> Bool {
  selection is some(review)
    and review.request.granted() is none
    and is_draft_of(desk.register.catalog.regions, review.request.asked, draft)
}

pub fn App.open(path: Path) -> App {
  var app = App { path, loaded: Frozen.of(folder.load(path)) }
  app.refresh()
  app.report_unsaved()
  app
}

pub fn App.switch_to(edit self, tab: Tab) {
  if tab == @tab { return }
  (@tab, @selected, @notice) = (tab, 0, "")
  @refresh()
}

pub fn App.row_count(self, tab: Tab) -> Size {
  if tab is :register { return @loaded.desk.register.grants.size }
  @loaded.desk.requests.count(request => tab_of(request) == tab)
}

fn tab_of(request: Request) -> Tab {
  if request.is_open() { :queue } else { :decided }
}

pub fn App.select(edit self, row: Size) {
  if row == @selected { return }
  @selected = row
  @notice = ""
  @refresh()
}

// Reads the files again. If they have mistakes, the screen keeps what it had.
pub fn App.reload(edit self) {
  loaded = folder.load(@path, @loaded) catch problems {
    @dialog = :trouble("The files can't be loaded", problems.lines)
    @is_out_of_date = true
    return
  }

  @show(loaded, "Loaded the files again.")
}

// Accepts the losses that are shown, and then looks for any that have come since.
pub fn App.accept_losses(edit self) {
  claim before folder.accept(_, seen) { identical(seen, old @loaded.value) }

  accepted = folder.accept(@path, @loaded) catch e {
    return match e {
      Changed(_) => @recover("Nothing was accepted", "accepted.json changed after it was loaded.")
      io.Error(cause) => @recover("The losses may not be accepted", "{cause.unquoted()}")
    }
  }

  @show(accepted, "")
  @reload()
  @notice = if @loaded.losses.is_empty() {
    "The losses are accepted."
  } else {
    "The earlier losses are accepted. These have come since."
  }
}

pub fn App.ask_to_confirm(edit self, proposal: Proposal) {
  proved require can_make(@loaded.desk, @review, proposal.decision())

  claim identical(self, App { ..old self, dialog: :confirm(proposal) })

  @dialog = :confirm(proposal)
}

pub fn App.close_dialog(edit self) { @dialog = :closed }

pub fn App.set_draft(edit self, take draft: Draft?) {
  proved require if draft is some(trim) { can_trim(@loaded.desk, @review, trim) }

  claim identical(self, App { ..old self, draft: old draft })

  @draft = draft
}

// Decides the selected request.
pub fn App.decide(edit self, decision: Decision, today: Date) {
  proved require can_make(@loaded.desk, @review, decision)

  claim folder.record never failed Blocked and folder.record never failed Refusal
  claim folder.record called
  claim before folder.record(_, seen, position, ruling) {
    identical(seen.desk, old @loaded.desk)
      and position == old @review?.at
      and ruling == Ruling { decision, on: today }
  }

  at = @review?.at else panic("only a selected request can be decided")
  @dialog = :closed
  @draft = none
  loaded = folder.record(@path, @loaded, at, Ruling { decision, on: today }) catch e {
    return match e {
      Changed(_) => @recover(
        "Nothing was decided",
        "The files changed after they were loaded. Look at the request again.",
      )
      io.Error(cause) => @recover("The decision may not be saved", "{cause.unquoted()}")
      Blocked(_) | Refusal(_) => panic("the screen only offers decisions that can be made")
    }
  }

  request = loaded.desk.requests[at]
  notice = "{request.id} is {request.status()}. Its summary is offers/{summary.file_name(request)}."
  @show(loaded, notice)
}

// After a failed save, the screen has to show what the files really hold.
fn App.recover(edit self, title: Str, reason: Str) {
  @reload()
  @notice = ""
  more = if @dialog is :trouble(_, lines) { lines } else { List<Text>() }
  @dialog = :trouble(title, [copy reason] + more)
}

// The selection stays on its request, or on its row if that request has left the list.
fn App.show(edit self, take loaded: Loaded, notice: Str) {
  was_selected = @review.map(review => copy review.request.id)
  (@loaded, @review, @dialog, @draft) = (Frozen.of(loaded), none, :closed, none)
  @is_out_of_date = false
  @refresh()
  if @rows.find_where(at => @loaded.desk.requests[at].id == was_selected) is some(row) {
    @select(row)
  }

  @notice = notice
  @report_unsaved()
}

fn App.report_unsaved(edit self) {
  if @loaded.watch_failure is some(reason) {
    @dialog = :trouble("accepted.json can't be saved", [
      reason,
      "The register is up to date, but summaries and decisions have to wait. Press r later.",
    ])
  } else {
    reason = @loaded.summary_failure else return
    @dialog = :trouble("A summary can't be written", [
      reason,
      "The register is up to date. Press r later to try the summary again.",
    ])
  }

  @notice = ""
}

// Works out the rows and the review again, after the desk or the selection has changed.
fn App.refresh(edit self) {
  desk = @loaded.desk
  var rows = List<Size>()
  for at, request in desk.requests {
    if tab_of(request) == @tab { rows.push(at) }
  }

  @selected = min(@selected, max(@row_count(@tab) - 1, 0))
  @review = rows.get(@selected).map(at => Frozen.of(review(desk, at)))
  @rows = Frozen.of(rows)

  // These were about the request that was selected before.
  @draft = none
  if @dialog is :confirm(_) { @dialog = :closed }
}

fn review(desk: Desk, at: Size) -> Review {
  require at < desk.requests.size

  claim result.at == at and is_review_of(desk, result)

  request = desk.requests[at]
  if request.granted() is not none { return Review { at, request } }
  Review {
    at,
    request,
    blockers: desk.register.blockers(request.asked),
    offers: offers.find(desk.register, request.asked),
    later_dates: offers.later_dates(desk.register, request.asked),
    rivals: desk.rivals(request.asked),
  }
}
