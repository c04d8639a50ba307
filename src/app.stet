// The state of the interface, and what the manager can do to it.
import ./desk { Desk, Request }
import ./folder { Loaded }
import ./offers
import ./register { Grant }
import ./terms { Terms }

// What there is to know about the selected request, whose position on the desk is `at`.
pub data Review {
  at: Size,
  request: Request,
  blockers: List<Grant>,
  offers: List<Terms>,
  rivals: List<Request>,
}

// The state is copied for every key, so its large parts are Frozen.
pub type App {
  pub readonly loaded: Frozen<Loaded>,
  // The position on the desk of each row's request.
  pub readonly rows: Frozen<List<Size>> = Frozen.of(List<Size>()),
  pub readonly selected: Size = 0,
  pub readonly review: Frozen<Review>? = none,
}

pub fn App.open(path: Path) -> App {
  var app = App { loaded: Frozen.of(folder.load(path)) }
  app.refresh()
  app
}

pub fn App.select(edit self, row: Size) {
  if row == @selected { return }
  @selected = row
  @refresh()
}

// Works out the rows and the review again, after the desk or the selection has changed.
fn App.refresh(edit self) {
  desk = @loaded.desk
  var rows = List<Size>()
  for at, request in desk.requests {
    if request.is_open() { rows.push(at) }
  }

  @selected = min(@selected, max(rows.size - 1, 0))
  @review = rows.get(@selected).map(at => Frozen.of(review(desk, at)))
  @rows = Frozen.of(rows)
}

fn review(desk: Desk, at: Size) -> Review {
  request = desk.requests[at]
  Review {
    at,
    request,
    blockers: desk.register.blockers(request.asked),
    offers: offers.find(desk.register, request.asked),
    rivals: desk.rivals(request.asked),
  }
}
