// The requests, and what the manager has decided about each.
import time { Date }
import ./register { Grant, Register, is_clear }
import ./terms { Terms, gives_no_more, is_double_booked, is_listed }

// A trim is a grant of less than was asked for.
pub type Decision = granted(Terms) | held | declined

pub data Ruling { decision: Decision, on: Date }
pub data Request { id: Text, asked: Terms, ruling: Ruling? = none }

pub fn Request.granted(self) -> Terms? {
  claim match @ruling?.decision {
    some(:granted(terms)) => result == terms
    none | some(:held) | some(:declined) => result is none
  }

  if @ruling?.decision is some(:granted(terms)) { terms } else { none }
}

// Returns its entry in the register, if it has been granted.
pub fn Request.grant(self) -> Grant? { Grant { id: @id, terms: try @granted() } }

// Whether it's still in the queue.
pub fn Request.is_open(self) -> Bool { @ruling?.decision is none | some(:held) }

pub fn Request.status(self) -> Str {
  match @ruling?.decision {
    none => "waiting"
    some(:granted(terms)) => if terms == @asked { "granted" } else { "trimmed" }
    some(:held) => "held"
    some(:declined) => "declined"
  }
}

pub type Desk { pub readonly register: Register, pub readonly requests: List<Request> = [] }
  // Whatever was granted is in the register, where it blocks later requests.
  claim every request in @requests {
    if request.granted() is some(terms) { @register.grants.has(Grant { id: request.id, terms }) }
  }
  claim every request in @requests {
    if request.granted() is some(terms) { gives_no_more(@register.catalog, terms, request.asked) }
  }
  claim every request in @requests { is_listed(@register.catalog, request.asked) }
  // No method drops or changes a grant, or changes what the names in one mean.
  claim every method {
    (old @register.grants).is_prefix_of(@register.grants)
      and identical(@register.catalog, old @register.catalog)
  }

pub table Refusal | message: Str {
  already_granted | "it has already been granted"
  more_than_asked | "that's more than was asked for"
}

pub fn Desk.new(contracts: Register) -> Desk { Desk { register: contracts } }

// Returns the grants that were made on requests, and so none of the contracts.
pub fn Desk.grants(self) -> List<Grant> { @requests.filter_map(request => request.grant()) }

// Adds a waiting request, and returns its position.
pub fn Desk.receive(edit self, id: Str, asked: Terms) -> Size {
  proved require is_listed(@register.catalog, asked)

  claim @requests == old @requests + [Request { id, asked }] and result == old @requests.size
  claim identical(@register, old @register)

  @requests.push(Request { id, asked })
  @requests.size - 1
}

// A hold or a refusal can be replaced by another decision, but a grant is final.
pub spec fn can_decide(register: Register, request: Request, decision: Decision) -> Bool {
  request.granted() is none
    and if decision is :granted(terms) {
      is_clear(register, terms) and gives_no_more(register.catalog, terms, request.asked)
    }
}

pub fn Desk.decide(edit self, at: Size, ruling: Ruling) {
  require at < @requests.size

  spec request = old @requests[at]

  // So a free request, offer or trim is never refused, and nothing else is granted.
  claim succeeds == can_decide(old @register, request, ruling.decision)

  // A grant adds only itself to the register, and a hold or a refusal adds nothing.
  claim @register.grants
    == if succeeds and ruling.decision is :granted(terms) {
      old @register.grants + [Grant { id: request.id, terms }]
    } else {
      old @register.grants
    }

  claim identical(@register.catalog, old @register.catalog)

  // No other request is touched.
  claim @requests
    == if succeeds {
      (old @requests).with_item_at(at, Request { ..request, ruling })
    } else {
      old @requests
    }

  if @requests[at].granted() is not none { fail Refusal.already_granted }
  if ruling.decision is :granted(terms) {
    if not @register.catalog.is_part_of(terms, @requests[at].asked) { fail Refusal.more_than_asked }
    @register.add(Grant { id: @requests[at].id, terms })
  }

  @requests[at].ruling = ruling
}

// No request is granted what another client holds or was granted, if either has sole use.
pub proof fn granted_requests_break_no_promise(desk: Desk, request: Request, other: Grant) {
  require desk.requests.has(request) and desk.register.grants.has(other)

  claim if request.granted() is some(terms) {
    not is_double_booked(desk.register.catalog, terms, other.terms)
  }
}

// Returns the requests in the queue that granting these terms would block.
pub fn Desk.rivals(self, terms: Terms) -> List<Request> {
  // A held request reserves nothing, so this warning is all that protects it.
  claim every other in @requests {
    if other.ruling?.decision is none | some(:held) {
      result.has(other) == is_double_booked(@register.catalog, terms, other.asked)
    }
  }

  claim every other in result {
    @requests.has(other) and other.ruling?.decision is none | some(:held)
  }

  @requests.filter(other => other.is_open() and @register.catalog.clash(terms, other.asked))
}

// A grant never takes away a queued request's chance, unless the manager was warned of that one.
pub proof fn only_rivals_become_blocked(before: Desk, after: Desk, grant: Grant, other: Request) {
  require after.register.grants == before.register.grants + [grant]
  require identical(after.register.catalog, before.register.catalog)
  require before.requests.has(other) and other.is_open()

  claim if before.rivals(grant.terms) returns warned and not warned.has(other) {
    is_clear(after.register, other.asked) == is_clear(before.register, other.asked)
  }
}
