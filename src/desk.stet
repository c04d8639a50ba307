// The requests, and what the manager has decided about each.
import time { Date }
import ./register { Grant, Register, is_clear }
import ./terms { Terms, gives_no_more, is_double_booked }

// A trim is a grant of less than was asked for.
pub type Decision = granted(Terms) | held | declined

pub data Ruling { decision: Decision, on: Date }
pub data Request { id: Text, asked: Terms, ruling: Ruling? = none }

pub fn Request.granted(self) -> Terms? {
  if @ruling?.decision is some(:granted(terms)) { terms } else { none }
}

// Whether it's still in the queue.
pub fn Request.is_open(self) -> Bool { @ruling?.decision is none | some(:held) }

pub fn Request.status(self) -> Str {
  match @ruling?.decision {
    none => "waiting"
    some(:granted(terms)) => if terms == @asked { "granted" } else { "trimmed" }
    some(:held) => "held"
    some(:declined) => "declined"
  }
}

pub type Desk { pub readonly register: Register, pub readonly requests: List<Request> = [] }
  // Whatever was granted is in the register, where it blocks later requests.
  claim every request in @requests {
    if request.granted() is some(terms) { @register.grants.has(Grant { id: request.id, terms }) }
  }

pub table Refusal | message: Str {
  already_granted | "it has already been granted"
  more_than_asked | "that's more than was asked for"
}

pub fn Desk.new(contracts: Register) -> Desk { Desk { register: contracts } }

// Adds a waiting request, and returns its position.
pub fn Desk.receive(edit self, id: Str, asked: Terms) -> Size {
  @requests.push(Request { id, asked })
  @requests.size - 1
}

// A hold or a refusal can be replaced by another decision, but a grant is final.
pub fn Desk.decide(edit self, at: Size, ruling: Ruling) {
  require at < @requests.size

  spec request = old @requests[at]

  // No grant is lost or changed, and no other request is touched.
  claim every grant in old @register.grants { @register.grants.has(grant) }
  claim if request.granted() is not none { fails }
  claim if fails {
    @requests == old @requests and @register.grants == old @register.grants
  }

  claim @requests.size == old @requests.size
  claim every other in 0..@requests.size { other == at or @requests[other] == old @requests[other] }

  claim if succeeds { @requests[at] == Request { ..request, ruling } }
  claim if succeeds and ruling.decision is :granted(terms) {
    gives_no_more(@register.catalog, terms, request.asked)
  }

  // A request that breaks no promise can be granted.
  claim if request.granted() is none and is_clear(old @register, request.asked) {
    if ruling.decision == :granted(request.asked) { succeeds }
  }

  if @requests[at].granted() is not none { fail Refusal.already_granted }
  if ruling.decision is :granted(terms) {
    if not @register.catalog.is_part_of(terms, @requests[at].asked) { fail Refusal.more_than_asked }
    @register.add(Grant { id: @requests[at].id, terms })
  }

  @requests[at].ruling = ruling
}

// No request is granted what another client holds or was granted, if either has sole use.
pub proof fn granted_requests_break_no_promise(desk: Desk, request: Request, other: Grant) {
  require desk.requests.has(request) and desk.register.grants.has(other)

  claim if request.granted() is some(terms) {
    not is_double_booked(desk.register.catalog, terms, other.terms)
  }
}

// Returns the requests in the queue that granting these terms would block.
pub fn Desk.rivals(self, terms: Terms) -> List<Request> {
  @requests.filter(other => other.is_open() and @register.catalog.clash(terms, other.asked))
}
