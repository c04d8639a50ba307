import ./fixtures { Deal, decided_today, register_of }
import ./register { Blocked }

// Ann and Bo both want sole use in Europe.
const ann = Deal {}
const bo = Deal { buyer: :bo }

fn two_rivals() -> Desk {
  var desk = Desk.new(register_of([]))
  _ = desk.receive("R0", ann.terms())
  _ = desk.receive("R1", bo.terms())
  desk
}

test "a grant blocks the request that competed with it" {
  var desk = two_rivals()
  expect desk.rivals(ann.terms()).map(rival => rival.id) == ["R1"]
  desk.decide(0, decided_today(:granted(ann.terms())))
  expect desk.decide(1, decided_today(:granted(bo.terms()))) fails Blocked { .. }
  expect desk.requests[0].status() == "granted" and desk.requests[1].status() == "waiting"
}

test "a trim leaves the rest for others" {
  var desk = two_rivals()
  desk.decide(0, decided_today(:granted(Deal { ..ann, region: :france }.terms())))
  desk.decide(1, decided_today(:granted(Deal { ..bo, region: :spain }.terms())))
  expect desk.requests.all(request => request.status() == "trimmed" and not request.is_open())
}

test "a trim can't add to a request, or be for something else" {
  var desk = two_rivals()
  wider = each(Deal { region: :world }, Deal { tune: :brass }, Deal { industry: :cars }, bo)
  expect desk.decide(0, decided_today(:granted(wider.terms()))) fails Refusal.more_than_asked
}

test "a hold stays in the queue and reserves nothing" {
  var desk = two_rivals()
  desk.decide(0, decided_today(:held))
  expect desk.register.grants == []
  expect desk.requests[0].is_open() and desk.rivals(bo.terms()).size == 1
  expect desk.decide(1, decided_today(:granted(bo.terms()))) succeeds
}

test "a declined request leaves the queue, and can still be granted" {
  var desk = two_rivals()
  desk.decide(0, decided_today(:declined))
  expect desk.rivals(bo.terms()) == []
  expect desk.decide(0, decided_today(:granted(ann.terms()))) succeeds
}

test "a grant is final" {
  var desk = two_rivals()
  desk.decide(0, decided_today(:granted(ann.terms())))
  again = each(Decision.held, :declined, :granted(ann.terms()))
  expect desk.decide(0, decided_today(again)) fails Refusal.already_granted
}
