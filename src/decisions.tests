// Decides requests in the folder "house" by their ids, with no screen.
import unicode
import ./desk { Decision, Desk, Request }
import ./fixtures { decided_today }
import ./folder { Loaded }
import ./offers

fn position_of(desk: Desk, id: Str) -> Size {
  desk.requests.find_where(request => unicode.name_key(request.id) == unicode.name_key(id))
    else panic("{id} isn't on the desk")
}

pub fn request_on(desk: Desk, id: Str) -> Request { desk.requests[position_of(desk, id)] }

pub fn decide(seen: Loaded, id: Str, decision: Decision) -> Loaded {
  folder.record("house", seen, position_of(seen.desk, id), decided_today(decision))
}

// The grant of a request's first offer, or of all of it if it has none.
pub fn first_grant(desk: Desk, id: Str) -> Decision {
  asked = request_on(desk, id).asked
  :granted(offers.find(desk.register, asked).first() else asked)
}

pub fn grant(seen: Loaded, id: Str) -> Loaded { decide(seen, id, first_grant(seen.desk, id)) }
