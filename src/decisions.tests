// Finds requests by their ids.
import unicode
import ./desk { Desk, Request }

fn position_of(desk: Desk, id: Str) -> Size {
  desk.requests.find_where(request => unicode.name_key(request.id) == unicode.name_key(id))
    else panic("{id} isn't on the desk")
}

pub fn request_on(desk: Desk, id: Str) -> Request { desk.requests[position_of(desk, id)] }

