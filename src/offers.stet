// Finds the parts of a blocked request that are still available, and when all of it is.
part proofs/offers

import ./areas { covers }
import ./openings { Obstacle, is_all_available, is_available }
import ./period { Period, end_of_time }
import ./register { Grant, Register, differ_only_in_names, in_the_way, is_clear }
import ./terms { Catalog, Terms, Use, allows, gives_no_more, is_double_booked, is_listed }
import ./tree { Node, Tree, is_within, root_of }

// Returns narrower terms that could be granted, those that give up least first. There are none if
// nothing blocks the request.
pub fn find(register: Register, asked: Terms) -> List<Terms> {
  proved require is_listed(register.catalog, asked)

  claim never panics
  claim every offer in result { could_grant(register, asked, offer) }
  claim if is_clear(register, asked) { result.is_empty() }

  // Each place of any trim that could be granted is in some offer, for all of the trim's days. If
  // the trim has all of a region, then so does one such offer.
  claim every trim: Terms {
    if not is_clear(register, asked) and could_grant(register, asked, trim) {
      has_each_place(register.catalog.regions, result, trim)
    }
  }

  // No free place is thrown away, listed or not, and no offer lacks one that it could have.
  claim every place: Node, days: Period {
    if not is_clear(register, asked) and is_free(register, asked, place, days) {
      any offer in result {
        covers(register.catalog.regions, offer.regions, place) and offer.days.includes(days)
      }
    }
  }

  claim every offer in result {
    has_every_free_place(register, Terms { ..asked, is_exclusive: offer.is_exclusive }, offer)
  }

  if register.blockers(asked).is_empty() { return [] }

  var offers = free_parts(register, asked)
  if asked.is_exclusive {
    // Giving up sole use is only worth offering where it frees more.
    as_shared = Set.of(offers.map(offer => (offer.regions, offer.days)))
    shared_parts = free_parts(register, Terms { ..asked, is_exclusive: false })
    offers += shared_parts.filter(offer => not as_shared.has((offer.regions, offer.days)))
  }

  offers.sort_by(offer => (concessions(offer, asked).size, -offer.days.day_count()))
  offers
}

// The trim passes the same check as a new request, and gives no more than was asked for.
pub spec fn could_grant(register: Register, asked: Terms, trim: Terms) -> Bool {
  is_clear(register, trim) and gives_no_more(register.catalog, trim, asked)
}

// The place and the days were asked for, and no licence that blocks the request has it then.
spec fn is_free(register: Register, asked: Terms, place: Node, days: Period) -> Bool {
  covers(register.catalog.regions, asked.regions, place)
    and asked.days.includes(days)
    and every grant in register.grants {
      not (is_double_booked(register.catalog, asked, grant.terms)
        and grant.terms.days.overlaps(days)
        and covers(register.catalog.regions, grant.terms.regions, place))
    }
}

spec fn has_every_free_place(register: Register, asked: Terms, offer: Terms) -> Bool {
  every place: Node {
    if is_free(register, asked, place, offer.days) {
      covers(register.catalog.regions, offer.regions, place)
    }
  }
}

spec fn has_each_place(atlas: Tree, offers: [Terms], trim: Terms) -> Bool {
  every place: Node {
    if covers(atlas, trim.regions, place) {
      any offer in offers {
        covers(atlas, offer.regions, place)
          and (has_all_of(atlas, offer, place) or not has_all_of(atlas, trim, place))
          and offer.days.includes(trim.days)
          and (offer.is_exclusive or not trim.is_exclusive)
      }
    }
  }
}

spec fn has_all_of(atlas: Tree, terms: Terms, region: Node) -> Bool {
  every place: Node {
    if is_within(atlas.parents, place, region) { covers(atlas, terms.regions, place) }
  }
}

fn free_parts(register: Register, asked: Terms) -> List<Terms> {
  proved require is_listed(register.catalog, asked)

  claim never panics
  claim every part in result {
    could_grant(register, asked, part)
      and part == Terms { ..asked, regions: part.regions, days: part.days }
  }

  claim every trim: Terms {
    if could_grant(register, asked, trim) and trim.is_exclusive == asked.is_exclusive {
      has_each_place(register.catalog.regions, result, trim)
    }
  }

  claim every part in result { has_every_free_place(register, asked, part) }
  claim every place: Node, days: Period {
    if is_free(register, asked, place, days) {
      any part in result {
        covers(register.catalog.regions, part.regions, place) and part.days.includes(days)
      }
    }
  }

  obstacles = obstacles_to(register, asked)
  parts = openings.free_parts(register.catalog, obstacles, asked)

  prove every part in parts { could_grant(register, asked, part) }

  prove every trim: Terms {
    if could_grant(register, asked, trim) and trim.is_exclusive == asked.is_exclusive {
      is_all_free(register.catalog.regions, obstacles, asked, trim)
    }
  } by {
    grantable_trims_are_free(register, obstacles, asked, trim)
  }

  parts
}

fn obstacles_to(register: Register, asked: Terms) -> List<Obstacle> {
  claim are_obstacles_to(register, asked, result)
  claim identical(result, obstacles_among(register.catalog, register.grants, asked))

  register.blockers(asked)
    .map(grant => Obstacle { regions: grant.terms.regions, days: grant.terms.days })
}

spec fn are_obstacles_to(register: Register, asked: Terms, obstacles: [Obstacle]) -> Bool {
  every grant in register.grants {
    if is_double_booked(register.catalog, asked, grant.terms) {
      any obstacle in obstacles {
        obstacle.regions == grant.terms.regions and obstacle.days == grant.terms.days
      }
    }
  }
    and every obstacle in obstacles {
      any grant in register.grants {
        is_double_booked(register.catalog, asked, grant.terms)
          and obstacle.regions == grant.terms.regions
          and obstacle.days == grant.terms.days
      }
    }
}

// Returns the first dates on which all of a blocked request could run, for as many days as it asks.
pub fn later_dates(register: Register, asked: Terms) -> Period? {
  proved require is_listed(register.catalog, asked)

  claim never panics
  claim if result is some(days) { could_run(register, asked, days) }
  claim if is_clear(register, asked) or asked.days.last == end_of_time { result is none }

  // A client is never told to wait longer than it has to, or told nothing when there are dates.
  claim every days: Period {
    if not is_clear(register, asked) and could_run(register, asked, days) {
      result is some(found) and found.first <= days.first
    }
  }

  // Every licence that blocks the request has ended by then.
  claim every grant in register.grants {
    if result is some(days) and is_double_booked(register.catalog, asked, grant.terms) {
      grant.terms.days.last < days.first
    }
  }

  if asked.days.last == end_of_time { return none }

  // A licence that starts after the request's own end can still be in the way of later dates.
  ahead = Period { first: asked.days.first, last: end_of_time - 1 }
  taken = obstacles_to(register, Terms { ..asked, days: ahead }).map(obstacle => obstacle.days)

  // So the gaps are just the days on which it would pass the check.
  prove every days: Period {
    if ahead.includes(days) {
      is_clear(register, Terms { ..asked, days }) == not taken.any(busy => busy.overlaps(days))
    }
  } by {
    only_days_matter(register, asked, ahead, days)
  }

  gap = try ahead.first_gap(taken, asked.days.day_count())
  if gap == asked.days { none } else { gap }
}

// The days are later, are just as many as were asked for, and end by 9999-12-30. The request would
// pass the check if it asked for them.
pub spec fn could_run(register: Register, asked: Terms, days: Period) -> Bool {
  asked.days.first < days.first
    and days.last - days.first == asked.days.last - asked.days.first
    and days.last < end_of_time
    and is_clear(register, Terms { ..asked, days })
}

pub table Concession | label: Str {
  later_start        | "later start"
  earlier_end        | "earlier end"
  fewer_regions      | "fewer regions"
  not_exclusive      | "not exclusive"
}

// Returns what `part` gives up.
pub fn concessions(part: Terms, asked: Terms) -> List<Concession> {
  Concession.all.filter(concession => match concession {
    :later_start => part.days.first > asked.days.first
    :earlier_end => part.days.last < asked.days.last
    :fewer_regions => part.regions != asked.regions
    :not_exclusive => asked.is_exclusive and not part.is_exclusive
  })
}

pub fn concession_labels(part: Terms, asked: Terms) -> Text {
  concessions(part, asked).map(concession => concession.label).join(", ")
}
