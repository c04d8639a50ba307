// Finds the parts of a blocked request that are still available.
import ./period { Period }
import ./register { Grant, Register, is_clear }
import ./terms { Catalog, Terms, gives_no_more }
import ./tree { Node }

// Returns narrower terms that could be granted, those that give up least first. There are none if
// nothing blocks the request.
pub fn find(register: Register, asked: Terms) -> List<Terms> {
  claim every offer in result {
    is_clear(register, offer) and gives_no_more(register.catalog, offer, asked)
  }

  if register.blockers(asked).is_empty() { return [] }

  var offers = free_parts(register, asked)
  if asked.is_exclusive {
    // Giving up sole use is only worth offering where it frees more.
    as_shared = Set.of(offers.map(offer => (offer.regions, offer.days)))
    shared_parts = free_parts(register, Terms { ..asked, is_exclusive: false })
    offers += shared_parts.filter(offer => not as_shared.has((offer.regions, offer.days)))
  }

  offers.sort_by(offer => (concessions(offer, asked).size, -offer.days.day_count()))

  // The search only proposes. Each offer then goes through the same check as a new request.
  if not offers.all(offer => passes(register, offer, asked)) { panic("an offer failed its check") }
  offers
}

fn passes(register: Register, offer: Terms, asked: Terms) -> Bool {
  register.blockers(offer).is_empty() and register.catalog.is_part_of(offer, asked)
}

// A region that was asked for or is inside one, with the runs of days when all of it is free.
data Opening { region: Node, free: List<Period> }

// Returns a part for each longest run of days when the whole request or one of its regions is free.
// Each part has every region that's free for all of its run.
fn free_parts(register: Register, asked: Terms) -> List<Terms> {
  catalog = register.catalog
  blockers = register.blockers(asked)
  openings = asked.regions.flat_map(top => catalog.regions.subtree(top)).map(region => Opening {
    region,
    free: asked.days.without(taken_days(catalog, blockers, region)),
  })

  var runs = Set.of(asked.days.without(blockers.map(grant => grant.terms.days)))
  for opening in openings { runs.extend(opening.free) }

  runs.map(days => {
    free = openings.filter_map(opening => {
      if opening.free.any(run => run.includes(days)) { opening.region } else { none }
    })

    Terms { ..asked, regions: catalog.regions.outermost(free), days }
  })
}

fn taken_days(catalog: Catalog, blockers: [Grant], region: Node) -> List<Period> {
  blockers.filter_map(grant => {
    is_here = grant.terms.regions.any(theirs => catalog.regions.overlap(region, theirs))
    if is_here { grant.terms.days } else { none }
  })
}

pub table Concession | label: Str {
  later_start        | "later start"
  earlier_end        | "earlier end"
  fewer_regions      | "fewer regions"
  not_exclusive      | "not exclusive"
}

// Returns what `part` gives up.
pub fn concessions(part: Terms, asked: Terms) -> List<Concession> {
  Concession.all.filter(concession => match concession {
    :later_start => part.days.first > asked.days.first
    :earlier_end => part.days.last < asked.days.last
    :fewer_regions => part.regions != asked.regions
    :not_exclusive => asked.is_exclusive and not part.is_exclusive
  })
}

pub fn concession_labels(part: Terms, asked: Terms) -> Text {
  concessions(part, asked).map(concession => concession.label).join(", ")
}
