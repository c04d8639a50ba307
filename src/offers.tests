import ./areas { Area }
import ./fixtures { Deal, Region, area, breaks_a_promise, places_and_days, places_in, register_of }

// Bo asks for sole use in Europe on days 0 to 9.
const request = Deal { buyer: :bo }

fn offered(promises: [Deal], asked: Deal = request) -> List<Text> {
  register = register_of(promises)
  find(register, asked.terms()).map(offer => {
    regions = register.catalog.region_names(offer.regions)
    "{concession_labels(offer, asked.terms())}: {regions} {offer.days.first}-{offer.days.last}"
  })
}

test "a free request needs no offers, and a taken one has none" {
  expect offered([]) == [] and offered([Deal { region: :world }]) == []
}

test "a promise that runs out gives a later start, or the other regions at once" {
  expect offered([Deal { region: :france, days: (0, 3) }])
    == ["fewer regions: europe (except france) 0-9", "later start: europe 4-9"]
}

test "a promise in the middle leaves both sides, the longer first" {
  expect offered([Deal { days: (2, 5) }]) == ["later start: europe 6-9", "earlier end: europe 0-1"]
}

test "a promise in one city is an exception to the regions around it" {
  expect offered([Deal { region: :paris }], Deal { ..request, region: :world })
    == ["fewer regions: world (except paris) 0-9"]
}

test "another client's shared use leaves shared use" {
  expect offered([Deal { is_exclusive: false }]) == ["not exclusive: europe 0-9"]
}

test "the rest of a region is offered when all its listed places are taken" {
  expect offered([Deal { region: :france }, Deal { region: :spain, days: (0, 4) }]) == [
    "fewer regions: europe (except france; spain) 0-9",
    "later start, fewer regions: europe (except france) 5-9",
  ]
}

test "dates and regions are both narrowed when neither is enough" {
  expect offered([Deal { region: :france }, Deal { days: (0, 4) }])
    == ["later start, fewer regions: europe (except france) 5-9"]
}

test "two regions are offered together for the days when both are free" {
  promises = [Deal { region: :asia, days: (0, 1) }, Deal { region: :spain, days: (8, 9) }]
  expect offered(promises, Deal { ..request, region: :asia, also: :spain })
    .has("later start, earlier end: asia; spain 2-7")
}

// The place without the listed places inside it.
fn only(place: Region) -> Area { area(place, Region.all) }

fn is_free(register: Register, terms: Terms) -> Bool {
  not register.grants.any(grant => breaks_a_promise(grant.terms, terms))
}

test "the offers are all free, all differ, and have every free place and day" (
  deals: List<Deal>,
  deal: Deal,
) {
  // One family and one industry, so that most requests are blocked.
  register = register_of(deals.map(other => Deal { ..other, tune: :bossa, industry: :cars }))
  asked = Deal { ..deal, tune: :brass, industry: :cars }.terms()
  offers = find(register, asked)
  if is_free(register, asked) {
    expect offers == []
    return
  }

  wanted = places_and_days(asked)
  for offer in offers {
    expect is_free(register, offer) and places_and_days(offer).all(use => wanted.has(use))
    expect offers.count(other => other == offer) == 1
    expect places_in(offer.regions) == places_in(asked.regions)
      .filter(place => { is_free(register, Terms { ..offer, regions: [only(place)] }) })
  }

  for (place, day) in wanted {
    for is_exclusive in [false, asked.is_exclusive] {
      days = Period { first: day, last: day }
      if is_free(register, Terms { ..asked, regions: [only(place)], days, is_exclusive }) {
        expect offers.any(offer => {
          places_and_days(offer).has((place, day)) and (offer.is_exclusive or not is_exclusive)
        })
      }
    }
  }
}

// Bo asks for days 0 to 2.
const short_request = Deal { ..request, days: (0, 2) }

fn later(promises: [Deal], asked: Terms = short_request.terms()) -> (Int, Int)? {
  later_dates(register_of(promises), asked).map(days => (Int(days.first), Int(days.last)))
}

test "the later dates start when the last blocker has ended, and a free request has none" {
  expect later([Deal { region: :spain, days: (2, 5) }, Deal { region: :paris, days: (0, 1) }])
    == (6, 8)
  expect later([]) is none and later([Deal { days: (3, 9) }]) is none
}

test "the later dates pass over a gap that's a day too short, and take one that just fits" {
  expect later([Deal { days: (6, 7) }, Deal { days: (0, 3) }]) == (8, 10)
  expect later([Deal { days: (7, 7) }, Deal { days: (0, 3) }]) == (4, 6)
}

test "a later licence that wouldn't block the request doesn't put it off" {
  harmless = each(
    Deal { buyer: :bo },
    Deal { tune: :polka },
    Deal { industry: :cars },
    Deal { region: :world, less: :europe },
  )
  expect later([Deal { days: (0, 3) }, Deal { ..harmless, days: (4, 9) }]) == (4, 6)
}

test "there are no later dates for a request with no end, or after a licence with none" {
  asked = short_request.terms()
  promise = Deal { days: (0, 3) }
  expect later([promise], Terms { ..asked, days: Period { first: 0, last: end_of_time } }) is none

  // It blocks the request as it stands, or only once that's put off.
  var register = register_of([promise])
  days = Period { first: each(0, 6), last: end_of_time }
  register.add(Grant { id: "C", terms: Terms { ..promise.terms(), days } })
  expect later_dates(register, asked) is none
}

test "the later dates are those found by putting the request off a day at a time" (
  deals: List<Deal>,
  deal: Deal,
) {
  register = register_of(deals.map(other => Deal { ..other, tune: :bossa, industry: :cars }))
  asked = Deal { ..deal, tune: :brass, industry: :cars }.terms()
  var moved = copy asked
  while not is_free(register, moved) {
    moved.days = Period { first: moved.days.first + 1, last: moved.days.last + 1 }
  }

  expect later_dates(register, asked) == if moved == asked { none } else { moved.days }
}
