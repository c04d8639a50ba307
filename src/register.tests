import ./fixtures { Deal, area, breaks_a_promise, register_of, small_catalog }
import ./terms { Client }

// Ann has sole use of the bossa for banking in France, on days 3 to 6.
const promise = Deal { tune: :bossa, region: :france, days: (3, 6) }
const rival = Deal { ..promise, buyer: :bo }

fn is_blocked(deal: Deal) -> Bool { not register_of([promise]).blockers(deal.terms()).is_empty() }

test "a promise covers the whole family: a parent, a child and a sibling" {
  expect is_blocked(Deal { ..rival, tune: each(:sunrise, :bossa, :sting, :brass) })
  expect not is_blocked(Deal { ..rival, tune: :polka })
}

test "a promise blocks the regions inside its own and around it" {
  expect is_blocked(Deal { ..rival, region: each(:paris, :france, :europe, :world) })
  expect is_blocked(Deal { ..rival, region: :asia, also: :paris })
  expect not is_blocked(Deal { ..rival, region: :spain, also: :asia })
}

test "an excepted place blocks nobody, and the rest of its region does" {
  var register = Register.new(small_catalog())
  rest_of_france = Terms { ..promise.terms(), regions: [area(:france, [:paris])] }
  register.add(Grant { id: "C0", terms: rest_of_france })
  expect register.blockers(Deal { ..rival, region: :paris }.terms()).is_empty()
  expect register.blockers(Terms { ..rival.terms(), regions: [area(:world, [:france])] }).is_empty()
  expect register.blockers(Terms { ..rival.terms(), regions: [area(:world, [:paris])] }).size == 1
}

test "a promise holds on its first and last days, and no others" {
  expect is_blocked(Deal { ..rival, days: each((0, 3), (6, 9), (4, 4)) })
  expect not is_blocked(Deal { ..rival, days: each((0, 2), (7, 9)) })
}

test "a promise doesn't block another industry, or its own client in any spelling" {
  expect not is_blocked(Deal { ..rival, industry: :cars })
  expect register_of([promise]).blockers(Terms { ..promise.terms(), client: Client("ANN") }) == []
}

test "sole use on either side blocks, and shared use on both doesn't" {
  shared = Deal { ..rival, is_exclusive: false }
  expect is_blocked(shared) and register_of([shared, promise]).grants.size == 1
  expect register_of([shared, Deal { ..promise, is_exclusive: false }]).grants.size == 2
}

test "the register agrees with a model that lists every place and day" (deals: List<Deal>) {
  var register = Register.new(small_catalog()), model = List<Grant>()
  for index, deal in deals {
    grant = Grant { id: "C{index}", terms: deal.terms() }
    broken = model.filter(earlier => breaks_a_promise(earlier.terms, grant.terms))
    expect register.blockers(grant.terms) == broken
    register.add(grant) catch blocked { expect blocked.by == broken }
    if broken.is_empty() { model.push(grant) }
    expect register.grants == model
  }
}

test "terms are part of a request just if they add no place, day or sole use" (a: Deal, b: Deal) {
  part = Deal { ..a, buyer: b.buyer, tune: b.tune, industry: b.industry }.terms()
  asked = fixtures.places_and_days(b.terms())
  expect small_catalog().is_part_of(part, b.terms())
    == (fixtures.places_and_days(part).all(use => asked.has(use))
      and (b.is_exclusive or not a.is_exclusive))
}
