import ./fixtures { Deal, Region, places_in, small_catalog }

fn toggled(deal: Deal, regions: [Region]) -> Draft {
  var draft = Draft.new(small_catalog().regions, deal.terms())
  for region in regions { draft.toggle(small_catalog().regions, Int(region)) }
  draft
}

fn ticked(regions: [Region]) -> Text {
  small_catalog().region_names(toggled(Deal { region: :world }, regions).regions)
}

test "a new draft is the whole request" (deal: Deal) {
  expect toggled(deal, []).terms() == deal.terms()
}

test "unticking a region leaves the rest of those around it, and ticking one takes in all of it" {
  expect ticked([:paris]) == "world (except paris)"
  expect ticked([:france, :spain]) == "world (except france; spain)"
  expect ticked([:europe, :paris]) == "world (except europe); paris"
  expect ticked([:paris, each(Region.france, :europe, :world)]) == "world"
  expect ticked([:world, :france, :spain]) == "france; spain"
  expect ticked([:world]) == ""
}

test "a draft that's empty or goes beyond its request says why" {
  expect toggled(Deal {}, [:europe]).terms() fails Unfinished { message: "no region is ticked" }

  var draft = toggled(Deal { is_exclusive: false }, [])
  draft.is_exclusive = true
  expect draft.terms() fails Unfinished { message: "sole use wasn't asked for" }
  draft.end = "1970-01-11"
  expect draft.terms() fails Unfinished {
    message: "the dates go outside the request: 1970-01-01 to 1970-01-10",
  }
}

test "what the request excepts has no line, and stays out" {
  deal = Deal { less: :france, also: :paris }
  expect toggled(deal, []).choices.map(choice => (Region.all[choice.region], choice.depth))
    == [(:europe, 0), (:paris, 1), (:spain, 1)]
  expect toggled(deal, [:europe]).regions.is_empty()
  expect toggled(deal, [:europe, :europe]).terms() == deal.terms()
}

test "a tick changes just its own region, and none leads outside the request" (
  deal: Deal,
  picks: List<u8>,
) {
  catalog = small_catalog()
  asked = places_in(deal.terms().regions)
  var draft = toggled(deal, []), model = Set.of(asked)
  for pick in picks {
    region = draft.choices[Int(pick) % draft.choices.size].region
    inside = Set.of(asked.filter(place => Region.all[region].includes(place)))
    was_whole = model.has_all(inside)
    expect draft.tick(catalog.regions, region)
      == if was_whole { Tick.whole } else if model.has_any(inside) { :partly } else { :empty }

    draft.toggle(catalog.regions, region)
    model = if was_whole { model.difference(inside) } else { model.union(inside) }
    expect Set.of(places_in(draft.regions)) == model
    expect draft.tick(catalog.regions, region) == if was_whole { Tick.empty } else { :whole }
    if not draft.regions.is_empty() { expect catalog.is_part_of(draft.terms(), deal.terms()) }
  }
}
