import ./fixtures { Deal, Region, small_catalog }

fn toggled(deal: Deal, regions: [Region]) -> Draft {
  var draft = Draft.new(small_catalog().regions, deal.terms())
  for region in regions { draft.toggle(small_catalog().regions, Int(region)) }
  draft
}

fn ticked(regions: [Region]) -> Text {
  small_catalog()
    .region_names(toggled(Deal { region: :world }, regions).regions.map(region => Area { region }))
}

test "a new draft is the whole request" (deal: Deal) {
  expect toggled(deal, []).terms() == deal.terms()
}

test "unticking a region splits those around it, and ticking one takes in all of it" {
  expect ticked([:paris]) == "asia; spain"
  expect ticked([:paris, :france]) == "asia; france; spain"
  expect ticked([:paris, :europe]) == "europe; asia"
  expect ticked([:paris, :world]) == "world"
  expect ticked([:world]) == ""
}

test "a draft that's empty or goes beyond its request says why" {
  expect toggled(Deal {}, [:europe]).terms() fails Unfinished { message: "no region is ticked" }

  var draft = toggled(Deal { is_exclusive: false }, [])
  draft.is_exclusive = true
  expect draft.terms() fails Unfinished { message: "sole use wasn't asked for" }
  draft.end = "1970-01-11"
  expect draft.terms() fails Unfinished {
    message: "the dates go outside the request: 1970-01-01 to 1970-01-10",
  }
}

test "no ticks lead outside the request" (deal: Deal, picks: List<u8>) {
  catalog = small_catalog()
  var draft = toggled(deal, [])
  for pick in picks {
    region = draft.choices[Int(pick) % draft.choices.size].region
    was_whole = draft.tick(catalog.regions, region) is :whole
    draft.toggle(catalog.regions, region)
    expect draft.tick(catalog.regions, region) == if was_whole { Tick.empty } else { :whole }
    if not draft.regions.is_empty() { expect catalog.is_part_of(draft.terms(), deal.terms()) }
  }
}
