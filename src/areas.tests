import ./fixtures { Region, area, places_in, small_catalog }

type Typed = List<(Region, List<Region>)> where it.size <= 4

fn areas_of(typed: Typed) -> List<Area> { typed.map(((region, less)) => area(region, less)) }

fn atlas() -> Tree { small_catalog().regions }

fn name_count(areas: [Area]) -> Int { areas.sum(one => 1 + one.exceptions.size) }

test "a list covers what any of its areas does, even inside another's exception" {
  areas = [area(:europe, [:france]), area(:paris)]
  expect mask(atlas(), areas) == [false, true, false, false, true, true]
  expect tidy(atlas(), areas) == areas
  expect tidy(atlas(), [area(:france), area(:europe, [:france])]) == [area(:europe)]
}

test "regions overlap in either order, and neighbors don't" {
  (paris, europe) = ([area(:paris)], [area(:europe)])
  expect overlap(atlas(), paris, europe) and overlap(atlas(), europe, paris)
  expect not overlap(atlas(), paris, [area(each(Region.spain, :asia))])
}

test "all the listed places in a region don't add up to it" {
  expect tidy(atlas(), [area(:spain), area(:france)]) == [area(:france), area(:spain)]
  rest = [area(:europe, [:france, :spain])]
  expect overlap(atlas(), rest, [area(:world)])
  expect not overlap(atlas(), rest, [area(:france), area(:spain)])
}

test "the same places have one tidy form, and no other has fewer names" (typed: Typed) {
  areas = areas_of(typed)
  is_covered = Region.all.map(place => places_in(areas).has(place))
  expect mask(atlas(), areas) == is_covered

  tidied = tidy(atlas(), areas)
  expect places_in(tidied) == places_in(areas) and tidied == outline(atlas(), is_covered)
  expect name_count(tidied) <= name_count(areas)
}

test "two lists share just the places that each has" (a: Typed, b: Typed) {
  (ours, theirs) = (areas_of(a), areas_of(b))
  in_both = places_in(ours).filter(place => places_in(theirs).has(place))
  expect places_in(common(atlas(), ours, theirs)) == in_both
  expect overlap(atlas(), ours, theirs) == not in_both.is_empty()
  expect includes(atlas(), ours, theirs) == (in_both == places_in(theirs))
}
