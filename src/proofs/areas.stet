// How what an area covers follows the tree.
part of areas

spec fn is_a_region(areas: [Area], place: Int) -> Bool {
  any area in areas { area.region == place }
}

spec fn is_an_exception(areas: [Area], place: Int) -> Bool {
  any area in areas {
    any exception in area.exceptions { exception == place }
  }
}

// An area has its own region, and otherwise a place goes with its parent unless it's excepted.
proof fn follows_the_parent(atlas: Tree, area: Area, place: Node) {
  claim is_in(atlas, area, place)
    == (area.region == place
      or place < atlas.size()
        and atlas.parents[place] is some(above)
        and is_in(atlas, area, above)
        and not area.exceptions.has(place))

  tree.within_comes_later(atlas.parents)
}

proof fn all_follow_the_parent(atlas: Tree, areas: [Area], place: Node) {
  claim if is_a_region(areas, place) {
    covers(atlas, areas, place)
  } else if place < atlas.size() and atlas.parents[place] is some(above) {
    (covers(atlas, areas, above) or not covers(atlas, areas, place))
      and (is_an_exception(areas, place)
        or covers(atlas, areas, place)
        or not covers(atlas, areas, above))
  } else {
    not covers(atlas, areas, place)
  }

  prove every area in areas {
    is_in(atlas, area, place)
      == (area.region == place
        or place < atlas.size()
          and atlas.parents[place] is some(above)
          and is_in(atlas, area, above)
          and not area.exceptions.has(place))
  } by {
    follows_the_parent(atlas, area, place)
  }
}

pub proof fn regions_are_covered(atlas: Tree, areas: [Area]) {
  claim every area in areas {
    is_in(atlas, area, area.region) and covers(atlas, areas, area.region)
  }

  tree.within_comes_later(atlas.parents)
}

pub proof fn covered_places_are_listed(atlas: Tree, areas: [Area]) {
  claim every place: Int {
    if are_listed(atlas, areas) and covers(atlas, areas, place) { 0 <= place < atlas.size() }
  }
}

// If two areas share a place, then each has the inner of their regions.
proof fn shared_place_shows_at_the_top(atlas: Tree, a: Area, b: Area, place: Node) {
  claim if is_in(atlas, a, place) and is_in(atlas, b, place) {
    is_in(atlas, a, max(a.region, b.region))
      and is_in(atlas, b, max(a.region, b.region))
      and is_within(atlas.parents, place, max(a.region, b.region))
  }

  // One region is inside the other, and an exception around that one would be around the place too.
  tree.ancestors_form_a_line(atlas.parents, place, a.region, b.region)
  tree.within_comes_later(atlas.parents)
  tree.within_is_transitive(atlas.parents)
}

// Below a place that an area has, only the exceptions inside that place matter.
proof fn only_inner_exceptions_matter(atlas: Tree, area: Area, top: Node, place: Node) {
  claim if is_in(atlas, area, top) and is_within(atlas.parents, place, top) {
    is_in(atlas, area, place) == every exception in area.exceptions {
      if top < exception and is_within(atlas.parents, exception, top) {
        not is_within(atlas.parents, place, exception)
      }
    }
  }

  // An exception around the place is either inside `top` or around it, and none is around it.
  tree.within_comes_later(atlas.parents)
  tree.within_is_transitive(atlas.parents)
  prove every exception in area.exceptions {
    if is_within(atlas.parents, place, exception) and is_within(atlas.parents, place, top) {
      is_within(atlas.parents, exception, top) or is_within(atlas.parents, top, exception)
    }
  } by {
    tree.ancestors_form_a_line(atlas.parents, place, exception, top)
  }
}

// The areas name just the places before `end` that differ from their parents, each in the area that
// its parent belongs to.
spec fn is_outline(
  atlas: Tree,
  is_covered: [Bool],
  areas: [Area],
  area_of: [Size],
  end: Int,
) -> Bool {
  end <= atlas.size()
    and is_covered.size == atlas.size()
    and area_of.size == atlas.size()
    and (every at, area in areas {
      area.region < end and is_covered[area.region] and area_of[area.region] == at
    })
    and (every area in areas {
      every exception in area.exceptions { exception < end and not is_covered[exception] }
    })
    and every place in 0..end {
      if atlas.parents[place] is some(above) and is_covered[above] {
        area_of[above] < areas.size
          and if is_covered[place] {
            area_of[place] == area_of[above]
          } else {
            areas[area_of[above]].exceptions.has(place)
          }
      } else if is_covered[place] {
        area_of[place] < areas.size and areas[area_of[place]].region == place
      } else {
        true
      }
    }
}

proof fn outline_is_exact(
  atlas: Tree,
  is_covered: [Bool],
  areas: [Area],
  area_of: [Size],
  place: Node,
) {
  require is_outline(atlas, is_covered, areas, area_of, atlas.size())

  claim every at, area in areas {
    is_in(atlas, area, place)
      == (place < atlas.size() and is_covered[place] and area_of[place] == at)
  }

  claim if place < atlas.size() and is_covered[place] { area_of[place] < areas.size }
  decreases place

  if place < atlas.size() and atlas.parents[place] is some(above) {
    outline_is_exact(atlas, is_covered, areas, area_of, above)
  }

  prove every at, area in areas {
    is_in(atlas, area, place)
      == (place < atlas.size() and is_covered[place] and area_of[place] == at)
  } by {
    follows_the_parent(atlas, area, place)
  }
}
