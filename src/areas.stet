// Sets of places, as lists of regions with exceptions.
//
// As a place, a node stands for all of its region that isn't in a listed region inside it. So
// France is the rest of France, and a set that has Brittany and Paris needn't have it.
part proofs/areas

import ./tree { Node, Tree, is_within }

// A region, less each exception and all that's inside it. A parent comes before its children, so no
// exception is the region or is around it.
pub type Area { pub readonly region: Node, pub readonly exceptions: List<Node> = [] }
  claim every exception in @exceptions { @region < exception }

pub Area is Equal

pub fn Area.new(region: Node, exceptions: [Node] = []) -> Area {
  require every exception in exceptions { region < exception }

  Area { region, exceptions }
}

pub spec fn is_in(atlas: Tree, area: Area, place: Int) -> Bool {
  is_within(atlas.parents, place, area.region)
    and every exception in area.exceptions { not is_within(atlas.parents, place, exception) }
}

pub spec fn covers(atlas: Tree, areas: [Area], place: Int) -> Bool {
  any area in areas { is_in(atlas, area, place) }
}

pub spec fn are_listed(atlas: Tree, areas: [Area]) -> Bool {
  every area in areas {
    area.region < atlas.size() and every exception in area.exceptions { exception < atlas.size() }
  }
}

pub fn Area.has(self, atlas: Tree, place: Node) -> Bool {
  claim result == is_in(atlas, self, place)

  atlas.includes(@region, place)
    and not @exceptions.any(exception => atlas.includes(exception, place))
}

pub fn has(atlas: Tree, areas: [Area], place: Node) -> Bool {
  claim result == covers(atlas, areas, place)

  areas.any(area => area.has(atlas, place))
}

// Says of each place whether the areas cover it.
pub fn mask(atlas: Tree, areas: [Area]) -> List<Bool> {
  claim are_listed(atlas, areas) and result.size == atlas.size()
  claim every place in 0..atlas.size() { result[place] == covers(atlas, areas, place) }

  var is_covered = List.filled(atlas.size(), false), is_excepted = List.filled(atlas.size(), false)
  for at, area in areas {
    invariant every done in areas[..at] {
      every exception in done.exceptions { is_excepted[exception] }
    }

    is_covered[area.region] = true
    for next, exception in area.exceptions {
      invariant every done in area.exceptions[..next] { done < atlas.size() and is_excepted[done] }

      is_excepted[exception] = true
    }
  }

  // A place goes with its parent unless it's named. Another area may cover what one excepts.
  for place, parent in atlas.parents {
    invariant every done in 0..place { is_covered[done] == covers(atlas, areas, done) }
    invariant every later in place..atlas.size() { is_covered[later] == is_a_region(areas, later) }

    proof all_follow_the_parent(atlas, areas, place)
    if parent is some(above) and is_covered[above] {
      is_covered[place] = not is_excepted[place] or has(atlas, areas, place)
    }
  }

  is_covered
}

// Returns the one way to describe these places with the fewest names, in the tree's order. It names
// just the places that differ from their parents, as any description has to.
pub fn outline(atlas: Tree, is_covered: [Bool]) -> List<Area> {
  require is_covered.size == atlas.size()

  claim are_listed(atlas, result)
  claim every place: Node {
    covers(atlas, result, place) == (place < atlas.size() and is_covered[place])
  }

  var areas = List<Area>(), area_of: List<Size> = List.filled(atlas.size(), 0)
  for place, parent in atlas.parents {
    invariant is_outline(atlas, is_covered, areas, area_of, place)

    if parent is some(above) and is_covered[above] {
      area_of[place] = area_of[above]
      if not is_covered[place] { areas[area_of[above]].exceptions.push(place) }
    } else if is_covered[place] {
      area_of[place] = areas.size
      areas.push(Area { region: place })
    }
  }

  prove every place: Node {
    covers(atlas, areas, place) == (place < atlas.size() and is_covered[place])
  } by {
    outline_is_exact(atlas, is_covered, areas, area_of, place)
  }

  areas
}

// Tidy lists are equal if they cover the same places.
pub fn tidy(atlas: Tree, areas: [Area]) -> List<Area> {
  claim are_listed(atlas, result)
  claim every place: Node { covers(atlas, result, place) == covers(atlas, areas, place) }

  outline(atlas, mask(atlas, areas))
}

pub fn includes(atlas: Tree, outer: [Area], inner: [Area]) -> Bool {
  claim result == every place: Node {
    if covers(atlas, inner, place) { covers(atlas, outer, place) }
  }

  claim are_listed(atlas, inner)

  is_in_outer = mask(atlas, outer)
  for place, is_in_inner in mask(atlas, inner) {
    if is_in_inner and not is_in_outer[place] { return false }
  }

  true
}

// Whether some place is in both. If one is, so is the inner of their two regions.
// This is inline so that callers can prove that it never panics.
pub inline fn overlap(atlas: Tree, ours: [Area], theirs: [Area]) -> Bool {
  claim result == any place: Node { covers(atlas, ours, place) and covers(atlas, theirs, place) }

  ours.any(our => theirs.any(their => our.meets(atlas, their)))
}

inline fn Area.meets(self, atlas: Tree, other: Area) -> Bool {
  claim result == any place: Node { is_in(atlas, self, place) and is_in(atlas, other, place) }

  proof follows_the_parent(atlas, self, @region)
  proof follows_the_parent(atlas, other, other.region)
  prove every place: Node {
    if is_in(atlas, self, place) and is_in(atlas, other, place) {
      is_in(atlas, self, other.region) or is_in(atlas, other, @region)
    }
  } by {
    shared_place_shows_at_the_top(atlas, self, other, place)
  }

  @has(atlas, other.region) or other.has(atlas, @region)
}

// Returns the places that are in both lists. It isn't tidy.
pub fn common(atlas: Tree, ours: [Area], theirs: [Area]) -> List<Area> {
  claim every place: Node {
    covers(atlas, result, place) == (covers(atlas, ours, place) and covers(atlas, theirs, place))
  }

  claim if are_listed(atlas, ours) and are_listed(atlas, theirs) { are_listed(atlas, result) }

  ours.flat_map(our => theirs.filter_map(their => our.common_with(atlas, their)))
}

fn Area.common_with(self, atlas: Tree, other: Area) -> Area? {
  claim every place: Node {
    (result is some(area) and is_in(atlas, area, place))
      == (is_in(atlas, self, place) and is_in(atlas, other, place))
  }

  if not @meets(atlas, other) { return none }
  region = max(@region, other.region)
  exceptions = (@exceptions + other.exceptions).filter(exception => {
    region < exception and atlas.includes(region, exception)
  })

  area = Area { region, exceptions }
  prove is_in(atlas, self, region) and is_in(atlas, other, region) by {
    follows_the_parent(atlas, self, @region)
    follows_the_parent(atlas, other, other.region)
    tree.within_comes_later(atlas.parents)
  }

  prove every place: Node {
    is_in(atlas, area, place) == (is_in(atlas, self, place) and is_in(atlas, other, place))
  } by {
    shared_place_shows_at_the_top(atlas, self, other, place)
    only_inner_exceptions_matter(atlas, self, region, place)
    only_inner_exceptions_matter(atlas, other, region, place)
  }

  area
}
