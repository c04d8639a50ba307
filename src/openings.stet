// Works out where and when a request is free. It isn't told whose licences are in the way.
import ./areas { Area, covers }
import ./period { Period, one_includes }
import ./terms { Catalog, Terms, is_listed }
import ./tree { Node, Tree, is_within }

// Where and when another client's licence stands in a request's way.
pub data Obstacle { regions: List<Area>, days: Period }

pub spec fn are_listed(atlas: Tree, obstacles: [Obstacle]) -> Bool {
  every obstacle in obstacles { areas.are_listed(atlas, obstacle.regions) }
}

// The place and the days were asked for, and no obstacle covers the place on any of those days.
pub spec fn is_available(
  atlas: Tree,
  obstacles: [Obstacle],
  asked: Terms,
  place: Node,
  days: Period,
) -> Bool {
  covers(atlas, asked.regions, place)
    and asked.days.includes(days)
    and every obstacle in obstacles {
      not (obstacle.days.overlaps(days) and covers(atlas, obstacle.regions, place))
    }
}

// The region was asked for, and all that was asked for of it is available.
pub spec fn is_all_available(
  atlas: Tree,
  obstacles: [Obstacle],
  asked: Terms,
  region: Node,
  days: Period,
) -> Bool {
  is_available(atlas, obstacles, asked, region, days) and every place: Node {
    if is_within(atlas.parents, place, region) and covers(atlas, asked.regions, place) {
      is_available(atlas, obstacles, asked, place, days)
    }
  }
}

// Returns a part for each longest run of days when the whole request, one of its regions or the
// rest of one is free.
pub fn free_parts(catalog: Catalog, obstacles: [Obstacle], asked: Terms) -> List<Terms> {
  proved require is_listed(catalog, asked) and are_listed(catalog.regions, obstacles)

  claim never panics

  // Each part has just the places that are free for all of its run.
  claim every part in result {
    part == Terms { ..asked, regions: part.regions, days: part.days } and every place: Node {
      covers(catalog.regions, part.regions, place)
        == is_available(catalog.regions, obstacles, asked, place, part.days)
    }
  }

  claim every place: Node, days: Period {
    if is_available(catalog.regions, obstacles, asked, place, days) {
      any part in result {
        covers(catalog.regions, part.regions, place) and part.days.includes(days)
      }
    }
  }

  // A region that's free isn't only offered in pieces.
  claim every region: Node, days: Period {
    if is_all_available(catalog.regions, obstacles, asked, region, days) {
      any part in result {
        is_all_available(catalog.regions, obstacles, asked, region, part.days)
          and part.days.includes(days)
      }
    }
  }

  atlas = catalog.regions
  by_place = List.filled_by(atlas.size(), place => runs_at(atlas, obstacles, asked, place))
  runs = free_runs(atlas, obstacles, asked, by_place)
  runs.map(days => Terms { ..asked, regions: free_places(atlas, by_place, days), days })
}

// Offers that tie come in this order.
fn free_runs(
  atlas: Tree,
  obstacles: [Obstacle],
  asked: Terms,
  by_place: [List<Period>],
) -> List<Period> {
  proved require areas.are_listed(atlas, asked.regions) and are_listed(atlas, obstacles)
  proved require by_place.size == atlas.size() and every place in 0..atlas.size() {
    every days: Period {
      one_includes(by_place[place], days) == is_available(atlas, obstacles, asked, place, days)
    }
  }

  claim never panics

  // So no part is left without a place.
  claim every run in result {
    any place: Node { is_available(atlas, obstacles, asked, place, run) }
  }

  claim every place: Node, days: Period {
    if is_available(atlas, obstacles, asked, place, days) {
      any run in result {
        run.includes(days) and is_available(atlas, obstacles, asked, place, run)
      }
    }
  }

  claim every region: Node, days: Period {
    if is_all_available(atlas, obstacles, asked, region, days) {
      any run in result {
        run.includes(days) and is_all_available(atlas, obstacles, asked, region, run)
      }
    }
  }

  free_everywhere = asked.days.without(obstacles.map(obstacle => obstacle.days))
  by_region = List.filled_by(atlas.size(), region => runs_in(atlas, obstacles, asked, region))
  runs = distinct_runs(free_everywhere, by_region, by_place)

  proof areas.covered_places_are_listed(atlas, asked.regions)
  proof areas.regions_are_covered(atlas, asked.regions)
  prove every days in free_everywhere {
    one_includes(free_everywhere, days)
      and is_available(atlas, obstacles, asked, asked.regions[0].region, days)
  }

  prove every place in 0..atlas.size() {
    every run in by_place[place] {
      runs.has(run)
        and one_includes(by_place[place], run)
        and is_available(atlas, obstacles, asked, place, run)
    }
  }

  prove every region in 0..atlas.size() {
    every run in by_region[region] {
      runs.has(run)
        and one_includes(by_region[region], run)
        and is_all_available(atlas, obstacles, asked, region, run)
    }
  }

  runs
}

// Returns the runs of days when the place is free, whatever is taken in the regions inside it.
fn runs_at(atlas: Tree, obstacles: [Obstacle], asked: Terms, place: Node) -> List<Period> {
  proved require place < atlas.size() and areas.are_listed(atlas, asked.regions)
  proved require are_listed(atlas, obstacles)

  claim never panics
  claim every days: Period {
    one_includes(result, days) == is_available(atlas, obstacles, asked, place, days)
  }

  if not areas.has(atlas, asked.regions, place) { return [] }
  asked.days.without(obstacles.filter_map(obstacle => {
    if areas.has(atlas, obstacle.regions, place) { obstacle.days } else { none }
  }))
}

// Returns the runs of days when all that was asked for of the region is free.
fn runs_in(atlas: Tree, obstacles: [Obstacle], asked: Terms, region: Node) -> List<Period> {
  proved require region < atlas.size() and areas.are_listed(atlas, asked.regions)
  proved require are_listed(atlas, obstacles)

  claim never panics
  claim every days: Period {
    one_includes(result, days) == is_all_available(atlas, obstacles, asked, region, days)
  }

  if not areas.has(atlas, asked.regions, region) { return [] }
  wanted = areas.common(atlas, asked.regions, [Area(region)])
  prove areas.are_listed(atlas, wanted)
  asked.days.without(obstacles.filter_map(obstacle => {
    if areas.overlap(atlas, wanted, obstacle.regions) { obstacle.days } else { none }
  }))
}

fn distinct_runs(
  free_everywhere: [Period],
  by_region: [List<Period>],
  by_place: [List<Period>],
) -> List<Period> {
  claim every run: Period {
    result.has(run)
      == (free_everywhere.has(run)
        or (any opening in by_region { opening.has(run) })
        or (any opening in by_place { opening.has(run) }))
  }

  var runs = Set.of(free_everywhere)
  for opening in by_region { runs.extend(opening) }
  for opening in by_place { runs.extend(opening) }

  runs.keys()
}

fn free_places(atlas: Tree, by_place: [List<Period>], days: Period) -> List<Area> {
  proved require by_place.size == atlas.size()

  claim never panics
  claim every place: Node {
    covers(atlas, result, place) == (place < atlas.size() and one_includes(by_place[place], days))
  }

  areas.outline(atlas, by_place.map(runs => runs.any(run => run.includes(days))))
}
