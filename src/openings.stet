// Works out where and when a request is free. It isn't told whose licences are in the way.
import ./areas { Area, covers }
import ./period { Period, one_includes }
import ./terms { Catalog, Terms, is_listed }
import ./tree { Node, is_within }

// Where and when another client's licence stands in a request's way.
pub data Obstacle { regions: List<Area>, days: Period }

pub spec fn are_listed(catalog: Catalog, obstacles: [Obstacle]) -> Bool {
  every obstacle in obstacles { areas.are_listed(catalog.regions, obstacle.regions) }
}

pub spec fn touches(catalog: Catalog, regions: [Area], region: Node) -> Bool {
  any place: Node {
    is_within(catalog.regions.parents, place, region) and covers(catalog.regions, regions, place)
  }
}

// The region and the days were asked for, and no obstacle touches the region on any of those days.
pub spec fn is_available(
  catalog: Catalog,
  obstacles: [Obstacle],
  asked: Terms,
  region: Node,
  days: Period,
) -> Bool {
  covers(catalog.regions, asked.regions, region)
    and asked.days.includes(days)
    and every obstacle in obstacles {
      not (obstacle.days.overlaps(days) and touches(catalog, obstacle.regions, region))
    }
}

// Returns a part for each longest run of days when the whole request or one of its regions is free.
// Each part has every region that's free for all of its run.
pub fn free_parts(catalog: Catalog, obstacles: [Obstacle], asked: Terms) -> List<Terms> {
  proved require is_listed(catalog, asked) and are_listed(catalog, obstacles)

  claim never panics
  claim every part in result {
    part == Terms { ..asked, regions: part.regions, days: part.days }
      and every area in part.regions {
        is_available(catalog, obstacles, asked, area.region, part.days)
      }
  }

  claim every region: Node, days: Period {
    if is_available(catalog, obstacles, asked, region, days) {
      any part in result {
        covers(catalog.regions, part.regions, region) and part.days.includes(days)
      }
    }
  }

  openings = openings_in(catalog, obstacles, asked)
  free_everywhere = asked.days.without(obstacles.map(obstacle => obstacle.days))
  runs = distinct_runs(free_everywhere, openings)

  // So no part is left without a region.
  prove every days in free_everywhere {
    one_includes(free_everywhere, days)
      and is_available(catalog, obstacles, asked, asked.regions[0].region, days)
  }

  runs.map(days => {
    regions = free_regions(catalog, openings, days).map(region => Area { region })
    Terms { ..asked, regions, days }
  })
}

// A region that was asked for or is inside one, with the runs of days when all of it is free.
data Opening { region: Node, free: List<Period> }

fn openings_in(catalog: Catalog, obstacles: [Obstacle], asked: Terms) -> List<Opening> {
  proved require is_listed(catalog, asked) and are_listed(catalog, obstacles)

  claim never panics
  claim every opening in result { opening.region < catalog.regions.size() }
  claim every region: Node {
    if covers(catalog.regions, asked.regions, region) {
      any opening in result { opening.region == region }
    }
  }

  claim every opening in result {
    every days: Period {
      one_includes(opening.free, days)
        == is_available(catalog, obstacles, asked, opening.region, days)
    }
  }

  regions = asked.regions.flat_map(top => catalog.regions.subtree(top.region))
  prove every region: Node {
    regions.has(region) == covers(catalog.regions, asked.regions, region)
  }

  regions.map(region => Opening {
    region,
    free: asked.days.without(taken_days(catalog, obstacles, region)),
  })
}

fn taken_days(catalog: Catalog, obstacles: [Obstacle], region: Node) -> List<Period> {
  proved require region < catalog.regions.size() and are_listed(catalog, obstacles)

  claim never panics
  claim every days in result {
    any obstacle in obstacles {
      obstacle.days == days and touches(catalog, obstacle.regions, region)
    }
  }

  claim every obstacle in obstacles {
    if touches(catalog, obstacle.regions, region) { result.has(obstacle.days) }
  }

  obstacles.filter_map(obstacle => {
    is_here = areas.overlap(catalog.regions, [Area { region }], obstacle.regions)
    if is_here { obstacle.days } else { none }
  })
}

fn distinct_runs(free_everywhere: [Period], openings: [Opening]) -> List<Period> {
  claim every opening in openings {
    every run in opening.free { result.has(run) }
  }

  claim every run in result {
    free_everywhere.has(run) or any opening in openings { opening.free.has(run) }
  }

  var runs = Set.of(free_everywhere)
  for opening in openings { runs.extend(opening.free) }

  runs.keys()
}

fn free_regions(catalog: Catalog, openings: [Opening], days: Period) -> List<Node> {
  proved require every opening in openings { opening.region < catalog.regions.size() }

  claim never panics
  claim every region in result {
    any opening in openings {
      opening.region == region and one_includes(opening.free, days)
    }
  }

  claim every opening in openings {
    if one_includes(opening.free, days) {
      tree.is_within_any(catalog.regions.parents, opening.region, result)
    }
  }

  catalog.regions.outermost(openings.filter_map(opening => {
    if opening.free.any(run => run.includes(days)) { opening.region } else { none }
  }))
}
