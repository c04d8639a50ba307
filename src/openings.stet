// Works out where and when a request is free. It isn't told whose licences are in the way.
import ./period { Period, one_includes }
import ./terms { Catalog, Terms, covers, is_listed }
import ./tree { Node, is_within }

// Where and when another client's licence stands in a request's way.
pub data Obstacle { regions: List<Node>, days: Period }

pub spec fn are_listed(catalog: Catalog, obstacles: [Obstacle]) -> Bool {
  every obstacle in obstacles {
    every region in obstacle.regions { region < catalog.regions.size() }
  }
}

pub spec fn touches(catalog: Catalog, regions: [Node], region: Node) -> Bool {
  any place: Node {
    is_within(catalog.regions.parents, place, region) and covers(catalog, regions, place)
  }
}

// The region and the days were asked for, and no obstacle touches the region on any of those days.
pub spec fn is_available(
  catalog: Catalog,
  obstacles: [Obstacle],
  asked: Terms,
  region: Node,
  days: Period,
) -> Bool {
  covers(catalog, asked.regions, region)
    and asked.days.includes(days)
    and every obstacle in obstacles {
      not (obstacle.days.overlaps(days) and touches(catalog, obstacle.regions, region))
    }
}

// Returns a part for each longest run of days when the whole request or one of its regions is free.
// Each part has every region that's free for all of its run.
pub fn free_parts(catalog: Catalog, obstacles: [Obstacle], asked: Terms) -> List<Terms> {
  proved require is_listed(catalog, asked) and are_listed(catalog, obstacles)

  claim never panics
  claim every part in result {
    part == Terms { ..asked, regions: part.regions, days: part.days }
      and every region in part.regions {
        is_available(catalog, obstacles, asked, region, part.days)
      }
  }

  claim every region: Node, days: Period {
    if is_available(catalog, obstacles, asked, region, days) {
      any part in result {
        covers(catalog, part.regions, region) and part.days.includes(days)
      }
    }
  }

  openings = openings_in(catalog, obstacles, asked)
  free_everywhere = asked.days.without(obstacles.map(obstacle => obstacle.days))
  runs = distinct_runs(free_everywhere, openings)

  // So no part is left without a region.
  prove every days in free_everywhere {
    one_includes(free_everywhere, days)
      and is_available(catalog, obstacles, asked, asked.regions[0], days)
  }

  runs.map(days => Terms { ..asked, regions: free_regions(catalog, openings, days), days })
}

// A region that was asked for or is inside one, with the runs of days when all of it is free.
data Opening { region: Node, free: List<Period> }

fn openings_in(catalog: Catalog, obstacles: [Obstacle], asked: Terms) -> List<Opening> {
  proved require is_listed(catalog, asked) and are_listed(catalog, obstacles)

  claim never panics
  claim every opening in result { opening.region < catalog.regions.size() }
  claim every region: Node {
    if covers(catalog, asked.regions, region) {
      any opening in result { opening.region == region }
    }
  }

  claim every opening in result {
    every days: Period {
      one_includes(opening.free, days)
        == is_available(catalog, obstacles, asked, opening.region, days)
    }
  }

  regions = asked.regions.flat_map(top => catalog.regions.subtree(top))
  prove every region: Node {
    regions.has(region) == covers(catalog, asked.regions, region)
  }

  regions.map(region => Opening {
    region,
    free: asked.days.without(taken_days(catalog, obstacles, region)),
  })
}

fn taken_days(catalog: Catalog, obstacles: [Obstacle], region: Node) -> List<Period> {
  proved require region < catalog.regions.size() and are_listed(catalog, obstacles)

  claim never panics
  claim every days in result {
    any obstacle in obstacles {
      obstacle.days == days and touches(catalog, obstacle.regions, region)
    }
  }

  claim every obstacle in obstacles {
    if touches(catalog, obstacle.regions, region) { result.has(obstacle.days) }
  }

  obstacles.filter_map(obstacle => {
    is_here = obstacle.regions.any(theirs => catalog.regions.overlap(region, theirs))
    if is_here { obstacle.days } else { none }
  })
}

fn distinct_runs(free_everywhere: [Period], openings: [Opening]) -> List<Period> {
  claim every opening in openings {
    every run in opening.free { result.has(run) }
  }

  claim every run in result {
    free_everywhere.has(run) or any opening in openings { opening.free.has(run) }
  }

  var runs = Set.of(free_everywhere)
  for opening in openings { runs.extend(opening.free) }

  runs.keys()
}

fn free_regions(catalog: Catalog, openings: [Opening], days: Period) -> List<Node> {
  proved require every opening in openings { opening.region < catalog.regions.size() }

  claim never panics
  claim every region in result {
    any opening in openings {
      opening.region == region and one_includes(opening.free, days)
    }
  }

  claim every opening in openings {
    if one_includes(opening.free, days) { covers(catalog, result, opening.region) }
  }

  catalog.regions.outermost(openings.filter_map(opening => {
    if opening.free.any(run => run.includes(days)) { opening.region } else { none }
  }))
}
