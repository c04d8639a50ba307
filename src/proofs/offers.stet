// Steering around the obstacles comes to the same thing as passing the register's check.
part of offers

spec fn is_all_free(atlas: Tree, obstacles: [Obstacle], asked: Terms, part: Terms) -> Bool {
  every place: Node {
    if covers(atlas, part.regions, place) {
      is_available(atlas, obstacles, asked, place, part.days)
    }
  }
}

proof fn grantable_trims_are_free(
  register: Register,
  obstacles: [Obstacle],
  asked: Terms,
  trim: Terms,
) {
  require are_obstacles_to(register, asked, obstacles)
  require could_grant(register, asked, trim) and trim.is_exclusive == asked.is_exclusive

  claim is_all_free(register.catalog.regions, obstacles, asked, trim)

  spec catalog = register.catalog
  spec family = root_of(catalog.tunes.parents, trim.tune)
  prove every place: Node {
    if covers(catalog.regions, trim.regions, place) {
      allows(catalog, trim, Use { family, industry: trim.industry, place, day: trim.days.first })
        and allows(catalog, trim, Use {
          family,
          industry: trim.industry,
          place,
          day: trim.days.last,
        })
    }
  }

  prove every grant in register.grants {
    every place: Node {
      if is_double_booked(catalog, asked, grant.terms)
          and grant.terms.days.overlaps(trim.days)
          and covers(catalog.regions, trim.regions, place)
          and covers(catalog.regions, grant.terms.regions, place) {
        allows(catalog, trim, Use {
          family,
          industry: trim.industry,
          place,
          day: max(trim.days.first, grant.terms.days.first),
        })
          and allows(catalog, grant.terms, Use {
            family,
            industry: trim.industry,
            place,
            day: max(trim.days.first, grant.terms.days.first),
          })
      }
    }
  }
}

// Of the licences that would block a request over a long period, some of its days are blocked by
// just those that overlap them.
proof fn only_days_matter(register: Register, asked: Terms, long: Period, days: Period) {
  require long.includes(days)

  spec catalog = register.catalog
  claim every grant in register.grants {
    is_double_booked(catalog, Terms { ..asked, days }, grant.terms)
      == (is_double_booked(catalog, Terms { ..asked, days: long }, grant.terms)
        and grant.terms.days.overlaps(days))
  } by {
    clash_narrows(catalog, asked, grant.terms, long, days)
  }
}

proof fn clash_narrows(catalog: Catalog, asked: Terms, other: Terms, long: Period, days: Period) {
  require long.includes(days)

  claim is_double_booked(catalog, Terms { ..asked, days }, other)
    == (is_double_booked(catalog, Terms { ..asked, days: long }, other)
      and other.days.overlaps(days))

  spec day = max(days.first, other.days.first)
  prove every use: Use {
    if allows(catalog, Terms { ..asked, days: long }, use)
        and allows(catalog, other, use)
        and other.days.overlaps(days) {
      allows(catalog, Terms { ..asked, days }, Use { ..use, day })
        and allows(catalog, other, Use { ..use, day })
    }
  }
}

spec fn obstacles_among(catalog: Catalog, grants: [Grant], asked: Terms) -> [Obstacle] {
  in_the_way(catalog, grants, asked)
    .map(grant => Obstacle { regions: grant.terms.regions, days: grant.terms.days })
}

proof fn obstacles_ignore_names(catalog: Catalog, a: [Grant], b: [Grant], asked: Terms) {
  require differ_only_in_names(a, b, asked.client)

  claim identical(obstacles_among(catalog, a, asked), obstacles_among(catalog, b, asked))
  decreases a.size

  if a.size > 0 {
    spec last = a.size - 1
    obstacles_ignore_names(catalog, a[..last], b[..last], asked)
    prove every use: Use {
      allows(catalog, a[last].terms, use) == allows(catalog, b[last].terms, use)
    }

    prove is_double_booked(catalog, asked, a[last].terms)
      == is_double_booked(catalog, asked, b[last].terms)
    prove identical(a, a[..last] + [a[last]]) and identical(b, b[..last] + [b[last]])
  }
}

pub proof fn offers_ignore_names(a: Register, b: Register, asked: Terms) {
  require identical(a.catalog, b.catalog) and is_listed(a.catalog, asked)
  require differ_only_in_names(a.grants, b.grants, asked.client)

  claim identical(find(a, asked), find(b, asked))

  obstacles_ignore_names(a.catalog, a.grants, b.grants, asked)
  obstacles_ignore_names(a.catalog, a.grants, b.grants, Terms { ..asked, is_exclusive: false })
}

pub proof fn later_dates_ignore_names(a: Register, b: Register, asked: Terms) {
  require identical(a.catalog, b.catalog) and is_listed(a.catalog, asked)
  require differ_only_in_names(a.grants, b.grants, asked.client)

  claim later_dates(a, asked) == later_dates(b, asked)

  spec ahead = Period { first: asked.days.first, last: end_of_time - 1 }
  obstacles_ignore_names(a.catalog, a.grants, b.grants, Terms { ..asked, days: ahead })
}
