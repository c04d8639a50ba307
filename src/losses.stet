// Finds what contracts or grants have lost between two versions of the files. Positions in a tree
// differ from one version to the next, so tunes, places and industries are matched by name.
import ./areas { covers }
import ./ids
import ./period { Day, Period, end_of_time }
import ./register { Grant }
import ./terms { Catalog, Terms }
import ./tree { Node, Tree, root_of }

// `words` follow the id and the client, as in "loses Paris".
pub data Loss { id: Text, client: Text, words: Text }

// Two versions of the catalog. For each earlier tune and place, it has the family and the place
// that go by that name now.
pub type Comparison { before: Catalog, now: Catalog, families: List<Node?>, places: List<Node?> }
  claim @families.size == @before.tunes.size() and @places.size == @before.regions.size()
  claim every tune in 0..@families.size {
    if @families[tune] is some(family) {
      namesake(@before.tunes, tune, @now.tunes) is some(found)
        and family == root_of(@now.tunes.parents, found)
    }
  }
  claim every place in 0..@places.size {
    @places[place] == namesake(@before.regions, place, @now.regions)
  }

pub fn Comparison.new(before: Catalog, now: Catalog) -> Comparison {
  regions = with_new_places(before.regions, now.regions)
  Comparison {
    before: Catalog { ..before, regions },
    now,
    families: List.filled_by(before.tunes.size(), tune => {
      namesake(before.tunes, tune, now.tunes).map(found => now.tunes.root(found))
    }),
    places: List.filled_by(regions.size(), place => namesake(regions, place, now.regions)),
  }
}

// A place that has been listed since was an unlisted part of the region that it's in, so an
// exception for it is a loss. This adds those to the earlier regions, and orders them all as they
// are now.
fn with_new_places(before: Tree, now: Tree) -> Tree {
  claim before.parents.is_prefix_of(result.parents)
  claim every place in 0..before.size() { result.name(place) == before.name(place) }

  var all = Tree.new()
  for place, parent in before.parents {
    line = namesake(before, place, now).map(found => now.line(found)) else before.line(place)
    _ = all.add(before.name(place), parent, line)
  }

  for place, parent in now.parents {
    if namesake(now, place, before) is not none { continue }
    around = parent.map(above => namesake(now, above, all) else panic("a parent comes first"))
    _ = all.add(now.name(place), around, now.line(place))
  }

  all
}

fn namesake(before: Tree, node: Node, now: Tree) -> Node? { now.find(before.name(node)) }

// Whether the earlier row covered this tune in this place on this day.
spec fn covered(before: Catalog, was: Terms, tune: Node, place: Node, day: Day) -> Bool {
  tune < before.tunes.size()
    and place < before.regions.size()
    and root_of(before.tunes.parents, tune) == root_of(before.tunes.parents, was.tune)
    and covers(before.regions, was.regions, place)
    and was.days.first <= day <= was.days.last
}

// Whether a row covers the tune and the place that have those names now, and is as exclusive.
spec fn Comparison.still_covers(
  self,
  was: Terms,
  row: Terms,
  tune: Node,
  place: Node,
  day: Day,
) -> Bool {
  tune < @families.size
    and place < @places.size
    and @families[tune] == root_of(@now.tunes.parents, row.tune)
    and @places[place] is some(found)
    and covers(@now.regions, row.regions, found)
    and row.days.first <= day <= row.days.last
    and (row.is_exclusive or not was.is_exclusive)
}

// The grants give the same client all that `was` did, in the same industry.
spec fn Comparison.is_kept(self, was: Terms, grants: [Grant]) -> Bool {
  every tune: Node, place: Node, day: Day {
    if covered(@before, was, tune, place, day) {
      any grant in grants {
        grant.terms.client.key == was.client.key
          and namesake(@before.industries, was.industry, @now.industries) == grant.terms.industry
          and @still_covers(was, grant.terms, tune, place, day)
      }
    }
  }
}

// The rows that share an id count together, so splitting or joining them loses nothing.
pub fn Comparison.losses(self, promised: [Grant], held: [Grant]) -> List<Loss> {
  // No loss is missed.
  claim every grant in promised {
    if result.is_empty() {
      @is_kept(grant.terms, held.filter(other => ids.key(other.id) == ids.key(grant.id)))
    }
  }

  earlier = promised.group_by(grant => ids.key(grant.id))
  rows = held.group_by(grant => ids.key(grant.id))
  losses = promised.flat_map(grant => {
    key = ids.key(grant.id)
    lost = @lost_by(grant.terms, rows.get(key) else [], has_other_rows: earlier[key].size > 1)
    lost.map(words => Loss { id: grant.id, client: grant.terms.client.name, words })
  })

  Set.of(losses).keys()
}

// Says what a row had that none of its licence's rows has now.
fn Comparison.lost_by(self, was: Terms, grants: [Grant], has_other_rows: Bool) -> List<Text> {
  claim if result.is_empty() { @is_kept(was, grants) }

  // Another client or industry may only be a rename, so it mustn't hide what else was lost.
  var lost = List<Text>()
  of_client = grants.first_where(grant => grant.terms.client.key == was.client.key)
  heir = (of_client else grants.first() else return ["is gone"]).terms
  if of_client is none { lost.push("is now for another client, {heir.client.name}") }

  var industry = namesake(@before.industries, was.industry, @now.industries)
  if not grants.any(
    grant => grant.terms.industry == industry and grant.terms.client.key == heir.client.key
  ) {
    industry = heir.industry
    other = @now.industries.name(heir.industry)
    lost.push("is now for {other}, and not for {@before.industries.name(was.industry)}")
  }

  // One id may have thousands of rows, so only those that could matter are copied.
  families = @families_of(was)
  rows = grants.filter_map(grant => {
    row = grant.terms
    is_related = row.industry == industry and families.has(@now.tunes.root(row.tune))
    if is_related and row.client.key == heir.client.key { row } else { none }
  })

  which_row = if has_other_rows { ", from its row for {@row_name(was)}" } else { "" }
  lost + @describe(was, @gaps(was, rows)).map(words => "loses {words}{which_row}")
}

// Why some of a row's tunes are no longer covered in one of its places.
type Lack = tunes | place | days(List<Period>) | sole_use(List<Period>) | open_end

// `family` is where those tunes are now, and is none if they aren't listed.
data Gap { family: Node?, place: Node, lack: Lack }

fn Comparison.gaps(self, was: Terms, rows: [Terms]) -> List<Gap> {
  claim every tune: Node, place: Node, day: Day {
    if result.is_empty() and covered(@before, was, tune, place, day) {
      any row in rows { @still_covers(was, row, tune, place, day) }
    }
  }

  places = @places_of(was)
  families = @families_of(was)
  prove every tune: Node, place: Node, day: Day {
    if covered(@before, was, tune, place, day) {
      families.has(@families[tune]) and places.has(place)
    }
  }

  families.flat_map(family => @gaps_in(was, rows, family, places))
}

fn Comparison.gaps_in(self, was: Terms, rows: [Terms], family: Node?, places: [Node]) -> List<Gap> {
  claim every tune in 0..@families.size {
    every place in places {
      every day: Day {
        if result.is_empty()
            and @families[tune] == family
            and was.days.first <= day <= was.days.last {
          any row in rows { @still_covers(was, row, tune, place, day) }
        }
      }
    }
  }

  in_family = rows.filter(row => @now.tunes.root(row.tune) == family)
  places.flat_map(place => @lacks(was, in_family, place).map(lack => Gap { family, place, lack }))
}

// Returns the families that the row's tunes are in now.
fn Comparison.families_of(self, was: Terms) -> List<Node?> {
  Set.of(@tunes_of(was).map(tune => @families[tune])).keys()
}

fn Comparison.tunes_of(self, was: Terms) -> List<Node> {
  claim every tune in 0..@before.tunes.size() {
    if root_of(@before.tunes.parents, tune) == root_of(@before.tunes.parents, was.tune) {
      result.has(tune)
    }
  }

  original = @before.tunes.root(was.tune)
  @before.tunes.nodes_where(tune => @before.tunes.root(tune) == original)
}

fn Comparison.places_of(self, was: Terms) -> List<Node> {
  claim every place in 0..@before.regions.size() {
    if covers(@before.regions, was.regions, place) { result.has(place) }
  }

  @before.regions.nodes_where(place => areas.has(@before.regions, was.regions, place))
}

fn Comparison.lacks(self, was: Terms, rows: [Terms], place: Node) -> List<Lack> {
  claim every day: Day {
    if result.is_empty() and was.days.first <= day <= was.days.last {
      any row in rows {
        @reaches(row, place)
          and row.days.first <= day <= row.days.last
          and (row.is_exclusive or not was.is_exclusive)
      }
    }
  }

  if rows.is_empty() { return [:tunes] }
  kept = rows.filter_map(row => if @reaches(row, place) { row.days } else { none })
  if kept.is_empty() { return [:place] }

  var lacks = List<Lack>()
  lost = was.days.without(kept)
  if not lost.is_empty() { lacks.push(:days(lost)) }
  kept_in_full = rows.filter_map(row => {
    if (row.is_exclusive or not was.is_exclusive) and @reaches(row, place) {
      row.days
    } else {
      none
    }
  })

  shared = was.days.without(kept_in_full + lost)
  if not shared.is_empty() { lacks.push(:sole_use(shared)) }

  // No run of days starts at forever, so an end on the day before leaves none to list.
  is_still_open = kept_in_full.any(days => days.last == end_of_time)
  if lacks.is_empty() and was.days.last == end_of_time and not is_still_open { return [:open_end] }
  lacks
}

// Whether a row of the files as they are now covers this earlier place.
fn Comparison.reaches(self, row: Terms, place: Node) -> Bool {
  claim result == (@places[place] is some(found) and covers(@now.regions, row.regions, found))

  @places[place] is some(found) and areas.has(@now.regions, row.regions, found)
}

// Tunes and places are only named beside the days if the loss isn't of all of them.
fn Comparison.describe(self, was: Terms, gaps: [Gap]) -> List<Text> {
  claim result.is_empty() == gaps.is_empty()

  gaps.group_by(gap => (gap.family, gap.lack)).map(((family, lack), group) => {
    relatives = @tunes_of(was)
    tunes = relatives.filter(tune => @families[tune] == family)
    tune_names = tunes.map(tune => @before.tunes.name(tune)).join("; ")
    of_tunes = if tunes.size < relatives.size { " for {tune_names}" } else { "" }
    in_places = if group.size < @places_of(was).size { " in {@place_names(group)}" } else { "" }
    match lack {
      :tunes => tune_names
      :place => @place_names(group) + of_tunes
      :days(days) => "{day_names(days)}{in_places}{of_tunes}"
      :sole_use(days) if days == [was.days] => "sole use{in_places}{of_tunes}"
      :sole_use(days) => "sole use of {day_names(days)}{in_places}{of_tunes}"
      :open_end => "its open end{in_places}{of_tunes}"
    }
  })
}

fn Comparison.place_names(self, gaps: [Gap]) -> Text {
  var is_lost = List.filled(@before.regions.size(), false)
  for gap in gaps { is_lost[gap.place] = true }

  @before.region_names(areas.outline(@before.regions, is_lost))
}

fn day_names(runs: [Period]) -> Text {
  runs.map(run => "{period.day_text(run.first)} to {period.day_text(run.last)}").join("; ")
}

fn Comparison.row_name(self, was: Terms) -> Text {
  tune = @before.tunes.name(was.tune)
  industry = @before.industries.name(was.industry)
  "{tune}, {industry}, {@before.region_names(was.regions)}, {was.days.describe()}"
}
