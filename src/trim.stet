// A request that the manager is narrowing by hand.
import ./areas { Area, covers }
import ./period { Period, day_text }
import ./terms { Catalog, Terms, gives_no_more }
import ./tree { Node, Tree, is_within }

// A line of the checklist. `depth` counts the regions around it that have a line too.
pub data Choice { region: Node, depth: Size }

pub type Draft {
  pub readonly asked: Terms,
  pub readonly choices: List<Choice>,
  // What's ticked, which is kept tidy.
  pub readonly regions: List<Area>,
  pub selected: Size = 0,
  pub start: Text,
  pub end: Text,
  pub is_exclusive: Bool,
}

// Why a draft doesn't describe a part of its request.
pub data Unfinished { message: Text }

// It's a draft of this request, and every place that's ticked or has a line was asked for.
pub spec fn is_draft_of(atlas: Tree, asked: Terms, draft: Draft) -> Bool {
  draft.asked == asked
    and (every place: Node {
      if covers(atlas, draft.regions, place) { covers(atlas, asked.regions, place) }
    })
    and (every choice in draft.choices { covers(atlas, asked.regions, choice.region) })
}

pub fn Draft.new(atlas: Tree, asked: Terms) -> Draft {
  claim is_draft_of(atlas, asked, result)

  is_asked = areas.mask(atlas, asked.regions)
  choices = atlas.outermost(asked.regions.map(area => area.region))
    .flat_map(top => atlas.subtree(top))
    .filter(region => is_asked[region])
    .map(region => Choice {
      region,
      depth: atlas.ancestors(region).count(above => is_asked[above]),
    })

  Draft {
    asked,
    choices,
    regions: asked.regions,
    start: day_text(asked.days.first),
    end: day_text(asked.days.last),
    is_exclusive: asked.is_exclusive,
  }
}

pub table Tick | mark: Str {
  whole        | "[x]"
  partly       | "[-]"
  empty        | "[ ]"
}

// A region is wholly ticked if all that was asked for of it is.
pub fn Draft.tick(self, atlas: Tree, region: Node) -> Tick {
  if areas.includes(atlas, @regions, @asked_of(atlas, region)) { return :whole }
  if areas.overlap(atlas, @regions, [Area(region)]) { :partly } else { :empty }
}

pub fn Draft.asked_of(self, atlas: Tree, region: Node) -> List<Area> {
  areas.tidy(atlas, areas.common(atlas, @asked.regions, [Area(region)]))
}

// Ticking all the regions inside another doesn't tick that one, which may have unlisted places.
pub fn Draft.toggle(edit self, atlas: Tree, region: Node) {
  claim if is_draft_of(atlas, @asked, old self) { is_draft_of(atlas, @asked, self) }
  claim identical(self, Draft { ..old self, regions: @regions })

  // Nothing outside the region changes.
  claim every place in 0..atlas.size() {
    if not is_within(atlas.parents, place, region) {
      covers(atlas, @regions, place) == covers(atlas, old @regions, place)
    }
  }

  is_ticking = @tick(atlas, region) is not :whole
  is_asked = areas.mask(atlas, @asked.regions)
  was_ticked = areas.mask(atlas, @regions)
  @regions = areas.outline(atlas, List.filled_by(atlas.size(), place => {
    if atlas.includes(region, place) { is_ticking and is_asked[place] } else { was_ticked[place] }
  }))
}

pub fn Draft.days(self) -> Period {
  days = Period.parse(@start, @end) catch e { fail Unfinished { message: e.message } }
  if not @asked.days.includes(days) {
    fail Unfinished { message: "the dates go outside the request: {@asked.days.describe()}" }
  }

  days
}

pub fn Draft.terms(self) -> Terms {
  // No ticks or dates lead outside the request.
  claim every catalog: Catalog {
    if succeeds and is_draft_of(catalog.regions, @asked, self) {
      gives_no_more(catalog, result, @asked)
    }
  }

  days = @days()
  if @regions.is_empty() { fail Unfinished { message: "no region is ticked" } }
  if @is_exclusive and not @asked.is_exclusive {
    fail Unfinished { message: "sole use wasn't asked for" }
  }

  Terms { ..@asked, regions: @regions, days, is_exclusive: @is_exclusive }
}
