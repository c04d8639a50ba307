// A request that the manager is narrowing by hand.
import ./period { Period, day_text }
import ./terms { Terms }
import ./tree { Node, Tree }

// A line of the checklist. `depth` counts from the region that was asked for.
pub data Choice { region: Node, depth: Size }

pub type Draft {
  pub readonly asked: Terms,
  pub readonly choices: List<Choice>,
  // None of these is inside another.
  regions: List<Node>,
  pub selected: Size = 0,
  pub start: Text,
  pub end: Text,
  pub is_exclusive: Bool,
}

// Why a draft doesn't describe a part of its request.
pub data Unfinished { message: Text }

pub fn Draft.new(atlas: Tree, asked: Terms) -> Draft {
  choices = asked.regions.flat_map(top => atlas.subtree(top).map(region => {
    Choice { region, depth: atlas.ancestors(region).count(above => atlas.includes(top, above)) }
  }))

  Draft {
    asked,
    choices,
    regions: asked.regions,
    start: day_text(asked.days.first),
    end: day_text(asked.days.last),
    is_exclusive: asked.is_exclusive,
  }
}

pub table Tick | mark: Str {
  whole        | "[x]"
  partly       | "[-]"
  empty        | "[ ]"
}

pub fn Draft.tick(self, atlas: Tree, region: Node) -> Tick {
  if @regions.any(chosen => atlas.includes(chosen, region)) { return :whole }
  if @regions.any(chosen => atlas.includes(region, chosen)) { :partly } else { :empty }
}

// Ticking all the regions inside another doesn't tick that one, which may have unlisted places.
pub fn Draft.toggle(edit self, atlas: Tree, region: Node) {
  if @tick(atlas, region) is not :whole {
    @regions = atlas.outermost(@regions + [region])
    return
  }

  // A region around this one is split into the parts that don't touch it.
  chosen_parts = @regions.flat_map(chosen => atlas.subtree(chosen))
  @regions = atlas.outermost(chosen_parts.filter(part => not atlas.overlap(part, region)))
}

pub fn Draft.days(self) -> Period {
  days = Period.parse(@start, @end) catch e { fail Unfinished { message: e.message } }
  if not @asked.days.includes(days) {
    fail Unfinished { message: "the dates go outside the request: {@asked.days.describe()}" }
  }

  days
}

pub fn Draft.terms(self) -> Terms {
  days = @days()
  if @regions.is_empty() { fail Unfinished { message: "no region is ticked" } }
  if @is_exclusive and not @asked.is_exclusive {
    fail Unfinished { message: "sole use wasn't asked for" }
  }

  Terms { ..@asked, regions: @regions, days, is_exclusive: @is_exclusive }
}
