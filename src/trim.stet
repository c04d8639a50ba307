// A request that the manager is narrowing by hand.
import ./areas { Area }
import ./period { Period, day_text }
import ./terms { Catalog, Terms, gives_no_more }
import ./tree { Node, Tree, is_within_any }

// A line of the checklist. `depth` counts from the region that was asked for.
pub data Choice { region: Node, depth: Size }

pub type Draft {
  pub readonly asked: Terms,
  pub readonly choices: List<Choice>,
  // None of these is inside another.
  regions: List<Node>,
  pub selected: Size = 0,
  pub start: Text,
  pub end: Text,
  pub is_exclusive: Bool,
}

// Why a draft doesn't describe a part of its request.
pub data Unfinished { message: Text }

// It's a draft of this request, and every region that's ticked or can be ticked was asked for.
pub spec fn is_draft_of(atlas: Tree, asked: Terms, draft: Draft) -> Bool {
  draft.asked == asked
    and (every region in draft.regions { is_within_any(atlas.parents, region, tops_of(asked)) })
    and (every choice in draft.choices {
      is_within_any(atlas.parents, choice.region, tops_of(asked))
    })
}

fn tops_of(terms: Terms) -> List<Node> { terms.regions.map(area => area.region) }

pub fn Draft.new(atlas: Tree, asked: Terms) -> Draft {
  claim is_draft_of(atlas, asked, result)

  choices = tops_of(asked).flat_map(top => atlas.subtree(top).map(region => {
    Choice { region, depth: atlas.ancestors(region).count(above => atlas.includes(top, above)) }
  }))

  Draft {
    asked,
    choices,
    regions: tops_of(asked),
    start: day_text(asked.days.first),
    end: day_text(asked.days.last),
    is_exclusive: asked.is_exclusive,
  }
}

pub table Tick | mark: Str {
  whole        | "[x]"
  partly       | "[-]"
  empty        | "[ ]"
}

pub fn Draft.tick(self, atlas: Tree, region: Node) -> Tick {
  if @regions.any(chosen => atlas.includes(chosen, region)) { return :whole }
  if @regions.any(chosen => atlas.includes(region, chosen)) { :partly } else { :empty }
}

// Ticking all the regions inside another doesn't tick that one, which may have unlisted places.
pub fn Draft.toggle(edit self, atlas: Tree, region: Node) {
  claim if is_draft_of(atlas, @asked, old self)
      and is_within_any(atlas.parents, region, tops_of(@asked)) {
    is_draft_of(atlas, @asked, self)
  }

  claim identical(self, Draft { ..old self, regions: @regions })

  proof tree.within_is_transitive(atlas.parents)
  if @tick(atlas, region) is not :whole {
    @regions = atlas.outermost(@regions + [region])
    return
  }

  // A region around this one is split into the parts that don't touch it.
  chosen_parts = @regions.flat_map(chosen => atlas.subtree(chosen))
  @regions = atlas.outermost(chosen_parts.filter(part => not atlas.overlap(part, region)))
}

pub fn Draft.days(self) -> Period {
  days = Period.parse(@start, @end) catch e { fail Unfinished { message: e.message } }
  if not @asked.days.includes(days) {
    fail Unfinished { message: "the dates go outside the request: {@asked.days.describe()}" }
  }

  days
}

pub fn Draft.terms(self) -> Terms {
  // No ticks or dates lead outside the request.
  claim every catalog: Catalog {
    if succeeds and is_draft_of(catalog.regions, @asked, self) {
      gives_no_more(catalog, result, @asked)
    }
  }

  prove every catalog: Catalog {
    every place: Int, region: Node {
      if tree.is_within(catalog.regions.parents, place, region)
          and is_within_any(catalog.regions.parents, region, tops_of(@asked)) {
        is_within_any(catalog.regions.parents, place, tops_of(@asked))
      }
    }
  } by {
    tree.within_is_transitive(catalog.regions.parents)
  }

  days = @days()
  if @regions.is_empty() { fail Unfinished { message: "no region is ticked" } }
  if @is_exclusive and not @asked.is_exclusive {
    fail Unfinished { message: "sole use wasn't asked for" }
  }

  Terms {
    ..@asked,
    regions: @regions.map(region => Area { region }),
    days,
    is_exclusive: @is_exclusive,
  }
}
