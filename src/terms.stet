// What a licence covers, and when two licences can't both be given.
import unicode
import ./areas { Area, are_listed, covers }
import ./period { Period }
import ./tree { Node, Tree, root_of }

// The names that terms can use. No industry is under another.
pub data Catalog { tunes: Tree, regions: Tree, industries: Tree }

// Two spellings are the same client if they have the same key.
pub type Client { pub readonly name: Text, pub readonly key: Text }

pub Client is Equal

pub fn Client.new(name: Str) -> Client { Client { name, key: unicode.name_key(name) } }

pub data Terms {
  client: Client,
  tune: Node,
  industry: Node,
  // These are kept tidy, so that terms for the same places are equal.
  regions: List<Area>,
  days: Period,
  is_exclusive: Bool,
} where not regions.is_empty()

// Saved summaries are read back by these words. See summary_words before you change them.
pub fn Terms.exclusivity(self) -> Str {
  if @is_exclusive { "exclusive" } else { "not exclusive" }
}

// Takes on this spelling of the client's name, unless it's another client's.
pub fn Terms.respelled(self, client: Client) -> Terms {
  claim result == Terms { ..self, client: result.client } and result.client.key == @client.key

  if @client.key == client.key { Terms { ..self, client } } else { self }
}

// Whether the catalog has the tune, the industry and the regions.
pub spec fn is_listed(catalog: Catalog, terms: Terms) -> Bool {
  terms.tune < catalog.tunes.size()
    and terms.industry < catalog.industries.size()
    and are_listed(catalog.regions, terms.regions)
}

// One use that a licence may allow. A family is known by its original tune.
pub spec data Use { family: Int, industry: Int, place: Int, day: Int }

pub spec fn allows(catalog: Catalog, terms: Terms, use: Use) -> Bool {
  use.family == root_of(catalog.tunes.parents, terms.tune)
    and use.industry == terms.industry
    and terms.days.first <= use.day <= terms.days.last
    and covers(catalog.regions, terms.regions, use.place)
}

// One client was promised sole use of something that the other is allowed too.
pub spec fn is_double_booked(catalog: Catalog, a: Terms, b: Terms) -> Bool {
  a.client.key != b.client.key
    and (a.is_exclusive or b.is_exclusive)
    and any use: Use { allows(catalog, a, use) and allows(catalog, b, use) }
}

pub fn Catalog.clash(self, a: Terms, b: Terms) -> Bool {
  claim result == is_double_booked(self, a, b)

  // If they share any use at a place, they share the one on the later of their first days.
  spec family = root_of(@tunes.parents, a.tune)
  spec day = max(a.days.first, b.days.first)
  prove every place: Node {
    if covers(@regions, a.regions, place)
        and covers(@regions, b.regions, place)
        and a.industry == b.industry
        and a.days.overlaps(b.days)
        and family == root_of(@tunes.parents, b.tune) {
      allows(self, a, Use { family, industry: a.industry, place, day })
        and allows(self, b, Use { family, industry: a.industry, place, day })
    }
  }

  a.industry == b.industry
    and a.days.overlaps(b.days)
    and (a.is_exclusive or b.is_exclusive)
    and @tunes.root(a.tune) == @tunes.root(b.tune)
    and a.client.key != b.client.key
    and areas.overlap(@regions, a.regions, b.regions)
}

// Whether `part` is `whole`, or what's left after giving up days, places or sole use.
pub fn Catalog.is_part_of(self, part: Terms, whole: Terms) -> Bool {
  claim result == gives_no_more(self, part, whole)
  claim if result and is_listed(self, whole) { is_listed(self, part) }

  // If it gives no more, then each of its places is allowed on its first and last days.
  spec family = root_of(@tunes.parents, part.tune)
  prove every place: Node {
    if covers(@regions, part.regions, place) {
      allows(self, part, Use { family, industry: part.industry, place, day: part.days.first })
        and allows(self, part, Use { family, industry: part.industry, place, day: part.days.last })
    }
  }

  proof areas.regions_are_covered(@regions, part.regions)
  part.client == whole.client
    and part.tune == whole.tune
    and part.industry == whole.industry
    and (whole.is_exclusive or not part.is_exclusive)
    and whole.days.includes(part.days)
    and areas.includes(@regions, whole.regions, part.regions)
}

pub spec fn gives_no_more(catalog: Catalog, part: Terms, whole: Terms) -> Bool {
  part.client == whole.client
    and part.tune == whole.tune
    and (whole.is_exclusive or not part.is_exclusive)
    and every use: Use {
      if allows(catalog, part, use) { allows(catalog, whole, use) }
    }
}

// Returns the places that are in both lists.
pub fn Catalog.shared_regions(self, ours: [Area], theirs: [Area]) -> List<Area> {
  areas.tidy(@regions, areas.common(@regions, ours, theirs))
}

pub fn Catalog.region_names(self, regions: [Area]) -> Text {
  in_order = regions.sorted_by(area => @regions.line(area.region))
  in_order.map(area => area_name(@regions, area)).join("; ")
}

fn area_name(atlas: Tree, area: Area) -> Text {
  if area.exceptions.is_empty() { return atlas.name(area.region) }
  exceptions = area.exceptions.sorted_by(place => atlas.line(place)).map(place => atlas.name(place))
  "{atlas.name(area.region)} (except {exceptions.join("; ")})"
}
