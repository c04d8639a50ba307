// What a licence covers, and when two licences can't both be given.
import unicode
import ./period { Day, Period }
import ./tree { Node, Tree, is_within, root_of }

// The names that terms can use. No industry is under another.
pub data Catalog { tunes: Tree, regions: Tree, industries: Tree }

// Two spellings are the same client if they have the same key.
pub type Client { pub readonly name: Text, pub readonly key: Text }

pub Client is Equal

pub fn Client.new(name: Str) -> Client { Client { name, key: unicode.name_key(name) } }

pub data Terms {
  client: Client,
  tune: Node,
  industry: Node,
  regions: List<Node>,
  days: Period,
  is_exclusive: Bool,
} where not regions.is_empty()

pub fn Terms.exclusivity(self) -> Str {
  if @is_exclusive { "exclusive" } else { "not exclusive" }
}

// Takes on this spelling of the client's name, unless it's another client's.
pub fn Terms.respelled(self, client: Client) -> Terms {
  claim result == Terms { ..self, client: result.client } and result.client.key == @client.key

  if @client.key == client.key { Terms { ..self, client } } else { self }
}

// Whether the catalog has the tune, the industry and the regions.
pub spec fn is_listed(catalog: Catalog, terms: Terms) -> Bool {
  terms.tune < catalog.tunes.size()
    and terms.industry < catalog.industries.size()
    and every region in terms.regions { region < catalog.regions.size() }
}

// One use that a licence may allow. A family is known by its original tune.
pub spec data Use { family: Int, industry: Int, place: Int, day: Int }

pub spec fn allows(catalog: Catalog, terms: Terms, use: Use) -> Bool {
  use.family == root_of(catalog.tunes.parents, terms.tune)
    and use.industry == terms.industry
    and terms.days.first <= use.day <= terms.days.last
    and covers(catalog, terms.regions, use.place)
}

pub spec fn covers(catalog: Catalog, regions: [Node], place: Int) -> Bool {
  any region in regions { is_within(catalog.regions.parents, place, region) }
}

// One client was promised sole use of something that the other is allowed too.
pub spec fn is_double_booked(catalog: Catalog, a: Terms, b: Terms) -> Bool {
  a.client.key != b.client.key
    and (a.is_exclusive or b.is_exclusive)
    and any use: Use { allows(catalog, a, use) and allows(catalog, b, use) }
}

pub fn Catalog.clash(self, a: Terms, b: Terms) -> Bool {
  claim result == is_double_booked(self, a, b)

  // If they share any use at a place, they share the one on the later of their first days.
  spec family = root_of(@tunes.parents, a.tune)
  spec day = max(a.days.first, b.days.first)
  prove every place: Node {
    if covers(self, a.regions, place)
        and covers(self, b.regions, place)
        and a.industry == b.industry
        and a.days.overlaps(b.days)
        and family == root_of(@tunes.parents, b.tune) {
      allows(self, a, Use { family, industry: a.industry, place, day })
        and allows(self, b, Use { family, industry: a.industry, place, day })
    }
  }

  a.industry == b.industry
    and a.days.overlaps(b.days)
    and (a.is_exclusive or b.is_exclusive)
    and @tunes.root(a.tune) == @tunes.root(b.tune)
    and a.client.key != b.client.key
    and a.regions.any(ours => b.regions.any(theirs => @regions.overlap(ours, theirs)))
}

// Whether `part` is `whole`, or what's left after giving up days, places or sole use.
pub fn Catalog.is_part_of(self, part: Terms, whole: Terms) -> Bool {
  claim result == gives_no_more(self, part, whole)
  claim if result and is_listed(self, whole) { is_listed(self, part) }

  // If it gives no more, then each of its regions is allowed on its first and last days.
  spec family = root_of(@tunes.parents, part.tune)
  prove every place in part.regions {
    allows(self, part, Use { family, industry: part.industry, place, day: part.days.first })
      and allows(self, part, Use { family, industry: part.industry, place, day: part.days.last })
  }

  proof tree.within_is_transitive(@regions.parents)
  part.client == whole.client
    and part.tune == whole.tune
    and part.industry == whole.industry
    and (whole.is_exclusive or not part.is_exclusive)
    and whole.days.includes(part.days)
    and part.regions.all(inner => whole.regions.any(outer => @regions.includes(outer, inner)))
}

pub spec fn gives_no_more(catalog: Catalog, part: Terms, whole: Terms) -> Bool {
  part.client == whole.client
    and part.tune == whole.tune
    and (whole.is_exclusive or not part.is_exclusive)
    and every use: Use {
      if allows(catalog, part, use) { allows(catalog, whole, use) }
    }
}

// Returns the regions that are in both lists, or inside one of each.
pub fn Catalog.shared_regions(self, ours: [Node], theirs: [Node]) -> List<Node> {
  inside_theirs = ours.filter(inner => theirs.any(outer => @regions.includes(outer, inner)))
  inside_ours = theirs.filter(inner => ours.any(outer => @regions.includes(outer, inner)))
  @regions.outermost(inside_theirs + inside_ours)
}

pub fn Catalog.region_names(self, regions: [Node]) -> Text {
  regions.sorted_by(region => @regions.line(region)).map(region => @regions.name(region)).join("; ")
}
