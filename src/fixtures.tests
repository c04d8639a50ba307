// A small jingle house for tests, and a plain model of the spec that shares no code with the
// program.
import time { Date }
import ./areas { Area }
import ./desk { Decision, Ruling }
import ./period { Period }
import ./register { Grant, Register }
import ./terms { Catalog, Client, Terms }
import ./tree { Tree }

pub const today = Date { year: 2027, month: 1, day: 7 }

pub fn decided_today(decision: Decision) -> Ruling { Ruling { decision, on: today } }

// The first line of contracts.csv and of requests.csv.
pub const terms_header = "id,client,tune,industry,regions,start,end,exclusive\n"

// The cases are in the order of their nodes. `contains` is written out by hand, for the model.
pub table Region | parent: Size? | contains: Str {
  world          | none          | "world europe asia france spain paris"
  europe         | 0             | "europe france spain paris"
  asia           | 0             | "asia"
  france         | 1             | "france paris"
  spain          | 1             | "spain"
  paris          | 3             | "paris"
}

pub fn Region.includes(self, place: Region) -> Bool { @contains.words().has(place.name) }

// Leaves out the exceptions that aren't inside the region.
pub fn area(region: Region, less: [Region] = []) -> Area {
  exceptions = less.filter(place => place != region and region.includes(place))
  Area(Int(region), exceptions.map(place => Int(place)))
}

pub fn places_in(regions: [Area]) -> List<Region> {
  Region.all.filter(place => regions.any(part => {
    Region.all[part.region].includes(place)
      and not part.exceptions.any(exception => Region.all[exception].includes(place))
  }))
}

pub table Tune | parent: Size? | family: Str {
  sunrise      | none          | "sunrise"
  bossa        | 0             | "sunrise"
  brass        | 0             | "sunrise"
  sting        | 1             | "sunrise"
  polka        | none          | "polka"
}

pub type Industry = banking | cars
pub type Buyer = ann | bo | cy

pub const last_day = 9
pub type SmallDay = Int where 0 <= it <= last_day

// Terms from so few choices that generated ones often meet. The two days can be in either order.
pub data Deal {
  buyer: Buyer = :ann,
  tune: Tune = :sunrise,
  industry: Industry = :banking,
  region: Region = :europe,
  // An exception to `region`, if it's inside it.
  less: Region? = none,
  also: Region? = none,
  days: (SmallDay, SmallDay) = (0, last_day),
  is_exclusive: Bool = true,
}

pub fn small_catalog() -> Catalog {
  var catalog = Catalog { tunes: Tree.new(), regions: Tree.new(), industries: Tree.new() }
  for tune in Tune.all { _ = catalog.tunes.add(tune.name, tune.parent) }
  for region in Region.all { _ = catalog.regions.add(region.name, region.parent) }
  for industry in Industry.all { _ = catalog.industries.add(industry.name, none) }
  catalog
}

pub fn Deal.exception(self) -> Region? {
  if @less is some(place) and place != @region and @region.includes(place) { place } else { none }
}

pub fn Deal.terms(self) -> Terms {
  var regions: List<Area> = [area(@region, Region.all.filter(place => place == @exception()))]
  if @also is some(other) { regions.push(area(other)) }
  Terms {
    client: Client(@buyer.name),
    tune: Int(@tune),
    industry: Int(@industry),
    regions: areas.tidy(small_catalog().regions, regions),
    days: Period { first: min(@days.0, @days.1), last: max(@days.0, @days.1) },
    is_exclusive: @is_exclusive,
  }
}

// What differs between a licence as it was promised and as the files have it.
pub type Difference = nothing | buyer | tune | industry | regions | days | exclusivity

pub fn Deal.changed(self, difference: Difference, other: Deal) -> Deal {
  match difference {
    :nothing => self
    :buyer => Deal { ..self, buyer: other.buyer }
    :tune => Deal { ..self, tune: other.tune }
    :industry => Deal { ..self, industry: other.industry }
    :regions => Deal { ..self, region: other.region, less: other.less, also: other.also }
    :days => Deal { ..self, days: other.days }
    :exclusivity => Deal { ..self, is_exclusive: other.is_exclusive }
  }
}

// Leaves out each deal that an earlier one blocks.
pub fn register_of(deals: [Deal]) -> Register {
  var register = Register.new(small_catalog())
  for index, deal in deals {
    register.add(Grant { id: "C{index}", terms: deal.terms() }) catch _ {}
  }

  register
}

// Lists every place and day that the terms cover.
pub fn places_and_days(terms: Terms) -> List<(Region, Int)> {
  var covered = List<(Region, Int)>()
  for place in places_in(terms.regions) {
    for day in terms.days.first..=terms.days.last { covered.push((place, day)) }
  }

  covered
}

pub fn breaks_a_promise(a: Terms, b: Terms) -> Bool {
  theirs = places_and_days(b)
  a.client.name != b.client.name
    and (a.is_exclusive or b.is_exclusive)
    and Tune.all[a.tune].family == Tune.all[b.tune].family
    and a.industry == b.industry
    and places_and_days(a).any(ours => theirs.has(ours))
}
