// Improves a draft by "ruin and recreate": cancel some customers who are near each other, book them
// again in another order, and keep the result if it's good enough. At first a slightly worse draft
// will do, which lets the search out of dead ends, and that allowance shrinks in stages.
import random
import ./booking { book }
import ./calendar { cycle_days }
import ./company { CustomerId, DriverId }
import ./draft { Draft }
import ./neighbors
import ./patterns { DayCosts, cheapest_pattern }
import ./plan { Service }
import ./route { Stop }
import ./sharing { in_nearest_rounds, promising_drivers, roomiest_driver, try_sharing }
import ./travel { squared_distance }

// How long to search, in proportion.
pub type Effort = Int where 0 <= it <= 10_000

// The search is limited by its work and not by the clock, so the same input gives the same plan.
const work_per_customer = 10_000
const stages = 40

// After those, looking for shared trips and merging whole rounds get the work of this many more.
const sharing_stages = 4
const merging_stages = 2

// The allowance, as a multiple of the first draft's driving for each customer.
const first_allowance = 2.0
const last_allowance = 0.01

const neighbor_count = 20
const max_stretch = 10
const max_stretches = 3
const max_small_party = 3
const max_circles = 4

type Search {
  pinned: read Draft,
  candidates: List<CustomerId>,
  neighbors: Map<CustomerId, List<CustomerId>>,
  rng: random.Rng,
  waiting: List<CustomerId> = [],  // The candidates who had no room when this stage began.
}

// Returns the best draft that it finds, which is never worse than the one given. `pinned` has just
// those who stay put, and the candidates include everyone else who's booked.
pub fn improve(
  take start: Draft,
  pinned: Draft,
  candidates: [CustomerId],
  effort: Effort,
) -> Draft {
  claim result.score.is_as_good_as(old start.score)

  if candidates.is_empty() or start.score.accepted == 0 or effort == 0 { return start }

  var search = Search(pinned, candidates), current = copy start, best = start
  typical_seconds = F64(best.score.driving_seconds) / F64(best.score.accepted)
  work_per_stage = effort * work_per_customer * candidates.size / stages
  for stage in 0..stages {
    cooling = (last_allowance / first_allowance).pow(F64(stage) / F64(stages - 1))
    search.waiting = candidates.filter(id => current.services[id] is none)
    until = current.work + work_per_stage
    while current.work < until {
      search.step(edit current, typical_seconds * first_allowance * cooling)
    }

    current.tighten_routes()
    current.keep()
    if current.score.is_as_good_as(best.score) { best = current }
  }

  search.bring_together(edit best, sharing_stages * work_per_stage)
  search.merge_rounds(edit best, merging_stages * work_per_stage)
  best
}

fn Search.new(pinned: Draft, candidates: [CustomerId]) -> Search {
  places = candidates.map(id => pinned.company.customers[id].place)
  var near = Map<CustomerId, List<CustomerId>>()
  for at, positions in neighbors.nearest(places, neighbor_count) {
    near[candidates[at]] = positions.map(position => candidates[position])
  }

  Search { pinned, candidates: copy candidates, neighbors: near, rng: random.new(1) }
}

// `mean_allowance` is in seconds of driving.
fn Search.step(edit self, edit current: Draft, mean_allowance: F64) {
  before = current.score
  center = @pick_center()
  area = @area_around(center)
  is_waiting = current.services[center] is none
  var group = if is_waiting and @rng.chance(0.5) {
    @in_the_way(current, area)
  } else if @rng.chance(0.5) {
    copy area[..@rng.between(1, area.size)]
  } else {
    @stretches(current, area)
  }

  // A declined customer from anywhere gets a chance at the room that this frees.
  outsider = @candidates[@rng.below(@candidates.size)]
  if current.services[outsider] is none { group.push_unique(outsider) }

  drivers = @drivers_for(current, group)
  for id in group { current.cancel(id) }

  @rng.shuffle(edit group)
  if @rng.chance(0.5) {
    group.sort_by(id => -current.company.customers[id].contract.visits)
  }

  if is_waiting { group.sort_by(id => id != center) }
  for id in group { _ = book(edit current, id, drivers) }

  allowance = (-mean_allowance * (1.0 - @rng.float()).ln()).to_int() else panic("it's finite")
  if current.score.is_as_good_as(before, allowance) { current.keep() } else { current.undo() }
}

// In a step, each customer takes the days that are best for them, so nobody starts a round that's
// only worth it when it's shared. This moves whole parties of neighbors instead.
fn Search.bring_together(edit self, edit best: Draft, work: Int) {
  claim best.score.is_as_good_as(old best.score)

  until = best.work + work
  while best.work < until {
    area = @area_around(@candidates[@rng.below(@candidates.size)])
    var party = if @rng.chance(0.5) {
      copy area[..@rng.between(1, area.size)]
    } else {
      @stretches(best, area)
    }

    @rng.shuffle(edit party)
    drivers = @drivers_for(best, party)
    driver = drivers[@rng.below(drivers.size)]
    try_sharing(edit best, party, driver, drivers, edit @rng)
  }

  // The smallest parties aren't left to chance, which could miss the one driver among hundreds who
  // has time for them all.
  for id in @candidates {
    area = @area_around(id)
    for size in 2..=min(area.size, max_small_party) {
      for driver in promising_drivers(edit best, area[..size]) {
        try_sharing(edit best, area[..size], driver, [driver], edit @rng)
      }
    }
  }
}

// A trip is saved only once its last customer has left it, and the nearest neighbors may be too few
// for that. This takes its parties from whole rounds, however many stops they have.
fn Search.merge_rounds(edit self, edit best: Draft, work: Int) {
  claim best.score.is_as_good_as(old best.score)

  company = best.company
  var until = best.work + work
  while best.work < until {
    center = @candidates[@rng.below(@candidates.size)]
    var party = in_nearest_rounds(best, center, @rng.between(2, max_circles))
    drivers = @drivers_for(best, party)
    until -= company.customers.size + company.drivers.size * cycle_days  // Choosing is work too.

    driver = if @rng.chance(0.3) and roomiest_driver(best, center) is some(roomiest) {
      roomiest
    } else {
      drivers[@rng.below(drivers.size)]
    }

    // Those who are over half as far from the center as the driver is may be well placed already.
    if @rng.chance(0.5) {
      place = company.customers[center].place
      reach = squared_distance(place, company.drivers[driver].home) / 4
      party.retain(id => squared_distance(place, company.customers[id].place) <= reach)
    }

    @rng.shuffle(edit party)
    if @rng.chance(0.5) { party.sort_by(id => -company.customers[id].contract.visits) }
    try_sharing(edit best, party, driver, drivers + [driver], edit @rng)
  }
}

// Those who are waiting get extra turns, or the last few in a large company would hardly get any.
fn Search.pick_center(edit self) -> CustomerId {
  if not @waiting.is_empty() and @rng.chance(0.05) { return @waiting[@rng.below(@waiting.size)] }
  @candidates[@rng.below(@candidates.size)]
}

// Runs of consecutive stops from a few rounds that pass through the area, and those who are waiting
// for room there.
fn Search.stretches(edit self, current: Draft, area: [CustomerId]) -> List<CustomerId> {
  var group = List<CustomerId>(), wanted = @rng.between(1, max_stretches)
  for id in area {
    if group.has(id) { continue }
    service = current.services[id] else {
      group.push(id)
      continue
    }

    stops = current.movable_stops(service.driver, service.days[@rng.below(service.days.size)])
    at = stops.find(id) else panic("a booked customer has a stop")
    length = @rng.between(1, min(stops.size, max_stretch))
    first = @rng.between(max(at + 1 - length, 0), min(at, stops.size - length))
    for stop in stops[first..first + length] { group.push_unique(stop) }

    wanted -= 1
    if wanted == 0 { break }
  }

  group
}

// The declined customer at the center of the area, and enough others to make way for all of their
// visits. Room on several days at once seldom comes up by chance.
fn Search.in_the_way(edit self, current: Draft, area: [CustomerId]) -> List<CustomerId> {
  company = current.company
  center = area[0]
  customer = company.customers[center]
  nearby_driver = current.services[area[@rng.below(area.size)]]?.driver
  preferred = nearby_driver else @rng.below(company.drivers.size)
  service = @possible_service(center, preferred) else return [center]

  var group: List<CustomerId> = [center]
  for day in service.days {
    var route = copy current.route(service.driver, day)
    for id in group { route.remove(id) }
    while route.best_opening(Stop(center, customer)) is none {
      // The pinned stops may be in another order by now, which leaves less room.
      movable = route.stops.filter(stop => not current.is_pinned[stop.customer])
      if movable.is_empty() { break }

      leaving = movable[@rng.below(movable.size)].customer
      route.remove(leaving)
      group.push(leaving)
    }
  }

  group
}

// Random days that would suit the customer beside just those who are pinned, with the first driver
// from `preferred` on who has any. That may be a distant one, if the nearby ones work the wrong
// days. Returns none for someone who fits only if the pinned stops are reordered.
fn Search.possible_service(edit self, id: CustomerId, preferred: DriverId) -> Service? {
  company = @pinned.company
  customer = company.customers[id]
  for step in 0..company.drivers.size {
    driver = (preferred + step) % company.drivers.size
    if not customer.accepts(driver) { continue }

    var costs: DayCosts = [none; cycle_days]
    for day in 0..cycle_days {
      if @pinned.has_opening(id, driver, day) { costs[day] = @rng.below(1000) }
    }

    if cheapest_pattern(customer.contract, costs) is some(pattern) {
      return Service { driver, days: pattern.days }
    }
  }

  none
}

// Trying every driver would be slow in a large company. So this picks the group's own, those of a
// few of their neighbors, and one more, who may have no customers yet.
fn Search.drivers_for(edit self, current: Draft, group: [CustomerId]) -> List<DriverId> {
  var drivers: List<DriverId> = [@rng.below(current.company.drivers.size)]
  for id in group {
    own = current.services[id]?.driver else current.company.customers[id].required_driver
    if own is some(driver) { drivers.push_unique(driver) }
    if current.company.saved_customer(id)?.driver.id is some(driver) { drivers.push_unique(driver) }

    nearby = @area_around(id)
    if current.services[nearby[@rng.below(nearby.size)]] is some(service) {
      drivers.push_unique(service.driver)
    }
  }

  drivers
}

// The customer, and then their neighbors from the nearest on.
fn Search.area_around(self, id: CustomerId) -> List<CustomerId> {
  [id] + (@neighbors.get(id) else panic("each candidate has its neighbors"))
}
