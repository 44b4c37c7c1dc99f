// Moves a party of neighbors into shared rounds.
import random
import ./booking { book, saved_pattern }
import ./calendar { Day, cycle_days, weekday_of }
import ./company { Company, CustomerId, DriverId }
import ./contract { Contract }
import ./draft { Draft }
import ./patterns { DayCosts, Pattern, cheapest_pattern }
import ./route { Stop }
import ./travel { drive_seconds, squared_distance }

// Books the first of the party with this driver, on days that suit the rest, who then choose among
// `drivers`. That's undone unless it's better.
pub fn try_sharing(
  edit draft: Draft,
  party: [CustomerId],
  driver: DriverId,
  drivers: [DriverId],
  edit rng: random.Rng,
) {
  claim draft.score.is_as_good_as(old draft.score)

  draft.keep()
  before = draft.score
  for id in party { draft.cancel(id) }
  if book_ahead_of(edit draft, party[0], party[1..], driver, edit rng) {
    for id in party[1..] { _ = book(edit draft, id, drivers) }
  }

  if before.is_as_good_as(draft.score) { draft.undo() } else { draft.keep() }
}

// Books the customer on the days that will add the least driving once the followers are booked too.
// `book` never starts a round that's only worth it when it's shared. Returns false if there's no
// room.
fn book_ahead_of(
  edit draft: Draft,
  id: CustomerId,
  followers: [CustomerId],
  driver: DriverId,
  edit rng: random.Rng,
) -> Bool {
  require draft.services[id] is none, driver < draft.company.drivers.size

  draft.add_work(cycle_days)
  if not draft.company.customers[id].accepts(driver) { return false }

  costs = shared_costs(edit draft, id, followers, driver, edit rng)

  // The saved days and the changeover gap aren't always kept, since they may be what keeps a
  // follower out.
  prefers_saved = draft.company.is_returning(id) and rng.chance(0.5)
  pattern = leading_pattern(draft.company, id, followers, costs, prefers_saved) else return false
  draft.book_on(id, driver, pattern.days)
  true
}

// Each day's shared detour, in milliseconds. Ties fall at random, as a follower's gaps may suit
// only some days.
fn shared_costs(
  edit draft: Draft,
  id: CustomerId,
  followers: [CustomerId],
  driver: DriverId,
  edit rng: random.Rng,
) -> DayCosts {
  var costs: DayCosts = [none; cycle_days]
  for day in 0..cycle_days {
    seconds = shared_detour(edit draft, id, followers, driver, day) else continue
    costs[day] = seconds * 1000 + rng.below(1000 / cycle_days)
  }

  costs
}

// The driving that the customer and the followers would add to this round, or none if the customer
// can't be in it. A follower who can't is counted as a trip of their own.
fn shared_detour(
  edit draft: Draft,
  id: CustomerId,
  followers: [CustomerId],
  driver: DriverId,
  day: Day,
) -> Int? {
  var route = copy draft.route(driver, day), seconds = 0
  for member in [id] + followers {
    customer = draft.company.customers[member]
    stop = Stop(member, customer)
    draft.add_work(route.stops.size)
    if customer.contract.weekdays.has(weekday_of(day))
        and route.best_opening(stop) is some(opening) {
      route.insert(opening.at, stop)
      seconds += opening.detour
    } else if member == id {
      return none
    } else {
      seconds += trip_seconds(draft.company, member, driver)
    }
  }

  seconds
}

// The cheapest days that keep the followers' gaps too, or else just the customer's own. If the
// saved plan is preferred, its days and the changeover gap come before the cost.
fn leading_pattern(
  company: Company,
  id: CustomerId,
  followers: [CustomerId],
  costs: DayCosts,
  prefers_saved: Bool,
) -> Pattern? {
  claim if result is some(pattern) { company.customers[id].contract.is_kept_by(pattern.days) }

  if prefers_saved and saved_pattern(company, id, costs) is some(pattern) { return pattern }

  contract = company.customers[id].contract
  last_saved = if prefers_saved { company.saved_customer(id)?.last_day() } else { none }
  cheapest_pattern(with_shared_gaps(company, contract, followers), costs, last_saved)
    else cheapest_pattern(contract, costs, last_saved)
}

// Those who have as many visits can share them all, if the days keep their gaps as well.
fn with_shared_gaps(company: Company, contract: Contract, followers: [CustomerId]) -> Contract {
  var common = copy contract
  for follower in followers {
    invariant common.min_gap >= contract.min_gap and common.max_gap <= contract.max_gap

    theirs = company.customers[follower].contract
    if theirs.visits != common.visits { continue }
    common.min_gap = max(common.min_gap, theirs.min_gap)
    common.max_gap = min(common.max_gap, theirs.max_gap)
  }

  common
}

// The driving in a round that has no other stop.
fn trip_seconds(company: Company, id: CustomerId, driver: DriverId) -> Int {
  2 * drive_seconds(company.drivers[driver].home, company.customers[id].place, company.speed)
}

// The party's own drivers, and any who live so near that new rounds might save driving. If one of
// the party is declined, a driver with no customers is worth trying at any distance.
pub fn promising_drivers(edit draft: Draft, party: [CustomerId]) -> List<DriverId> {
  claim draft.score == old draft.score

  draft.keep()
  before = draft.score
  for id in party { draft.cancel(id) }
  seconds_to_beat = before.driving_seconds - draft.score.driving_seconds
  draft.undo()

  company = draft.company
  has_declined = party.any(id => draft.services[id] is none)
  var drivers = List<DriverId>()
  for driver in 0..company.drivers.size {
    if not party.all(id => company.customers[id].accepts(driver)) { continue }
    is_own = party.any(id => draft.services[id]?.driver == driver)
    is_near = party.all(id => {
      company.customers[id].contract.visits * trip_seconds(company, id, driver) < seconds_to_beat
    })

    if is_own or is_near or (has_declined and draft.is_idle(driver)) { drivers.push(driver) }
  }

  drivers
}

// The center's circle and those that come nearest to the center, up to `count` in all.
pub fn in_nearest_rounds(draft: Draft, center: CustomerId, count: Int) -> List<CustomerId> {
  customers = draft.company.customers
  var party = circle_of(draft, center), booked = List<CustomerId>()
  for id, service in draft.services {
    if service is not none and not draft.is_pinned[id] { booked.push(id) }
  }

  for _ in 1..count {
    booked.retain(id => not party.has(id))
    nearest =
      booked.min_by(id => squared_distance(customers[center].place, customers[id].place)) else break
    party.add_all(circle_of(draft, nearest))
  }

  party.keys()
}

// The customer, those who share a round with them, those who share one with any of those, and so
// on. Their rounds have nobody else who can be moved.
fn circle_of(draft: Draft, id: CustomerId) -> Set<CustomerId> {
  var circle = Set.of([id])
  service = draft.services[id] else return circle
  var days = copy service.days, at = 0
  while at < days.size {
    for stop in draft.movable_stops(service.driver, days[at]) {
      if not circle.add(stop) { continue }
      theirs = draft.services[stop] else panic("whoever has a stop is booked")
      for day in theirs.days { days.push_unique(day) }
    }

    at += 1
  }

  circle
}

// The driver with the most time to spare on a day that the customer allows, for each second of the
// trip there.
pub fn roomiest_driver(draft: Draft, id: CustomerId) -> DriverId? {
  customer = draft.company.customers[id]
  var best: DriverId? = none, to_beat = 0.0
  for driver in 0..draft.company.drivers.size {
    if not customer.accepts(driver) { continue }
    trip = max(trip_seconds(draft.company, id, driver), 1)
    for day in 0..cycle_days {
      if not customer.contract.weekdays.has(weekday_of(day)) { continue }
      room = F64(draft.route(driver, day).spare_seconds()) / F64(trip)
      if room > to_beat { (best, to_beat) = (driver, room) }
    }
  }

  best
}
