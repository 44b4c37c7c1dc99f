// Moves a party of neighbors into shared rounds.
import random
import ./calendar { cycle_days, weekday_of }
import ./company { CustomerId, DriverId }
import ./draft { Draft, trip_seconds }
import ./travel { squared_distance }

// Books the first of the party with this driver, on days that suit the rest, who then choose among
// `drivers`. That's undone unless it's better.
pub fn try_sharing(
  edit draft: Draft,
  party: [CustomerId],
  driver: DriverId,
  drivers: [DriverId],
  edit rng: random.Rng,
) {
  claim draft.score.is_as_good_as(old draft.score)

  draft.keep()
  before = draft.score
  for id in party { draft.cancel(id) }
  if draft.book_ahead_of(party[0], party[1..], driver, edit rng) {
    for id in party[1..] { _ = draft.book(id, drivers) }
  }

  if before.is_as_good_as(draft.score) { draft.undo() } else { draft.keep() }
}

// The party's own drivers, and any who live so near that new rounds might save driving. If one of
// the party is declined, a driver with no customers is worth trying at any distance.
pub fn promising_drivers(edit draft: Draft, party: [CustomerId]) -> List<DriverId> {
  claim draft.score == old draft.score

  draft.keep()
  before = draft.score
  for id in party { draft.cancel(id) }
  seconds_to_beat = before.driving_seconds - draft.score.driving_seconds
  draft.undo()

  company = draft.company
  has_declined = party.any(id => draft.services[id] is none)
  var drivers = List<DriverId>()
  for driver in 0..company.drivers.size {
    if not party.all(id => company.customers[id].accepts(driver)) { continue }
    is_own = party.any(id => draft.services[id]?.driver == driver)
    is_near = party.all(id => {
      company.customers[id].contract.visits * trip_seconds(company, id, driver) < seconds_to_beat
    })

    if is_own or is_near or (has_declined and draft.is_idle(driver)) { drivers.push(driver) }
  }

  drivers
}

// The center's circle and those that come nearest to the center, up to `count` in all.
pub fn in_nearest_rounds(draft: Draft, center: CustomerId, count: Int) -> List<CustomerId> {
  customers = draft.company.customers
  var party = circle_of(draft, center), booked = List<CustomerId>()
  for id, service in draft.services {
    if service is not none and not draft.is_pinned[id] { booked.push(id) }
  }

  for _ in 1..count {
    booked.retain(id => not party.has(id))
    nearest =
      booked.min_by(id => squared_distance(customers[center].place, customers[id].place)) else break
    party.add_all(circle_of(draft, nearest))
  }

  party.keys()
}

// The customer, those who share a round with them, those who share one with any of those, and so
// on. Their rounds have nobody else who can be moved.
fn circle_of(draft: Draft, id: CustomerId) -> Set<CustomerId> {
  var circle = Set.of([id])
  service = draft.services[id] else return circle
  var days = copy service.days, at = 0
  while at < days.size {
    for stop in draft.movable_stops(service.driver, days[at]) {
      if not circle.add(stop) { continue }
      theirs = draft.services[stop] else panic("whoever has a stop is booked")
      for day in theirs.days { days.push_unique(day) }
    }

    at += 1
  }

  circle
}

// The driver with the most time to spare on a day that the customer allows, for each second of the
// trip there.
pub fn roomiest_driver(draft: Draft, id: CustomerId) -> DriverId? {
  customer = draft.company.customers[id]
  var best: DriverId? = none, to_beat = 0.0
  for driver in 0..draft.company.drivers.size {
    if not customer.accepts(driver) { continue }
    trip = max(trip_seconds(draft.company, id, driver), 1)
    for day in 0..cycle_days {
      if not customer.contract.weekdays.has(weekday_of(day)) { continue }
      room = F64(draft.route(driver, day).spare_seconds()) / F64(trip)
      if room > to_beat { (best, to_beat) = (driver, room) }
    }
  }

  best
}
