// Moves a party of neighbors into shared rounds.
import random
import ./company { CustomerId, DriverId }
import ./draft { Draft, trip_seconds }

// Books the first of the party with this driver, on days that suit the rest, who then choose among
// `drivers`. That's undone unless it's better.
pub fn try_sharing(
  edit draft: Draft,
  party: [CustomerId],
  driver: DriverId,
  drivers: [DriverId],
  edit rng: random.Rng,
) {
  claim draft.score.is_as_good_as(old draft.score)

  draft.keep()
  before = draft.score
  for id in party { draft.cancel(id) }
  if draft.book_ahead_of(party[0], party[1..], driver, edit rng) {
    for id in party[1..] { _ = draft.book(id, drivers) }
  }

  if before.is_as_good_as(draft.score) { draft.undo() } else { draft.keep() }
}

// The party's own drivers, and any who live so near that new rounds might save driving. If one of
// the party is declined, a driver with no customers is worth trying at any distance.
pub fn promising_drivers(edit draft: Draft, party: [CustomerId]) -> List<DriverId> {
  claim draft.score == old draft.score

  draft.keep()
  before = draft.score
  for id in party { draft.cancel(id) }
  seconds_to_beat = before.driving_seconds - draft.score.driving_seconds
  draft.undo()

  company = draft.company
  has_declined = party.any(id => draft.services[id] is none)
  var drivers = List<DriverId>()
  for driver in 0..company.drivers.size {
    if not party.all(id => company.customers[id].accepts(driver)) { continue }
    is_own = party.any(id => draft.services[id]?.driver == driver)
    is_near = party.all(id => {
      company.customers[id].contract.visits * trip_seconds(company, id, driver) < seconds_to_beat
    })

    if is_own or is_near or (has_declined and draft.is_idle(driver)) { drivers.push(driver) }
  }

  drivers
}
