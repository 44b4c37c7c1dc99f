// The driving in a company's rounds, for tests that compare a plan with other rounds.
import ./best_plan { fits_in_day }
import ./company { Company, CustomerId, DriverId, Rounds }
import ./timetable { work_seconds }

// Returns none if a driver would be late.
pub fn driving_in(business: Company, rounds: [Rounds]) -> Int? {
  var total = 0
  for id, person in business.drivers {
    for day, stops in rounds[id] {
      if stops.is_empty() { continue }
      seconds = work_seconds(business, person.home, stops)
      if not fits_in_day(person, day, seconds) { return none }
      total += seconds - stops.sum(stop => business.customers[stop].minutes * 60)
    }
  }

  total
}

// The rounds with each one's stops in their quickest order. It tries every order, so keep them
// short.
pub fn in_quickest_order(business: Company, take rounds: List<Rounds>) -> List<Rounds> {
  for id, edit of_driver in rounds {
    for edit stops in of_driver {
      if stops.size > 1 { stops = quickest_order(business, id, [], stops) }
    }
  }

  rounds
}

fn quickest_order(
  business: Company,
  id: DriverId,
  done: [CustomerId],
  left: [CustomerId],
) -> List<CustomerId> {
  if left.is_empty() { return copy done }

  orders =
    left.map(next => quickest_order(business, id, done + [next], left.filter(stop => stop != next)))
  orders.min_by(order => work_seconds(business, business.drivers[id].home, order))
    else panic("there's a stop left")
}
