// The reasons for declining a customer, and when each of them is true.
import ./calendar { Day, cycle_days }
import ./company { Company, Customer, CustomerId, Driver, DriverId, Shift }
import ./contract { can_be_kept }
import ./patterns { DayCosts, are_open, cheapest_pattern }
import ./plan { Rounds }
import ./timetable { added_seconds, round_seconds, seconds_away, timetable, work_seconds }

pub type Refusal =
  | no_days            // No pattern keeps the contract, whoever drives.
  | no_driver          // No driver who may come works on all the days of a pattern.
  | out_of_reach       // The visit and the trip there and back wouldn't fit in their hours.
  | no_time_for_break  // They would, but not along with the break.
  | no_room            // The rounds are full.

// What a driver needs on each of a customer's days.
type Need = at_work | time_without_break | time_alone | time_in_round | time_without_new

// The reason is the first thing that stands in the customer's way.
pub spec fn Refusal.is_true(self, company: Company, rounds: [Rounds], id: CustomerId) -> Bool {
  customer = company.customers.get(id) else return false
  match self {
    :no_days => not can_be_kept(customer.contract)
    :no_driver => can_be_kept(customer.contract) and not could_serve(company, rounds, id, :at_work)
    :out_of_reach => could_serve(company, rounds, id, :at_work)
      and not could_serve(company, rounds, id, :time_without_break)
    :no_time_for_break => could_serve(company, rounds, id, :time_without_break)
      and not could_serve(company, rounds, id, :time_alone)
    :no_room => could_serve(company, rounds, id, :time_alone)
      and not could_serve(company, rounds, id, :time_in_round)
  }
}

// Whether the customer could be added to one driver's rounds, with no other stop moved.
pub spec fn would_fit(company: Company, rounds: [Rounds], id: CustomerId) -> Bool {
  could_serve(company, rounds, id, :time_in_round)
}

// The same, if the new customers were taken out of those rounds.
pub spec fn would_fit_without_new(company: Company, rounds: [Rounds], id: CustomerId) -> Bool {
  could_serve(company, rounds, id, :time_without_new)
}

// Whether the customer could be added to this one round, with no other stop moved.
pub spec fn would_fit_in(
  company: Company,
  driver: Driver,
  day: Day,
  stops: [CustomerId],
  id: CustomerId,
) -> Bool {
  Need.time_in_round.is_met(company, driver, day, stops, id)
}

// Whether a driver who may come has what's needed.
spec fn could_serve(company: Company, rounds: [Rounds], id: CustomerId, need: Need) -> Bool {
  customer = company.customers.get(id) else return false
  any driver in 0..min(company.drivers.size, rounds.size) {
    (customer.required_driver is none or customer.required_driver == driver)
      and has_days(company, company.drivers[driver], rounds[driver], id, need)
  }
}

// Whether this driver has it on all the days of some pattern that keeps the contract.
spec fn has_days(
  company: Company,
  driver: Driver,
  rounds: Rounds,
  id: CustomerId,
  need: Need,
) -> Bool {
  customer = company.customers.get(id) else return false
  any days: List<Day> {
    customer.contract.is_kept_by(days)
      and every day in days { need.is_met(company, driver, day, rounds[day], id) }
  }
}

spec fn Need.is_met(
  self,
  company: Company,
  driver: Driver,
  day: Day,
  stops: [CustomerId],
  id: CustomerId,
) -> Bool {
  shift = driver.shifts[day % 7] else return false
  seconds = shift.end * 60 - shift.start * 60
  match self {
    :at_work => true
    :time_without_break => round_seconds(company, driver.home, [id]) <= seconds
    :time_alone => seconds_away(company, driver, [id]) <= seconds
    :time_in_round => has_room(company, driver, stops, id, seconds)
    :time_without_new => {
      has_room(company, driver, stops.filter(stop => company.is_returning(stop)), id, seconds)
    }
  }
}

spec fn has_room(
  company: Company,
  driver: Driver,
  stops: [CustomerId],
  id: CustomerId,
  seconds: Int,
) -> Bool {
  any at in 0..stops.size + 1 {
    seconds_away(company, driver, stops[..at] + [id] + stops[at..]) <= seconds
  }
}

// Why the customer can't join these rounds, or none if they can.
pub fn find_refusal(company: Company, rounds: [Rounds], id: CustomerId) -> Refusal? {
  require rounds.size == company.drivers.size, id < company.customers.size
  claim (result is none) == would_fit(company, rounds, id)
  claim if result is some(refusal) { refusal.is_true(company, rounds, id) }

  if cheapest_pattern(company.customers[id].contract, [some(0); cycle_days]) is none {
    return :no_days
  }

  if any_driver_has(company, rounds, id, :time_in_round) { return none }
  if not any_driver_has(company, rounds, id, :at_work) { return :no_driver }
  if not any_driver_has(company, rounds, id, :time_without_break) { return :out_of_reach }
  if not any_driver_has(company, rounds, id, :time_alone) { return :no_time_for_break }
  :no_room
}

pub fn fits_without_new(company: Company, rounds: [Rounds], id: CustomerId) -> Bool {
  require rounds.size == company.drivers.size, id < company.customers.size
  claim result == would_fit_without_new(company, rounds, id)

  any_driver_has(company, rounds, id, :time_without_new)
}

pub fn fits_in(
  company: Company,
  driver: Driver,
  day: Day,
  stops: [CustomerId],
  id: CustomerId,
) -> Bool {
  claim result == would_fit_in(company, driver, day, stops, id)

  day_has(company, driver, day, stops, id, :time_in_round)
}

fn any_driver_has(company: Company, rounds: [Rounds], id: CustomerId, need: Need) -> Bool {
  require rounds.size == company.drivers.size, id < company.customers.size
  claim result == could_serve(company, rounds, id, need)

  for at, driver in company.drivers {
    if company.customers[id].accepts(at) and driver_has(company, driver, rounds[at], id, need) {
      return true
    }
  }

  false
}

fn driver_has(
  company: Company,
  driver: Driver,
  rounds: Rounds,
  id: CustomerId,
  need: Need,
) -> Bool {
  require id < company.customers.size
  claim result == has_days(company, driver, rounds, id, need)

  var costs: DayCosts = [none; cycle_days]
  for day in 0..cycle_days {
    invariant every other in 0..cycle_days {
      (costs[other] is not none)
        == (other < day and need.is_met(company, driver, other, rounds[other], id))
    }

    if day_has(company, driver, day, rounds[day], id, need) { costs[day] = 0 }
  }

  cheapest_pattern(company.customers[id].contract, costs) is not none
}

fn day_has(
  company: Company,
  driver: Driver,
  day: Day,
  stops: [CustomerId],
  id: CustomerId,
  need: Need,
) -> Bool {
  claim result == need.is_met(company, driver, day, stops, id)

  shift = driver.shift_on(day) else return false
  match need {
    :at_work => true
    :time_without_break =>
      work_seconds(company, driver.home, [id]) <= (shift.end - shift.start) * 60
    :time_alone => timetable(company, driver, [id]).back_home <= (shift.end - shift.start) * 60
    :time_in_round => fits_somewhere(company, driver, stops, id, shift)
    :time_without_new => {
      fits_somewhere(company, driver, stops.filter(stop => company.is_returning(stop)), id, shift)
    }
  }
}

fn fits_somewhere(
  company: Company,
  driver: Driver,
  stops: [CustomerId],
  id: CustomerId,
  shift: Shift,
) -> Bool {
  claim result == has_room(company, driver, stops, id, shift.end * 60 - shift.start * 60)

  spare = driver.max_work_seconds(shift) - work_seconds(company, driver.home, stops)
  for at in 0..stops.size + 1 {
    if added_seconds(company, driver.home, stops, at, id) <= spare { return true }
  }

  false
}

// Whether this driver could serve the customer on these days, if there were no other customers.
pub spec fn suits_alone(company: Company, id: CustomerId, driver: DriverId, days: [Day]) -> Bool {
  customer = company.customers.get(id) else return false
  person = company.drivers.get(driver) else return false
  (customer.required_driver is none or customer.required_driver == driver)
    and customer.contract.is_kept_by(days)
    and every day in days { Need.time_alone.is_met(company, person, day, [], id) }
}

pub proof fn an_idle_driver_has_room(
  company: Company,
  rounds: [Rounds],
  id: CustomerId,
  driver: DriverId,
  days: [Day],
) {
  require suits_alone(company, id, driver, days), driver < rounds.size
  require every day in 0..cycle_days { rounds[driver][day].is_empty() }
  claim would_fit(company, rounds, id)

  spec person = company.drivers[driver]
  prove every day in days {
    Need.time_in_round.is_met(company, person, day, rounds[driver][day], id)
  }
}
