// Whether there's room for a customer: in one day's round, with one driver, or with any driver. The
// spec functions with "would" in their names state the rules. Most have a check that's named
// without it, and is proved to agree, as `day_meets` is with `day_would_meet`.
import ./calendar { Day, cycle_days }
import ./company { Company, CustomerId, Driver, DriverId, Rounds, Shift }
import ./patterns { DayCosts, cheapest_pattern }
import ./timetable { added_seconds, round_seconds, seconds_away, timetable, work_seconds }

// What a driver needs on each of a customer's days.
pub type Need =
  | at_work             // It isn't their day off.
  | time_without_break  // They could make just this visit, if they took no break.
  | time_alone          // They could make just this visit.
  | time_in_round       // They could add it to the round, with no other stop moved.
  | time_without_new    // They could add it if the new customers were taken out.

// Whether the customer could be added to one driver's rounds, with no other stop moved.
pub spec fn would_fit(company: Company, rounds: [Rounds], id: CustomerId) -> Bool {
  any_driver_would_meet(company, rounds, id, :time_in_round)
}

// The same, if the new customers were taken out of those rounds.
pub spec fn would_fit_without_new(company: Company, rounds: [Rounds], id: CustomerId) -> Bool {
  any_driver_would_meet(company, rounds, id, :time_without_new)
}

// Whether the customer could be added to this one round, with no other stop moved.
pub spec fn would_fit_in_round(
  company: Company,
  driver: Driver,
  day: Day,
  stops: [CustomerId],
  id: CustomerId,
) -> Bool {
  day_would_meet(company, driver, day, stops, id, :time_in_round)
}

// Whether a driver who may come has what's needed.
pub spec fn any_driver_would_meet(
  company: Company,
  rounds: [Rounds],
  id: CustomerId,
  need: Need,
) -> Bool {
  customer = company.customers.get(id) else return false
  any driver in 0..min(company.drivers.size, rounds.size) {
    (customer.required_driver is none or customer.required_driver == driver)
      and driver_would_meet(company, company.drivers[driver], rounds[driver], id, need)
  }
}

// Whether this driver has it on all the days of some pattern that keeps the contract.
spec fn driver_would_meet(
  company: Company,
  driver: Driver,
  rounds: Rounds,
  id: CustomerId,
  need: Need,
) -> Bool {
  customer = company.customers.get(id) else return false
  any days: List<Day> {
    customer.contract.is_kept_by(days)
      and every day in days { day_would_meet(company, driver, day, rounds[day], id, need) }
  }
}

// Whether this driver has it on this day, when the round has these stops.
spec fn day_would_meet(
  company: Company,
  driver: Driver,
  day: Day,
  stops: [CustomerId],
  id: CustomerId,
  need: Need,
) -> Bool {
  shift = driver.shifts[day % 7] else return false
  seconds = shift.end * 60 - shift.start * 60
  match need {
    :at_work => true
    :time_without_break => round_seconds(company, driver.home, [id]) <= seconds
    :time_alone => seconds_away(company, driver, [id]) <= seconds
    :time_in_round => would_fit_at_some_position(company, driver, stops, id, seconds)
    :time_without_new => {
      returning = stops.filter(stop => company.is_returning(stop))
      would_fit_at_some_position(company, driver, returning, id, seconds)
    }
  }
}

spec fn would_fit_at_some_position(
  company: Company,
  driver: Driver,
  stops: [CustomerId],
  id: CustomerId,
  seconds: Int,
) -> Bool {
  any at in 0..stops.size + 1 {
    seconds_away(company, driver, stops[..at] + [id] + stops[at..]) <= seconds
  }
}

pub fn fits_without_new(company: Company, rounds: [Rounds], id: CustomerId) -> Bool {
  require rounds.size == company.drivers.size, id < company.customers.size
  claim result == would_fit_without_new(company, rounds, id)

  any_driver_meets(company, rounds, id, :time_without_new)
}

pub fn fits_in_round(
  company: Company,
  driver: Driver,
  day: Day,
  stops: [CustomerId],
  id: CustomerId,
) -> Bool {
  claim result == would_fit_in_round(company, driver, day, stops, id)

  day_meets(company, driver, day, stops, id, :time_in_round)
}

pub fn any_driver_meets(company: Company, rounds: [Rounds], id: CustomerId, need: Need) -> Bool {
  require rounds.size == company.drivers.size, id < company.customers.size
  claim result == any_driver_would_meet(company, rounds, id, need)

  for at, driver in company.drivers {
    if company.customers[id].accepts(at) and driver_meets(company, driver, rounds[at], id, need) {
      return true
    }
  }

  false
}

fn driver_meets(
  company: Company,
  driver: Driver,
  rounds: Rounds,
  id: CustomerId,
  need: Need,
) -> Bool {
  require id < company.customers.size
  claim result == driver_would_meet(company, driver, rounds, id, need)

  var costs: DayCosts = [none; cycle_days]
  for day in 0..cycle_days {
    invariant every other in 0..cycle_days {
      (costs[other] is not none)
        == (other < day and day_would_meet(company, driver, other, rounds[other], id, need))
    }

    if day_meets(company, driver, day, rounds[day], id, need) { costs[day] = 0 }
  }

  cheapest_pattern(company.customers[id].contract, costs) is not none
}

fn day_meets(
  company: Company,
  driver: Driver,
  day: Day,
  stops: [CustomerId],
  id: CustomerId,
  need: Need,
) -> Bool {
  claim result == day_would_meet(company, driver, day, stops, id, need)

  shift = driver.shift_on(day) else return false
  match need {
    :at_work => true
    :time_without_break => work_seconds(company, driver.home, [id]) <= shift.seconds()
    :time_alone => timetable(company, driver, [id]).back_home <= shift.seconds()
    :time_in_round => fits_at_some_position(company, driver, stops, id, shift)
    :time_without_new => {
      returning = stops.filter(stop => company.is_returning(stop))
      fits_at_some_position(company, driver, returning, id, shift)
    }
  }
}

// Whether the round would end in time with the customer put in before some stop, or after the last.
fn fits_at_some_position(
  company: Company,
  driver: Driver,
  stops: [CustomerId],
  id: CustomerId,
  shift: Shift,
) -> Bool {
  claim result
    == would_fit_at_some_position(company, driver, stops, id, shift.end * 60 - shift.start * 60)

  spare = driver.max_work_seconds(shift) - work_seconds(company, driver.home, stops)
  for at in 0..stops.size + 1 {
    if added_seconds(company, driver.home, stops, at, id) <= spare { return true }
  }

  false
}

// Whether this driver could serve the customer on these days, if there were no other customers.
pub spec fn suits_alone(company: Company, id: CustomerId, driver: DriverId, days: [Day]) -> Bool {
  customer = company.customers.get(id) else return false
  person = company.drivers.get(driver) else return false
  (customer.required_driver is none or customer.required_driver == driver)
    and customer.contract.is_kept_by(days)
    and every day in days { day_would_meet(company, person, day, [], id, :time_alone) }
}

pub proof fn an_idle_driver_has_room(
  company: Company,
  rounds: [Rounds],
  id: CustomerId,
  driver: DriverId,
  days: [Day],
) {
  require suits_alone(company, id, driver, days), driver < rounds.size
  require every day in 0..cycle_days { rounds[driver][day].is_empty() }
  claim would_fit(company, rounds, id)

  spec person = company.drivers[driver]
  prove every day in days {
    day_would_meet(company, person, day, rounds[driver][day], id, :time_in_round)
  }
}
