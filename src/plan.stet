// A finished plan. The only way to get one is through the check here, so whatever the search does,
// a plan that's printed keeps the rules.
import ./calendar { Day, cycle_days }
import ./company { Company, CustomerId, Driver, DriverId, Rounds }
import ./patterns { DayCosts, cheapest_pattern }
import ./refusal { Refusal, find_refusal }
import ./room {
  fits_in_round, fits_without_new, would_fit, would_fit_in_round, would_fit_without_new,
}
import ./timetable { are_customers, seconds_away, timetable }

pub data Service { driver: DriverId, days: List<Day> }

pub type Outcome = accepted(Service) | declined(Refusal)

pub type Plan {
  pub readonly company: Company,
  pub readonly outcomes: List<Outcome>,  // One for each customer.
  pub readonly rounds: List<Rounds>,     // One for each driver.
}
  claim @outcomes.size == @company.customers.size and @rounds.size == @company.drivers.size

  // Whoever is accepted is promised days that keep their contract, and a driver whom they accept.
  claim every customer, outcome in @outcomes { keeps_contract(@company, customer, outcome) }

  // Whoever is declined wouldn't fit in these rounds, and is given a true reason.
  claim every customer, outcome in @outcomes {
    if outcome is :declined(refusal) {
      not would_fit(@company, @rounds, customer) and refusal.is_true(@company, @rounds, customer)
    }
  }

  // No returning customer is declined for the sake of new ones.
  claim every customer, outcome in @outcomes {
    if outcome is :declined(_) and @company.is_returning(customer) {
      not would_fit_without_new(@company, @rounds, customer)
    }
  }

  // Whoever's saved driver and days suit them, and whose saved rounds fit, has that driver and
  // days.
  claim every customer, outcome in @outcomes {
    if is_undisturbed(@company, customer) { outcome.is_as_saved(@company, customer) }
  }

  // No other days with room in their driver's rounds would bring a returning customer's changeover
  // gap nearer their limits.
  claim every customer, outcome in @outcomes {
    has_nearest_changeover(@company, @rounds, customer, outcome)
  }

  // Each stop is at a customer.
  claim every driver in 0..@rounds.size {
    every day in 0..cycle_days { are_customers(@company, @rounds[driver][day]) }
  }

  // Each promised visit is made once, and there are no others.
  claim every driver in 0..@rounds.size {
    every day in 0..cycle_days {
      every customer, outcome in @outcomes {
        @rounds[driver][day].count(stop => stop == customer)
          == if outcome.is_due(driver, day) { 1 } else { 0 }
      }
    }
  }

  // A driver who goes out is at work that day, and is home in time, even with their break.
  claim every driver, person in @company.drivers {
    every day in 0..cycle_days { is_home_in_time(@company, person, day, @rounds[driver][day]) }
  }

pub spec fn is_home_in_time(
  company: Company,
  driver: Driver,
  day: Day,
  stops: [CustomerId],
) -> Bool {
  stops.is_empty()
    or (driver.shifts[day % 7] is some(shift)
      and shift.start * 60 + seconds_away(company, driver, stops) <= shift.end * 60)
}

spec fn keeps_contract(company: Company, id: Int, outcome: Outcome) -> Bool {
  :accepted(service) = outcome else return true
  suits_customer(company, id, service.driver, service.days)
}

pub spec fn suits_customer(company: Company, id: Int, driver: DriverId, days: [Day]) -> Bool {
  customer = company.customers.get(id) else return false
  customer.contract.is_kept_by(days)
    and driver < company.drivers.size
    and if customer.required_driver is some(required) { driver == required }
}

// The saved rounds are timed as things are now, without the customers who have gone.
spec fn is_undisturbed(company: Company, id: CustomerId) -> Bool {
  saved = company.saved_customer(id) else return false
  driver = saved.driver.id else return false
  person = company.drivers.get(driver) else return false
  suits_customer(company, id, driver, saved.days) and every day in saved.days {
    is_home_in_time(company, person, day, company.saved_round(saved.driver.key, day))
  }
}

spec fn has_nearest_changeover(
  company: Company,
  rounds: [Rounds],
  id: CustomerId,
  outcome: Outcome,
) -> Bool {
  :accepted(service) = outcome else return true
  saved = company.saved_customer(id) else return true
  contract = company.customers.get(id)?.contract else return false
  person = company.drivers.get(service.driver) else return false
  of_driver = rounds.get(service.driver) else return false
  first = service.days.first() else return false
  last_saved = saved.days[saved.days.size - 1]
  every days: List<Day> {
    if contract.is_kept_by(days) and every day in days {
      service.days.has(day) or would_fit_in_round(company, person, day, of_driver[day], id)
    } {
      contract.days_outside(last_saved, first) <= contract.days_outside(last_saved, days[0])
    }
  }
}

pub fn Outcome.is_as_saved(self, company: Company, id: CustomerId) -> Bool {
  self is :accepted(service)
    and company.saved_customer(id) is some(saved)
    and saved.driver.id == service.driver
    and saved.days == service.days
}

fn Outcome.is_due(self, driver: DriverId, day: Day) -> Bool {
  self is :accepted(service) and service.driver == driver and service.days.has(day)
}

// Returns none if the plan would break a rule.
pub fn Plan.checked(company: Company, outcomes: [Outcome], rounds: [Rounds]) -> Plan? {
  if outcomes.size != company.customers.size or rounds.size != company.drivers.size { return none }
  if not promises_keep_contracts(company, outcomes) { return none }
  if not promised_visits_are_made(outcomes, rounds) { return none }
  if not stops_were_promised(outcomes, rounds) { return none }
  if not rounds_fit_shifts(company, rounds) { return none }
  if not refusals_are_true(company, outcomes, rounds) { return none }
  if not returning_come_first(company, outcomes, rounds) { return none }
  if not undisturbed_stay_put(company, outcomes) { return none }
  if not changeovers_are_nearest(company, outcomes, rounds) { return none }

  // A promised visit is made once, and every stop was promised, so any other count is 0.
  prove every driver in 0..rounds.size {
    every day in 0..cycle_days {
      every customer, outcome in outcomes {
        rounds[driver][day].count(stop => stop == customer)
          == if outcome.is_due(driver, day) { 1 } else { 0 }
      }
    }
  }

  Plan { company, outcomes: copy outcomes, rounds: copy rounds }
}

fn promises_keep_contracts(company: Company, outcomes: [Outcome]) -> Bool {
  require outcomes.size == company.customers.size
  claim if result {
    every customer, outcome in outcomes { keeps_contract(company, customer, outcome) }
  }

  for id, outcome in outcomes {
    :accepted(service) = outcome else continue
    customer = company.customers[id]
    if service.driver >= company.drivers.size { return false }
    if not customer.accepts(service.driver) { return false }
    if not customer.contract.allows(service.days) { return false }
  }

  true
}

fn refusals_are_true(company: Company, outcomes: [Outcome], rounds: [Rounds]) -> Bool {
  claim if result {
    every customer, outcome in outcomes {
      if outcome is :declined(refusal) {
        not would_fit(company, rounds, customer) and refusal.is_true(company, rounds, customer)
      }
    }
  }

  for id, outcome in outcomes {
    if outcome is :declined(refusal) and find_refusal(company, rounds, id) != refusal {
      return false
    }
  }

  true
}

fn returning_come_first(company: Company, outcomes: [Outcome], rounds: [Rounds]) -> Bool {
  claim if result {
    every customer, outcome in outcomes {
      if outcome is :declined(_) and company.is_returning(customer) {
        not would_fit_without_new(company, rounds, customer)
      }
    }
  }

  for id, outcome in outcomes {
    if outcome is :declined(_)
        and company.is_returning(id)
        and fits_without_new(company, rounds, id) {
      return false
    }
  }

  true
}

fn undisturbed_stay_put(company: Company, outcomes: [Outcome]) -> Bool {
  claim if result {
    every customer, outcome in outcomes {
      if is_undisturbed(company, customer) { outcome.is_as_saved(company, customer) }
    }
  }

  for id, outcome in outcomes {
    if not outcome.is_as_saved(company, id) and could_stay(company, id) { return false }
  }

  true
}

fn could_stay(company: Company, id: CustomerId) -> Bool {
  claim result == is_undisturbed(company, id)

  saved = company.saved_customer(id) else return false
  driver = saved.driver.id else return false
  (customer, person) = (company.customers[id], company.drivers[driver])
  if not customer.accepts(driver) or not customer.contract.allows(saved.days) { return false }

  for day in saved.days {
    if not fits_shift(company, person, day, company.saved_round(saved.driver.key, day)) {
      return false
    }
  }

  true
}

fn changeovers_are_nearest(company: Company, outcomes: [Outcome], rounds: [Rounds]) -> Bool {
  claim if result {
    every customer, outcome in outcomes {
      has_nearest_changeover(company, rounds, customer, outcome)
    }
  }

  for id, outcome in outcomes {
    if outcome is :accepted(service) and has_nearer_days(company, rounds, id, service) {
      return false
    }
  }

  true
}

fn has_nearer_days(company: Company, rounds: [Rounds], id: CustomerId, service: Service) -> Bool {
  claim result or has_nearest_changeover(company, rounds, id, :accepted(service))

  last_saved = company.saved_customer(id)?.last_day() else return false
  contract = company.customers[id].contract
  (person, of_driver) = (company.drivers[service.driver], rounds[service.driver])
  miss = contract.changeover_miss(last_saved, service.days[0])
  if miss == 0 { return false }

  var costs: DayCosts = [none; cycle_days]
  for day in 0..cycle_days {
    invariant every other in 0..day {
      if service.days.has(other)
          or would_fit_in_round(company, person, other, of_driver[other], id) {
        costs[other] is not none
      }
    }

    if service.days.has(day) or fits_in_round(company, person, day, of_driver[day], id) {
      costs[day] = 0
    }
  }

  nearest = cheapest_pattern(contract, costs, last_saved) else return false
  contract.changeover_miss(last_saved, nearest.days[0]) < miss
}

fn promised_visits_are_made(outcomes: [Outcome], rounds: [Rounds]) -> Bool {
  claim if result {
    every customer, outcome in outcomes { is_made_once(rounds, customer, outcome) }
  }

  for customer, outcome in outcomes {
    :accepted(service) = outcome else continue
    of_driver = rounds[service.driver]
    if not service.days.all(day => of_driver[day].count(stop => stop == customer) == 1) {
      return false
    }
  }

  true
}

spec fn is_made_once(rounds: [Rounds], customer: Int, outcome: Outcome) -> Bool {
  :accepted(service) = outcome else return true
  of_driver = rounds.get(service.driver) else return false
  every day in service.days { of_driver[day].count(stop => stop == customer) == 1 }
}

fn stops_were_promised(outcomes: [Outcome], rounds: [Rounds]) -> Bool {
  claim if result {
    every driver in 0..rounds.size {
      every day in 0..cycle_days { are_due(outcomes, driver, day, rounds[driver][day]) }
    }
  }

  for driver, of_driver in rounds {
    for day in 0..cycle_days {
      if not of_driver[day].all(
        stop => stop < outcomes.size and outcomes[stop].is_due(driver, day)
      ) {
        return false
      }
    }
  }

  true
}

spec fn are_due(outcomes: [Outcome], driver: DriverId, day: Day, stops: [CustomerId]) -> Bool {
  every stop in stops { stop < outcomes.size and outcomes[stop].is_due(driver, day) }
}

fn rounds_fit_shifts(company: Company, rounds: [Rounds]) -> Bool {
  require rounds.size == company.drivers.size
  claim if result {
    every driver, person in company.drivers {
      every day in 0..cycle_days { is_home_in_time(company, person, day, rounds[driver][day]) }
    }
  }

  for driver, person in company.drivers {
    for day in 0..cycle_days {
      if not fits_shift(company, person, day, rounds[driver][day]) { return false }
    }
  }

  true
}

fn fits_shift(company: Company, person: Driver, day: Day, stops: [CustomerId]) -> Bool {
  claim result == is_home_in_time(company, person, day, stops)

  if stops.is_empty() { return true }
  shift = person.shift_on(day) else return false
  timetable(company, person, stops).back_home <= shift.seconds()
}
