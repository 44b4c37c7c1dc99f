// What each accepted customer is told, before it's put in words.
import ./calendar { Day, Weekday, falls_on, week_of, weekday_of }
import ./company { CustomerId }
import ./plan { Plan }

pub data Notice { customer: CustomerId, driver_name: Text, days: List<Day>, regular: RegularDays }

// The weekdays are in the order of their first visits.
pub type RegularDays = every_week(List<Weekday>) | some_weeks(Map<Weekday, List<Int>>)

// Whether someone who's told this would expect a visit on this day.
pub spec fn RegularDays.names(self, day: Day) -> Bool {
  match self {
    :every_week(weekdays) => weekdays.has(falls_on(day))
    :some_weeks(weeks) => is_listed(weeks, day)
  }
}

spec fn is_listed(weeks: Map<Weekday, List<Int>>, day: Day) -> Bool {
  weeks.get(falls_on(day)) is some(numbers) and numbers.has(day / 7 + 1)
}

pub fn RegularDays.new(days: [Day]) -> RegularDays {
  claim every day in 0..28 { result.names(day) == days.has(day) }

  var weeks = Map<Weekday, List<Int>>()
  for at, day in days {
    invariant every other in 0..28 { is_listed(weeks, other) == days[..at].has(other) }

    weeks.get_or_insert(weekday_of(day), []).push(week_of(day))
  }

  if weeks.all((_, numbers) => numbers == [1, 2, 3, 4]) {
    :every_week(weeks.keys())
  } else {
    :some_weeks(weeks)
  }
}

// Whether any round stops at the customer on this day.
pub spec fn is_visited_on(plan: Plan, id: CustomerId, day: Day) -> Bool {
  any rounds in plan.rounds { rounds[day].has(id) }
}

// The notice names the driver of each round that comes, and just the days on which one does.
spec fn Notice.matches_rounds(self, plan: Plan) -> Bool {
  (every driver, person in plan.company.drivers {
    every day in 0..28 {
      if plan.rounds[driver][day].has(@customer) { @driver_name == person.name }
    }
  })
    and (every day in 0..28 { @days.has(day) == is_visited_on(plan, @customer, day) })
    and (every day in 0..28 { @regular.names(day) == is_visited_on(plan, @customer, day) })
    and plan.company.customers.get(@customer) is some(customer)
    and @days.size == customer.contract.visits
}

// Returns none for a customer who's declined.
pub fn notice_for(plan: Plan, id: CustomerId) -> Notice? {
  require id < plan.outcomes.size
  claim (result is not none) == (plan.outcomes[id] is :accepted(_))
  claim if result is some(notice) { notice.customer == id and notice.matches_rounds(plan) }

  :accepted(service) = plan.outcomes[id] else return none
  prove every driver in 0..plan.rounds.size {
    every day in 0..28 {
      plan.rounds[driver][day].has(id) == (driver == service.driver and service.days.has(day))
    }
  }

  driver_name = plan.company.drivers[service.driver].name
  Notice { customer: id, driver_name, days: service.days, regular: RegularDays(service.days) }
}
