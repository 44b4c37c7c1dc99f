// What has changed for each customer since the saved plan, before it's put in words.
import ./calendar { Day, StartDate }
import ./company { CustomerId, SavedCustomer }
import ./contract { changeover_gap }
import ./notice { is_visited_on }
import ./plan { Plan }

pub type Change =
  | new
  | moved(was: SavedCustomer, changeover: Changeover)
  | stopped(was: SavedCustomer)

// The gap from a customer's last saved visit to their first new one.
pub type Changeover = within_limits | broken(gap: Int) | unknown

spec fn is_served(plan: Plan, id: CustomerId) -> Bool {
  any day in 0..28 { is_visited_on(plan, id, day) }
}

// Whether the rounds come with just the saved driver, and on just the saved days.
spec fn comes_as_saved(plan: Plan, id: CustomerId, saved: SavedCustomer) -> Bool {
  every driver in 0..plan.rounds.size {
    every day in 0..28 {
      plan.rounds[driver][day].has(id) == (saved.driver.id == driver and saved.days.has(day))
    }
  }
}

spec fn is_first_visit(plan: Plan, id: CustomerId, day: Day) -> Bool {
  is_visited_on(plan, id, day) and every earlier in 0..day { not is_visited_on(plan, id, earlier) }
}

// Whether the saved plan's last visit may not be the customer's last real one, and that matters
// because the new visits are on other days.
spec fn is_gap_in_doubt(
  plan: Plan,
  id: CustomerId,
  saved: SavedCustomer,
  start: StartDate?,
) -> Bool {
  first = start else return false
  (any date in saved.dates { date >= first })
    and any day in 0..28 { is_visited_on(plan, id, day) != saved.days.has(day) }
}

// Returns none for someone who's kept, or who is new and declined.
pub fn change_for(plan: Plan, id: CustomerId, start: StartDate?) -> Change? {
  require id < plan.outcomes.size

  // There's a change just when the customer's visits start, stop or move.
  claim if plan.company.saved_customer(id) is some(saved) {
    match result {
      none => is_served(plan, id) and comes_as_saved(plan, id, saved)
      some(:moved(was, _)) =>
        was == saved and is_served(plan, id) and not comes_as_saved(plan, id, saved)
      some(:stopped(was)) => was == saved and not is_served(plan, id)
      some(:new) => false
    }
  } else {
    if is_served(plan, id) { result is some(:new) } else { result is none }
  }

  // Whether they're kept or moved, no gap between the two plans breaks their limits unannounced.
  spec contract = plan.company.customers[id].contract
  claim every first in 0..28 {
    if plan.company.saved_customer(id) is some(saved) and is_first_visit(plan, id, first) {
      gap = first + 28 - saved.days[saved.days.size - 1]
      if is_gap_in_doubt(plan, id, saved, start) {
        result is some(:moved(_, :unknown))
      } else if contract.min_gap <= gap <= contract.max_gap {
        result is none or result is some(:moved(_, :within_limits))
      } else {
        result is some(:moved(_, :broken(told))) and told == gap
      }
    }
  }

  outcome = plan.outcomes[id]
  proof rounds_follow_outcome(plan, id)
  was = plan.company.saved_customer(id) else {
    return if outcome is :accepted(_) { :new } else { none }
  }

  :accepted(service) = outcome else return :stopped(was)
  if outcome.is_as_saved(plan.company, id) { return none }

  // The lists differ or the driver does, so the rounds do too.
  prove if comes_as_saved(plan, id, was) { was.days == service.days } by {
    same_days_are_one_list(was.days, service.days)
  }

  if start is some(first) and was.days != service.days and was.dates.any(date => date >= first) {
    prove any day in 0..28 { was.days.has(day) != service.days.has(day) } by {
      if every day in 0..28 { was.days.has(day) == service.days.has(day) } {
        same_days_are_one_list(was.days, service.days)
      }
    }

    return :moved(was, :unknown)
  }

  (last_saved, first_new) = (was.last_day(), service.days[0])
  miss = plan.company.customers[id].contract.changeover_miss(last_saved, first_new)
  :moved(
    was,
    if miss == 0 { :within_limits } else { :broken(changeover_gap(last_saved, first_new)) },
  )
}

proof fn rounds_follow_outcome(plan: Plan, id: CustomerId) {
  require id < plan.outcomes.size
  claim every driver in 0..plan.rounds.size {
    every day in 0..28 {
      plan.rounds[driver][day].has(id)
        == (plan.outcomes[id] is :accepted(service)
          and driver == service.driver
          and service.days.has(day))
    }
  }

  claim is_served(plan, id) == (plan.outcomes[id] is :accepted(_))
  claim every day in 0..28 {
    if is_first_visit(plan, id, day) {
      plan.outcomes[id] is :accepted(service) and day == service.days[0]
    }
  }

  if plan.outcomes[id] is :accepted(service) {
    prove plan.rounds[service.driver][service.days[0]].has(id)
    prove is_visited_on(plan, id, service.days[0])
  }
}

proof fn same_days_are_one_list(first: [Day], second: [Day]) {
  require every at in 1..first.size { first[at - 1] < first[at] }
  require every at in 1..second.size { second[at - 1] < second[at] }
  require every day in 0..28 { first.has(day) == second.has(day) }
  claim first == second

  prove every day in first { second.has(day) }
  prove every day in second { first.has(day) }

  same_members_sorted(first, second, (a, b) => a < b)
}
