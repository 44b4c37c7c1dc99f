// Proofs of what a customer sees, counted from a plan's rounds and not from what it promises.
import ./calendar { Day }
import ./company { CustomerId, DriverId }
import ./plan { Plan }
import ./room { an_idle_driver_has_room, suits_alone }

// How often this driver stops at the customer, over the cycle's first days.
spec fn stops_by(plan: Plan, driver: Int, customer: CustomerId, day_count: Int) -> Int {
  if day_count <= 0 { return 0 }
  rounds = plan.rounds.get(driver) else return 0
  stops = rounds.get(day_count - 1) else return 0
  stops_by(plan, driver, customer, day_count - 1) + stops.count(stop => stop == customer)
}

proof fn one_more_day(days: [Day], day: Int) {
  require every at in 1..days.size { days[at - 1] < days[at] }
  claim days.count(each => each < day + 1)
    == days.count(each => each < day) + if days.any(each => each == day) { 1 } else { 0 }
}

pub proof fn one_driver_makes_every_visit(plan: Plan, customer: CustomerId, driver: Int) {
  require customer < plan.outcomes.size, 0 <= driver < plan.rounds.size
  claim stops_by(plan, driver, customer, 28)
    == if plan.outcomes[customer] is :accepted(service) and service.driver == driver {
      plan.company.customers[customer].contract.visits
    } else {
      0
    }

  stops_so_far(plan, customer, driver, 28)
}

proof fn stops_so_far(plan: Plan, customer: CustomerId, driver: Int, day_count: Int) {
  require customer < plan.outcomes.size, 0 <= driver < plan.rounds.size, 0 <= day_count <= 28
  claim stops_by(plan, driver, customer, day_count)
    == if plan.outcomes[customer] is :accepted(service) and service.driver == driver {
      service.days.count(each => each < day_count)
    } else {
      0
    }

  if day_count > 0 {
    stops_so_far(plan, customer, driver, day_count - 1)
    if plan.outcomes[customer] is :accepted(service) { one_more_day(service.days, day_count - 1) }
  }
}

// A plan can't decline everyone, if some driver has the days and the hours for some customer.
pub proof fn someone_is_served(plan: Plan, id: CustomerId, driver: DriverId, days: [Day]) {
  require suits_alone(plan.company, id, driver, days)
  claim any outcome in plan.outcomes { outcome is :accepted(_) }

  if every outcome in plan.outcomes { outcome is :declined(_) } {
    prove every day in 0..28 { plan.rounds[driver][day].is_empty() } by {
      if plan.rounds[driver][day].first() is some(first) {
        prove plan.outcomes[first] is :declined(_)
      }
    }

    an_idle_driver_has_room(plan.company, plan.rounds, id, driver, days)
  }
}
