// Proofs of what a customer sees, counted from a plan's rounds and not from what it promises.
import ./calendar { Day }
import ./company { CustomerId }
import ./plan { Plan }

// How often this driver stops at the customer, over the cycle's first days.
spec fn stops_by(plan: Plan, driver: Int, customer: CustomerId, day_count: Int) -> Int {
  if day_count <= 0 { return 0 }
  rounds = plan.rounds.get(driver) else return 0
  stops = rounds.get(day_count - 1) else return 0
  stops_by(plan, driver, customer, day_count - 1) + stops.count(stop => stop == customer)
}

proof fn one_more_day(days: [Day], day: Int) {
  require every at in 1..days.size { days[at - 1] < days[at] }
  claim days.count(each => each < day + 1)
    == days.count(each => each < day) + if days.any(each => each == day) { 1 } else { 0 }
}

pub proof fn one_driver_makes_every_visit(plan: Plan, customer: CustomerId, driver: Int) {
  require customer < plan.outcomes.size, 0 <= driver < plan.rounds.size
  claim stops_by(plan, driver, customer, 28)
    == if plan.outcomes[customer] is :accepted(service) and service.driver == driver {
      plan.company.customers[customer].contract.visits
    } else {
      0
    }

  stops_so_far(plan, customer, driver, 28)
}

proof fn stops_so_far(plan: Plan, customer: CustomerId, driver: Int, day_count: Int) {
  require customer < plan.outcomes.size, 0 <= driver < plan.rounds.size, 0 <= day_count <= 28
  claim stops_by(plan, driver, customer, day_count)
    == if plan.outcomes[customer] is :accepted(service) and service.driver == driver {
      service.days.count(each => each < day_count)
    } else {
      0
    }

  if day_count > 0 {
    stops_so_far(plan, customer, driver, day_count - 1)
    if plan.outcomes[customer] is :accepted(service) { one_more_day(service.days, day_count - 1) }
  }
}
