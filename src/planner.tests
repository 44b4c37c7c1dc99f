import ./calendar { Weekday }
import ./samples { customer, driver, place }
import ./timetable { timetable }

fn on_weekdays(weekdays: [Weekday], take person: Customer) -> Customer {
  person.contract.weekdays = copy weekdays
  person
}

test "each refusal has its own reason" {
  near = place(5, 0)
  customers = [
    on_weekdays([:monday, :tuesday], customer(near, 8)),
    on_weekdays([:sunday], customer(near, 4)),
    customer(place(20, 0), 4, 30),
    customer(near, 4, 50),
    customer(near, 1, 10),
  ]

  plan = make_plan(samples.company(customers, [driver(place(0, 0), [:monday], 60)]), 0)
  expect plan.outcomes[..4]
    == [:declined(:no_days), :declined(:no_driver), :declined(:out_of_reach), :declined(:no_room)]
  expect plan.outcomes[4] is :accepted(_)
}

test "a company may have no customers, or no drivers" {
  expect make_plan(samples.company([], [driver(place(0, 0), [:monday])]), 1).outcomes.is_empty()
  expect make_plan(samples.company([customer(place(0, 0), 4)], []), 1).outcomes
    == [:declined(:no_driver)]
}

// Whether the customer could go somewhere in this round, found by timing each position.
fn could_join(plan: Plan, id: CustomerId, driver_id: DriverId, day: Day) -> Bool {
  person = plan.company.drivers[driver_id]
  shift = person.shifts[day % 7] else return false
  for at in 0..=plan.rounds[driver_id][day].size {
    var stops = copy plan.rounds[driver_id][day]
    stops.insert(at, id)
    seconds = timetable(plan.company, person.home, stops).back_home
    if shift.start * 60 + seconds <= shift.end * 60 { return true }
  }

  false
}

type CustomerCount = Int where 0 <= it <= 30
type LittleEffort = Int where 0 <= it <= 1
type DriverCount = Int where 0 <= it <= 3

// That a plan comes back at all shows that it passed the check of the rules.
test "nobody is declined who would fit in the finished rounds" (
  seed: u32,
  customer_count: CustomerCount,
  driver_count: DriverCount,
  effort: LittleEffort,
) {
  plan = make_plan(samples.random_company(seed, customer_count, driver_count), effort)
  for id, person in plan.company.customers {
    if plan.outcomes[id] is :accepted(_) { continue }
    for driver_id in 0..driver_count {
      expect not person.accepts(driver_id)
        or not has_pattern(person, day => could_join(plan, id, driver_id, day))
    }
  }
}
