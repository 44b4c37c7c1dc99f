import ./calendar { Weekday }
import ./company { Customer, DriverId }
import ./refusal { Refusal }
import ./samples { CustomerCount, LittleEffort, customer, driver, place }
import ./timetable { timetable }

fn on_weekdays(weekdays: [Weekday], take person: Customer) -> Customer {
  person.contract.weekdays = copy weekdays
  person
}

test "each refusal has its own reason" {
  near = place(5, 0)
  customers = [
    on_weekdays([:monday, :tuesday], customer(near, 8)),
    on_weekdays([:sunday], customer(near, 4)),
    customer(place(20, 0), 4, 30),
    customer(near, 4, 50),
    customer(near, 1, 10),
  ]

  plan = make_plan(samples.company(customers, [driver(place(0, 0), [:monday], 60)]), 0)
  expect plan.outcomes[..4]
    == [:declined(:no_days), :declined(:no_driver), :declined(:out_of_reach), :declined(:no_room)]
  expect plan.outcomes[4] is :accepted(_)
}

test "the break is the reason just when it alone keeps out every driver who may come" {
  // The first driver has no break, and the second has 20 minutes more but a break of an hour.
  drivers = [driver(place(0, 0), [:monday], 250), driver(place(0, 0), [:monday], 270, 60)]
  (minutes, required, refusal): (Int, DriverId?, Refusal?) = each(
    (250, none, none),
    (250, some(1), some(:no_time_for_break)),
    (251, some(0), some(:out_of_reach)),
    (251, none, some(:no_time_for_break)),
    (270, none, some(:no_time_for_break)),
    (271, none, some(:out_of_reach)),
  )

  person = Customer { ..customer(place(0, 0), 4, minutes), required_driver: required }
  outcome = make_plan(samples.company([person], drivers), 0).outcomes[0]
  expect if refusal is some(reason) {
    outcome == :declined(reason)
  } else {
    outcome is :accepted(_)
  }
}

test "a company may have no customers, or no drivers" {
  expect make_plan(samples.company([], [driver(place(0, 0), [:monday])]), 1).outcomes.is_empty()
  expect make_plan(samples.company([customer(place(0, 0), 4)], []), 1).outcomes
    == [:declined(:no_driver)]
}

// Whether the customer could go somewhere in this round, found by timing each position.
fn could_join(plan: Plan, id: CustomerId, driver_id: DriverId, day: Day) -> Bool {
  person = plan.company.drivers[driver_id]
  shift = person.shifts[day % 7] else return false
  for at in 0..=plan.rounds[driver_id][day].size {
    var stops = copy plan.rounds[driver_id][day]
    stops.insert(at, id)
    seconds = timetable(plan.company, person, stops).back_home
    if shift.start * 60 + seconds <= shift.end * 60 { return true }
  }

  false
}

type DriverCount = Int where 0 <= it <= 3

// That a plan comes back at all shows that it passed the check of the rules.
test "nobody is declined who would fit in the finished rounds" (
  seed: u32,
  customer_count: CustomerCount,
  driver_count: DriverCount,
  effort: LittleEffort,
) {
  plan = make_plan(samples.random_company(seed, customer_count, driver_count), effort)
  for id, person in plan.company.customers {
    if plan.outcomes[id] is :accepted(_) { continue }
    for driver_id in 0..driver_count {
      expect not person.accepts(driver_id)
        or not has_pattern_on(person.contract, day => could_join(plan, id, driver_id, day))
    }
  }
}

test "those who stay put are reordered, if that lets someone else in" {
  // All four take 40 minutes of driving, but 45 if the first three are in their own best order.
  customers = [place(8, 3), place(-9, 2), place(0, 1), place(-1, 9)].map(at => customer(at, 1, 10))
  all_day = List.filled(3, customer(place(0, 0), 1, 81))
  var business = samples.company(copy customers + all_day, [driver(place(0, 0), [:monday], 81)])
  rows = "week,day,driver,name,minutes\n1,Mon,D0,C0,10\n1,Mon,D0,C1,10\n1,Mon,D0,C2,10\n"
    + "2,Mon,D0,C4,81\n3,Mon,D0,C5,81\n4,Mon,D0,C6,81\n"

  // The fourth is new, or has lost their driver, and the other Mondays are full.
  business = samples.with_saved(business, rows + each("", "1,Tue,Gone,C3,10\n"))
  expect make_plan(business, each(0, 10)).rounds[0][0] == [1, 3, 0, 2]
}

test "when drivers are replaced by others just like them, returning customers keep their days" {
  set_time_limit(120s)
  (seed, effort): (Int, Effort) = (each(0..40), each(0, 1))
  var earlier = samples.random_company(seed, 40, 2 + seed % 3)

  // Drivers who work the same days can fill up with each other's customers.
  for edit person in earlier.drivers { person = driver(person.home, [:monday, :thursday], 240) }
  if seed % 2 == 1 { earlier = samples.with_breaks(seed, earlier) }

  business = samples.after_replacing_drivers(seed, earlier)
  for id, outcome in make_plan(business, effort).outcomes {
    saved = business.saved_customer(id) else continue
    expect outcome is :accepted(service) and service.days == saved.days
  }
}

test "a distant idle driver doesn't take over rounds that a nearby one has room for" {
  business = samples.with_saved(
    samples.company(List.filled(2, customer(place(0, 0), 1)), [
      driver(place(50, 0), [:monday]),
      driver(place(1, 0), [:monday]),
    ]),
    "week,day,driver,name,minutes\n1,Mon,D1,C0,30\n1,Mon,Gone,C1,30\n",
  )

  expect make_plan(business, 0).rounds[1][0] == [0, 1]
}

test "a stop that makes a round long needs time for the break too" {
  (second, hours, is_accepted) =
    each((40, 240, true), (40, 269, true), (41, 270, false), (41, 271, true))
  customers = [customer(place(0, 0), 4, 200), customer(place(0, 0), 4, second)]
  plan = make_plan(samples.company(customers, [driver(place(0, 0), [:monday], hours, 30)]), 1)
  expect plan.outcomes.count(outcome => outcome == :declined(:no_room)) == Int(not is_accepted)
  expect plan.rounds[0][0].size == 1 + Int(is_accepted)
}

test "a break that's longer than the day doesn't stop a short round" {
  person = driver(place(0, 0), [:monday], 30, 120)
  expect make_plan(samples.company([customer(place(0, 0), 4, 30)], [person]), 0).rounds[0][0] == [0]
}
