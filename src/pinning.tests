import ./best_plan { who_stays_put }
import ./company { Customer }
import ./plan { Service }
import ./planner { make_plan }
import ./samples { CustomerCount, LittleEffort, customer, driver, place }

// The saved plan has these monthly customers in the first driver's first round, for 10 minutes
// each.
fn with_saved_round(customers: [Customer], minutes: Int, order: [Int]) -> Company {
  rows = order.map(id => "1,Mon,D0,C{id},10\n")
  business = samples.company(customers, [driver(place(0, 0), [:monday], minutes)])
  samples.with_saved(business, "week,day,driver,name,minutes\n{rows.join("")}")
}

test "when a round no longer fits, the file's order decides who stays, but longer visits go last" {
  var customers = List.filled(3, customer(place(0, 0), 1, 10))
  expect pinned_draft(with_saved_round(customers, 25, [2, 1, 0])).is_pinned == [true, true, false]
  customers[0].minutes = 11
  expect pinned_draft(with_saved_round(customers, 25, [2, 1, 0])).is_pinned == [false, true, true]
}

test "who stays put goes by the saved order of the stops, which may then be improved" {
  // The corners take 14 minutes of driving in the best order, and 16 in the saved one.
  customers = [place(3, 0), place(0, 4), place(3, 4)].map(corner => customer(corner, 1, 10))
  expect pinned_draft(with_saved_round(customers, 45, [0, 1, 2])).is_pinned == [true, true, false]
  expect pinned_draft(with_saved_round(customers, 44, [0, 2, 1])).is_pinned == [true, true, true]
  expect make_plan(with_saved_round(customers, 60, [0, 1, 2]), 0).rounds[0][0] == [0, 2, 1]
}

test "someone who stays put isn't moved to let others in" {
  customers = [customer(place(0, 0), 1, 10)] + List.filled(2, customer(place(0, 0), 4, 5))
  plan = make_plan(with_saved_round(customers, 10, [0]), each(0, 10))
  expect plan.outcomes
    == [:accepted(Service { driver: 0, days: [0] }), :declined(:no_room), :declined(:no_room)]
}

type SomeDrivers = Int where 1 <= it <= 3

test "just those whom the rule names are pinned, and they keep their driver and days" (
  seed: u32,
  customer_count: CustomerCount,
  driver_count: SomeDrivers,
  effort: LittleEffort,
) {
  set_time_limit(120s)
  business = samples.after_changes(seed, samples.random_company(seed, customer_count, driver_count))
  staying = who_stays_put(business)
  expect pinned_draft(business).is_pinned == List.filled_by(customer_count, id => staying.has(id))

  plan = make_plan(business, effort)
  for id in staying {
    saved = business.saved_customer(id) else panic("they're returning")
    expect plan.outcomes[id] is :accepted(service)
      and saved.driver.id == service.driver
      and saved.days == service.days
  }
}

test "when drivers are given breaks, only those whose saved rounds still fit are pinned" (
  seed: u32,
  customer_count: CustomerCount,
  driver_count: SomeDrivers,
  effort: LittleEffort,
) {
  set_time_limit(120s)
  later = samples.with_breaks(seed, samples.random_company(seed, customer_count, driver_count))
  var earlier = copy later
  for edit person in earlier.drivers { person.break_minutes = 0 }

  var business = samples.after_changes(seed, earlier)
  for id, edit person in business.drivers { person.break_minutes = later.drivers[id].break_minutes }
  staying = who_stays_put(business)
  expect pinned_draft(business).is_pinned == List.filled_by(customer_count, id => staying.has(id))

  // That a plan comes back at all shows that it passed the check of the rules.
  plan = make_plan(business, effort)
  expect staying.all(id => plan.outcomes[id].is_as_saved(business, id))
}
