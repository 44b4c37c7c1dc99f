// Companies that are drawn around known good rounds, so that a plan's driving has a figure to meet.
import random
import ./calendar { Weekday, cycle_days, weekday_of }
import ./company { Customer, CustomerId, Driver, Shift }
import ./contract { Visits }
import ./driving { driving_in, in_quickest_order }
import ./patterns { DayCosts, cheapest_pattern }
import ./planner { make_plan }
import ./samples { customer, driver, place }
import ./search { Effort }
import ./timetable { work_seconds }

// A village, a town or a county. Its drivers could serve all of its customers with this much
// driving.
data Region { customers: List<Customer>, drivers: List<Driver>, driving_seconds: Int }

// The driving in a plan for them, which has to accept everyone.
fn planned_driving(customers: [Customer], drivers: [Driver], effort: Effort) -> Int {
  business = samples.company(customers, drivers)
  plan = make_plan(business, effort)
  expect plan.outcomes.all(outcome => outcome is :accepted(_))
  driving_in(business, plan.rounds) else panic("nobody is home late")
}

// Plans for the regions together, with the rows in any order.
fn expect_shared_trips(edit rng: random.Rng, regions: [Region], effort: Effort) {
  var customers = regions.flat_map(region => region.customers)
  var drivers = regions.flat_map(region => region.drivers)
  rng.shuffle(edit customers)
  rng.shuffle(edit drivers)
  expect planned_driving(customers, drivers, effort)
    <= regions.sum(region => region.driving_seconds)
}

fn random_visits(edit rng: random.Rng) -> Visits {
  if rng.chance(0.7) { 1 << rng.below(4) } else { rng.between(1, 12) }
}

// Draws the rounds first, and then weekdays, gaps and hours that allow those rounds among others.
// The village is about 45 km north of its driver.
fn random_village(edit rng: random.Rng, east: Int, frequencies: [Visits]) -> Region {
  var customers = List<Customer>(), rounds = [List<CustomerId>(); cycle_days]
  for id, visits in frequencies {
    var next = customer(place(east + rng.below(3), 45 + rng.below(3)), visits, rng.between(20, 40))
    var costs: DayCosts = [none; cycle_days]
    for day in 0..cycle_days { costs[day] = rng.below(100) - 10_000 * rounds[day].size }
    pattern = cheapest_pattern(next.contract, costs) else panic("every day is open")
    for day in pattern.days { rounds[day].push(id) }

    next.contract.weekdays = rng.sample(Weekday.all, rng.below(5))
    for day in pattern.days { next.contract.weekdays.push_unique(weekday_of(day)) }
    if rng.chance(0.3) {
      next.contract.min_gap = rng.between(1, next.contract.min_gap)
    }

    if rng.chance(0.3) { next.contract.max_gap += rng.below(20) }
    customers.push(next)
  }

  // The days of those rounds have only just enough time for them.
  var person = driver(place(east, 0), rng.sample(Weekday.all, rng.below(8)), 140)
  business = samples.company(customers, [person])
  quickest = in_quickest_order(business, [rounds])
  for day, stops in quickest[0] {
    if stops.is_empty() { continue }
    end = 480 + work_seconds(business, person.home, stops).ceil_div(60)
    person.shifts[day % 7] = Shift { start: 480, end: max(end, person.shifts[day % 7]?.end else 0) }
  }

  driving_seconds = driving_in(samples.company(customers, [person]), quickest)
    else panic("the hours fit the rounds")
  Region { customers, drivers: [person], driving_seconds }
}

// Drivers who live nearer to a village than its own does, but have time for only one visit a day.
fn random_rivals(edit rng: random.Rng, count: Size) -> Region {
  drivers = List.filled_by(count, _ => {
    driver(place(0, rng.between(1, 5)), rng.sample(Weekday.all, rng.between(1, 7)), 119)
  })

  Region { customers: [], drivers, driving_seconds: 0 }
}

test "two or three neighbors never drive more than in rounds that suit them all" (seed: u32) {
  set_time_limit(120s)
  var rng = random.new(seed)
  frequencies = List.filled(rng.between(2, 3), random_visits(edit rng))
  village = random_village(edit rng, 0, frequencies)
  rival_count = [0, 2, 300][rng.below(3)]
  rivals = random_rivals(edit rng, rival_count)
  expect_shared_trips(edit rng, [village, rivals], 1)
}

test "neighbors share trips even if some are visited more often" (seed: u32) {
  set_time_limit(120s)
  var rng = random.new(seed)
  count = rng.between(2, 3)
  frequencies = List.filled_by(count, _ => random_visits(edit rng))
  village = random_village(edit rng, 0, frequencies)
  rival_count = rng.below(3)
  rivals = random_rivals(edit rng, rival_count)
  expect_shared_trips(edit rng, [village, rivals], 10)
}

test "each of several villages shares trips, whatever its size" {
  set_time_limit(120s)
  var rng = random.new(each(0..8)), villages = List<Region>()
  for east in [0, 100, 200] {
    visits: Visits = 1 << rng.below(4)
    frequencies = List.filled(rng.between(2, 5), visits)
    villages.push(random_village(edit rng, east, frequencies))
  }

  rivals = random_rivals(edit rng, 2)
  expect_shared_trips(edit rng, villages + [rivals], 100)
}

// Draws the rounds first, and then weekdays and hours that allow them. Each of the town's streets
// also allows a weekday of its own. The first house is visited most often, and the others may be
// visited on just some of its days. The town is about 45 km north of its driver.
fn random_town(edit rng: random.Rng, east: Int, houses: Size) -> Region {
  streets = [place(east - 1, 45), place(east, 46), place(east + 1, 45)]
  street_count = rng.between(2, 3)
  own_days = rng.sample(Weekday.all, street_count)
  most_visits: Visits = 1 << rng.below(4)
  is_mixed = rng.chance(0.5)

  var customers = List<Customer>(), rounds = [List<CustomerId>(); cycle_days]
  for id in 0..houses {
    street = id * street_count / houses
    visits = if is_mixed and id > 0 { min(most_visits, 1 << rng.below(4)) } else { most_visits }
    var next = customer(streets[street], visits, rng.between(1, 5))
    var costs: DayCosts = [none; cycle_days]
    for day in 0..cycle_days {
      if id == 0 or not rounds[day].is_empty() { costs[day] = rng.below(100) }
    }

    pattern = cheapest_pattern(next.contract, costs) else panic("the first house's days will do")
    next.contract.weekdays = [own_days[street]]
    for day in pattern.days {
      rounds[day].push(id)
      next.contract.weekdays.push_unique(weekday_of(day))
    }

    customers.push(next)
  }

  // Frequent customers next door to the driver add no driving, but may be in any of the rounds.
  for _ in 0..rng.below(3) {
    customers.push(customer(place(east, 0), 4 * rng.between(2, 7), 1))
  }

  // The days of the town's rounds have time for everyone, and the others have time for some.
  long_day = 100 + customers.sum(house => house.minutes)
  short_day = rng.between(100, long_day)
  var person = driver(place(east, 0), Weekday.all, short_day)
  for day, stops in rounds {
    if not stops.is_empty() {
      person.shifts[day % 7] = Shift { start: 480, end: 480 + long_day }
    }
  }

  // Any other drivers live a little nearer, and have only short days.
  rivals = List.filled([0, 2, 50][rng.below(3)], driver(place(east, 1), Weekday.all, short_day))
  driving_seconds = driving_in(samples.company(customers, [person]), [rounds])
    else panic("the hours fit the rounds")
  Region { customers, drivers: [person] + rivals, driving_seconds }
}

test "a town of any size drives no more than in rounds that suit it all" {
  set_time_limit(120s)
  var rng = random.new(each(0..6))
  town = random_town(edit rng, 0, each(12, 25, 50, 100))
  expect_shared_trips(edit rng, [town], 20)
}

test "each of several towns shares trips" {
  set_time_limit(120s)
  var rng = random.new(each(0..4)), towns = List<Region>()
  for east in [0, 200, 400] {
    houses = rng.between(20, 60)
    towns.push(random_town(edit rng, east, houses))
  }

  expect_shared_trips(edit rng, towns, 20)
}

// Villages in different directions from one depot, with just enough drivers to give each its own
// rounds. Those take from 70% of a day to nearly all of it, so a round has little time to wander.
fn random_county(edit rng: random.Rng) -> Region {
  directions = [(17, 0), (12, 12), (0, 17), (-12, 12), (-17, 0), (-12, -12), (0, -17), (12, -12)]
  (visits, driver_count, village_count): (Visits, Int, Int) = match rng.below(3) {
    0 => (4, 1, 4)
    1 => (8, 2, 4)
    else => (16, 3, 3)
  }

  houses = rng.between(25, 40)
  minutes = rng.between(2, 8)
  var customers = List<Customer>(), driving_seconds = 0, longest_seconds = 0
  for (east, north) in rng.sample(directions, village_count) {
    // Its houses are on two streets that are a kilometer apart.
    village = List.filled_by(
      houses,
      house => customer(place(east, north + 2 * house / houses), visits, minutes),
    )
    seconds = work_seconds(
      samples.company(village, []),
      place(0, 0),
      List.filled_by(houses, house => house),
    )
    driving_seconds += visits * (seconds - houses * minutes * 60)
    longest_seconds = max(longest_seconds, seconds)
    customers.append(village)
  }

  hours = longest_seconds.ceil_div(60) * 100 / rng.between(70, 98)
  person = driver(place(0, 0), [:monday, :tuesday, :thursday, :friday], hours)
  Region { customers, drivers: List.filled(driver_count, person), driving_seconds }
}

test "in any order of rows, villages are all served with little more driving than a round each" {
  set_time_limit(120s)
  var rng = random.new(each(0..24)), county = random_county(edit rng)
  rng.shuffle(edit county.customers)
  expect planned_driving(county.customers, county.drivers, 1) <= county.driving_seconds * 11 / 10
}
