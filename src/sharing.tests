import ./calendar { Weekday, cycle_days, weekday_of }
import ./company { Company, Customer, Driver, Rounds, Shift }
import ./contract { Visits }
import ./patterns { DayCosts, cheapest_pattern }
import ./planner { make_plan }
import ./samples { customer, driver, place }
import ./timetable { work_seconds }

fn driving_in(business: Company, id: DriverId, rounds: Rounds) -> Int {
  rounds.sum(stops => {
    work_seconds(business, business.drivers[id].home, stops)
      - stops.sum(stop => business.customers[stop].minutes * 60)
  })
}

// The drivers could serve all of the customers with this much driving.
data Town { customers: List<Customer>, drivers: List<Driver>, driving_seconds: Int }

// Draws the rounds first, and then weekdays and hours that allow them. Each of the town's streets
// also allows a weekday of its own. The first house is visited most often, and the others may be
// visited on just some of its days. The town is about 45 km north of its driver.
fn random_town(edit rng: random.Rng, east: Int, houses: Size) -> Town {
  streets = [place(east - 1, 45), place(east, 46), place(east + 1, 45)]
  street_count = rng.between(2, 3)
  own_days = rng.sample(Weekday.all, street_count)
  most_visits: Visits = 1 << rng.below(4)
  is_mixed = rng.chance(0.5)

  var customers = List<Customer>(), rounds = [List<CustomerId>(); cycle_days]
  for id in 0..houses {
    street = id * street_count / houses
    visits = if is_mixed and id > 0 { min(most_visits, 1 << rng.below(4)) } else { most_visits }
    var next = customer(streets[street], visits, rng.between(1, 5))
    var costs: DayCosts = [none; cycle_days]
    for day in 0..cycle_days {
      if id == 0 or not rounds[day].is_empty() { costs[day] = rng.below(100) }
    }

    pattern = cheapest_pattern(next.contract, costs) else panic("the first house's days will do")
    next.contract.weekdays = [own_days[street]]
    for day in pattern.days {
      rounds[day].push(id)
      next.contract.weekdays.push_unique(weekday_of(day))
    }

    customers.push(next)
  }

  // Frequent customers next door to the driver add no driving, but may be in any of the rounds.
  for _ in 0..rng.below(3) {
    customers.push(customer(place(east, 0), 4 * rng.between(2, 7), 1))
  }

  // The days of the town's rounds have time for everyone, and the others have time for some.
  long_day = 100 + customers.sum(house => house.minutes)
  short_day = rng.between(100, long_day)
  var person = driver(place(east, 0), Weekday.all, short_day)
  for day, stops in rounds {
    if not stops.is_empty() {
      person.shifts[day % 7] = Shift { start: 480, end: 480 + long_day }
    }
  }

  // Any other drivers live a little nearer, and have only short days.
  rivals = List.filled([0, 2, 50][rng.below(3)], driver(place(east, 1), Weekday.all, short_day))
  driving_seconds = driving_in(samples.company(customers, [person]), 0, rounds)
  Town { customers, drivers: [person] + rivals, driving_seconds }
}

// Plans for the towns, with the rows in any order.
fn expect_shared_trips(edit rng: random.Rng, towns: [Town]) {
  var customers = towns.flat_map(town => town.customers)
  var drivers = towns.flat_map(town => town.drivers)
  rng.shuffle(edit customers)
  rng.shuffle(edit drivers)
  business = samples.company(customers, drivers)
  plan = make_plan(business, 20)
  expect plan.outcomes.all(outcome => outcome is :accepted(_))
  expect List.filled_by(drivers.size, id => driving_in(business, id, plan.rounds[id])).sum()
    <= towns.sum(town => town.driving_seconds)
}

test "a town of any size drives no more than in rounds that suit it all" {
  set_time_limit(120s)
  var rng = random.new(each(0..6))
  town = random_town(edit rng, 0, each(12, 25, 50, 100))
  expect_shared_trips(edit rng, [town])
}

test "each of several towns shares trips" {
  set_time_limit(120s)
  var rng = random.new(each(0..4)), towns = List<Town>()
  for east in [0, 200, 400] {
    houses = rng.between(20, 60)
    towns.push(random_town(edit rng, east, houses))
  }

  expect_shared_trips(edit rng, towns)
}

// Villages in different directions from one depot, with just enough drivers to give each its own
// rounds. Those take from 70% of a day to nearly all of it, so a round has little time to wander.
fn random_county(edit rng: random.Rng) -> Town {
  directions = [(17, 0), (12, 12), (0, 17), (-12, 12), (-17, 0), (-12, -12), (0, -17), (12, -12)]
  (visits, driver_count, village_count): (Visits, Int, Int) = match rng.below(3) {
    0 => (4, 1, 4)
    1 => (8, 2, 4)
    else => (16, 3, 3)
  }

  houses = rng.between(25, 40)
  minutes = rng.between(2, 8)
  var customers = List<Customer>(), driving_seconds = 0, longest_seconds = 0
  for (east, north) in rng.sample(directions, village_count) {
    // Its houses are on two streets that are a kilometer apart.
    village = List.filled_by(
      houses,
      house => customer(place(east, north + 2 * house / houses), visits, minutes),
    )
    seconds = work_seconds(
      samples.company(village, []),
      place(0, 0),
      List.filled_by(houses, house => house),
    )
    driving_seconds += visits * (seconds - houses * minutes * 60)
    longest_seconds = max(longest_seconds, seconds)
    customers.append(village)
  }

  hours = longest_seconds.ceil_div(60) * 100 / rng.between(70, 98)
  person = driver(place(0, 0), [:monday, :tuesday, :thursday, :friday], hours)
  Town { customers, drivers: List.filled(driver_count, person), driving_seconds }
}

test "in any order of rows, villages are all served with little more driving than a round each" {
  set_time_limit(120s)
  var rng = random.new(each(0..24)), county = random_county(edit rng)
  rng.shuffle(edit county.customers)
  business = samples.company(county.customers, county.drivers)
  plan = make_plan(business, 1)
  expect plan.outcomes.all(outcome => outcome is :accepted(_))
  expect List.filled_by(plan.rounds.size, id => driving_in(business, id, plan.rounds[id])).sum()
    <= county.driving_seconds * 11 / 10
}

test "a party has everyone in the nearest rounds, and whoever shares their other rounds" {
  // Each is visited weekly, but for the second, who links Monday's round to Thursday's.
  var customers = List<Customer>()
  days: List<List<Weekday>> = [
    [:monday],
    [:monday, :thursday],
    [:thursday],
    [:tuesday],
    [:friday],
    [:sunday],
  ]
  for id, north in [10, 40, 41, 30, 20, 11] {
    var next = customer(place(0, north), 4 * days[id].size)
    next.contract.weekdays = days[id]
    customers.push(next)
  }

  business = samples.company(customers, [driver(place(0, 0), Weekday.all)])
  var draft = Draft(business)
  for id in 0..5 { expect book(edit draft, id, [0]) }

  expect in_nearest_rounds(draft, 0, 1).sorted() == [0, 1, 2]
  expect in_nearest_rounds(draft, 0, 2).sorted() == [0, 1, 2, 4]
  expect in_nearest_rounds(draft, 0, 9).sorted() == [0, 1, 2, 3, 4]
  expect in_nearest_rounds(draft, 5, 2).sorted() == [0, 1, 2, 5]
}

test "the roomiest driver is near, and has time to spare on an allowed day" {
  var house = customer(place(0, 0), 4, 300)
  house.contract.weekdays = [:monday]
  business = samples.company(
    [house, house],
    [
      driver(place(0, 1), [:tuesday]),
      driver(place(0, 10), [:monday], 240),
      driver(place(0, 11), [:monday]),
      driver(place(0, 40), [:monday]),
    ],
  )

  var draft = Draft(business)
  expect roomiest_driver(draft, 0) == 2
  expect book(edit draft, 1, [2])
  expect roomiest_driver(draft, 0) == 1
}
