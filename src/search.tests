import ./best_plan { best_possible_score, with_booking }
import ./calendar { Day, Weekday, weekday_of }
import ./company { Company, Customer, Driver, Rounds, Shift }
import ./contract { Visits }
import ./driving { driving_in, in_quickest_order }
import ./planner { make_plan }
import ./samples { customer, driver, place }
import ./score { Score }

test "each village gets a day of its own" {
  // The villages take turns in the list, and a day has time for five visits.
  var customers = List<Customer>()
  for house in 0..4 {
    for (east, north) in [(15, 0), (0, 15), (-15, 0)] {
      customers.push(customer(place(east + house % 2, north + house / 2), 4, 60))
    }
  }

  person = driver(place(0, 0), [:monday, :tuesday, :wednesday], 390)
  plan = make_plan(samples.company(customers, [person]), 10)
  for stops in plan.rounds[0] {
    expect stops.is_empty() or (stops.size == 4 and stops.all(stop => stop % 3 == stops[0] % 3))
  }
}

test "the same input gives the same plan" {
  business = samples.random_company(7, 20, 2)
  expect make_plan(business, 2).rounds == make_plan(business, 2).rounds
}

// Every pattern of a fortnightly, weekly or twice-weekly customer on Mondays and Thursdays.
const all_patterns: List<List<Day>> = [
  [0, 14],
  [3, 17],
  [7, 21],
  [10, 24],
  [0, 7, 14, 21],
  [3, 10, 17, 24],
  [0, 3, 7, 10, 14, 17, 21, 24],
]

// Tries every way to serve or decline the customers from `next` on.
fn best_score(business: Company, rounds: [Rounds], next: CustomerId, accepted: Int) -> Score? {
  driving_seconds = try driving_in(business, in_quickest_order(business, rounds))
  if next == business.customers.size { return Score { accepted, driving_seconds } }

  var scores = [best_score(business, rounds, next + 1, accepted)] + List<Score?>()
  for id in 0..rounds.size {
    for days in all_patterns.filter(days => days.size == business.customers[next].contract.visits) {
      var with_next = copy rounds
      for day in days { with_next[id][day].push(next) }
      scores.push(best_score(business, with_next, next + 1, accepted + 1))
    }
  }

  scores.filter_map(score => score).min_by(score => (-score.accepted, score.driving_seconds))
}

test "in a tiny company, the search finds the best plan that there is" {
  var rng = random.new(each(0..40)), drivers = List<Driver>(), customers = List<Customer>()
  for _ in 0..rng.between(1, 2) {
    drivers.push(driver(place(rng.below(20), rng.below(20)), [:monday, :thursday], 120))
  }

  for _ in 0..7 - drivers.size {
    customers.push(
      customer(place(rng.below(20), rng.below(20)), 2 << rng.below(3), rng.between(10, 60))
    )
  }

  business = samples.company(customers, drivers)
  plan = make_plan(business, 10)
  empty = drivers.map(_ => [List<CustomerId>(); 28])
  best = best_score(business, empty, 0, 0) else panic("declining everyone is a plan")
  expect plan.outcomes.count(outcome => outcome is :accepted(_)) == best.accepted
  expect driving_in(business, plan.rounds) == best.driving_seconds

  // The quicker way to try every plan, which the next tests use, agrees with this one.
  expect best_possible_score(business) == best
}

// Its drivers' hours differ from day to day, and its customers have every kind of limit.
fn varied_company(seed: Int) -> Company {
  var rng = random.new(seed), drivers = List<Driver>(), customers = List<Customer>()
  for _ in 0..rng.between(1, 3) {
    var person = driver(place(rng.below(20), rng.below(20)), [])
    for weekday in rng.sample(Weekday.all, rng.between(1, 4)) {
      start = rng.between(360, 600)
      person.shifts[Int(weekday)] = Shift { start, end: start + rng.between(60, 180) }
    }

    drivers.push(person)
  }

  for _ in 0..rng.between(4, 5) {
    frequencies: [Visits; 8] = [1, 1, 2, 2, 3, 4, 6, 8]
    visits = frequencies[rng.below(8)]
    var next = customer(place(rng.below(20), rng.below(20)), visits, rng.between(10, 60))
    if rng.chance(0.5) {
      next.contract.weekdays = rng.sample(Weekday.all, rng.between(2, 5))
    }

    if rng.chance(0.4) {
      next.contract.min_gap = max(28 / visits - rng.below(4), 1)
      next.contract.max_gap = 28.ceil_div(visits) + rng.below(4)
    }

    if rng.chance(0.3) { next.required_driver = rng.below(drivers.size) }
    customers.push(next)
  }

  samples.company(customers, drivers)
}

fn score_of_plan(business: Company, effort: Effort) -> Score {
  plan = make_plan(business, effort)
  driving_seconds = driving_in(business, plan.rounds) else panic("nobody is home late")
  var score = Score { accepted: 0, driving_seconds }
  for id, outcome in plan.outcomes {
    :accepted(service) = outcome else continue
    score = with_booking(score, business, id, service.driver, service.days.map(day => Int(day)))
  }

  score
}

test "the search finds the best plan with any visits, weekdays, gaps, hours and required drivers" {
  set_time_limit(120s)
  business = varied_company(each(0..100))
  expect score_of_plan(business, 10) == best_possible_score(business)
}

// Of the first 1,500 companies, an effort of 10 falls short only in this one and the next test's.
test "the default effort finds a best plan that less effort misses" {
  business = varied_company(110)
  expect score_of_plan(business, 100) == best_possible_score(business)
}

// Here a fortnightly customer shares a trip with a monthly neighbor, though sharing both trips with
// someone farther off would save more. The best plan isn't promised.
test "the one known miss accepts as many, and drives at most two minutes and four seconds more" {
  business = varied_company(451)
  best = best_possible_score(business)
  expect best == Score { accepted: 5, driving_seconds: 6123 }
  expect score_of_plan(business, 100).is_as_good_as(best, 124)
}

test "a whole village moves to its one common day, though no three would save by moving" {
  var customers = List<Customer>()
  for house in 0..each(8, 16) {
    var next = customer(place(house / 4, 45 + house % 4), 4, 10)
    next.contract.weekdays = [Weekday.all[house % 2], :friday]
    customers.push(next)
  }

  plan = make_plan(samples.company(customers, [driver(place(0, 0), Weekday.all)]), 100)
  for outcome in plan.outcomes {
    expect outcome == :accepted(Service { driver: 0, days: [4, 11, 18, 25] })
  }
}

test "neighbors who can't save by moving keep the earliest day" {
  customers = List.filled(each(1..=3), customer(place(0, 45), 1))
  plan = make_plan(samples.company(customers, [driver(place(0, 0), Weekday.all)]), 10)
  expect plan.rounds[0][0].size == customers.size
}

test "a declined neighbor is fitted in with a distant driver who has time for both" {
  var customers = List.filled(2, customer(place(0, 0), 4, 40))
  customers[1].minutes = 50

  // The first has time for either customer, the last for both, and the rest for neither.
  drivers = [driver(place(0, 0), [:monday], 60)]
    + List.filled(300, driver(place(0, 0), [:monday], 30))
    + [driver(place(0, 45), [:friday])]
  business = samples.company(customers, drivers)
  empty = Draft(business)
  var current = Draft(business), search = Search(empty, [0, 1])
  expect book(edit current, 0, [0])

  search.bring_together(edit current, 0)
  expect current.rounds(301)[4] == [0, 1]
}

test "canceling those in the way makes room for all eight visits of a declined customer" {
  // Eight monthly customers fill every Monday and Thursday.
  customers = List.filled(8, customer(place(1, 0), 1, 50)) + [customer(place(2, 0), 8, 20)]
  business = samples.company(customers, [driver(place(0, 0), [:monday, :thursday], 60)])
  var current = Draft(business)
  for id in 0..8 { expect book(edit current, id, [0]) }
  expect not book(edit current, 8, [0])

  empty = Draft(business)
  var search = Search(empty, List.filled_by(9, id => id))
  for id in search.in_the_way(current, [8, 0]) { current.cancel(id) }
  expect book(edit current, 8, [0])
}

test "way is made with a distant driver, if the neighbors' driver works the wrong days" {
  var on_sunday = customer(place(0, 0), 4, 20)
  on_sunday.contract.weekdays = [:sunday]
  business = samples.company(
    [on_sunday, customer(place(0, 0), 4), customer(place(15, 0), 4, 50)],
    [driver(place(0, 0), [:monday]), driver(place(15, 0), [:sunday], 60)],
  )

  var current = Draft(business)
  expect book(edit current, 1, [0])
    and book(edit current, 2, [1])
    and not book(edit current, 0, [0, 1])

  empty = Draft(business)
  var search = Search(empty, [0, 1, 2])
  for _ in 0..10 { expect search.in_the_way(current, [0, 1]) == [0, 2] }
}

// Its customers compete for a few short rounds.
fn crowded_company(seed: Int) -> Company {
  var rng = random.new(seed), drivers = List<Driver>(), customers = List<Customer>()
  for _ in 0..rng.between(1, 2) {
    drivers.push(
      driver(place(rng.below(20), rng.below(20)), [:monday, :thursday], rng.between(80, 160))
    )
  }

  for _ in 0..8 - drivers.size {
    customers.push(
      customer(place(rng.below(20), rng.below(20)), 2 << rng.below(3), rng.between(5, 40))
    )
  }

  samples.company(customers, drivers)
}

fn tiny_company(seed: Int) -> Company {
  if seed % 2 == 0 { varied_company(seed) } else { crowded_company(seed) }
}

test "after any changes to a tiny company, the search finds the plan that best meets the aims" {
  set_time_limit(120s)
  seed = each(0..100)
  business = samples.after_changes(seed + 7777, tiny_company(seed))
  expect score_of_plan(business, 10) == best_possible_score(business)
}

// Its saved plan was drawn with no regard for room, and most of the drivers in it have gone.
fn upset_company(seed: Int) -> Company {
  business = tiny_company(seed)
  var rng = random.new(seed + 99999), text = "week,day,driver,name,minutes\n"
  for id, person in business.customers {
    if rng.chance(0.15) { continue }

    var costs: DayCosts = [none; cycle_days]
    for day in 0..cycle_days {
      at_work = business.drivers.count(other => other.shifts[day % 7] is not none)
      costs[day] = rng.below(100) - 1000 * at_work
    }

    pattern = cheapest_pattern(person.contract, costs) else continue
    saved_driver = rng.below(business.drivers.size + 2)
    for day in pattern.days {
      text.add("{day / 7 + 1},{weekday_of(day).short},D{saved_driver},C{id},{person.minutes}\n")
    }
  }

  samples.with_saved(business, text)
}

test "the search best meets the aims when most returning customers have to move" {
  set_time_limit(120s)
  business = upset_company(each(0..40))
  expect score_of_plan(business, 10) == best_possible_score(business)
}

// In these two, the best plan is missed if each customer takes their saved days whenever they can.
test "saved days are given up for the sake of other returning customers" {
  set_time_limit(120s)
  business = upset_company(each(152, 1607))
  expect score_of_plan(business, 100) == best_possible_score(business)
}

test "the search finds the best plan when drivers have breaks" {
  set_time_limit(120s)
  seed = each(0..40)
  business = samples.with_breaks(seed, tiny_company(seed))
  expect score_of_plan(business, 10) == best_possible_score(business)
}
