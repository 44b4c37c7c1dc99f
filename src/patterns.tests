import random
import ./calendar { Weekday }
import ./contract { Visits, default_gaps }

const free: DayCosts = [some(0); cycle_days]

test "the cheapest pair of weekdays is chosen, and priced over all four weeks" {
  contract = Contract { visits: 8, weekdays: copy Weekday.all, min_gap: 3, max_gap: 4 }
  var costs: DayCosts = [some(10); cycle_days]
  costs[8] = 1
  costs[26] = none
  expect cheapest_pattern(contract, costs)
    == Pattern { days: [1, 4, 8, 11, 15, 18, 22, 25], cost: 71 }
}

test "after a saved visit, the changeover gap comes first and the cost next" {
  contract = Contract { visits: 2, weekdays: copy Weekday.all, min_gap: 12, max_gap: 16 }
  var costs: DayCosts = [none; cycle_days]
  for day in 0..cycle_days { costs[day] = day % 14 }

  // From day 25, the limits allow a first visit on days 9 to 13.
  expect cheapest_pattern(contract, costs, 25)?.days == [9, 23]
  for day in 9..=13 { costs[day] = none }
  expect cheapest_pattern(contract, costs, 25)?.days == [8, 22]

  // From day 3, every gap is too long.
  costs[0] = 1000
  expect cheapest_pattern(contract, costs, 3)?.days == [0, 14]
}

test "the default gaps suit a five-day week, for as many visits as it has room for" {
  visits = each(1..=20)
  (min_gap, max_gap) = default_gaps(visits)
  contract = Contract { visits, weekdays: copy Weekday.all[..5], min_gap, max_gap }
  expect cheapest_pattern(contract, free) is some(pattern) and contract.allows(pattern.days)
}

// The lowest cost of any allowed pattern that starts with `chosen` and goes on with some of `open`.
fn cheapest_by_trying_all(contract: Contract, costs: DayCosts, chosen: [Day], open: [Day]) -> Int? {
  if chosen.size == contract.visits {
    if not contract.allows(chosen) { return none }
    return chosen.sum(day => costs[day] else panic("only open days are chosen"))
  }

  if chosen.size + open.size < contract.visits { return none }
  var totals = List<Int>()
  for at, day in open {
    if cheapest_by_trying_all(contract, costs, chosen + [day], open[at + 1..]) is some(total) {
      totals.push(total)
    }
  }

  totals.min()
}

test "the pattern is as cheap as any that's allowed" (seed: u32) {
  var rng = random.new(seed), costs: DayCosts = [none; cycle_days], open = List<Day>()
  visits: Visits = rng.between(1, 8)
  weekdays = rng.sample(Weekday.all, rng.between(1, 4))
  for day in 0..cycle_days {
    if rng.chance(0.1) { continue }
    costs[day] = rng.below(50)
    if weekdays.has(weekday_of(day)) { open.push(day) }
  }

  min_gap = rng.between(1, cycle_days / visits)
  max_gap = cycle_days / visits + rng.below(6)
  contract = Contract { visits, weekdays, min_gap, max_gap }
  found = cheapest_pattern(contract, costs)
  expect found?.cost == cheapest_by_trying_all(contract, costs, [], open)
  if found is some(pattern) {
    expect contract.allows(pattern.days)
    expect pattern.days.sum(day => costs[day] else panic("a closed day was chosen")) == pattern.cost
  }
}
