// Finds the cheapest pattern of days that a contract allows, given a price for each day.
import ./calendar { Day, cycle_days, weekday_of }
import ./contract { Contract }

// What a visit would cost on each day of the cycle, or none if there can't be one.
pub type DayCosts = [Int?; cycle_days]

pub data Pattern { days: List<Day>, cost: Int }

// Some visits within the contract's first period. Bit n of `days` is set for a visit on day n.
data Chain { days: Int, cost: Int }

pub fn cheapest_pattern(contract: Contract, costs: DayCosts) -> Pattern? {
  period = contract.period()
  repeated = repeated_costs(contract, costs)
  var best: Chain? = none
  for first in 0..period {
    chain = cheapest_chain(contract, repeated, first) else continue
    best = cheaper(best, chain)
  }

  chosen = try best
  var days = List<Day>()
  for day in 0..cycle_days {
    if (chosen.days >> (day % period)) & 1 == 1 { days.push(day) }
  }

  Pattern { days, cost: chosen.cost }
}

// For each day of the first period, the cost of a visit on that day of every period.
fn repeated_costs(contract: Contract, costs: DayCosts) -> DayCosts {
  period = contract.period()
  var totals: DayCosts = [none; cycle_days]
  for day in 0..period {
    if contract.weekdays.has(weekday_of(day)) { totals[day] = cost_every(period, day, costs) }
  }

  totals
}

fn cost_every(period: Int, first: Day, costs: DayCosts) -> Int? {
  var total = 0
  for day in first..cycle_days by period { total += try costs[day] }
  total
}

// The cheapest way to make one period's visits, when the earliest is on the day `first`.
fn cheapest_chain(contract: Contract, costs: DayCosts, first: Day) -> Chain? {
  period = contract.period()
  first_cost = try costs[first]
  var ending_on: [Chain?; cycle_days] = [none; cycle_days]
  ending_on[first] = Chain { days: 1 << first, cost: first_cost }

  // Each pass adds a visit. It goes backward so that it reads only the last pass's chains.
  for _ in 1..contract.visits * period / cycle_days {
    for day in reverse first..period {
      ending_on[day] = none
      cost = costs[day] else continue
      for previous in max(first, day - contract.max_gap)..=day - contract.min_gap {
        chain = ending_on[previous] else continue
        longer = Chain { days: chain.days | (1 << day), cost: chain.cost + cost }
        ending_on[day] = cheaper(ending_on[day], longer)
      }
    }
  }

  var best: Chain? = none
  for last in first..period {
    chain = ending_on[last] else continue
    closing_gap = first + period - last
    if contract.min_gap <= closing_gap <= contract.max_gap { best = cheaper(best, chain) }
  }

  best
}

fn cheaper(best: Chain?, other: Chain) -> Chain {
  if best is some(chain) and chain.cost <= other.cost { chain } else { other }
}
