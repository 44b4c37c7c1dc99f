// Finds the cheapest pattern of days that a contract allows, given a price for each day.
part proofs/patterns

import ./calendar { Day, cycle_days, falls_on, weekday_of }
import ./contract { Contract, can_be_kept, repeats_after }

// What a visit would cost on each day of the cycle, or none if there can't be one.
pub type DayCosts = [Int?; cycle_days]

pub data Pattern { days: List<Day>, cost: Int }

// Some visits within the contract's first period. Bit n of `days` is set for a visit on day n, and
// `listed` has the same days in order.
data Chain { days: Int, cost: Int, listed: ProofOnly<List<Day>> }

pub spec fn are_open(costs: DayCosts, days: [Day]) -> Bool {
  every day in days { costs[day] is not none }
}

// Given the day of a saved plan's last visit, it chooses among just the patterns that bring the
// changeover gap nearest its limits.
pub fn cheapest_pattern(contract: Contract, costs: DayCosts, last_saved: Day? = none) -> Pattern? {
  claim if result is some(pattern) {
    contract.is_kept_by(pattern.days) and are_open(costs, pattern.days)
  }

  // It finds a pattern whenever there is one.
  claim if result is none {
    every days: List<Day> { not (contract.is_kept_by(days) and are_open(costs, days)) }
  }

  claim if result is some(pattern) and last_saved is some(last) {
    every days: List<Day> {
      if contract.is_kept_by(days) and are_open(costs, days) {
        contract.days_outside(last, pattern.days[0]) <= contract.days_outside(last, days[0])
      }
    }
  }

  period = contract.period()
  repeated = repeated_costs(contract, costs)
  var best: Chain? = none, least_miss = 0
  for first in 0..period {
    invariant if best is some(chain) { is_whole(contract, repeated, chain) }
    invariant if best is none {
      every earlier in 0..first { not can_close(contract, repeated, earlier) }
    }

    invariant if best is some(chain) and last_saved is some(last) {
      least_miss == contract.days_outside(last, chain.listed[0]) and every earlier in 0..first {
        if can_close(contract, repeated, earlier) {
          least_miss <= contract.days_outside(last, earlier)
        }
      }
    }

    miss = if last_saved is some(last) { contract.changeover_miss(last, first) } else { 0 }
    if best is not none and miss > least_miss { continue }
    chain = cheapest_chain(contract, repeated, first) else continue
    best = if miss < least_miss { chain } else { cheaper(best, chain) }
    least_miss = miss
  }

  prove every days: List<Day> {
    if contract.is_kept_by(days) and are_open(costs, days) {
      best is not none
        and if last_saved is some(last) { least_miss <= contract.days_outside(last, days[0]) }
    }
  } by {
    pattern_begins_with_chain(contract, costs, repeated, days)
  }

  chosen = try best
  days = chosen.over_cycle(contract)
  proof repeated_chain_is_pattern(contract, costs, repeated, chosen, days)
  Pattern { days, cost: chosen.cost }
}

// Whether any days at all keep the contract.
pub fn has_pattern(contract: Contract) -> Bool {
  claim result == can_be_kept(contract)

  cheapest_pattern(contract, [some(0); cycle_days]) is not none
}

// The chain's days, and the same days in each later period.
fn Chain.over_cycle(self, contract: Contract) -> List<Day> {
  proved require @has_listed_bits() and is_rising(@listed)
  proved require @listed.size == visits_per_period(contract)
  claim is_repetition(contract, @listed, result)

  period = contract.period()
  var days = List<Day>()
  for day in 0..cycle_days {
    invariant days.size <= @listed.size and days == @listed[..days.size]
    invariant every at, listed in @listed { (listed < day) == (at < days.size) }

    if has_bit(@days, day) { days.push(day) }
  }

  count = days.size
  for at in count..contract.visits {
    invariant days.size == at and days[..count] == @listed

    days.push(days[at - count] + period)
  }

  days
}

fn has_bit(days: Int, day: Day) -> Bool { (days >> day) & 1 == 1 }

// For each day of the first period, the cost of a visit on that day of every period.
fn repeated_costs(contract: Contract, costs: DayCosts) -> DayCosts {
  claim is_folded(contract, costs, result)

  period = contract.period()
  var totals: DayCosts = [none; cycle_days]
  for day in 0..period {
    if contract.weekdays.has(weekday_of(day)) { totals[day] = cost_every(period, day, costs) }
  }

  totals
}

fn cost_every(period: Int, first: Day, costs: DayCosts) -> Int? {
  proved require period is 7 | 14 | 28 and first < period
  claim (result is not none) == is_open_every(period, first, costs)

  var total = 0
  for day in first..cycle_days by period { total += try costs[day] }
  total
}

// The cheapest way to make one period's visits, when the earliest is on the day `first`.
fn cheapest_chain(contract: Contract, costs: DayCosts, first: Day) -> Chain? {
  proved require first < contract.period()
  claim if result is some(chain) {
    is_whole(contract, costs, chain) and chain.listed[0] == first
  }

  claim if result is none { not can_close(contract, costs, first) }

  period = contract.period()
  first_cost = try costs[first]
  var ending_on: Chains = [none; cycle_days]
  ending_on[first] = Chain.only(first, first_cost)

  for count in 1..contract.visits * period / cycle_days {
    invariant every last in first..period {
      is_entry(contract, costs, first, count, last, ending_on[last])
    }

    add_visit(edit ending_on, contract, costs, first, proof_only(count))
  }

  var best: Chain? = none
  for last in first..period {
    invariant if best is none {
      every earlier in first..last { not can_close_on(contract, costs, first, earlier) }
    }

    chain = ending_on[last] else continue
    closing_gap = first + period - last
    if contract.min_gap <= closing_gap <= contract.max_gap { best = cheaper(best, chain) }
  }

  best
}

// For each day, the cheapest chain that ends on it.
type Chains = [Chain?; cycle_days]

// Replaces chains of `count` visits with chains of one more. It goes backward so that it reads only
// the shorter ones.
fn add_visit(
  edit ending_on: Chains,
  contract: Contract,
  costs: DayCosts,
  first: Day,
  count: ProofOnly<Int>,
) {
  proved require count >= 1
  proved require every last in first..contract.period() {
    is_entry(contract, costs, first, count, last, ending_on[last])
  }

  claim every last in first..contract.period() {
    is_entry(contract, costs, first, count + 1, last, ending_on[last])
  }

  period = contract.period()
  for day in reverse first..period {
    // The earlier days still have the shorter chains.
    invariant every last in first..day {
      is_entry(contract, costs, first, count, last, ending_on[last])
    }

    // The later ones have the longer.
    invariant every last in day..period {
      is_entry(contract, costs, first, count + 1, last, ending_on[last])
    }

    ending_on[day] = cheapest_ending_on(day, ending_on, contract, costs, first, count)
  }
}

fn cheapest_ending_on(
  day: Day,
  shorter: Chains,
  contract: Contract,
  costs: DayCosts,
  first: Day,
  count: ProofOnly<Int>,
) -> Chain? {
  proved require count >= 1
  proved require every last in first..day {
    is_entry(contract, costs, first, count, last, shorter[last])
  }

  claim is_entry(contract, costs, first, count + 1, day, result)

  cost = try costs[day]
  var best: Chain? = none
  for previous in max(first, day - contract.max_gap)..day - contract.min_gap + 1 {
    invariant if best is none {
      every earlier in max(first, day - contract.max_gap)..previous {
        not can_reach(contract, costs, first, count, earlier)
      }
    }

    chain = shorter[previous] else continue
    best = cheaper(best, chain.followed_by(day, cost))
  }

  best
}

fn Chain.only(day: Day, cost: Int) -> Chain {
  claim result.has_listed_bits() and result.listed == [day]

  Chain { days: 1 << day, cost, listed: proof_only([day]) }
}

fn Chain.followed_by(self, day: Day, cost: Int) -> Chain {
  proved require @has_listed_bits()
  claim result.has_listed_bits() and result.listed == @listed + [day]

  Chain { days: @days | (1 << day), cost: @cost + cost, listed: proof_only(@listed + [day]) }
}

fn cheaper(best: Chain?, other: Chain) -> Chain {
  if best is some(chain) and chain.cost <= other.cost { chain } else { other }
}
