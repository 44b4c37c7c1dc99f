// Why it's enough to search one period: a pattern keeps the contract just when it repeats a whole
// chain.
part of patterns

spec fn visits_per_period(contract: Contract) -> Int {
  match contract.period() {
    7 => contract.visits / 4
    14 => contract.visits / 2
    else => contract.visits
  }
}

spec fn is_rising(days: [Day]) -> Bool {
  every later in 0..days.size {
    every earlier in 0..later { days[earlier] < days[later] }
  }
}

spec fn is_open(costs: DayCosts, day: Int) -> Bool { 0 <= day < 28 and costs[day] is not none }

spec fn is_open_every(period: Int, first: Int, costs: DayCosts) -> Bool {
  is_open(costs, first)
    and (period > 14 or is_open(costs, first + 14))
    and (period > 7 or (is_open(costs, first + 7) and is_open(costs, first + 21)))
}

// Whether there can be a visit on this day of every period.
spec fn is_usable(contract: Contract, costs: DayCosts, day: Int) -> Bool {
  contract.weekdays.has(falls_on(day)) and is_open_every(contract.period(), day, costs)
}

spec fn is_folded(contract: Contract, costs: DayCosts, repeated: DayCosts) -> Bool {
  every day in 0..cycle_days {
    (repeated[day] is not none) == (day < contract.period() and is_usable(contract, costs, day))
  }
}

spec fn Chain.has_listed_bits(self) -> Bool {
  every day in 0..cycle_days { has_bit(@days, day) == @listed.has(day) }
}

// The chain has `count` visits from `first` to `last`, on open days and with allowed gaps.
spec fn is_chain(
  contract: Contract,
  costs: DayCosts,
  first: Int,
  count: Int,
  last: Int,
  chain: Chain,
) -> Bool {
  chain.has_listed_bits()
    and 1 <= count
    and chain.listed.size == count
    and chain.listed[0] == first
    and chain.listed[count - 1] == last
    and are_open(costs, chain.listed)
    and every at in 1..count {
      contract.min_gap <= chain.listed[at] - chain.listed[at - 1] <= contract.max_gap
    }
}

// Whether there's any such chain.
spec fn can_reach(contract: Contract, costs: DayCosts, first: Int, count: Int, last: Int) -> Bool {
  claim if result { is_open(costs, first) }

  if not is_open(costs, last) { return false }
  if count <= 1 { return last == first }
  any previous in first..last {
    contract.min_gap <= last - previous <= contract.max_gap
      and can_reach(contract, costs, first, count - 1, previous)
  }
}

// The entry is such a chain, or else there's none.
spec fn is_entry(
  contract: Contract,
  costs: DayCosts,
  first: Int,
  count: Int,
  last: Int,
  entry: Chain?,
) -> Bool {
  chain = entry else return not can_reach(contract, costs, first, count, last)
  is_chain(contract, costs, first, count, last, chain)
}

// The chain has all of a period's visits, and an allowed gap into the next period.
spec fn is_whole(contract: Contract, costs: DayCosts, chain: Chain) -> Bool {
  first = chain.listed.first() else return false
  last = chain.listed.last() else return false
  is_chain(contract, costs, first, visits_per_period(contract), last, chain)
    and contract.min_gap <= first + contract.period() - last <= contract.max_gap
}

// Whether there's a whole chain from `first` to `last`.
spec fn can_close_on(contract: Contract, costs: DayCosts, first: Int, last: Int) -> Bool {
  can_reach(contract, costs, first, visits_per_period(contract), last)
    and contract.min_gap <= first + contract.period() - last <= contract.max_gap
}

spec fn can_close(contract: Contract, costs: DayCosts, first: Int) -> Bool {
  any last in first..contract.period() { can_close_on(contract, costs, first, last) }
}

spec fn is_repetition(contract: Contract, start: [Day], days: [Day]) -> Bool {
  days.size == contract.visits
    and start.is_prefix_of(days)
    and every at in start.size..days.size { days[at] == days[at - start.size] + contract.period() }
}

proof fn repeated_chain_is_pattern(
  contract: Contract,
  costs: DayCosts,
  repeated: DayCosts,
  chain: Chain,
  days: [Day],
) {
  require is_folded(contract, costs, repeated),
    is_whole(contract, repeated, chain),
    is_repetition(contract, chain.listed, days)
  claim contract.is_kept_by(days) and are_open(costs, days)

  spec count = chain.listed.size
  repetition_is_open(contract, costs, count, days)
  repetition_comes_round(contract, count, days)
}

// The first `count` visits are in the first period, and each later period has the same.
spec fn is_periodic(contract: Contract, count: Int, days: [Day]) -> Bool {
  days.size == contract.visits
    and count == visits_per_period(contract)
    and 1 <= count <= days.size
    and (every at in 0..count { days[at] < contract.period() })
    and every at in count..days.size { days[at] == days[at - count] + contract.period() }
}

proof fn repetition_is_open(contract: Contract, costs: DayCosts, count: Int, days: [Day]) {
  require is_periodic(contract, count, days),
    every at in 0..count { is_usable(contract, costs, days[at]) }
  claim every day in days { contract.weekdays.has(falls_on(day)) and is_open(costs, day) }
}

proof fn repetition_comes_round(contract: Contract, count: Int, days: [Day]) {
  require is_periodic(contract, count, days)
  claim repeats_after(days, contract.period())
}

proof fn pattern_begins_with_chain(
  contract: Contract,
  costs: DayCosts,
  repeated: DayCosts,
  days: [Day],
) {
  require is_folded(contract, costs, repeated), contract.is_kept_by(days), are_open(costs, days)
  claim days[0] < contract.period() and can_close(contract, repeated, days[0])

  spec count = visits_per_period(contract)
  pattern_is_periodic(contract, days)
  prove every at in 0..count { is_open(repeated, days[at]) }

  prove every at in 0..count { can_reach(contract, repeated, days[0], at + 1, days[at]) }
}

proof fn pattern_is_periodic(contract: Contract, days: [Day]) {
  require contract.is_kept_by(days), is_rising(days)
  claim is_periodic(contract, visits_per_period(contract), days)

  spec period = contract.period()
  if period < 28 {
    spec count = days.find_where(day => day >= period) else days.size
    prove every day in days {
      if day >= period { days.has(day - period) }
    } by {
      repeats_backward(days, period, day)
    }

    prove every day in days {
      if day + period < 28 { days.has(day + period) }
    }

    periods_are_alike(days, period, count)
  }
}

// Going forward round the cycle comes to the period before.
proof fn repeats_backward(days: [Day], period: Size, day: Day) {
  require period is 7 | 14, repeats_after(days, period), days.has(day), day >= period
  claim days.has(day - period)
}

// The days are the same a period earlier or later, and `count` of them are in the first period.
spec fn shifts_onto_itself(days: [Day], period: Size, count: Int) -> Bool {
  is_rising(days)
    and 0 <= count <= days.size
    and (every at, day in days { (at < count) == (day < period) })
    and (every day in days {
      if day >= period { days.has(day - period) }
    })
    and every day in days {
      if day + period < 28 { days.has(day + period) }
    }
}

proof fn periods_are_alike(days: [Day], period: Size, count: Int) {
  require period is 7 | 14, days.size > 0, shifts_onto_itself(days, period, count)
  claim days.size == if period == 7 { 4 * count } else { 2 * count }
  claim every at in count..days.size { days[at] == days[at - count] + period }

  prove every at in count..days.size { days[at] == days[at - count] + period }

  one_period_on(days, period, count, count - 1)
}

proof fn one_period_on(days: [Day], period: Size, count: Int, at: Int) {
  require shifts_onto_itself(days, period, count), 0 <= at < days.size
  claim if at + count < days.size {
    days[at + count] == days[at] + period
  } else {
    days[at] + period >= 28
  }

  if at > 0 { one_period_on(days, period, count, at - 1) }
}
