// Proofs that a pattern which a contract allows is well spaced as the customer lives it: on a
// calendar where one cycle follows another forever. A date counts days from the first Monday.
import ./calendar { Day, falls_on }
import ./contract { Contract }

pub spec fn is_visited(days: [Day], date: Int) -> Bool {
  any day in days { day == date % 28 }
}

pub proof fn visits_are_never_too_close(contract: Contract, days: [Day], date: Int, later: Int) {
  require contract.is_kept_by(days),
    0 <= date < later,
    is_visited(days, date),
    is_visited(days, later)
  claim later - date >= contract.min_gap

  // Gaps only add up, so the limit between one visit and the next holds between any two.
  prove every first in 0..days.size {
    every second in first + 1..days.size { days[second] - days[first] >= contract.min_gap }
  }
}

// The position of the first visit after this day, or the number of visits if there's none.
spec fn next_visit(days: [Day], day: Int) -> Int {
  days.find_where(each => each > day) else days.size
}

pub proof fn nobody_waits_too_long(contract: Contract, days: [Day], date: Int) {
  require contract.is_kept_by(days), date >= 0
  claim any wait in 1..=contract.max_gap { is_visited(days, date + wait) }

  spec next = next_visit(days, date % 28)
  spec until_next = if next < days.size { days[next] - date % 28 } else { days[0] + 28 - date % 28 }
  prove is_visited(days, date + until_next)
}

pub proof fn the_same_days_come_round(contract: Contract, days: [Day], date: Int) {
  require contract.is_kept_by(days), date >= 0, is_visited(days, date)
  claim contract.weekdays.has(falls_on(date))
  claim if contract.visits % 4 == 0 { is_visited(days, date + 7) }
  claim if contract.visits % 2 == 0 { is_visited(days, date + 14) }
}
