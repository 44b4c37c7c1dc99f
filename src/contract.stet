// What a customer has been promised, and which patterns of days keep that promise.
import ./calendar { Day, Weekday, cycle_days, falls_on, weekday_of }

// The number of visits in one cycle. Nobody is visited twice in a day.
pub type Visits = Int where 1 <= it <= cycle_days

// The days from one visit to the next. From Monday to Thursday is 3.
pub type Gap = Int where it >= 1

pub data Contract { visits: Visits, weekdays: List<Weekday>, min_gap: Gap, max_gap: Gap }

// The days after which a regular pattern repeats.
pub fn Contract.period(self) -> Int {
  claim result == 7 or result == 14 or result == 28
  claim (result == 7) == (@visits is 4 | 8 | 12 | 16 | 20 | 24 | 28)
  claim (result == 28) == (@visits % 2 == 1)

  if @visits % 4 == 0 { 7 } else if @visits % 2 == 0 { 14 } else { 28 }
}

// The days from the visit at this position to the next, which for the last is in the next cycle.
fn gap_after(days: [Day], at: Size) -> Int {
  require at < days.size

  if at + 1 < days.size { days[at + 1] - days[at] } else { days[0] + cycle_days - days[at] }
}

pub spec fn repeats_after(days: [Day], period: Size) -> Bool {
  every day in days { days.has((day + period) % 28) }
}

// The rule for a pattern of days, which are listed in order. It calls none of the program's code,
// so that a slip there can't change the rule too.
pub spec fn Contract.is_kept_by(self, days: [Day]) -> Bool {
  days.size == @visits
    and every day in days { @weekdays.has(falls_on(day)) }
    and (@visits % 4 != 0 or repeats_after(days, 7))
    and (@visits % 4 != 2 or repeats_after(days, 14))
    and every at in 1..days.size { @min_gap <= days[at] - days[at - 1] <= @max_gap }
    and @min_gap <= days[0] + 28 - days[days.size - 1] <= @max_gap
}

pub spec fn can_be_kept(contract: Contract) -> Bool {
  any days: List<Day> { contract.is_kept_by(days) }
}

// By how many days the gap from a saved plan's last visit to the new plan's first is outside the
// limits.
pub spec fn Contract.days_outside(self, last_saved: Int, first_new: Int) -> Int {
  gap = first_new + 28 - last_saved
  if gap < @min_gap { @min_gap - gap } else if gap > @max_gap { gap - @max_gap } else { 0 }
}

// The days from a saved plan's last visit to the first of the plan that follows it.
pub fn changeover_gap(last_saved: Day, first_new: Day) -> Int {
  first_new + cycle_days - last_saved
}

pub fn Contract.changeover_miss(self, last_saved: Day, first_new: Day) -> Int {
  claim result == @days_outside(last_saved, first_new)

  gap = changeover_gap(last_saved, first_new)
  if gap < @min_gap { @min_gap - gap } else { max(gap - @max_gap, 0) }
}

// Whether visits on these days, in this order, keep the contract.
pub fn Contract.allows(self, days: [Day]) -> Bool {
  claim result == @is_kept_by(days)

  days.size == @visits
    and days.all(day => @weekdays.has(weekday_of(day)))
    and days.all(day => days.has((day + @period()) % cycle_days))
    and every at in 0..days.size { @min_gap <= gap_after(days, at) <= @max_gap }
}

// Where a blank gap starts, before any widening. The usual frequencies are spaced as evenly as
// whole days allow. The others get a day's slack each way, without which most couldn't skip a
// weekend.
pub fn default_gaps(visits: Visits) -> (Gap, Gap) {
  claim match visits {
    1 => result == (28, 28)
    2 => result == (14, 14)
    4 => result == (7, 7)
    8 => result == (3, 4)
    12 => result == (2, 3)
    else => result.0 == max(28 / visits - 1, 1) and result.1 == (27 + visits) / visits + 1
  }

  // Nobody is given gaps that can't add up to four weeks.
  claim result.0 * visits <= 28 <= result.1 * visits

  slack = if visits is 1 | 2 | 4 | 8 | 12 { 0 } else { 1 }
  (max(cycle_days / visits - slack, 1), cycle_days.ceil_div(visits) + slack)
}
