// What a customer has been promised, and which patterns of days keep that promise.
import ./calendar { Day, Weekday, cycle_days, weekday_of }

// The number of visits in one cycle. Nobody is visited twice in a day.
pub type Visits = Int where 1 <= it <= cycle_days

// The days from one visit to the next. From Monday to Thursday is 3.
pub type Gap = Int where it >= 1

pub data Contract { visits: Visits, weekdays: List<Weekday>, min_gap: Gap, max_gap: Gap }

// The days after which a regular pattern repeats.
pub fn Contract.period(self) -> Int {
  claim result == 7 or result == 14 or result == 28

  if @visits % 4 == 0 { 7 } else if @visits % 2 == 0 { 14 } else { 28 }
}

// The days from the visit at this position to the next, which for the last is in the next cycle.
fn gap_after(days: [Day], at: Size) -> Int {
  require at < days.size

  if at + 1 < days.size { days[at + 1] - days[at] } else { days[0] + cycle_days - days[at] }
}

// The rule for a pattern of days, which are listed in order.
pub spec fn Contract.is_kept_by(self, days: [Day]) -> Bool {
  days.size == @visits
    and every day in days { @weekdays.has(weekday_of(day)) }
    and every day in days { days.has((day + @period()) % 28) }
    and every at in 1..days.size { @min_gap <= days[at] - days[at - 1] <= @max_gap }
    and @min_gap <= days[0] + 28 - days[days.size - 1] <= @max_gap
}

// Whether visits on these days, in this order, keep the contract.
pub fn Contract.allows(self, days: [Day]) -> Bool {
  claim result == @is_kept_by(days)

  days.size == @visits
    and days.all(day => @weekdays.has(weekday_of(day)))
    and days.all(day => days.has((day + @period()) % cycle_days))
    and every at in 0..days.size { @min_gap <= gap_after(days, at) <= @max_gap }
}

// The gaps for a contract that states none. The usual frequencies are spaced as evenly as whole
// days allow. The others get a day's slack each way, without which most couldn't skip a weekend.
pub fn default_gaps(visits: Visits) -> (Gap, Gap) {
  slack = if visits is 1 | 2 | 4 | 8 | 12 { 0 } else { 1 }
  (max(cycle_days / visits - slack, 1), cycle_days.ceil_div(visits) + slack)
}
