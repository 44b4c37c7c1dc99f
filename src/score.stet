// The planner's aims, and how well a draft meets them.
import ./calendar { Day }
import ./company { Company, CustomerId, DriverId }

// The aims are in order, so each outranks all of those after it.
pub data Score {
  continuity: Continuity = Continuity {},
  accepted: Int,  // This counts everyone, new or returning.
  driving_seconds: Int,
}

// The first aims, which are about the returning customers alone. These are in order too.
pub data Continuity {
  returning_accepted: Int = 0,
  same_driver: Int = 0,
  same_days: Int = 0,
  changeover_miss: Int = 0,  // The days in all by which changeover gaps are outside their limits.
}

// After continuity, accepting another customer is worth any amount of driving. With as many
// accepted, this score may have up to `allowance` seconds more.
pub fn Score.is_as_good_as(self, other: Score, allowance: Int = 0) -> Bool {
  if @continuity != other.continuity { return @continuity.is_better_than(other.continuity) }
  if @accepted != other.accepted { return @accepted > other.accepted }
  @driving_seconds <= other.driving_seconds + allowance
}

pub fn Continuity.is_better_than(self, other: Continuity) -> Bool {
  ours = (@returning_accepted, @same_driver, @same_days)
  theirs = (other.returning_accepted, other.same_driver, other.same_days)
  if ours != theirs { ours > theirs } else { @changeover_miss < other.changeover_miss }
}

// What one customer's booking counts for.
pub fn continuity_of(
  company: Company,
  id: CustomerId,
  driver: DriverId,
  days: [Day],
) -> Continuity {
  saved = company.saved_customer(id) else return Continuity {}
  Continuity {
    returning_accepted: 1,
    same_driver: Int(saved.driver.id == driver),
    same_days: Int(saved.days == days),
    changeover_miss: company.customers[id].contract.changeover_miss(saved.last_day(), days[0]),
  }
}

pub fn Continuity.add(edit self, other: Continuity, times: Int) {
  @returning_accepted += times * other.returning_accepted
  @same_driver += times * other.same_driver
  @same_days += times * other.same_days
  @changeover_miss += times * other.changeover_miss
}
