// What a service company enters: its customers, its drivers and any plan to keep to.
import time
import ./calendar { Day, cycle_days }
import ./contract { Contract }
import ./travel { Place, Speed }

pub const day_minutes = 24 * 60

// A round is long if its drives and visits take more than this.
pub const long_round_seconds = 4 * 3600

// Positions in the company's lists.
pub type CustomerId = Size
pub type DriverId = Size

// One driver's stops on each day of the cycle, in order.
pub type Rounds = [List<CustomerId>; cycle_days]

pub type VisitMinutes = Int where 1 <= it <= day_minutes
pub type BreakMinutes = Int where 0 <= it <= 120
pub type MinuteOfDay = Int where 0 <= it <= day_minutes

pub data Customer {
  name: Text,
  address: Text = "",
  place: Place,
  minutes: VisitMinutes,
  contract: Contract,
  required_driver: DriverId? = none,
}

pub data Shift { start: MinuteOfDay, end: MinuteOfDay } where start < end

pub fn Shift.seconds(self) -> Size { (@end - @start) * 60 }

// `shifts` begins with Monday, and has none for a day off. A break of 0 minutes is no break.
pub data Driver { name: Text, home: Place, shifts: [Shift?; 7], break_minutes: BreakMinutes = 0 }

pub type SavedDays = List<Day> where it.size > 0 and every at in 1..it.size { it[at - 1] < it[at] }

// A driver as a saved plan names them.
pub data SavedDriver {
  name: Text,
  key: Text,      // This is the same however the name is capitalized.
  id: DriverId?,  // This is none if the driver has gone.
}

// What a saved plan says of one customer.
pub data SavedCustomer {
  name: Text,
  address: Text,
  driver: SavedDriver,
  days: SavedDays,
  dates: List<time.Date>,  // Those that aren't blank.
  minutes: VisitMinutes,
}

pub fn SavedCustomer.last_day(self) -> Day { @days[@days.size - 1] }

// An earlier plan, matched with today's customers and drivers.
pub data SavedPlan {
  returning: Map<CustomerId, SavedCustomer> = Map(),
  gone: List<SavedCustomer> = [],  // In saved order.

  // The returning customers in each round, in saved order. It's by the driver's key, as it includes
  // the drivers who have gone.
  rounds: Map<Text, Rounds> = Map(),
}

pub data Company {
  customers: List<Customer>,
  drivers: List<Driver>,
  speed: Speed,
  saved: SavedPlan? = none,
}

pub fn Company.driver_ids(self) -> List<DriverId> { List.filled_by(@drivers.size, id => id) }

// Returns none for a new customer. With no saved plan, everyone is new.
pub fn Company.saved_customer(self, id: CustomerId) -> read SavedCustomer? {
  (try @saved).returning.get(id)
}

pub fn Company.is_returning(self, id: CustomerId) -> Bool { @saved_customer(id) is not none }

pub fn Driver.shift_on(self, day: Day) -> Shift? { @shifts[day % 7] }

// The most that a round's drives and visits can take in these hours. A long round has to leave time
// for the break, but one that isn't long needs none.
pub fn Driver.max_work_seconds(self, shift: Shift) -> Size {
  seconds = shift.seconds()
  max(seconds - @break_minutes * 60, min(seconds, long_round_seconds))
}

pub fn Customer.accepts(self, driver: DriverId) -> Bool {
  @required_driver is none or @required_driver == driver
}

pub fn Company.saved_round(self, driver_key: Str, day: Day) -> [CustomerId] {
  saved = @saved else return []
  rounds = saved.rounds.get(driver_key) else return []
  rounds[day]
}
