// What a service company enters: its customers and its drivers.
import ./calendar { Day }
import ./contract { Contract }
import ./travel { Place, Speed }

pub const day_minutes = 24 * 60

// Positions in the company's lists.
pub type CustomerId = Size
pub type DriverId = Size

pub type VisitMinutes = Int where 1 <= it <= day_minutes
pub type MinuteOfDay = Int where 0 <= it <= day_minutes

pub data Customer {
  name: Text,
  address: Text = "",
  place: Place,
  minutes: VisitMinutes,
  contract: Contract,
  required_driver: DriverId? = none,
}

pub data Shift { start: MinuteOfDay, end: MinuteOfDay } where start < end

// `shifts` begins with Monday, and has none for a day off.
pub data Driver { name: Text, home: Place, shifts: [Shift?; 7] }

pub data Company { customers: List<Customer>, drivers: List<Driver>, speed: Speed }

pub fn Driver.shift_on(self, day: Day) -> Shift? { @shifts[day % 7] }

pub fn Customer.accepts(self, driver: DriverId) -> Bool {
  @required_driver is none or @required_driver == driver
}
