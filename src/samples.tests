// Small companies for tests.
import ./calendar { Weekday }
import ./company { Company, Customer, Driver, MinuteOfDay, Shift, VisitMinutes }
import ./contract { Contract, Visits, default_gaps }
import ./travel { Place, Speed }

// At this speed, a kilometer in a straight line takes a minute.
const speed: Speed = 78

// A place that's a hair under this many kilometers from the origin, so that times round up evenly.
pub fn place(east: Int, north: Int) -> Place { Place(F64(north) / 111.22, F64(east) / 111.22) }

pub fn customer(place: Place, visits: Visits, minutes: VisitMinutes = 30) -> Customer {
  (min_gap, max_gap) = default_gaps(visits)
  contract = Contract { visits, weekdays: copy Weekday.all, min_gap, max_gap }
  Customer { name: "Customer", place, minutes, contract }
}

// Starts at 08:00 on each of these days.
pub fn driver(home: Place, weekdays: [Weekday], minutes: MinuteOfDay = 480) -> Driver {
  var shifts: [Shift?; 7] = [none; 7]
  for weekday in weekdays {
    shifts[Int(weekday)] = Shift { start: 480, end: 480 + minutes }
  }

  Driver { name: "Driver", home, shifts }
}

pub fn company(customers: [Customer], drivers: [Driver]) -> Company {
  Company { customers: copy customers, drivers: copy drivers, speed }
}
