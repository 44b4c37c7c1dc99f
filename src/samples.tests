// Small companies for tests.
import random
import ./calendar { Weekday }
import ./company { Company, Customer, Driver, MinuteOfDay, Shift, VisitMinutes }
import ./contract { Contract, Visits, default_gaps }
import ./travel { Place, Speed }

// At this speed, a kilometer in a straight line takes a minute.
const speed: Speed = 78

// A place that's a hair under this many kilometers from the origin, so that times round up evenly.
pub fn place(east: Int, north: Int) -> Place { Place(F64(north) / 111.27, F64(east) / 111.27) }

pub fn customer(place: Place, visits: Visits, minutes: VisitMinutes = 30) -> Customer {
  (min_gap, max_gap) = default_gaps(visits)
  contract = Contract { visits, weekdays: copy Weekday.all, min_gap, max_gap }
  Customer { name: "Customer", place, minutes, contract }
}

// Starts at 08:00 on each of these days.
pub fn driver(home: Place, weekdays: [Weekday], minutes: MinuteOfDay = 480) -> Driver {
  var shifts: [Shift?; 7] = [none; 7]
  for weekday in weekdays {
    shifts[Int(weekday)] = Shift { start: 480, end: 480 + minutes }
  }

  Driver { name: "Driver", home, shifts }
}

pub fn company(customers: [Customer], drivers: [Driver]) -> Company {
  Company { customers: copy customers, drivers: copy drivers, speed }
}

// A company with a bit of everything, including customers who can't be served.
pub fn random_company(seed: Int, customer_count: Size, driver_count: Size) -> Company {
  var rng = random.new(seed), drivers = List<Driver>(), customers = List<Customer>()
  for _ in 0..driver_count {
    home = place(rng.below(20), rng.below(20))
    drivers.push(driver(home, rng.sample(Weekday.all, rng.between(2, 7)), rng.between(60, 240)))
  }

  for _ in 0..customer_count {
    visits: Visits = if rng.chance(0.8) { 1 << rng.below(4) } else { rng.between(1, 12) }
    var next = customer(place(rng.below(30), rng.below(30)), visits, rng.between(1, 90))
    if rng.chance(0.4) {
      next.contract.weekdays = rng.sample(Weekday.all, rng.between(1, 5))
    }

    if rng.chance(0.2) { next.contract.min_gap = rng.between(1, 28 / visits) }
    if rng.chance(0.2) { next.contract.max_gap += rng.below(5) }
    if driver_count > 0 and rng.chance(0.2) { next.required_driver = rng.below(driver_count) }
    customers.push(next)
  }

  company(customers, drivers)
}
