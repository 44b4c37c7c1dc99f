// Small companies for tests.
import random
import ./calendar { Weekday }
import ./company { BreakMinutes, Company, Customer, Driver, MinuteOfDay, Shift, VisitMinutes }
import ./contract { Contract, Visits, default_gaps }
import ./planner { make_plan }
import ./saved { read_saved, saved_text }
import ./timetable { timetable }
import ./travel { Place, Speed }

// These keep a test's generated inputs quick.
pub type CustomerCount = Int where 0 <= it <= 30
pub type LittleEffort = Int where 0 <= it <= 1

// At this speed, a kilometer in a straight line takes a minute.
const speed: Speed = 78

// A place that's a hair under this many kilometers from the origin, so that times round up evenly.
pub fn place(east: Int, north: Int) -> Place { Place(F64(north) / 111.27, F64(east) / 111.27) }

pub fn customer(place: Place, visits: Visits, minutes: VisitMinutes = 30) -> Customer {
  (min_gap, max_gap) = default_gaps(visits)
  contract = Contract { visits, weekdays: copy Weekday.all, min_gap, max_gap }
  Customer { name: "Customer", place, minutes, contract }
}

// Starts at 08:00 on each of these days.
pub fn driver(
  home: Place,
  weekdays: [Weekday],
  minutes: MinuteOfDay = 480,
  break_minutes: BreakMinutes = 0,
) -> Driver {
  var shifts: [Shift?; 7] = [none; 7]
  for weekday in weekdays {
    shifts[Int(weekday)] = Shift { start: 480, end: 480 + minutes }
  }

  Driver { name: "Driver", home, shifts, break_minutes }
}

pub fn company(customers: [Customer], drivers: [Driver]) -> Company {
  Company { customers: copy customers, drivers: copy drivers, speed }
}

// A company with a bit of everything, including customers who can't be served.
pub fn random_company(seed: Int, customer_count: Size, driver_count: Size) -> Company {
  var rng = random.new(seed), drivers = List<Driver>(), customers = List<Customer>()
  for _ in 0..driver_count {
    home = place(rng.below(20), rng.below(20))
    drivers.push(driver(home, rng.sample(Weekday.all, rng.between(2, 7)), rng.between(60, 240)))
  }

  for _ in 0..customer_count {
    visits: Visits = if rng.chance(0.8) { 1 << rng.below(4) } else { rng.between(1, 12) }
    var next = customer(place(rng.below(30), rng.below(30)), visits, rng.between(1, 90))
    if rng.chance(0.4) {
      next.contract.weekdays = rng.sample(Weekday.all, rng.between(1, 5))
    }

    if rng.chance(0.2) { next.contract.min_gap = rng.between(1, 28 / visits) }
    if rng.chance(0.2) { next.contract.max_gap += rng.below(5) }
    if driver_count > 0 and rng.chance(0.2) { next.required_driver = rng.below(driver_count) }
    customers.push(next)
  }

  company(customers, drivers)
}

// The company with longer visits and hours, so that its rounds fall on both sides of four hours,
// and with breaks for most of its drivers.
pub fn with_breaks(seed: Int, take business: Company) -> Company {
  var rng = random.new(seed)
  for edit person in business.customers { person.minutes *= 3 }
  for edit person in business.drivers {
    person.break_minutes = if rng.chance(0.8) { rng.between(1, 120) } else { 0 }
    for edit hours in person.shifts {
      if hours is some(shift) { hours = Shift { start: shift.start, end: shift.end + 150 } }
    }
  }

  business
}

// Gives the company a saved plan. Its customers are named C0 and so on, and its drivers D0.
pub fn with_saved(take business: Company, text: Str) -> Company {
  business = numbered(business)
  business.saved = read_saved(text, business, none)
  business
}

fn numbered(take business: Company) -> Company {
  for id, edit person in business.customers { person.name = "C{id}" }
  for id, edit person in business.drivers { person.name = "D{id}" }
  business
}

// The company after a plan was saved, and then some or all of its drivers were replaced by others
// just like them. Customers have joined and left too, and both lists are in another order. The
// drivers have only just enough hours for the saved rounds.
pub fn after_replacing_drivers(seed: Int, business: Company) -> Company {
  var rng = random.new(seed), earlier = numbered(business), later = numbered(business)
  (stayed, replaced) =
    (if rng.chance(0.5) { 1.0 } else { 0.8 }, if rng.chance(0.5) { 1.0 } else { 0.6 })
  earlier.customers.retain(_ => rng.chance(stayed))
  later.customers.retain(_ => rng.chance(stayed))
  plan = make_plan(earlier, 0)
  text = saved_text(plan, none)
  for id, edit person in later.drivers {
    for day in 0..7 {
      shift = person.shifts[day] else continue
      var minutes = 1
      for week in 0..4 {
        seconds = timetable(earlier, person, plan.rounds[id][week * 7 + day]).back_home
        minutes = max(minutes, seconds.ceil_div(60))
      }

      person.shifts[day] = Shift { start: shift.start, end: shift.start + minutes }
    }
  }

  var order = later.driver_ids()
  rng.shuffle(edit order)
  later.drivers = order.map(id => later.drivers[id])
  for edit person in later.drivers {
    if rng.chance(replaced) { person.name = "Not {person.name}" }
  }

  for edit person in later.customers {
    if person.required_driver is some(id) { person.required_driver = order.find(id) }
  }

  rng.shuffle(edit later.customers)
  later.saved = read_saved(text, later, none)
  later
}

// The company some time after a plan was saved, with every kind of change to its two lists.
pub fn after_changes(seed: Int, business: Company) -> Company {
  var rng = random.new(seed), earlier = numbered(business), later = numbered(business)
  earlier.customers.retain(_ => rng.chance(0.75))
  text = saved_text(make_plan(earlier, 0), none)

  for edit person in later.customers {
    match rng.below(12) {
      0 => person.minutes += rng.between(1, 40)
      1 => person.minutes = rng.between(1, person.minutes)
      2 => person.place = place(rng.below(20), rng.below(20))
      3 => person.contract.weekdays = rng.sample(Weekday.all, rng.between(2, 5))
      4 => person.contract = customer(person.place, 1 << rng.below(3)).contract
      5 => person.required_driver = rng.below(later.drivers.size)
      6 => person.name = "Not {person.name}"
      else => {}
    }
  }

  for edit person in later.drivers {
    if rng.chance(0.2) { person.name = "Not {person.name}" }
    for edit hours in person.shifts {
      shift = hours else continue
      match rng.below(6) {
        0 => hours = none
        1 => hours = Shift { start: shift.start, end: shift.end - rng.below(40) }
        else => {}
      }
    }
  }

  rng.shuffle(edit later.customers)
  later.saved = read_saved(text, later, none)
  later
}
