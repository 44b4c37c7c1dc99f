// When a driver reaches each stop of a round, takes any break, and gets home again.
import ./company { Company, CustomerId, Driver, long_round_seconds }
import ./travel { Place, drive_seconds }

// The times are in seconds, counted from when the driver leaves home.
pub data Timetable { arrivals: List<Int>, rest: Break? = none, back_home: Int }

// `after` is the position of the visit that it follows.
pub data Break { after: Size, start: Int }

pub spec fn are_customers(company: Company, stops: [CustomerId]) -> Bool {
  every stop in stops { stop < company.customers.size }
}

// Where the driver is after these stops.
pub spec fn place_after(company: Company, home: Place, stops: [CustomerId]) -> Place {
  last = stops.last() else return home
  customer = company.customers.get(last) else return home
  customer.place
}

// The seconds of work from leaving home until these visits are done.
pub spec fn seconds_until_done(company: Company, home: Place, stops: [CustomerId]) -> Int {
  last = stops.last() else return 0
  customer = company.customers.get(last) else return 0
  earlier = stops[..stops.size - 1]
  seconds_until_done(company, home, earlier)
    + drive_seconds(place_after(company, home, earlier), customer.place, company.speed)
    + customer.minutes * 60
}

// The seconds of work from leaving home until the driver reaches the stop at this position.
spec fn seconds_until_arrival(company: Company, home: Place, stops: [CustomerId], at: Int) -> Int {
  stop = stops.get(at) else return 0
  customer = company.customers.get(stop) else return 0
  seconds_until_done(company, home, stops[..at])
    + drive_seconds(place_after(company, home, stops[..at]), customer.place, company.speed)
}

// A round's work: each drive, each visit and the trip home.
pub spec fn round_seconds(company: Company, home: Place, stops: [CustomerId]) -> Int {
  seconds_until_done(company, home, stops)
    + drive_seconds(place_after(company, home, stops), home, company.speed)
}

spec fn is_long(company: Company, home: Place, stops: [CustomerId]) -> Bool {
  round_seconds(company, home, stops) > 4 * 60 * 60
}

// The whole of a round, with the driver's break if it's long.
pub spec fn seconds_away(company: Company, driver: Driver, stops: [CustomerId]) -> Int {
  round_seconds(company, driver.home, stops)
    + if is_long(company, driver.home, stops) { driver.break_minutes * 60 } else { 0 }
}

pub fn timetable(company: Company, driver: Driver, stops: [CustomerId]) -> Timetable {
  claim result.back_home == seconds_away(company, driver, stops)
  claim result.arrivals.size == stops.size
  claim are_customers(company, stops)
  claim (result.rest is not none)
    == (driver.break_minutes > 0 and is_long(company, driver.home, stops))

  // The break follows the last visit to end within four hours, or else the first visit.
  claim if result.rest is some(rest) {
    rest.after < stops.size
      and rest.start == seconds_until_done(company, driver.home, stops[..rest.after + 1])
      and (rest.start <= 4 * 60 * 60 or rest.after == 0)
      and every at in rest.after + 1..stops.size {
        seconds_until_done(company, driver.home, stops[..at + 1]) > 4 * 60 * 60
      }
  }

  claim every at, arrival in result.arrivals {
    arrival
      == seconds_until_arrival(company, driver.home, stops, at)
        + if result.rest is some(rest) and rest.after < at { driver.break_minutes * 60 } else { 0 }
  }

  // No visit has to be cut short to make the next time on the sheet.
  claim every at, stop in stops {
    result.arrivals[at] + company.customers[stop].minutes * 60
      <= (result.arrivals.get(at + 1) else result.back_home)
  }

  // Nor does the break. The visit is over when it starts, and the whole drive comes after it.
  claim if result.rest is some(rest) {
    spec last = company.customers[stops[rest.after]]
    spec next = if stops.get(rest.after + 1) is some(stop) {
      company.customers[stop].place
    } else {
      driver.home
    }

    rest.start == result.arrivals[rest.after] + last.minutes * 60
      and rest.start + driver.break_minutes * 60 + drive_seconds(last.place, next, company.speed)
        == (result.arrivals.get(rest.after + 1) else result.back_home)
  }

  var times = without_break(company, driver.home, stops)
  if driver.break_minutes == 0 or times.back_home <= long_round_seconds { return times }

  ends = List.filled_by(stops.size, at => {
    times.arrivals[at] + company.customers[stops[at]].minutes * 60
  })

  after = ends.find_last_where(end => end <= long_round_seconds) else 0
  times.rest = Break { after, start: ends[after] }
  for at in after + 1..stops.size { times.arrivals[at] += driver.break_minutes * 60 }
  times.back_home += driver.break_minutes * 60
  times
}

// The time that a round's drives and visits take.
pub fn work_seconds(company: Company, home: Place, stops: [CustomerId]) -> Int {
  claim result == round_seconds(company, home, stops)
  claim are_customers(company, stops)

  without_break(company, home, stops).back_home
}

fn without_break(company: Company, home: Place, stops: [CustomerId]) -> Timetable {
  claim result.back_home == round_seconds(company, home, stops)
  claim result.arrivals.size == stops.size and result.rest is none
  claim are_customers(company, stops)
  claim every at, arrival in result.arrivals {
    arrival == seconds_until_arrival(company, home, stops, at)
  }

  var arrivals = List<Int>(), here = home, seconds = 0
  for at, stop in stops {
    invariant here == place_after(company, home, stops[..at])
    invariant seconds == seconds_until_done(company, home, stops[..at])

    customer = company.customers[stop]
    seconds += drive_seconds(here, customer.place, company.speed)
    arrivals.push(seconds)
    seconds += customer.minutes * 60
    here = customer.place
  }

  Timetable { arrivals, back_home: seconds + drive_seconds(here, home, company.speed) }
}

// How much more work a round has with this customer put in at this position.
pub fn added_seconds(
  company: Company,
  home: Place,
  stops: [CustomerId],
  at: Size,
  id: CustomerId,
) -> Int {
  proved require at <= stops.size and are_customers(company, stops)
  claim result
    == round_seconds(company, home, stops[..at] + [id] + stops[at..])
      - round_seconds(company, home, stops)

  customer = company.customers[id]
  from = if at > 0 { company.customers[stops[at - 1]].place } else { home }
  to = if at < stops.size { company.customers[stops[at]].place } else { home }
  proof only_two_drives_change(company, home, stops[..at], id, stops[at..])
  drive_seconds(from, customer.place, company.speed)
    + customer.minutes * 60
    + drive_seconds(customer.place, to, company.speed)
    - drive_seconds(from, to, company.speed)
}

proof fn only_two_drives_change(
  company: Company,
  home: Place,
  before: [CustomerId],
  id: CustomerId,
  after: [CustomerId],
) {
  require id < company.customers.size, are_customers(company, after)
  decreases after.size
  claim if after.size > 0 {
    seconds_until_done(company, home, before + [id] + after)
        - seconds_until_done(company, home, before + after)
      == seconds_until_done(company, home, before + [id])
        - seconds_until_done(company, home, before)
        + drive_seconds(
          company.customers[id].place,
          company.customers[after[0]].place,
          company.speed,
        )
        - drive_seconds(
          place_after(company, home, before),
          company.customers[after[0]].place,
          company.speed,
        )
  }

  if after.size > 0 {
    spec earlier = after[..after.size - 1]
    only_two_drives_change(company, home, before, id, earlier)
  }
}
