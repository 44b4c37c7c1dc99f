// When a driver reaches each stop of a round, and gets home again.
import ./company { Company, CustomerId }
import ./travel { Place, drive_seconds }

// All of these are in seconds, counted from when the driver leaves home.
pub data Timetable { arrivals: List<Int>, back_home: Int }

pub spec fn are_customers(company: Company, stops: [CustomerId]) -> Bool {
  every stop in stops { stop < company.customers.size }
}

// Where the driver is after these stops.
pub spec fn place_after(company: Company, home: Place, stops: [CustomerId]) -> Place {
  last = stops.last() else return home
  customer = company.customers.get(last) else return home
  customer.place
}

// The seconds from leaving home until these visits are done.
pub spec fn seconds_until_done(company: Company, home: Place, stops: [CustomerId]) -> Int {
  last = stops.last() else return 0
  customer = company.customers.get(last) else return 0
  earlier = stops[..stops.size - 1]
  seconds_until_done(company, home, earlier)
    + drive_seconds(place_after(company, home, earlier), customer.place, company.speed)
    + customer.minutes * 60
}

// The seconds from leaving home until the driver reaches the stop at this position.
spec fn seconds_until_arrival(company: Company, home: Place, stops: [CustomerId], at: Int) -> Int {
  stop = stops.get(at) else return 0
  customer = company.customers.get(stop) else return 0
  seconds_until_done(company, home, stops[..at])
    + drive_seconds(place_after(company, home, stops[..at]), customer.place, company.speed)
}

// The whole of a round: each drive, each visit and the trip home.
pub spec fn round_seconds(company: Company, home: Place, stops: [CustomerId]) -> Int {
  seconds_until_done(company, home, stops)
    + drive_seconds(place_after(company, home, stops), home, company.speed)
}

pub fn timetable(company: Company, home: Place, stops: [CustomerId]) -> Timetable {
  claim result.back_home == round_seconds(company, home, stops)
  claim result.arrivals.size == stops.size
  claim are_customers(company, stops)
  claim every at, arrival in result.arrivals {
    arrival == seconds_until_arrival(company, home, stops, at)
  }

  // No visit has to be cut short to make the next time on the sheet.
  claim every at, stop in stops {
    result.arrivals[at] + company.customers[stop].minutes * 60
      <= (result.arrivals.get(at + 1) else result.back_home)
  }

  var arrivals = List<Int>(), here = home, seconds = 0
  for at, stop in stops {
    invariant here == place_after(company, home, stops[..at])
    invariant seconds == seconds_until_done(company, home, stops[..at])

    customer = company.customers[stop]
    seconds += drive_seconds(here, customer.place, company.speed)
    arrivals.push(seconds)
    seconds += customer.minutes * 60
    here = customer.place
  }

  Timetable { arrivals, back_home: seconds + drive_seconds(here, home, company.speed) }
}

// How much longer a round takes with this customer put in at this position.
pub fn added_seconds(
  company: Company,
  home: Place,
  stops: [CustomerId],
  at: Size,
  id: CustomerId,
) -> Int {
  proved require at <= stops.size and are_customers(company, stops)
  claim result
    == round_seconds(company, home, stops[..at] + [id] + stops[at..])
      - round_seconds(company, home, stops)

  customer = company.customers[id]
  from = if at > 0 { company.customers[stops[at - 1]].place } else { home }
  to = if at < stops.size { company.customers[stops[at]].place } else { home }
  proof only_two_drives_change(company, home, stops[..at], id, stops[at..])
  drive_seconds(from, customer.place, company.speed)
    + customer.minutes * 60
    + drive_seconds(customer.place, to, company.speed)
    - drive_seconds(from, to, company.speed)
}

proof fn only_two_drives_change(
  company: Company,
  home: Place,
  before: [CustomerId],
  id: CustomerId,
  after: [CustomerId],
) {
  require id < company.customers.size, are_customers(company, after)
  decreases after.size
  claim if after.size > 0 {
    seconds_until_done(company, home, before + [id] + after)
        - seconds_until_done(company, home, before + after)
      == seconds_until_done(company, home, before + [id])
        - seconds_until_done(company, home, before)
        + drive_seconds(
          company.customers[id].place,
          company.customers[after[0]].place,
          company.speed,
        )
        - drive_seconds(
          place_after(company, home, before),
          company.customers[after[0]].place,
          company.speed,
        )
  }

  if after.size > 0 {
    spec earlier = after[..after.size - 1]
    only_two_drives_change(company, home, before, id, earlier)
  }
}
