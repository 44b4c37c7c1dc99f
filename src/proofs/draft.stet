// Why a route that fits by its own sums is a round that fits by the timetable.
part of draft

spec fn are_true_stops(company: Company, stops: [Stop]) -> Bool {
  every stop in stops {
    company.customers.get(stop.customer) is some(customer)
      and stop.place == customer.place
      and stop.seconds == customer.minutes * 60
  }
}

spec fn is_route_at(company: Company, index: Int, route: Route) -> Bool {
  driver = company.drivers.get(index / 28) else return false
  index >= 0
    and route.home == driver.home
    and route.speed == company.speed
    and route.max_seconds
      == (if driver.shifts[index % 7] is some(shift) { driver.max_work_seconds(shift) } else { 0 })
    and are_true_stops(company, route.stops)
}

proof fn timetable_agrees(company: Company, home: Place, stops: [Stop], to: Place) {
  require are_true_stops(company, stops)
  decreases stops.size
  claim timetable.seconds_until_done(company, home, customers_of(stops))
      + drive_seconds(timetable.place_after(company, home, customers_of(stops)), to, company.speed)
    == driving(home, stops, to, company.speed) + visiting(stops)

  if stops.last() is some(last) {
    spec earlier = stops[..stops.size - 1]
    timetable_agrees(company, home, earlier, last.place)
  }
}

proof fn route_fits_shift(
  company: Company,
  driver: DriverId,
  day: Day,
  planned: Route,
  round: [CustomerId],
) {
  require driver < company.drivers.size, is_route_at(company, driver * 28 + day, planned)
  require round == customers_of(planned.stops) or round == customers_of(planned.stops.reversed())
  claim is_home_in_time(company, company.drivers[driver], day, round)

  timetable_agrees(company, planned.home, planned.stops, planned.home)
  timetable_agrees(company, planned.home, planned.stops.reversed(), planned.home)
  route.backwards_takes_as_long(planned.home, planned.stops, planned.home, company.speed)
  prove if not planned.stops.is_empty() { visiting(planned.stops) > 0 }
}
