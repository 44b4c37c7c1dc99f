// A plan that's being worked on. Customers are booked and canceled whole, with all of their visits,
// and the changes since the last `keep` can be undone.
import ./calendar { Day, cycle_days, weekday_of }
import ./company { Company, CustomerId, Driver, DriverId }
import ./patterns { DayCosts, Pattern, cheapest_pattern }
import ./plan { Rounds, Service }
import ./route { Route, Stop }
import ./travel { Speed }

pub data Score { accepted: Int, driving_seconds: Int }

// Accepting another customer is worth any amount of driving. With as many accepted, this score may
// have up to `allowance` seconds more.
pub fn Score.is_as_good_as(self, other: Score, allowance: Int = 0) -> Bool {
  if @accepted != other.accepted { return @accepted > other.accepted }
  @driving_seconds <= other.driving_seconds + allowance
}

pub type Draft {
  pub readonly company: read Company,
  pub readonly services: List<Service?>,  // One for each customer.
  pub readonly score: Score,
  routes: List<Route>,  // By `route_index`.

  // The days and positions that bookings have considered, which is about what they take in time.
  pub readonly work: Int = 0,

  // How things stood at the last `keep`, for whatever has changed since.
  kept_score: Score,
  kept_services: Map<CustomerId, Service?> = Map(),
  kept_routes: Map<Size, Route> = Map(),
}

fn route_index(driver: DriverId, day: Day) -> Size { driver * cycle_days + day }

fn empty_route(driver: Driver, day: Day, speed: Speed) -> Route {
  minutes = if driver.shift_on(day) is some(shift) { shift.end - shift.start } else { 0 }
  Route(driver.home, speed, minutes * 60)
}

// Whether the driver would have time for this customer on this day, with no other stop.
pub fn is_in_reach(company: Company, id: CustomerId, driver: DriverId, day: Day) -> Bool {
  route = empty_route(company.drivers[driver], day, company.speed)
  route.best_opening(Stop(id, company.customers[id])) is not none
}

pub fn Draft.new(company: Company) -> Draft {
  var routes = List<Route>()
  for driver in company.drivers {
    for day in 0..cycle_days { routes.push(empty_route(driver, day, company.speed)) }
  }

  services: List<Service?> = List.filled_by(company.customers.size, _ => none)
  score = Score { accepted: 0, driving_seconds: 0 }
  Draft { company, services, score, routes, kept_score: score }
}

pub fn Draft.route(self, driver: DriverId, day: Day) -> read Route {
  @routes[route_index(driver, day)]
}

pub fn Draft.rounds(self, driver: DriverId) -> Rounds {
  var rounds = [List<CustomerId>(); cycle_days]
  for day in 0..cycle_days { rounds[day] = @route(driver, day).round() }
  rounds
}

// Books the customer with whichever of these drivers, and on whichever days, add the least driving.
// That's what brings neighbors together. Returns false if there's no room.
pub fn Draft.book(edit self, id: CustomerId, drivers: [DriverId]) -> Bool {
  require @services[id] is none

  var best: (DriverId, Pattern)? = none
  for driver in drivers {
    pattern = @best_pattern(id, driver) else continue
    if best is some((_, cheapest)) and cheapest.cost <= pattern.cost { continue }
    best = (driver, pattern)
  }

  (driver, pattern) = best else return false
  stop = Stop(id, @company.customers[id])
  for day in pattern.days {
    @change_route(route_index(driver, day), (edit route) => {
      opening = route.best_opening(stop) else panic("the pattern's days have room")
      route.insert(opening.at, stop)
    })
  }

  @set_service(id, Service { driver, days: pattern.days })
  true
}

fn Draft.best_pattern(edit self, id: CustomerId, driver: DriverId) -> Pattern? {
  customer = @company.customers[id]
  @work += cycle_days
  if not customer.accepts(driver) { return none }

  stop = Stop(id, customer)
  var detours: DayCosts = [none; cycle_days]
  for day in 0..cycle_days {
    if not customer.contract.weekdays.has(weekday_of(day)) { continue }
    route = @routes[route_index(driver, day)]
    detours[day] = route.best_opening(stop)?.detour
    @work += route.stops.size
  }

  cheapest_pattern(customer.contract, detours)
}

// Takes all of the customer's visits out, if they have any.
pub fn Draft.cancel(edit self, id: CustomerId) {
  service = @services[id] else return
  for day in service.days {
    @change_route(route_index(service.driver, day), (edit route) => route.remove(id))
  }

  @set_service(id, none)
}

pub fn Draft.tighten_routes(edit self) {
  for index in 0..@routes.size { @change_route(index, (edit route) => route.tighten()) }
}

pub fn Draft.keep(edit self) {
  @kept_score = @score
  @kept_services.clear()
  @kept_routes.clear()
}

pub fn Draft.undo(edit self) {
  @score = @kept_score
  for id, edit service in @kept_services { swap(edit @services[id], edit service) }
  for index, edit route in @kept_routes { swap(edit @routes[index], edit route) }
  @keep()
}

fn Draft.change_route(edit self, index: Size, change: fn(edit Route)) {
  if not @kept_routes.has(index) { @kept_routes[index] = @routes[index] }
  @score.driving_seconds -= @routes[index].driving_seconds
  change(edit @routes[index])
  @score.driving_seconds += @routes[index].driving_seconds
}

fn Draft.set_service(edit self, id: CustomerId, take service: Service?) {
  @score.accepted += Int(service is not none) - Int(@services[id] is not none)
  before = replace(edit @services[id], service)
  if not @kept_services.has(id) { @kept_services[id] = before }
}
