// A plan that's being worked on. Customers are booked and canceled whole, with all of their visits,
// and the changes since the last `keep` can be undone. Those who are pinned can't be canceled. A
// draft chooses no drivers or days, but keeps its rounds and its score true to those it's given.
part proofs/draft

import ./calendar { Day, cycle_days, weekday_of }
import ./company { Company, CustomerId, Driver, DriverId, Rounds }
import ./plan { Service, is_home_in_time, suits_customer }
import ./route { Route, Stop, customers_of, driving, visiting }
import ./score { Score, continuity_of }
import ./timetable
import ./travel { Place, Speed, drive_seconds }

pub type Draft {
  pub readonly company: read Company,
  pub readonly services: List<Service?>,  // One for each customer.
  pub readonly is_pinned: List<Bool>,     // Likewise.
  pub readonly score: Score,
  routes: List<Route>,  // By `route_index`.

  // The days and positions that bookings have considered, which is about what they take in time.
  pub readonly work: Int = 0,

  // How things stood at the last `keep`, for whatever has changed since.
  kept_score: Score,
  kept_services: Map<CustomerId, Service?> = Map(),
  kept_routes: Map<Size, Route> = Map(),
}
  claim @routes.size == @company.drivers.size * cycle_days

  // Whoever is booked has days that keep their contract, and a driver whom they accept.
  claim every id, service in @services { is_fair_booking(@company, id, service) }
  claim every id, service in @kept_services { is_fair_booking(@company, id, service) }

  // Each route has its driver's true home and hours, and its customers' true places and minutes.
  claim every index, route in @routes { is_route_at(@company, index, route) }
  claim every index, route in @kept_routes { is_route_at(@company, index, route) }

spec fn is_fair_booking(company: Company, id: Int, service: Service?) -> Bool {
  booked = service else return true
  suits_customer(company, id, booked.driver, booked.days)
}

type RouteChange =
  | add(CustomerId)
  | add_at(Size, CustomerId)
  | remove(CustomerId)
  | make_room_for(CustomerId)
  | tighten

fn route_index(driver: DriverId, day: Day) -> Size { driver * cycle_days + day }

fn empty_route(driver: Driver, day: Day, speed: Speed) -> Route {
  seconds = if driver.shift_on(day) is some(shift) { driver.max_work_seconds(shift) } else { 0 }
  Route(driver.home, speed, seconds)
}

pub fn Draft.new(company: Company) -> Draft {
  var routes = List<Route>()
  for id, driver in company.drivers {
    invariant routes.size == id * cycle_days

    for day in 0..cycle_days {
      invariant every index, route in routes { is_route_at(company, index, route) }

      routes.push(empty_route(driver, day, company.speed))
    }
  }

  services: List<Service?> = List.filled_by(company.customers.size, _ => none)
  score = Score { accepted: 0, driving_seconds: 0 }
  is_pinned = List.filled(company.customers.size, false)
  Draft { company, services, is_pinned, score, routes, kept_score: score }
}

pub fn Draft.route(self, driver: DriverId, day: Day) -> read Route {
  @routes[route_index(driver, day)]
}

pub fn Draft.has_opening(self, id: CustomerId, driver: DriverId, day: Day) -> Bool {
  @route(driver, day).best_opening(Stop(id, @company.customers[id])) is not none
}

pub fn Draft.is_idle(self, driver: DriverId) -> Bool {
  every day in 0..cycle_days { @route(driver, day).stops.is_empty() }
}

pub fn Draft.rounds(self, driver: DriverId) -> Rounds {
  require driver < @company.drivers.size

  // However the draft was reached, the driver works on the day of each round, and is home in time.
  claim every day in 0..cycle_days {
    is_home_in_time(@company, @company.drivers[driver], day, result[day])
  }

  var rounds = [List<CustomerId>(); cycle_days]
  for day in 0..cycle_days {
    rounds[day] = @route(driver, day).round()
    proof route_fits_shift(@company, driver, day, @routes[driver * 28 + day], rounds[day])
  }

  rounds
}

// The stops that could be canceled.
pub fn Draft.movable_stops(self, driver: DriverId, day: Day) -> List<CustomerId> {
  @route(driver, day).stops.filter(stop => not @is_pinned[stop.customer]).map(stop => stop.customer)
}

// Puts each visit where it adds the least driving. Each of these days has to have room.
pub fn Draft.book_on(edit self, id: CustomerId, driver: DriverId, days: [Day]) {
  require @services[id] is none
  proved require suits_customer(@company, id, driver, days)

  for day in days { @change_route(route_index(driver, day), :add(id)) }
  @set_service(id, Service { driver, days: copy days })
}

// The same, but each visit goes at the given position in its round, where it has to fit.
pub fn Draft.book_at(edit self, id: CustomerId, driver: DriverId, days: [Day], positions: [Size]) {
  require @services[id] is none
  proved require suits_customer(@company, id, driver, days)

  for at, day in days {
    @change_route(route_index(driver, day), :add_at(positions[at], id))
  }

  @set_service(id, Service { driver, days: copy days })
}

// Keeps the customer's booking for good.
pub fn Draft.pin(edit self, id: CustomerId) {
  @keep()
  @is_pinned[id] = true
}

// Takes all of the customer's visits out, if they have any.
pub fn Draft.cancel(edit self, id: CustomerId) {
  require not @is_pinned[id]

  service = @services[id] else return
  for day in service.days { @change_route(route_index(service.driver, day), :remove(id)) }
  @set_service(id, none)
}

// Reorders each round that the customer could join, but for the order of its stops.
pub fn Draft.make_room_for(edit self, id: CustomerId) {
  require @services[id] is none

  customer = @company.customers[id]
  stop = Stop(id, customer)
  for driver in 0..@company.drivers.size {
    if not customer.accepts(driver) { continue }
    for day in 0..cycle_days {
      if not customer.contract.weekdays.has(weekday_of(day)) { continue }
      if @route(driver, day).is_near_miss(stop) {
        @change_route(route_index(driver, day), :make_room_for(id))
      }
    }
  }
}

pub fn Draft.add_work(edit self, amount: Size) { @work += amount }

pub fn Draft.tighten_routes(edit self) {
  for index in 0..@routes.size { @change_route(index, :tighten) }
}

pub fn Draft.keep(edit self) {
  @kept_score = @score
  @kept_services.clear()
  @kept_routes.clear()
}

pub fn Draft.undo(edit self) {
  @score = @kept_score
  for id, edit service in @kept_services { swap(edit @services[id], edit service) }
  for index, edit route in @kept_routes { swap(edit @routes[index], edit route) }
  @keep()
}

fn Draft.change_route(edit self, index: Size, change: RouteChange) {
  if not @kept_routes.has(index) { @kept_routes[index] = @routes[index] }
  @score.driving_seconds -= @routes[index].driving_seconds()
  change.apply(edit @routes[index], @company)
  @score.driving_seconds += @routes[index].driving_seconds()
}

fn RouteChange.apply(self, edit route: Route, company: Company) {
  claim route.home == old route.home and route.speed == old route.speed
  claim route.max_seconds == old route.max_seconds
  claim if are_true_stops(company, old route.stops) { are_true_stops(company, route.stops) }

  match self {
    :add(id) => {
      stop = Stop(id, company.customers[id])
      opening = route.best_opening(stop) else panic("the pattern's days have room")
      route.insert(opening.at, stop)
    }
    :add_at(at, id) => {
      stop = Stop(id, company.customers[id])
      if not route.fits_at(at, stop) { panic("the position has room") }
      route.insert(at, stop)
    }
    :remove(id) => route.remove(id)
    :make_room_for(id) => route.make_room_for(Stop(id, company.customers[id]))
    :tighten => route.tighten()
  }
}

fn Draft.set_service(edit self, id: CustomerId, take service: Service?) {
  proved require is_fair_booking(@company, id, service)

  @score.accepted += Int(service is not none) - Int(@services[id] is not none)
  if @services[id] is some(lost) {
    @score.continuity.add(continuity_of(@company, id, lost.driver, lost.days), -1)
  }

  if service is some(gained) {
    @score.continuity.add(continuity_of(@company, id, gained.driver, gained.days), 1)
  }

  before = replace(edit @services[id], service)
  if not @kept_services.has(id) { @kept_services[id] = before }
}
