// One driver's day while it's being planned: where a new stop fits best, and a short order for all.
part proofs/route

import ./company { Customer, CustomerId }
import ./travel { DriveSeconds, Place, Speed, drive_seconds }

type VisitSeconds = Int where it >= 60

pub data Stop { customer: CustomerId, place: Place, seconds: VisitSeconds }

pub fn Stop.new(id: CustomerId, customer: Customer) -> Stop {
  Stop { customer: id, place: customer.place, seconds: customer.minutes * 60 }
}

// A position for a new stop, and the seconds of driving that it adds.
pub data Opening { at: Size, detour: Int }

pub type Route {
  pub readonly home: Place,
  pub readonly speed: Speed,
  pub readonly max_seconds: Size,  // For drives and visits. It leaves time for any break.
  pub readonly stops: List<Stop> = [],
  times: Times = Times {},
}
  // The driver is home in time.
  claim driving(@home, @stops, @home, @speed) + visiting(@stops) <= @max_seconds
  claim @times.are_for(@home, @stops, @speed)

// These follow from a route's stops. A leg is the drive to a stop, and the last is the trip home.
data Times { legs: List<DriveSeconds> = [0], driving_seconds: Int = 0, visiting_seconds: Int = 0 }

// The seconds of driving from one place to another, by way of these stops.
pub spec fn driving(from: Place, stops: [Stop], to: Place, speed: Speed) -> Int {
  claim result >= 0

  last = stops.last() else return drive_seconds(from, to, speed)
  driving(from, stops[..stops.size - 1], last.place, speed) + drive_seconds(last.place, to, speed)
}

pub spec fn visiting(stops: [Stop]) -> Int { stops.sum(stop => stop.seconds) }

pub spec fn customers_of(stops: [Stop]) -> [CustomerId] { stops.map(stop => stop.customer) }

// Whether the driver would be home in time with this stop put in at this position.
pub spec fn Route.has_time_for(self, at: Int, stop: Stop) -> Bool {
  0 <= at <= @stops.size
    and driving(@home, @stops[..at] + [stop] + @stops[at..], @home, @speed)
        + visiting(@stops)
        + stop.seconds
      <= @max_seconds
}

// Whether it's the same driver's day as the other, with no stops but the other's.
pub spec fn Route.is_within(self, other: Route) -> Bool {
  @home == other.home
    and @speed == other.speed
    and @max_seconds == other.max_seconds
    and every stop in @stops { other.stops.has(stop) }
}

// A day off has 0 seconds, which no stop fits.
pub fn Route.new(home: Place, speed: Speed, max_seconds: Size) -> Route {
  Route { home, speed, max_seconds }
}

pub fn Route.driving_seconds(self) -> Int {
  claim result == driving(@home, @stops, @home, @speed)

  @times.driving_seconds
}

pub fn Route.spare_seconds(self) -> Int {
  @max_seconds - @times.driving_seconds - @times.visiting_seconds
}

// The customers in the order that they're visited. A round takes as long backwards as forwards, so
// it starts from whichever end is listed first among the customers.
pub fn Route.round(self) -> List<CustomerId> {
  claim if not result.is_empty() { result[0] <= result[result.size - 1] }
  claim result == customers_of(@stops) or result == customers_of(@stops.reversed())

  var order = @stops.map(stop => stop.customer)
  if order is [first, .., last] and last < first { order.reverse() }
  order
}

// Returns none if the stop would make the driver late, wherever it went.
pub fn Route.best_opening(self, stop: Stop) -> Opening? {
  claim if result is some(opening) { @has_time_for(opening.at, stop) }

  spare = @spare_seconds() - stop.seconds
  if spare < 0 { return none }

  var best: Opening? = none, to_beat = spare + 1, inward = @drive(@home, stop.place)
  for at, leg in @times.legs {
    invariant inward == drive_seconds(place_at(@home, @stops, at - 1), stop.place, @speed)
    invariant to_beat <= spare + 1
    invariant if best is some(opening) { @has_time_for(opening.at, stop) }

    proof inserting_changes_one_leg(@home, @stops, at, stop, @speed)
    onward = @drive(stop.place, @place_at(at))
    detour = inward + onward - leg
    if detour < to_beat { (best, to_beat) = (Opening { at, detour }, detour) }
    inward = onward
  }

  best
}

// Whether the driver would be home in time with the stop at just this position.
pub fn Route.fits_at(self, at: Size, stop: Stop) -> Bool {
  require at <= @stops.size
  claim result == @has_time_for(at, stop)

  proof inserting_changes_one_leg(@home, @stops, at, stop, @speed)
  by_way_of_stop = @drive(@place_at(at - 1), stop.place) + @drive(stop.place, @place_at(at))
  by_way_of_stop - @times.legs[at] + stop.seconds <= @spare_seconds()
}

pub fn Route.insert(edit self, at: Size, stop: Stop) {
  proved require @has_time_for(at, stop)
  claim @home == old @home and @speed == old @speed and @max_seconds == old @max_seconds
  claim @stops == (old @stops)[..at] + [stop] + (old @stops)[at..]

  @stops.insert(at, stop)
  @times.update(@home, @stops, @speed)
}

pub fn Route.remove(edit self, customer: CustomerId) {
  claim @is_within(old self) and @spare_seconds() >= old @spare_seconds()
  claim every stop in @stops { stop.customer != customer }

  proof leaving_out_saves_time(@home, @stops, @home, customer, @speed)
  @stops.retain(stop => stop.customer != customer)
  @times.update(@home, @stops, @speed)
}

// Reorders the stops until neither reversing a stretch nor moving a stop saves any driving.
pub fn Route.tighten(edit self) {
  claim @is_within(old self)

  loop {
    before = @driving_seconds()
    @reverse_stretches()
    @move_stops()
    if @driving_seconds() >= before { return }
  }
}

// Whether the stop has no opening, but might have one if the others were in another order.
pub fn Route.is_near_miss(self, stop: Stop) -> Bool {
  least_driving = max(@driving_seconds(), 2 * @drive(@home, stop.place))
  least_driving + @times.visiting_seconds + stop.seconds <= @max_seconds
    and @best_opening(stop) is none
}

// Puts the stops in an order that has an opening for this one, if it can find such an order.
pub fn Route.make_room_for(edit self, stop: Stop) {
  claim @is_within(old self)

  // This is enough for a separate trip, with a minute for rounding.
  overtime = 2 * @drive(@home, stop.place) + stop.seconds + 60
  var longer = Route { ..self, max_seconds: @max_seconds + overtime }
  opening = longer.best_opening(stop) else panic("there's time for a separate trip")
  longer.insert(opening.at, stop)
  longer.tighten()
  if longer.spare_seconds() < overtime { return }

  longer.remove(stop.customer)
  self = Route { ..longer, max_seconds: @max_seconds }
}

fn Route.reverse_stretches(edit self) {
  claim @is_within(old self)

  for first in 0..@stops.size {
    for last in first + 1..@stops.size {
      into = @drive(@place_at(first - 1), @place_at(last))
      out_of = @drive(@place_at(first), @place_at(last + 1))
      if into + out_of < @times.legs[first] + @times.legs[last + 1] { @reverse(first, last) }
    }
  }
}

fn Route.reverse(edit self, first: Size, last: Size) {
  proved require first <= last < @stops.size
  proved require @drive(@place_at(first - 1), @place_at(last))
      + @drive(@place_at(first), @place_at(last + 1))
    <= @times.legs[first] + @times.legs[last + 1]
  claim @is_within(old self) and @stops.size == old @stops.size

  spec before = @stops
  proof reversing_changes_two_legs(@home, @stops, first, last, @speed)
  @stops[first..last + 1].reverse()
  prove visiting(@stops) == visiting(before)
  @times.update(@home, @stops, @speed)
}

fn Route.move_stops(edit self) {
  claim @is_within(old self)

  for stop in copy @stops {
    @remove(stop.customer)
    opening = @best_opening(stop) else panic("a stop still fits where it was")
    @insert(opening.at, stop)
  }
}

fn Times.update(edit self, home: Place, stops: [Stop], speed: Speed) {
  claim @are_for(home, stops, speed)

  @legs.clear()
  for at in 0..stops.size + 1 {
    invariant @legs.size == at and are_legs(@legs, home, stops, speed)

    @legs.push(drive_seconds(place_at(home, stops, at - 1), place_at(home, stops, at), speed))
  }

  proof legs_add_up(@legs, home, stops, stops.size, speed)
  @driving_seconds = @legs.sum()
  @visiting_seconds = stops.sum(stop => stop.seconds)
}

// The driver is at home before the first stop and after the last.
fn place_at(home: Place, stops: [Stop], at: Int) -> Place { stops.get(at)?.place else home }

fn Route.place_at(self, at: Int) -> Place { place_at(@home, @stops, at) }

fn Route.drive(self, from: Place, to: Place) -> DriveSeconds { drive_seconds(from, to, @speed) }
