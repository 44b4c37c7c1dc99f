// One driver's day while it's being planned: where a new stop fits best, and a short order for all.
import ./company { Customer, CustomerId }
import ./travel { DriveSeconds, Place, Speed, drive_seconds }

pub data Stop { customer: CustomerId, place: Place, seconds: Int }

pub fn Stop.new(id: CustomerId, customer: Customer) -> Stop {
  Stop { customer: id, place: customer.place, seconds: customer.minutes * 60 }
}

// A position for a new stop, and the seconds of driving that it adds.
pub data Opening { at: Size, detour: Int }

pub type Route {
  home: Place,
  speed: Speed,
  shift_seconds: Int,
  pub readonly stops: List<Stop> = [],

  // These follow from the stops. A leg is the drive to a stop, and the last one is the trip home.
  legs: List<DriveSeconds> = [0],
  pub readonly driving_seconds: Int = 0,
  visiting_seconds: Int = 0,
}

// A day off is a shift of 0 seconds, which no stop fits.
pub fn Route.new(home: Place, speed: Speed, shift_seconds: Int) -> Route {
  Route { home, speed, shift_seconds }
}

// The customers in the order that they're visited. A round takes as long backwards as forwards, so
// it starts from whichever end is listed first among the customers.
pub fn Route.round(self) -> List<CustomerId> {
  claim if not result.is_empty() { result[0] <= result[result.size - 1] }

  var order = @stops.map(stop => stop.customer)
  if order is [first, .., last] and last < first { order.reverse() }
  order
}

// Returns none if the stop would make the driver late, wherever it went.
pub fn Route.best_opening(self, stop: Stop) -> Opening? {
  spare = @shift_seconds - @driving_seconds - @visiting_seconds - stop.seconds
  if spare < 0 { return none }

  var best: Opening? = none, to_beat = spare + 1, inward = @drive(@home, stop.place)
  for at, leg in @legs {
    onward = @drive(stop.place, @place_at(at))
    detour = inward + onward - leg
    if detour < to_beat { (best, to_beat) = (Opening { at, detour }, detour) }
    inward = onward
  }

  best
}

pub fn Route.insert(edit self, at: Size, stop: Stop) {
  @stops.insert(at, stop)
  @retime()
}

// This never makes a driver late, since no drive is longer than a detour between the same places.
pub fn Route.remove(edit self, customer: CustomerId) {
  @stops.retain(stop => stop.customer != customer)
  @retime()
}

// Reorders the stops until neither reversing a stretch nor moving a stop saves any driving.
pub fn Route.tighten(edit self) {
  loop {
    before = @driving_seconds
    @reverse_stretches()
    @move_stops()
    if @driving_seconds >= before { return }
  }
}

fn Route.reverse_stretches(edit self) {
  for first in 0..@stops.size {
    for last in first + 1..@stops.size {
      into = @drive(@place_at(first - 1), @place_at(last))
      out_of = @drive(@place_at(first), @place_at(last + 1))
      if into + out_of < @legs[first] + @legs[last + 1] {
        @stops[first..last + 1].reverse()
        @retime()
      }
    }
  }
}

fn Route.move_stops(edit self) {
  for stop in copy @stops {
    @remove(stop.customer)
    opening = @best_opening(stop) else panic("a stop still fits where it was")
    @insert(opening.at, stop)
  }
}

fn Route.retime(edit self) {
  @legs.clear()
  for at in 0..=@stops.size { @legs.push(@drive(@place_at(at - 1), @place_at(at))) }
  @driving_seconds = @legs.sum()
  @visiting_seconds = @stops.sum(stop => stop.seconds)
}

// The driver is at home before the first stop and after the last.
fn Route.place_at(self, at: Int) -> Place { @stops.get(at)?.place else @home }

fn Route.drive(self, from: Place, to: Place) -> DriveSeconds { drive_seconds(from, to, @speed) }
