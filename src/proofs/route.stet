// How each change to a route changes its driving.
part of route

spec fn are_legs(legs: [DriveSeconds], home: Place, stops: [Stop], speed: Speed) -> Bool {
  every at, leg in legs {
    leg == drive_seconds(stops.get(at - 1)?.place else home, stops.get(at)?.place else home, speed)
  }
}

spec fn Times.are_for(self, home: Place, stops: [Stop], speed: Speed) -> Bool {
  @legs.size == stops.size + 1
    and are_legs(@legs, home, stops, speed)
    and @driving_seconds == driving(home, stops, home, speed)
    and @visiting_seconds == visiting(stops)
}

proof fn legs_add_up(legs: [DriveSeconds], home: Place, stops: [Stop], count: Int, speed: Speed) {
  require legs.size == stops.size + 1, are_legs(legs, home, stops, speed), 0 <= count <= stops.size
  claim legs[..count + 1].sum()
    == driving(home, stops[..count], stops.get(count)?.place else home, speed)

  if count > 0 { legs_add_up(legs, home, stops, count - 1, speed) }
}

// Two runs of stops are joined by one drive.
proof fn joining(home: Place, before: [Stop], after: [Stop], to: Place, speed: Speed) {
  decreases after.size

  spec end = before.last()?.place else home
  spec next = after.first()?.place else to
  claim driving(home, before + after, to, speed)
    == driving(home, before, end, speed)
      + drive_seconds(end, next, speed)
      + driving(next, after, to, speed)

  if after.last() is some(last) {
    joining(home, before, after[..after.size - 1], last.place, speed)
  }
}

proof fn inserting_changes_one_leg(home: Place, stops: [Stop], at: Int, stop: Stop, speed: Speed) {
  require 0 <= at <= stops.size

  spec from = stops.get(at - 1)?.place else home
  spec to = stops.get(at)?.place else home
  claim driving(home, stops[..at] + [stop] + stops[at..], home, speed)
    == driving(home, stops, home, speed)
      + drive_seconds(from, stop.place, speed)
      + drive_seconds(stop.place, to, speed)
      - drive_seconds(from, to, speed)

  joining(home, stops[..at], stops[at..], home, speed)
  joining(home, stops[..at] + [stop], stops[at..], home, speed)
}

pub proof fn backwards_takes_as_long(from: Place, stops: [Stop], to: Place, speed: Speed) {
  decreases stops.size
  claim driving(to, stops.reversed(), from, speed) == driving(from, stops, to, speed)

  if stops.last() is some(last) {
    spec earlier = stops[..stops.size - 1]
    backwards_takes_as_long(from, earlier, last.place, speed)
    by_way_of_first(to, last, earlier.reversed(), from, speed)
    travel.either_way_takes_as_long(last.place, to, speed)
  }
}

proof fn by_way_of_first(from: Place, first: Stop, rest: [Stop], to: Place, speed: Speed) {
  decreases rest.size
  claim driving(from, [first] + rest, to, speed)
    == drive_seconds(from, first.place, speed) + driving(first.place, rest, to, speed)

  if rest.last() is some(last) {
    by_way_of_first(from, first, rest[..rest.size - 1], last.place, speed)
  }
}

proof fn reversing_changes_two_legs(
  home: Place,
  stops: [Stop],
  first: Int,
  last: Int,
  speed: Speed,
) {
  require 0 <= first <= last < stops.size

  spec from = stops.get(first - 1)?.place else home
  spec to = stops.get(last + 1)?.place else home
  spec before = stops[..first]
  spec stretch = stops[first..last + 1]
  spec after = stops[last + 1..]
  claim driving(home, before + stretch.reversed() + after, home, speed)
    == driving(home, stops, home, speed)
      + drive_seconds(from, stops[last].place, speed)
      + drive_seconds(stops[first].place, to, speed)
      - drive_seconds(from, stops[first].place, speed)
      - drive_seconds(stops[last].place, to, speed)

  joining(home, before + stretch, after, home, speed)
  joining(home, before, stretch, stops[last].place, speed)
  joining(home, before, stretch.reversed(), stops[first].place, speed)
  backwards_takes_as_long(stops[first].place, stretch, stops[last].place, speed)
}

// Rounding may make the straight drive longer than the detour, but never by as much as the visit.
proof fn leaving_out_saves_time(
  from: Place,
  stops: [Stop],
  to: Place,
  customer: CustomerId,
  speed: Speed,
) {
  decreases stops.size

  spec kept = stops.filter(stop => stop.customer != customer)
  claim driving(from, kept, to, speed) + visiting(kept)
    <= driving(from, stops, to, speed) + visiting(stops)

  if stops.last() is some(last) {
    spec earlier = stops[..stops.size - 1]
    leaving_out_saves_time(from, earlier, last.place, customer, speed)
    if last.customer == customer {
      travel.no_detour_is_a_shortcut(kept.last()?.place else from, last.place, to, speed)
    }
  }
}
