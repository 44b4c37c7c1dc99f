import ./samples { customer, place }
import ./timetable { work_seconds }

fn ten_minutes_at(id: CustomerId, east: Int, north: Int) -> Stop {
  Stop(id, customer(place(east, north), 1, 10))
}

fn route_through(stops: [Stop], minutes: Size) -> Route {
  var route = Route(place(0, 0), 78, minutes * 60)
  for at, stop in stops { route.insert(at, stop) }
  route
}

test "a new stop goes where it adds the least driving" {
  route = route_through([ten_minutes_at(0, 3, 0), ten_minutes_at(1, 0, 4)], 480)
  expect route.best_opening(ten_minutes_at(2, 3, 4)) == Opening { at: 1, detour: 2 * 60 }
}

test "a stop fits only if there's time for the trip home" {
  stop = ten_minutes_at(0, 5, 0)
  expect route_through([], 20).best_opening(stop) == Opening { at: 0, detour: 10 * 60 }
  expect route_through([], 19).best_opening(stop) is none
  expect route_through([], 0).best_opening(ten_minutes_at(0, 0, 0)) is none
}

test "a round starts from the end that's listed first, and keeps its order" {
  stops = [ten_minutes_at(2, 3, 0), ten_minutes_at(0, 3, 4), ten_minutes_at(1, 0, 4)]
  expect route_through(stops, 480).round() == [1, 0, 2]
  expect route_through(stops.reversed(), 480).round() == [1, 0, 2]
  expect route_through(stops[..2], 480).round() == [0, 2]
  expect route_through(stops[..1], 480).round() == [2]
  expect route_through([], 480).round().is_empty()
}

test "tightening uncrosses a round" {
  crossed = [ten_minutes_at(0, 3, 4), ten_minutes_at(1, 3, 0), ten_minutes_at(2, 0, 4)]
  var route = route_through(crossed, 480)
  route.tighten()
  expect route.driving_seconds() == 14 * 60
}

test "tightening keeps each stop, adds no driving and agrees with the timetable" (
  spots: List<(i8, i8)>,
) {
  customers = spots.map(((east, north)) => customer(place(east, north), 1, 10))
  var route = route_through(List.filled_by(spots.size, id => Stop(id, customers[id])), 1_000_000)
  before = route.driving_seconds()
  route.tighten()

  order = route.stops.map(stop => stop.customer)
  expect order.sorted() == List.filled_by(spots.size, id => id)
  expect route.driving_seconds() <= before
  expect work_seconds(samples.company(customers, []), place(0, 0), order)
    == route.driving_seconds() + spots.size * 600
}

test "making room keeps each stop, and changes the order only to give an opening" (
  spots: List<(i8, i8)>,
  spare_minutes: u8,
) {
  stops = List.filled_by(spots.size, id => ten_minutes_at(id, spots[id].0, spots[id].1))
  [extra, ..] = stops else return
  driving_minutes = route_through(stops[1..], 1_000_000).driving_seconds().ceil_div(60)
  var route = route_through(stops[1..], driving_minutes + 10 * (stops.size - 1) + spare_minutes)
  route.make_room_for(extra)
  expect route.stops.sorted_by(stop => stop.customer) == stops[1..]
  expect route.stops == stops[1..] or route.best_opening(extra) is not none
}
