// Who lives near whom.
import parallel
import ./travel { Place, squared_distance }

// For each place, the positions of the nearest others, nearest first.
pub fn nearest(places: [Place], count: Size) -> List<List<Size>> {
  parallel.filled_by(places.size, at => nearest_to(places, at, count))
}

// Ties go to the places that follow `center`, so that the flats of one building don't all name the
// same few.
fn nearest_to(places: [Place], center: Size, count: Size) -> List<Size> {
  var found = List<(Int, Size)>()
  for step in 1..places.size {
    other = if center + step < places.size { center + step } else { center + step - places.size }
    distance = squared_distance(places[center], places[other])
    if found.size == count and found.last() is some((farthest, _)) and farthest <= distance {
      continue
    }

    found.insert(found.partition_point(entry => entry.0 <= distance), (distance, other))
    found.truncate(count)
  }

  found.map(entry => entry.1)
}

// The positions of all of the places, in an order that finishes each village before it goes on to
// another. It starts at the farthest from `home`, and each next place is the nearest to any so far.
pub fn by_area(places: [Place], home: Place) -> List<Size> {
  var order = List<Size>(), next = places.find_max_by(place => squared_distance(home, place))
  var left = List.filled_by(places.size, at => Waiting { at, distance: Int.max_value() })
  while next is some(position) {
    latest = left.remove(position).at
    order.push(latest)
    for edit other in left {
      other.distance = min(other.distance, squared_distance(places[latest], places[other.at]))
    }

    next = left.find_min_by(other => other.distance)
  }

  order
}

// A place that isn't in the order yet, and its squared distance from the nearest that is.
data Waiting { at: Size, distance: Int }

test "a village is finished before the next, even from an end that's nearer to that one" {
  // Places 1, 3 and 4 are a village. From 3, the other village is nearer than 1 is.
  places = [Place(4.0, 9.0), Place(-2.0, 9.5), Place(5.0, 8.0), Place(1.5, 9.5), Place(0.0, 10.0)]
  expect by_area(places, Place(0.0, 0.0)) == [4, 3, 1, 0, 2]
  expect by_area([], Place(0.0, 0.0)) == []
}

test "the nearest come first, and ties go round the list" {
  places = [Place(0.0, 0.0), Place(0.0, 3.0), Place(0.0, 1.0), Place(0.0, 0.0), Place(0.0, 0.0)]
  expect nearest(places, 3) == [[3, 4, 2], [2, 3, 4], [3, 4, 0], [4, 0, 2], [0, 3, 2]]
  expect nearest(places[..1], 3) == [[]]
}
