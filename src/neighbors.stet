// Who lives near whom.
import parallel
import ./travel { Place, squared_distance }

// For each place, the positions of the nearest others, nearest first.
pub fn nearest(places: [Place], count: Size) -> List<List<Size>> {
  parallel.filled_by(places.size, at => nearest_to(places, at, count))
}

// Ties go to the places that follow `center`, so that the flats of one building don't all name the
// same few.
fn nearest_to(places: [Place], center: Size, count: Size) -> List<Size> {
  var found = List<(Int, Size)>()
  for step in 1..places.size {
    other = if center + step < places.size { center + step } else { center + step - places.size }
    distance = squared_distance(places[center], places[other])
    if found.size == count and found.last() is some((farthest, _)) and farthest <= distance {
      continue
    }

    found.insert(found.partition_point(entry => entry.0 <= distance), (distance, other))
    found.truncate(count)
  }

  found.map(entry => entry.1)
}

test "the nearest come first, and ties go round the list" {
  places = [Place(0.0, 0.0), Place(0.0, 3.0), Place(0.0, 1.0), Place(0.0, 0.0), Place(0.0, 0.0)]
  expect nearest(places, 3) == [[3, 4, 2], [2, 3, 4], [3, 4, 0], [4, 0, 2], [0, 3, 2]]
  expect nearest(places[..1], 3) == [[]]
}
