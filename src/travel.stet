// Places, and an estimate of the time that it takes to drive between them.

const earth_radius_meters = 6_371_000

// Roads are taken to be this much longer than the straight line.
const detour_factor = 1.3

pub type Latitude = F64 where -90.0 <= it <= 90.0
pub type Longitude = F64 where -180.0 <= it <= 180.0

// The average speed on the road, in kilometers an hour.
pub type Speed = Int where it >= 1

// No drive takes longer than this, even at the lowest speed.
const max_drive_seconds = 110_000_000

pub type DriveSeconds = Int where 0 <= it <= max_drive_seconds

type Meters = Int where -earth_radius_meters <= it <= earth_radius_meters

// A point in space, measured from the Earth's center. This makes a distance cheap enough to work
// out each time, and the poles and the date line need no care. The straight line is shorter than
// the way over the surface, but by only a meter in 100 km.
pub type Place { x: Meters, y: Meters, z: Meters }

pub Place is Equal

pub fn Place.new(latitude: Latitude, longitude: Longitude) -> Place {
  (north, east) = (latitude.to_radians(), longitude.to_radians())
  Place {
    x: radii_to_meters(north.cos() * east.cos()),
    y: radii_to_meters(north.cos() * east.sin()),
    z: radii_to_meters(north.sin()),
  }
}

fn radii_to_meters(radii: F64) -> Meters {
  (radii * F64(earth_radius_meters)).round().to_int(-earth_radius_meters, earth_radius_meters)
    else panic("a place is on the Earth's surface")
}

// In square meters. This is enough to say which of two places is nearer.
pub fn squared_distance(from: Place, to: Place) -> Int {
  claim 0 <= result <= 12 * earth_radius_meters * earth_radius_meters

  (x, y, z) = (from.x - to.x, from.y - to.y, from.z - to.z)
  x * x + y * y + z * z
}

// This rounds up, so that rounding never hides a late return.
pub fn drive_seconds(from: Place, to: Place, speed: Speed) -> DriveSeconds {
  claim never panics
  claim terminates
  claim if from == to { result == 0 }

  // At 1 km/h, a meter in a straight line takes 4.68 seconds by road.
  spec meters = squared_distance(from, to).isqrt()
  claim 100 * speed * (result + 1) >= 468 * meters
  claim 100 * speed * (result - 2) <= 468 * (meters + 1)

  seconds_per_meter = detour_factor * 3.6 / F64(speed)
  seconds = F64(squared_distance(from, to)).sqrt() * seconds_per_meter

  // These steps follow the floats' rounding, which is far less than a second.
  spec root = F64(squared_distance(from, to)).sqrt()
  prove (seconds_per_meter * F64(speed) - 4.68).abs() <= 1e-12
  prove meters <= 23_000_000
  prove root >= F64(meters) - 0.001
  prove root <= F64(meters) + 1.001
  prove seconds * F64(speed) >= 4.68 * F64(meters) - 0.01
  prove seconds.ceil() * F64(speed) >= 4.68 * F64(meters) - 0.02
  prove seconds * F64(speed) <= 4.68 * F64(meters) + 4.7
  prove if from == to { squared_distance(from, to) == 0 }
  prove if squared_distance(from, to) == 0 { seconds == 0.0 }
  prove 0.0 <= seconds <= 109_000_000.0
  prove 0.0 <= seconds.ceil() <= 110_000_000.0

  seconds.ceil().to_int(0, max_drive_seconds) else panic("no two places are that far apart")
}

pub proof fn either_way_takes_as_long(a: Place, b: Place, speed: Speed) {
  claim drive_seconds(a, b, speed) == drive_seconds(b, a, speed)
}

// Going straight is never slower than going by way of another place, but for rounding, which is
// less than the shortest visit.
pub proof fn no_detour_is_a_shortcut(from: Place, by_way_of: Place, to: Place, speed: Speed) {
  claim drive_seconds(from, to, speed)
    <= drive_seconds(from, by_way_of, speed) + drive_seconds(by_way_of, to, speed) + 60

  spec first = squared_distance(from, by_way_of).isqrt()
  spec second = squared_distance(by_way_of, to).isqrt()
  triangle(
    from.x - by_way_of.x,
    from.y - by_way_of.y,
    from.z - by_way_of.z,
    by_way_of.x - to.x,
    by_way_of.y - to.y,
    by_way_of.z - to.z,
    first + 1,
    second + 1,
  )
  prove squared_distance(from, to).isqrt() <= first + second + 2
}

// If (a, b, c) is at most m long and (x, y, z) is at most n long, their sum is at most m + n long.
proof fn triangle(a: Int, b: Int, c: Int, x: Int, y: Int, z: Int, m: Int, n: Int) {
  require m > 0, n > 0, a * a + b * b + c * c <= m * m, x * x + y * y + z * z <= n * n
  claim (a + x) * (a + x) + (b + y) * (b + y) + (c + z) * (c + z) <= (m + n) * (m + n)

  prove (a * n - x * m) * (a * n - x * m) >= 0
  prove (b * n - y * m) * (b * n - y * m) >= 0
  prove (c * n - z * m) * (c * n - z * m) >= 0
  prove (a * a + b * b + c * c) * (n * n) <= m * m * (n * n)

  // Those add up to the Cauchy-Schwarz inequality.
  prove a * x + b * y + c * z <= m * n
}
