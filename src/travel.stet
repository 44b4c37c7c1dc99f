// Places, and an estimate of the time that it takes to drive between them.

const earth_radius_meters = 6_371_000

// Roads are taken to be this much longer than the straight line.
const detour_factor = 1.3

pub type Latitude = F64 where -90.0 <= it <= 90.0
pub type Longitude = F64 where -180.0 <= it <= 180.0

// The average speed on the road, in kilometers an hour.
pub type Speed = Int where it >= 1

// No drive on Earth takes longer than this, even at the lowest speed.
pub type DriveSeconds = Int where 0 <= it <= 100_000_000

type Meters = Int where -earth_radius_meters <= it <= earth_radius_meters

// A point in space, measured from the Earth's center. This makes a distance cheap enough to work
// out each time, and the poles and the date line need no care. The straight line is shorter than
// the way over the surface, but by only a meter in 100 km.
pub type Place { x: Meters, y: Meters, z: Meters }

pub Place is Equal

pub fn Place.new(latitude: Latitude, longitude: Longitude) -> Place {
  (north, east) = (latitude.to_radians(), longitude.to_radians())
  Place {
    x: radii_to_meters(north.cos() * east.cos()),
    y: radii_to_meters(north.cos() * east.sin()),
    z: radii_to_meters(north.sin()),
  }
}

fn radii_to_meters(radii: F64) -> Meters {
  (radii * F64(earth_radius_meters)).round().to_int(-earth_radius_meters, earth_radius_meters)
    else panic("a place is on the Earth's surface")
}

// In square meters. This is enough to say which of two places is nearer.
pub fn squared_distance(from: Place, to: Place) -> Int {
  (x, y, z) = (from.x - to.x, from.y - to.y, from.z - to.z)
  x * x + y * y + z * z
}

// This rounds up, so that rounding never hides a late return.
pub fn drive_seconds(from: Place, to: Place, speed: Speed) -> DriveSeconds {
  seconds_per_meter = detour_factor * 3.6 / F64(speed)
  seconds = F64(squared_distance(from, to)).sqrt() * seconds_per_meter
  seconds.ceil().to_int(0, 100_000_000) else panic("no two places are that far apart")
}
