test "a tenth of a degree north is 11.12 km, or 14.46 km by road" {
  expect drive_seconds(Place(51.4, -2.6), Place(51.5, -2.6), 60) == 868
  expect drive_seconds(Place(51.4, -2.6), Place(51.5, -2.6), 30) == 1735
}

test "a degree east is half as far at 60 degrees north as at the equator" {
  expect drive_seconds(Place(0.0, 10.0), Place(0.0, 10.2), 60) == 1735
  expect drive_seconds(Place(60.0, 10.0), Place(60.0, 10.2), 60) == 868
}

test "the date line, the poles and the far side of the Earth" {
  expect drive_seconds(Place(0.0, 179.95), Place(0.0, -179.95), 60) == 868
  expect drive_seconds(Place(90.0, 0.0), Place(90.0, 120.0), 60) == 0
  expect drive_seconds(Place(90.0, 0.0), Place(-90.0, 0.0), 1) > 59_000_000
}

test "a drive takes as long in each direction, and staying put takes no time" (
  from: (Latitude, Longitude),
  to: (Latitude, Longitude),
  speed: Speed,
) {
  (here, there) = (Place(from.0, from.1), Place(to.0, to.1))
  expect drive_seconds(here, there, speed) == drive_seconds(there, here, speed)
  expect drive_seconds(here, here, speed) == 0
}
