import ./samples { customer, place }

test "a round counts each drive, each visit and the trip home" {
  business = samples.company([customer(place(3, 4), 4, 20), customer(place(3, 0), 4, 10)], [])
  expect timetable(business, place(0, 0), [1, 0])
    == Timetable { arrivals: [3 * 60, 17 * 60], back_home: 42 * 60 }
}

test "a round with no stops takes no time" {
  expect timetable(samples.company([], []), place(5, 5), [])
    == Timetable { arrivals: [], back_home: 0 }
}
