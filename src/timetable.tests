import ./company { BreakMinutes, VisitMinutes }
import ./samples { customer, driver, place }

test "a round counts each drive, each visit and the trip home" {
  business = samples.company([customer(place(3, 4), 4, 20), customer(place(3, 0), 4, 10)], [])
  expect timetable(business, driver(place(0, 0), []), [1, 0])
    == Timetable { arrivals: [3 * 60, 17 * 60], back_home: 42 * 60 }
}

test "a round with no stops takes no time" {
  expect timetable(samples.company([], []), driver(place(5, 5), [], break_minutes: each(0, 30)), [])
    == Timetable { arrivals: [], back_home: 0 }
}

// The visits are all at one place, which is a quarter of an hour from home.
fn times_for(visits: [VisitMinutes], break_minutes: BreakMinutes = 30) -> Timetable {
  business = samples.company(visits.map(minutes => customer(place(15, 0), 4, minutes)), [])
  stops: List<CustomerId> = List.filled_by(visits.size, id => id)
  timetable(business, driver(place(0, 0), [], break_minutes: break_minutes), stops)
}

test "exactly four hours isn't long" {
  expect times_for([210]) == Timetable { arrivals: [15 * 60], back_home: 240 * 60 }
}

test "the four hours are counted to the second" {
  // The second customer is a second's drive from home.
  customers = [customer(place(0, 0), 4, 100), customer(Place(0.0001, 0.0), 4, 140)]
  person = driver(place(0, 0), [], break_minutes: 30)
  expect timetable(samples.company(customers, []), person, [0, 1]) == Timetable {
    arrivals: [0, 130 * 60 + 1],
    rest: Break { after: 0, start: 100 * 60 },
    back_home: 270 * 60 + 2,
  }
}

test "the break follows the last visit to end within four hours, and delays the rest" {
  expect times_for([100, 125, 1]) == Timetable {
    arrivals: [15 * 60, 115 * 60, 270 * 60],
    rest: Break { after: 1, start: 240 * 60 },
    back_home: 286 * 60,
  }

  expect times_for([100, 126, 1]) == Timetable {
    arrivals: [15 * 60, 145 * 60, 271 * 60],
    rest: Break { after: 0, start: 115 * 60 },
    back_home: 287 * 60,
  }
}

test "the break may follow the final visit" {
  expect times_for([100, 111]) == Timetable {
    arrivals: [15 * 60, 115 * 60],
    rest: Break { after: 1, start: 226 * 60 },
    back_home: 271 * 60,
  }
}

test "if no visit ends within four hours, the break follows the first, and there's only one" {
  expect times_for([300, 300]) == Timetable {
    arrivals: [15 * 60, 345 * 60],
    rest: Break { after: 0, start: 315 * 60 },
    back_home: 660 * 60,
  }
}

test "a driver with no break takes none in a long round" {
  expect times_for([300], 0) == Timetable { arrivals: [15 * 60], back_home: 330 * 60 }
}
