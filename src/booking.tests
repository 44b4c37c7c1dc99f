import ./calendar { Day }
import ./plan { Service }
import ./samples { customer, driver, place }
import ./score { Score }

test "a customer is booked on a neighbor's day, with the neighbor's driver" {
  var first = customer(place(20, 0), 4)
  first.contract.weekdays = [:thursday]
  first.required_driver = 1
  person = driver(place(0, 0), [:monday, :thursday])
  business = samples.company([first, customer(place(20, 1), 2)], [person, person])

  var draft = Draft(business)
  expect book(edit draft, 0, [0, 1]) and book(edit draft, 1, [0, 1])
  expect draft.services[1] == Service { driver: 1, days: [3, 17] }
}

test "with a weight on detours, a customer in another village starts a new round" {
  (detour_weight, day): (Int, Day) = each((1, 0), (10, 1))
  customers = [place(20, 0), place(20, 10), place(20, 1)].map(house => customer(house, 1))
  business = samples.company(customers, [driver(place(0, 0), [:monday, :tuesday])])
  drivers = business.driver_ids()

  var draft = Draft(business)
  for id in 0..3 {
    expect Booker { drivers, detour_weight }.book(edit draft, id)
  }

  expect draft.services[1]?.days == [day] and draft.services[2]?.days == [0]
}

test "one full day rules out a weekly customer, until it's freed" {
  business = samples.company(
    [customer(place(1, 0), 1, 40), customer(place(1, 0), 4, 40)],
    [driver(place(0, 0), [:monday], 60)],
  )

  var draft = Draft(business)
  expect book(edit draft, 0, [0]) and not book(edit draft, 1, [0])
  expect draft.score == Score { accepted: 1, driving_seconds: 120 }
  draft.cancel(0)
  expect book(edit draft, 1, [0])
}

test "a returning customer gets their saved driver, or else their saved days, before a short drive" {
  drivers = [
    driver(place(0, 0), [:monday]),
    driver(place(10, 0), [:monday, :friday]),
    driver(place(20, 0), [:tuesday]),
  ]

  business = samples.with_saved(
    samples.company([customer(place(0, 0), 1)], drivers),
    "week,day,driver,name,minutes\n2,Fri,D2,C0,30\n",
  )

  var draft = Draft(business)
  expect book(edit draft, 0, [0, 1, 2]) and draft.services[0] == Service { driver: 2, days: [8] }
  expect draft.score.continuity
    == Continuity { returning_accepted: 1, same_driver: 1, changeover_miss: 3 }
  draft.cancel(0)
  expect book(edit draft, 0, [0, 1]) and draft.services[0] == Service { driver: 1, days: [11] }
  expect draft.score.continuity == Continuity { returning_accepted: 1, same_days: 1 }
}
