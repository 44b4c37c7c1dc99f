import ./calendar { Weekday }
import ./company { Customer }
import ./samples { customer, driver, place }

test "a party has everyone in the nearest rounds, and whoever shares their other rounds" {
  // Each is visited weekly, but for the second, who links Monday's round to Thursday's.
  var customers = List<Customer>()
  days: List<List<Weekday>> = [
    [:monday],
    [:monday, :thursday],
    [:thursday],
    [:tuesday],
    [:friday],
    [:sunday],
  ]
  for id, north in [10, 40, 41, 30, 20, 11] {
    var next = customer(place(0, north), 4 * days[id].size)
    next.contract.weekdays = days[id]
    customers.push(next)
  }

  business = samples.company(customers, [driver(place(0, 0), Weekday.all)])
  var draft = Draft(business)
  for id in 0..5 { expect book(edit draft, id, [0]) }

  expect in_nearest_rounds(draft, 0, 1).sorted() == [0, 1, 2]
  expect in_nearest_rounds(draft, 0, 2).sorted() == [0, 1, 2, 4]
  expect in_nearest_rounds(draft, 0, 9).sorted() == [0, 1, 2, 3, 4]
  expect in_nearest_rounds(draft, 5, 2).sorted() == [0, 1, 2, 5]
}

test "the roomiest driver is near, and has time to spare on an allowed day" {
  var house = customer(place(0, 0), 4, 300)
  house.contract.weekdays = [:monday]
  business = samples.company(
    [house, house],
    [
      driver(place(0, 1), [:tuesday]),
      driver(place(0, 10), [:monday], 240),
      driver(place(0, 11), [:monday]),
      driver(place(0, 40), [:monday]),
    ],
  )

  var draft = Draft(business)
  expect roomiest_driver(draft, 0) == 2
  expect book(edit draft, 1, [2])
  expect roomiest_driver(draft, 0) == 1
}
