import ./samples { customer, driver, place }

test "way is made for a returning customer whom only new ones keep out" {
  // The first was monthly and is now weekly. The last is in another driver's round.
  customers = [4, 1, 1].map(visits => customer(place(0, 0), visits, 10))
  business = samples.with_saved(
    samples.company(customers, [
      driver(place(0, 0), [:monday], 10),
      driver(place(9, 0), [:friday]),
    ]),
    "week,day,driver,name,minutes\n1,Mon,D0,C0,10\n",
  )

  var draft = Draft(business)
  expect book(edit draft, 1, [0]) and book(edit draft, 2, [1])
  expect make_way(edit draft, [0, 1, 2])
  expect draft.services.map(service => service?.driver) == [some(0), none, some(1)]
  expect not make_way(edit draft, [0, 1, 2])
}

test "a changeover gap is mended once better days have room" {
  // Both are saved on the last Friday, and the second has the last Monday until they leave it.
  business = samples.with_saved(
    samples.company(List.filled(2, customer(place(0, 0), 1, 10)), [
      driver(place(0, 0), [:monday], 10),
    ]),
    "week,day,driver,name,minutes\n4,Fri,D0,C0,10\n4,Fri,D0,C1,10\n",
  )

  var draft = Draft(business)
  expect book(edit draft, 1, [0]) and book(edit draft, 0, [0]) and draft.services[0]?.days == [14]
  expect not mend_changeovers(edit draft, [0, 1])
  draft.cancel(1)
  expect mend_changeovers(edit draft, [0, 1]) and draft.services[0]?.days == [21]
}
