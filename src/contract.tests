fn on_any_day(visits: Visits, min_gap: Gap, max_gap: Gap) -> Contract {
  Contract { visits, weekdays: copy Weekday.all, min_gap, max_gap }
}

test "a pattern has exactly the contracted visits, each on a day of its own" {
  fortnightly = on_any_day(2, 1, 28)
  expect fortnightly.allows([3, 17])
  expect not fortnightly.allows([]) and not fortnightly.allows([3, 10, 17, 24])
  expect not on_any_day(3, 1, 28).allows([3, 3, 17])
}

test "the gap into the next cycle counts like any other" {
  expect on_any_day(3, 8, 11).allows([0, 9, 18])
  expect not on_any_day(3, 8, 11).allows([0, 8, 16])   // It's 12 days from day 16 to day 0.
  expect not on_any_day(3, 8, 11).allows([0, 11, 22])  // It's 6 days from day 22 to day 0.
  expect on_any_day(1, 28, 28).allows([27]) and not on_any_day(1, 1, 27).allows([27])
}

test "only the customer's weekdays are allowed" {
  contract = Contract { ..on_any_day(1, 28, 28), weekdays: [:tuesday] }
  expect contract.allows([22]) and not contract.allows([21])
}

test "days are regular even when the gaps would let them wander" {
  expect on_any_day(4, 5, 9).allows([1, 8, 15, 22])
  expect not on_any_day(4, 5, 9).allows([1, 9, 15, 23])
  expect not on_any_day(2, 10, 18).allows([1, 16])
}

test "the default gaps" {
  expect default_gaps(1) == (28, 28) and default_gaps(2) == (14, 14) and default_gaps(4) == (7, 7)
  expect default_gaps(8) == (3, 4) and default_gaps(12) == (2, 3)
  expect default_gaps(3) == (8, 11) and default_gaps(20) == (1, 3)
}
