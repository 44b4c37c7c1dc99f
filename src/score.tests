test "each aim outranks all of those after it" {
  // Each score is a little better in one aim than the next score is, and far worse in the later
  // ones.
  scores = [
    (1, 0, 0, 99, 1),
    (0, 9, 0, 99, 0),
    (0, 8, 9, 99, 0),
    (0, 8, 8, 1, 0),
    (0, 8, 8, 2, 99),
    (0, 8, 8, 2, 98),
  ]
  at = each(1..6)
  [better, worse] = [at - 1, at].map(rank => {
    (returning_accepted, same_driver, same_days, changeover_miss, accepted) = scores[rank]
    continuity = Continuity { returning_accepted, same_driver, same_days, changeover_miss }
    Score { continuity, accepted, driving_seconds: 9000 - 1000 * rank }
  }) else panic("there are two")

  expect better.is_as_good_as(worse) and not worse.is_as_good_as(better, 1_000_000)
}
