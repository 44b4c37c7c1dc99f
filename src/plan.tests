import ./samples { customer, driver, place }

// A fortnightly customer 10 km out. The first driver has just the 50 minutes that a round takes.
fn one_customer() -> Company {
  home = place(0, 0)
  samples.company(
    [customer(place(10, 0), 2, 30)],
    [
      driver(home, [:monday], 50),
      driver(home, [:monday, :tuesday], 480),
      driver(home, [:monday], 49),
    ],
  )
}

// Checks a plan that has the one customer on each of these drivers' days.
fn passes(outcome: Outcome, visits: [(DriverId, Day)], business: Company = one_customer()) -> Bool {
  var rounds = List<Rounds>()
  for _ in business.drivers { rounds.push([List<CustomerId>(); cycle_days]) }
  for (driver_id, day) in visits { rounds[driver_id][day].push(0) }
  Plan.checked(business, [outcome], rounds) is not none
}

fn promise(driver_id: DriverId, days: [Day]) -> Outcome {
  :accepted(Service { driver: driver_id, days: copy days })
}

test "a plan that keeps the rules passes" { expect passes(promise(0, [0, 14]), [(0, 0), (0, 14)]) }

test "declining someone who would fit is caught, whatever the reason" {
  expect not passes(:declined(each(Refusal.all)), [])
}

test "a customer who can't be served passes with the true reason, and no other" {
  reason = each(Refusal.all)
  var business = one_customer()
  business.customers[0].required_driver = 2
  expect passes(:declined(reason), [], business) == (reason == :out_of_reach)
  business.customers[0].contract.weekdays = [:tuesday]
  expect passes(:declined(reason), [], business) == (reason == :no_driver)
  business.customers[0].contract.visits = 8
  expect passes(:declined(reason), [], business) == (reason == :no_days)
}

test "there's no room only if the visit fits nowhere in the round, even in the middle" {
  // The three corners take 14 minutes of driving, if the third is visited between the others.
  (minutes, reason) = (each(43, 44), each(Refusal.all))
  customers = [place(3, 0), place(0, 4), place(3, 4)].map(corner => customer(corner, 4, 10))
  business = samples.company(customers, [driver(place(0, 0), [:monday], minutes)])
  mondays: List<Day> = [0, 7, 14, 21]
  var rounds = [List<CustomerId>(); cycle_days]
  for day in mondays { rounds[day] = [0, 1] }
  outcomes = [promise(0, mondays), promise(0, mondays), :declined(reason)]
  expect (Plan.checked(business, outcomes, [rounds]) is not none)
    == (minutes == 43 and reason == :no_room)
}

test "a missing, extra or repeated visit is caught" {
  expect not passes(promise(1, [0, 14]), [(1, 0)])
  expect not passes(promise(1, [0, 14]), [(1, 0), (1, 7), (1, 14)])
  expect not passes(promise(1, [0, 14]), [(1, 0), (1, 0), (1, 14)])
  expect not passes(:declined(:no_room), [(1, 0)])
}

test "days that break the contract are caught" {
  expect not passes(promise(1, [0]), [(1, 0)])
  expect not passes(promise(1, [0, 7]), [(1, 0), (1, 7)])
}

test "a second driver, or the wrong one, is caught" {
  expect not passes(promise(0, [0, 14]), [(0, 0), (1, 14)])
  expect not passes(promise(3, [0, 14]), [])

  var business = one_customer()
  business.customers[0].required_driver = 1
  expect not passes(promise(0, [0, 14]), [(0, 0), (0, 14)], business)
  expect passes(promise(1, [0, 14]), [(1, 0), (1, 14)], business)
}

test "a late return, or a round on a day off, is caught" {
  expect not passes(promise(2, [0, 14]), [(2, 0), (2, 14)])
  expect not passes(promise(0, [1, 15]), [(0, 1), (0, 15)])
}

test "moving a customer whose saved rounds still suit and fit is caught" {
  saved_with = each(0..3)
  var business = samples.with_saved(
    one_customer(),
    "week,day,driver,name,minutes\n2,Mon,D{saved_with},C0,30\n4,Mon,D{saved_with},C0,30\n",
  )

  business.customers[0].contract.min_gap = 7  // Either pair of weeks keeps the changeover gap.

  // The last driver has too little time, so their customer is free to move.
  expect passes(promise(1, [7, 21]), [(1, 7), (1, 21)], business) == (saved_with != 0)
  expect passes(promise(1, [0, 14]), [(1, 0), (1, 14)], business) == (saved_with == 2)
}

test "a changeover gap is caught if other days with room would bring it nearer" {
  // From the last Friday, a Monday is 3, 10, 17 or 24 days on. The second customer fills day 21.
  customers = [customer(place(0, 0), 1, 10), customer(place(0, 0), 1, each(10, 11))]
  business = samples.with_saved(
    samples.company(customers, [driver(place(0, 0), [:monday], 20)]),
    "week,day,driver,name,minutes\n4,Fri,D0,C0,10\n",
  )

  day: Day = each(0, 7, 14, 21)
  var rounds = [List<CustomerId>(); cycle_days]
  rounds[day].push(0)
  rounds[21].push(1)
  expect (Plan.checked(business, [promise(0, [day]), promise(0, [21])], [rounds]) is not none)
    == (day == if customers[1].minutes == 10 { 21 } else { 14 })
}

test "declining a returning customer is caught if it's a new one who has the room" {
  saved_rows = each("", "1,Tue,Gone,C0,10\n", "1,Tue,Gone,C0,10\n1,Tue,Gone,C1,10\n")
  business = samples.with_saved(
    samples.company(List.filled(2, customer(place(0, 0), 4, 10)), [
      driver(place(0, 0), [:monday], 10),
    ]),
    "week,day,driver,name,minutes\n{saved_rows}",
  )

  mondays: List<Day> = [0, 7, 14, 21]
  var rounds = [List<CustomerId>(); cycle_days]
  for day in mondays { rounds[day] = [1] }
  expect (Plan.checked(business, [:declined(:no_room), promise(0, mondays)], [rounds]) is none)
    == (business.is_returning(0) and not business.is_returning(1))
}

test "a round that leaves no time for its break is caught, and so is declining one that does" {
  // The trip takes 20 minutes, and the break 30.
  (visit, hours, fits) = each((220, 240, true), (221, 270, false), (221, 271, true))
  business =
    samples.company([customer(place(10, 0), 1, visit)], [driver(place(0, 0), [:monday], hours, 30)])

  expect passes(promise(0, [0]), [(0, 0)], business) == fits
  reason = each(Refusal.all)
  expect passes(:declined(reason), [], business) == (not fits and reason == :no_time_for_break)
}
