import ./samples { customer, driver, place }

// A fortnightly customer 10 km out. The first driver has just the 50 minutes that a round takes.
fn one_customer() -> Company {
  home = place(0, 0)
  samples.company(
    [customer(place(10, 0), 2, 30)],
    [
      driver(home, [:monday], 50),
      driver(home, [:monday, :tuesday], 480),
      driver(home, [:monday], 49),
    ],
  )
}

// Checks a plan that has the one customer on each of these drivers' days.
fn passes(outcome: Outcome, visits: [(DriverId, Day)], business: Company = one_customer()) -> Bool {
  var rounds = List<Rounds>()
  for _ in business.drivers { rounds.push([List<CustomerId>(); cycle_days]) }
  for (driver_id, day) in visits { rounds[driver_id][day].push(0) }
  Plan.checked(business, [outcome], rounds) is not none
}

fn promise(driver_id: DriverId, days: [Day]) -> Outcome {
  :accepted(Service { driver: driver_id, days: copy days })
}

test "a plan that keeps the rules passes" {
  expect passes(promise(0, [0, 14]), [(0, 0), (0, 14)])
  expect passes(:declined(:no_room), [])
}

test "a missing, extra or repeated visit is caught" {
  expect not passes(promise(1, [0, 14]), [(1, 0)])
  expect not passes(promise(1, [0, 14]), [(1, 0), (1, 7), (1, 14)])
  expect not passes(promise(1, [0, 14]), [(1, 0), (1, 0), (1, 14)])
  expect not passes(:declined(:no_room), [(1, 0)])
}

test "days that break the contract are caught" {
  expect not passes(promise(1, [0]), [(1, 0)])
  expect not passes(promise(1, [0, 7]), [(1, 0), (1, 7)])
}

test "a second driver, or the wrong one, is caught" {
  expect not passes(promise(0, [0, 14]), [(0, 0), (1, 14)])
  expect not passes(promise(3, [0, 14]), [])

  var business = one_customer()
  business.customers[0].required_driver = 1
  expect not passes(promise(0, [0, 14]), [(0, 0), (0, 14)], business)
  expect passes(promise(1, [0, 14]), [(1, 0), (1, 14)], business)
}

test "a late return, or a round on a day off, is caught" {
  expect not passes(promise(2, [0, 14]), [(2, 0), (2, 14)])
  expect not passes(promise(0, [1, 15]), [(0, 1), (0, 15)])
}
