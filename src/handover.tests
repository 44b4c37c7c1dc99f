import ./samples { customer, driver, place }

// The driver that each customer is handed to. They're monthly, and saved on the first Monday.
fn new_drivers(business: Company, saved_drivers: [Str]) -> List<DriverId?> {
  rows = List.filled_by(saved_drivers.size, id => "1,Mon,{saved_drivers[id]},C{id},30\n")
  saved = samples.with_saved(business, "week,day,driver,name,minutes\n{rows.join("")}")
  draft = handed_over(Draft(saved)) else panic("there are rounds to hand over")
  draft.services.map(service => service?.driver)
}

test "each round goes to the nearest driver, unless another round needs them" {
  customers = [customer(place(0, 0), 1), customer(place(40, 0), 1)]
  (minutes, expected): (Int, List<DriverId?>) =
    each((480, [some(1), some(0)]), (90, [some(0), some(1)]))

  // The short day is enough for just the first customer, though the other driver is nearer to them.
  drivers = [driver(place(5, 0), [:monday], minutes), driver(place(0, 0), [:monday])]
  expect new_drivers(samples.company(customers, drivers), ["Ann", "Bilal"]) == expected
}

test "a round goes to the driver whom one of its customers requires" {
  var customers = List.filled(3, customer(place(0, 0), 1))
  customers[1].required_driver = 1
  drivers = [driver(place(0, 0), [:monday]), driver(place(50, 0), [:monday])]
  expect new_drivers(samples.company(customers, drivers), ["Ann", "ANN", "Bilal"])
    == [some(1), some(1), some(0)]
}

test "with too few drivers, the rounds that keep the most customers are handed over" {
  business =
    samples.company(List.filled(3, customer(place(0, 0), 1)), [driver(place(0, 0), [:monday])])
  expect new_drivers(business, ["Ann", "Bilal", "Bilal"]) == [none, some(0), some(0)]
}

test "as much is handed over as fits" {
  business =
    samples.company(List.filled(3, customer(place(0, 0), 1)), [driver(place(0, 0), [:monday], 60)])
  expect new_drivers(business, ["Ann", "Ann", "Ann"]) == [some(0), some(0), none]
}
