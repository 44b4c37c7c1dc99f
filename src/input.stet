// Reads the drivers' file and the customers' file.
import unicode
import ./calendar { Weekday, cycle_days }
import ./cells { parse_shift, parse_weekdays }
import ./company { BreakMinutes, Customer, Driver, DriverId, Shift, VisitMinutes }
import ./contract { Contract, Gap, Visits }
import ./gaps { Request }
import ./sheet { Row, read_rows }
import ./travel { Latitude, Longitude, Place }

const shift_columns: [Str; 7] = ["mon", "tue", "wed", "thu", "fri", "sat", "sun"]

pub fn read_drivers(text: Str) -> List<Driver> {
  var drivers = List<Driver>(), seen = Set<Text>()
  for row in read_rows(text, ["name", "latitude", "longitude"], shift_columns + ["break"]) {
    name = read_name(row)
    if not seen.add(unicode.name_key(name)) { fail row.mistake("{name} is listed twice") }

    var shifts: [Shift?; 7] = [none; 7]
    for at, column in shift_columns { shifts[at] = read_shift(row, column) }
    drivers.push(Driver { name, home: read_place(row), shifts, break_minutes: read_break(row) })
  }

  drivers
}

fn read_shift(row: Row, column: Str) -> Shift? {
  if row.text(column) is some(cell) and cell.equals_no_case_ascii("off") { return none }
  row.optional(column, "\"off\" or hours within one day, such as 08:00-16:30", parse_shift)
}

fn read_break(row: Row) -> BreakMinutes {
  row.optional("break", "a whole number of minutes from 0 to 120", cell => {
    BreakMinutes.of(try cell.to_int())
  }) else 0
}

pub fn ids_by_name(drivers: [Driver]) -> Map<Text, DriverId> {
  var ids = Map<Text, DriverId>()
  for id, driver in drivers { ids[unicode.name_key(driver.name)] = id }
  ids
}

// Two rows are about the same customer if they have the same key.
pub fn customer_key(name: Str, address: Str) -> (Text, Text) {
  (unicode.name_key(name), unicode.name_key(address))
}

pub fn read_customers(text: Str, drivers: [Driver]) -> List<Customer> {
  driver_ids = ids_by_name(drivers)
  rows = read_rows(
    text,
    ["name", "latitude", "longitude", "minutes", "visits"],
    ["address", "days", "min_gap", "max_gap", "driver"],
  )

  var customers = List<Customer>(), seen = Set<(Text, Text)>()
  for row in rows {
    customer = read_customer(row, driver_ids)
    if not seen.add(customer_key(customer.name, customer.address)) {
      fail row.mistake("{customer.name} is listed twice, with no address to tell them apart")
    }

    customers.push(customer)
  }

  customers
}

fn read_customer(row: Row, driver_ids: Map<Text, DriverId>) -> Customer {
  Customer {
    name: read_name(row),
    address: row.text("address") else "",
    place: read_place(row),
    minutes: read_minutes(row),
    contract: read_contract(row),
    required_driver: row.optional("driver", "a name from the drivers' file", cell => {
      driver_ids.get(unicode.name_key(cell))
    }),
  }
}

fn read_contract(row: Row) -> Contract {
  visits = row.required("visits", "the number in four weeks, from 1 to 28", cell => {
    Visits.of(try cell.to_int())
  })

  weekdays = row.optional("days", "weekdays, such as Mon-Wed or Tue Fri", parse_weekdays)
  (min_gap, max_gap) = read_gaps(row, visits)
  Request { visits, weekdays: weekdays else copy Weekday.all, min_gap, max_gap }.contract()
}

fn read_gaps(row: Row, visits: Visits) -> (Gap?, Gap?) {
  (min_gap, max_gap) = (read_gap(row, "min_gap"), read_gap(row, "max_gap"))
  (highest_min, lowest_max) = (cycle_days / visits, cycle_days.ceil_div(visits))
  frequency = "{visits.with_noun("visit", "visits")} in four weeks"
  if min_gap is some(stated) and stated > highest_min {
    fail row.mistake("min_gap can't be over {highest_min} for {frequency}")
  }

  if max_gap is some(stated) and stated < lowest_max {
    fail row.mistake("max_gap can't be under {lowest_max} for {frequency}")
  }

  (min_gap, max_gap)
}

fn read_gap(row: Row, column: Str) -> Gap? {
  row.optional(column, "a whole number of days, from 1 up", cell => Gap.of(try cell.to_int()))
}

pub fn read_minutes(row: Row) -> VisitMinutes {
  row.required("minutes", "a whole number from 1 to 1440", cell => {
    VisitMinutes.of(try cell.to_int())
  })
}

pub fn read_name(row: Row) -> Text { row.text("name") else fail row.mistake("name is blank") }

fn read_place(row: Row) -> Place {
  Place(
    row.required("latitude", "degrees from -90 to 90", cell => Latitude.of(try cell.to_float())),
    row.required(
      "longitude",
      "degrees from -180 to 180",
      cell => Longitude.of(try cell.to_float()),
    ),
  )
}
