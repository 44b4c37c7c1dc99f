import ./input { read_customers, read_drivers }
import ./planner { make_plan }
import ./samples { customer, driver, place }
import ./sheet { Mistake }

const heading = "week,day,date,driver,name,address,minutes\n"

fn two_cafes() -> Company {
  drivers = read_drivers("name,latitude,longitude\nAnn,0,0\nBilal,0,0\n")
  rows = "name,address,latitude,longitude,minutes,visits\n"
    + "Café,1 High St,0,0,30,2\nCafé,2 Mill Lane,0,0,30,2\nSchool,,0,0,30,1\n"
  samples.company(read_customers(rows, drivers), drivers)
}

fn read_visits(rows: Str, start: StartDate? = none) -> SavedPlan {
  read_saved("{heading}{rows}", two_cafes(), start)
}

test "customers are matched by name and address, in either case, and rows may be in any order" {
  saved = read_visits(
    "3,Fri,,BILAL,CAFÉ,2 mill lane,20\n1,friday,,Bilal,School,,30\n1,Fri,,bilal,Café,2 Mill Lane,20\n"
  )
  expect saved.returning.keys() == [1, 2] and saved.gone.is_empty()
  expect saved.returning.get(1) is some(cafe)
    and cafe.driver.id == 1
    and cafe.days == [4, 18]
    and cafe.minutes == 20
  expect saved.rounds.get("bilal") is some(rounds) and rounds[4] == [2, 1] and rounds[18] == [1]
}

test "a customer or a driver who has gone is no mistake" {
  saved =
    read_visits("1,Mon,,Ann,Inn,,5\n1,Mon,,Ann,Café,,5\n1,Mon,,Cy,School,,5\n3,Mon,,Ann,Inn,,5\n")
  expect saved.gone.map(gone => gone.name) == ["Inn", "Café"] and saved.rounds.keys() == ["cy"]
  expect saved.returning.get(2) is some(school) and school.driver.id is none
}

test "a saved plan may have no rows, dates or addresses, and may have direction marks" {
  expect read_visits("") == SavedPlan {}
  expect read_saved(
    "Name,Minutes,Driver,Day,Week\r\n\u{200e}School,30,Ann,Sun,4\r\n",
    two_cafes(),
    none,
  ) == read_visits("4,Sun,,Ann,School,,30\n")
}

test "a mistake is reported with its line" {
  (row, message) = each(
    ("1,Tuesday,,Cy,INN,,30", "INN is listed twice on Tuesday of week 1"),
    ("3,Tue,,Di,Inn,,30", "Inn's driver is Di here, but Cy above"),
    ("3,Tue,,Cy,Inn,,45", "Inn's minutes are 45 here, but 30 above"),
    ("5,Tue,,Cy,Inn,,30", "week must be a whole number from 1 to 4, not \"5\""),
    ("3,Tue Wed,,Cy,Inn,,30", "day must be a weekday, such as Fri, not \"Tue Wed\""),
    ("3,Tue,26/1/27,Cy,Inn,,30", "date must be a date, such as 2027-01-15, not \"26/1/27\""),
    ("3,Tue,,,Inn,,30", "driver is blank"),
    ("3,Tue,,Cy,,,30", "name is blank"),
  )
  expect read_visits("1,Tue,,Cy,Inn,,30\n{row}\n") fails Mistake(mistake)
    and mistake.line == 3
    and mistake.message == message
}

test "a start has to be whole cycles before or after the saved one" {
  weeks = each(-9..=9)
  start: StartDate = time.Date.of(2027, 1, 11)?.plus_days(7 * weeks) else panic("it's a date")
  rows = "1,Mon,,Ann,Gym,,30\n2,Fri,2027-01-22,Ann,Inn,,30\n"
  if weeks is -8 | -4 | 0 | 4 | 8 {
    expect read_visits(rows, start) == read_visits(rows)
  } else {
    expect read_visits(rows, start) fails Mistake { line: 3, .. }
  }
}

test "a saved plan reads back as the same rounds" (seed: u32) {
  var business = samples.random_company(seed, 12, 2)
  for id, edit person in business.customers { person.name = "Customer {id}" }
  business.drivers[1].name = "Another"
  plan = make_plan(business, 0)
  start: StartDate = time.Date.of(2028, 2, 14) else panic("it's a date")
  saved = read_saved(saved_text(plan, start), business, start)
  for id, outcome in plan.outcomes {
    expect saved.returning.get(id).map(was => (was.driver.id, copy was.days))
      == if outcome is :accepted(service) { (some(service.driver), service.days) } else { none }
  }

  for id, rounds in plan.rounds {
    driver_key = unicode.name_key(business.drivers[id].name)
    expect (saved.rounds.get(driver_key) else [List<CustomerId>(); cycle_days]) == rounds
  }
}

test "whatever a customer is called, they're matched with their own saved rows" (
  name: Text,
  address: Text,
) {
  var file = csv.Writer.for_programs(',')
  file.write_row(["name", "address", "latitude", "longitude", "minutes", "visits"])
  file.write_row(["{each("=", "'", "\"")}{name}", address, "0", "0", "30", "2"])
  drivers = [driver(place(0, 0), [:monday])]
  business = samples.company(read_customers(file.take_text(), drivers), drivers)
  saved = read_saved(saved_text(make_plan(business, 0), none), business, none)
  expect saved.returning.has(0) and saved.gone.is_empty()
}
