// The file that a plan is saved in, which has a row for each visit.
import csv
import time
import unicode
import ./calendar { Day, StartDate, cycle_days, date_of, week_of, weekday_of }
import ./cells { parse_weekday }
import ./company {
  Company, CustomerId, DriverId, SavedCustomer, SavedDriver, SavedPlan, VisitMinutes,
}
import ./input { customer_key, ids_by_name, read_minutes, read_name }
import ./plan { Plan }
import ./sheet { Row, read_rows }

type Week = Int where 1 <= it <= 4

// One row of the file.
data SavedVisit {
  day: Day,
  date: time.Date?,
  driver: SavedDriver,
  name: Text,
  address: Text,
  minutes: VisitMinutes,
}

// The rows are in the order of the printed rounds.
pub fn saved_text(plan: Plan, start: StartDate?) -> Text uses nothing {
  var file = csv.Writer.for_programs(',', line_ending: :lf)
  file.write_row(["week", "day", "date", "driver", "name", "address", "minutes"])
  for day in 0..cycle_days {
    date = if start is some(first) { "{date_of(first, day)}" } else { "" }
    for id, driver in plan.company.drivers {
      for stop in plan.rounds[id][day] {
        customer = plan.company.customers[stop]
        file.write_row([
          "{week_of(day)}",
          weekday_of(day).short,
          date,
          driver.name,
          customer.name,
          customer.address,
          "{customer.minutes}",
        ])
      }
    }
  }

  file.take_text()
}

// Reads a saved plan, and matches it with the company's customers and drivers.
pub fn read_saved(text: Str, company: Company, start: StartDate?) -> SavedPlan {
  driver_ids = ids_by_name(company.drivers)
  var customer_ids = Map<(Text, Text), CustomerId>()
  for id, customer in company.customers {
    customer_ids[customer_key(customer.name, customer.address)] = id
  }

  var saved = SavedPlan {}, customers = Map<(Text, Text), SavedCustomer>()
  for row in read_rows(text, ["week", "day", "driver", "name", "minutes"], ["date", "address"]) {
    visit = read_visit(row, start, driver_ids)
    key = customer_key(visit.name, visit.address)
    if customer_ids.get(key) is some(id) {
      saved.rounds.get_or_insert(visit.driver.key, [List<CustomerId>(); cycle_days])[visit.day]
        .push(id)
    }

    if edit customers.get(key) is some(earlier) {
      add_visit(edit earlier, visit, row)
    } else {
      customers[key] = first_seen_in(visit)
    }
  }

  for key, customer in customers {
    if customer_ids.get(key) is some(id) {
      saved.returning[id] = customer
    } else {
      saved.gone.push(customer)
    }
  }

  saved
}

fn read_visit(row: Row, start: StartDate?, driver_ids: Map<Text, DriverId>) -> SavedVisit {
  (day, date) = read_day(row, start)
  SavedVisit {
    day,
    date,
    driver: read_driver(row, driver_ids),
    name: read_name(row),
    address: row.text("address") else "",
    minutes: read_minutes(row),
  }
}

// A start that's out of step with the saved dates would move visits that seem to be kept.
fn read_day(row: Row, start: StartDate?) -> (Day, time.Date?) {
  week = row.required("week", "a whole number from 1 to 4", cell => Week.of(try cell.to_int()))
  weekday = row.required("day", "a weekday, such as Fri", parse_weekday)
  day: Day = (week - 1) * 7 + Int(weekday)
  date = row.optional("date", "a date, such as 2027-01-15", cell => time.Date.parse(cell))
  if date is some(saved_date) and start is some(first) {
    new_date = date_of(first, day)
    if time.days_between(saved_date, new_date) % cycle_days != 0 {
      fail row.mistake(
        "{saved_date} isn't a whole number of four-week cycles from {new_date}, its date with this --start"
      )
    }
  }

  (day, date)
}

fn read_driver(row: Row, driver_ids: Map<Text, DriverId>) -> SavedDriver {
  name = row.text("driver") else fail row.mistake("driver is blank")
  key = unicode.name_key(name)
  SavedDriver { name, id: driver_ids.get(key), key }
}

// The customer, from the first of their rows.
fn first_seen_in(take visit: SavedVisit) -> SavedCustomer {
  SavedVisit { day, date, driver, name, address, minutes } = take visit
  dates: List<time.Date> = if date is some(given) { [given] } else { [] }
  SavedCustomer { name, address, driver, days: [day], dates, minutes }
}

fn add_visit(edit earlier: SavedCustomer, visit: SavedVisit, row: Row) {
  day = visit.day
  if earlier.days.has(day) {
    fail row.mistake(
      "{visit.name} is listed twice on {weekday_of(day).long} of week {week_of(day)}"
    )
  }

  if visit.driver.key != earlier.driver.key {
    fail row.mistake(
      "{visit.name}'s driver is {visit.driver.name} here, but {earlier.driver.name} above"
    )
  }

  if visit.minutes != earlier.minutes {
    fail row.mistake("{visit.name}'s minutes are {visit.minutes} here, but {earlier.minutes} above")
  }

  // allow(slow-guard): there are at most 28 days.
  earlier.days = (earlier.days + [day]).sorted()
  if visit.date is some(date) { earlier.dates.push(date) }
}
