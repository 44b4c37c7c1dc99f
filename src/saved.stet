// The file that a plan is saved in, which has a row for each visit.
import csv
import time
import unicode
import ./calendar { Day, StartDate, cycle_days, date_of, week_of, weekday_of }
import ./cells { parse_weekday }
import ./company { Company, CustomerId, DriverId, SavedCustomer, SavedPlan }
import ./input { customer_key, ids_by_name, read_minutes, read_name }
import ./plan { Plan }
import ./sheet { Row, read_rows }

type Week = Int where 1 <= it <= 4

// The rows are in the order of the printed rounds.
pub fn saved_text(plan: Plan, start: StartDate?) -> Text uses nothing {
  var file = csv.Writer.for_programs(',', line_ending: :lf)
  file.write_row(["week", "day", "date", "driver", "name", "address", "minutes"])
  for day in 0..cycle_days {
    date = if start is some(first) { "{date_of(first, day)}" } else { "" }
    for id, driver in plan.company.drivers {
      for stop in plan.rounds[id][day] {
        customer = plan.company.customers[stop]
        file.write_row([
          "{week_of(day)}",
          weekday_of(day).short,
          date,
          driver.name,
          customer.name,
          customer.address,
          "{customer.minutes}",
        ])
      }
    }
  }

  file.take_text()
}

// Reads a saved plan, and matches it with the company's customers and drivers.
pub fn read_saved(text: Str, company: Company, start: StartDate?) -> SavedPlan {
  driver_ids = ids_by_name(company.drivers)
  var customer_ids = Map<(Text, Text), CustomerId>()
  for id, customer in company.customers {
    customer_ids[customer_key(customer.name, customer.address)] = id
  }

  var saved = SavedPlan {}, customers = Map<(Text, Text), SavedCustomer>()
  for row in read_rows(text, ["week", "day", "driver", "name", "minutes"], ["date", "address"]) {
    (day, date) = read_day(row, start)
    visit = read_visit(row, day, date, driver_ids)
    key = customer_key(visit.name, visit.address)
    if customer_ids.get(key) is some(id) {
      saved.rounds.get_or_insert(visit.driver_key, [List<CustomerId>(); cycle_days])[day].push(id)
    }

    if edit customers.get(key) is some(earlier) {
      add_visit(edit earlier, visit, row)
    } else {
      customers[key] = visit
    }
  }

  for key, customer in customers {
    if customer_ids.get(key) is some(id) {
      saved.returning[id] = customer
    } else {
      saved.gone.push(customer)
    }
  }

  saved
}

// A start that's out of step with the saved dates would move visits that seem to be kept.
fn read_day(row: Row, start: StartDate?) -> (Day, time.Date?) {
  week = row.required("week", "a whole number from 1 to 4", cell => Week.of(try cell.to_int()))
  weekday = row.required("day", "a weekday, such as Fri", parse_weekday)
  day: Day = (week - 1) * 7 + Int(weekday)
  date = row.optional("date", "a date, such as 2027-01-15", cell => time.Date.parse(cell))
  if date is some(saved_date) and start is some(first) {
    new_date = date_of(first, day)
    if time.days_between(saved_date, new_date) % cycle_days != 0 {
      fail row.mistake(
        "{saved_date} isn't a whole number of four-week cycles from {new_date}, its date with this --start"
      )
    }
  }

  (day, date)
}

// The customer, as far as this one row tells.
fn read_visit(
  row: Row,
  day: Day,
  date: time.Date?,
  driver_ids: Map<Text, DriverId>,
) -> SavedCustomer {
  driver_name = row.text("driver") else fail row.mistake("driver is blank")
  driver_key = unicode.name_key(driver_name)
  SavedCustomer {
    name: read_name(row),
    address: row.text("address") else "",
    driver_name,
    driver_key,
    driver: driver_ids.get(driver_key),
    days: [day],
    dates: if date is some(given) { [given] } else { [] },
    minutes: read_minutes(row),
  }
}

fn add_visit(edit earlier: SavedCustomer, visit: SavedCustomer, row: Row) {
  day = visit.days[0]
  if earlier.days.has(day) {
    fail row.mistake(
      "{visit.name} is listed twice on {weekday_of(day).long} of week {week_of(day)}"
    )
  }

  if visit.driver_key != earlier.driver_key {
    fail row.mistake(
      "{visit.name}'s driver is {visit.driver_name} here, but {earlier.driver_name} above"
    )
  }

  if visit.minutes != earlier.minutes {
    fail row.mistake("{visit.name}'s minutes are {visit.minutes} here, but {earlier.minutes} above")
  }

  // allow(slow-guard): there are at most 28 days.
  earlier.days = (earlier.days + [day]).sorted()
  earlier.dates += visit.dates
}
