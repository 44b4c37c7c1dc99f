// The file that a plan is saved in, which has a row for each visit.
import csv
import ./calendar { StartDate, cycle_days, date_of, week_of, weekday_of }
import ./plan { Plan }

// The rows are in the order of the printed rounds.
pub fn saved_text(plan: Plan, start: StartDate?) -> Text uses nothing {
  var file = csv.Writer.for_programs(',', line_ending: :lf)
  file.write_row(["week", "day", "date", "driver", "name", "address", "minutes"])
  for day in 0..cycle_days {
    date = if start is some(first) { "{date_of(first, day)}" } else { "" }
    for id, driver in plan.company.drivers {
      for stop in plan.rounds[id][day] {
        customer = plan.company.customers[stop]
        file.write_row([
          "{week_of(day)}",
          weekday_of(day).short,
          date,
          driver.name,
          customer.name,
          customer.address,
          "{customer.minutes}",
        ])
      }
    }
  }

  file.take_text()
}
