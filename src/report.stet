// Words a plan for people: a summary, what has changed, who was declined, each day's rounds, and
// the notices.
import unicode
import ./calendar { Day, StartDate, cycle_days, date_of, week_of, weekday_of }
import ./changes { Change, Changeover, change_for }
import ./company { Company, Customer, DriverId, SavedCustomer, SavedPlan }
import ./contract { Contract }
import ./notice { Notice, RegularDays, notice_for }
import ./plan { Plan }
import ./refusal { Refusal }
import ./timetable { timetable, work_seconds }

// With a start date, it also gives the dates of the first cycle.
pub fn report(plan: Plan, start: StartDate?) -> Text uses nothing {
  var declined = List<Text>(), notices = List<Text>(), rounds = List<Text>()
  for id, customer in plan.company.customers {
    if notice_for(plan, id) is some(notice) {
      notices.push(notice_text(plan.company, notice, start))
    }

    if plan.outcomes[id] is :declined(refusal) {
      declined.push(explanation(plan.company, customer, refusal))
    }
  }

  for day in 0..cycle_days {
    for driver, of_driver in plan.rounds {
      if not of_driver[day].is_empty() { rounds.push(round_sheet(plan, driver, day, start)) }
    }
  }

  summary(plan)
    + (if plan.company.saved is some(saved) { changes_since(saved, plan, start) } else { "" })
    + section("DECLINED", declined)
    + section("ROUNDS", rounds)
    + section("NOTICES", notices)
}

fn section(title: Str, entries: [Text]) -> Text {
  if entries.is_empty() { "" } else { "\n== {title} ==\n\n{entries.join("\n")}" }
}

fn summary(plan: Plan) -> Text {
  var rounds = 0, visits = 0, driving_seconds = 0
  for id, driver in plan.company.drivers {
    for stops in plan.rounds[id] {
      if stops.is_empty() { continue }
      rounds += 1
      visits += stops.size
      driving_seconds += work_seconds(plan.company, driver.home, stops)
        - stops.sum(stop => plan.company.customers[stop].minutes * 60)
    }
  }

  accepted = plan.outcomes.count(outcome => outcome is :accepted(_))
  minutes = driving_seconds.ceil_div(60)
  "Accepted {accepted.with_commas()} of {plan.outcomes.size.with_noun("customer", "customers")}.\n"
    + "Each cycle has {visits.with_noun("visit", "visits")} in {rounds.with_noun("round", "rounds")}, "
    + "with {minutes / 60} h {minutes % 60} min of driving.\n"
}

// The summary's third line, and the section that follows it.
fn changes_since(saved: SavedPlan, plan: Plan, start: StartDate?) -> Text {
  var entries = List<Text>(), kept = 0, moved = 0, new = 0, stopped = saved.gone.size
  for id, customer in plan.company.customers {
    change = change_for(plan, id, start) else {
      if plan.outcomes[id] is :accepted(_) { kept += 1 }
      continue
    }

    entries.push(change_text(name_and_address(customer.name, customer.address), change))
    match change {
      :new => new += 1
      :moved(_, _) => moved += 1
      :stopped(_) => stopped += 1
    }
  }

  for gone in saved.gone {
    entries.push(change_text(name_and_address(gone.name, gone.address), :stopped(gone)))
  }

  "Since the saved plan: {kept.with_commas()} kept, {moved.with_commas()} moved, "
    + "{new.with_commas()} new, {stopped.with_commas()} stopped.\n"
    + section("CHANGES", entries)
}

fn change_text(who: Str, change: Change) -> Text {
  match change {
    :new => "{who}\n  New.\n"
    :moved(was, changeover) => "{who}\n  Moved. {what_it_was(was)}\n{warning(changeover)}"
    :stopped(was) => "{who}\n  Stopped. {what_it_was(was)}\n"
  }
}

fn warning(changeover: Changeover) -> Text {
  match changeover {
    :within_limits => ""
    :broken(gap) =>
      "  The changeover gap is {gap.with_noun("day", "days")}, outside their limits.\n"
    :unknown => "  The changeover gap is unknown, as the saved plan may not have begun.\n"
  }
}

fn what_it_was(saved: SavedCustomer) -> Text {
  "It was {saved.driver.name}, {in_words(RegularDays(saved.days))}."
}

fn explanation(company: Company, customer: Customer, refusal: Refusal) -> Text {
  who = if customer.required_driver is some(id) {
    company.drivers[id].name
  } else {
    "any one driver"
  }

  reason = match refusal {
    :no_days => why_no_days(customer.contract)
    :no_driver => "The visits don't fall within the working days of {who}."
    :out_of_reach => "A visit and the trip there and back don't fit in the hours of {who}."
    :no_time_for_break =>
      "A visit, the trip there and back, and the break don't fit in the hours of {who}."
    :no_room => "No room was found for all of the visits in the rounds of {who}."
  }

  "{name_and_address(customer.name, customer.address)}\n  {reason}\n"
}

// A weekday comes four times in a cycle. With enough of them, only the gaps can be in the way.
fn why_no_days(contract: Contract) -> Text {
  weekdays = listed(contract.weekdays.map(weekday => weekday.long))
  needed = contract.visits.ceil_div(4)
  if contract.weekdays.size < needed {
    "{contract.visits} visits need at least {needed} allowed weekdays, not only {weekdays}."
  } else {
    "{contract.visits} visits can't be {contract.min_gap} to {contract.max_gap} days apart on only {weekdays}."
  }
}

fn round_sheet(plan: Plan, id: DriverId, day: Day, start: StartDate?) -> Text {
  driver = plan.company.drivers[id]
  shift = driver.shift_on(day) else panic("a plan has no round on a day off")
  stops = plan.rounds[id][day]
  times = timetable(plan.company, driver, stops)
  departure = shift.start * 60

  // The empty first column indents the table.
  var rows: List<List<Text>> = [["", clock(departure), "", "Leave home"]]
  for at, stop in stops {
    customer = plan.company.customers[stop]
    rows.push([
      "",
      clock(departure + times.arrivals[at]),
      "{customer.minutes} min",
      name_and_address(customer.name, customer.address),
    ])

    if times.rest is some(rest) and rest.after == at {
      rows.push(["", clock(departure + rest.start), "", "Break for {driver.break_minutes} min"])
    }
  }

  rows.push(["", clock(departure + times.back_home), "", "Back home"])
  date = if start is some(first) { " {date_of(first, day)}" } else { "" }
  "Week {week_of(day)}, {weekday_of(day).long}{date}: {driver.name}, until {clock(shift.end * 60)}\n"
    + unicode.format_table(rows, [:left, :left, :right])
}

fn notice_text(company: Company, notice: Notice, start: StartDate?) -> Text {
  customer = company.customers[notice.customer]
  "{name_and_address(customer.name, customer.address)}\n"
    + "  Your driver is {notice.driver_name}.\n"
    + "  We come {in_words(notice.regular)}.\n"
    + "  That's {notice.days.size.with_noun("visit", "visits")} in each four-week cycle.\n"
    + if start is some(first) { first_dates(notice.days, first) } else { "" }
}

fn first_dates(days: [Day], start: StartDate) -> Text {
  dates = days.map(day => "{weekday_of(day).short} {date_of(start, day)}")
  lines = dates.chunks(4).map(chunk => "    {chunk.join("  ")}\n")
  "  Week 1 begins on {start}. In that cycle, we come on:\n{lines.join("")}"
}

// For example, "every Monday and Thursday" or "on Friday of weeks 2 and 4".
fn in_words(regular: RegularDays) -> Text {
  match regular {
    :every_week(weekdays) => "every {listed(weekdays.map(weekday => weekday.long))}"
    :some_weeks(weeks) => {
      parts = weeks.map((weekday, numbers) => "{weekday.long} of {week_numbers(numbers)}")
      "on {parts.join("; ")}"
    }
  }
}

fn week_numbers(numbers: [Int]) -> Text {
  words = numbers.map(number => "{number}")
  "{if words.size == 1 { "week" } else { "weeks" }} {listed(words.map(word => word[..]))}"
}

fn name_and_address(name: Str, address: Str) -> Text {
  if address.is_empty() { name } else { "{name}, {address}" }
}

// As in "a, b and c".
fn listed(words: [Str]) -> Text {
  if words.size < 2 { return words.join("") }
  "{words[..words.size - 1].join(", ")} and {words[words.size - 1]}"
}

// Rounds up to the minute, so that nobody is told a time that they can't make.
fn clock(second_of_day: Int) -> Text {
  minute = second_of_day.ceil_div(60)
  "{(minute / 60).zero_pad(2)}:{(minute % 60).zero_pad(2)}"
}

expect in_words(RegularDays([0, 3, 7, 10, 14, 17, 21, 24])) == "every Monday and Thursday"
expect in_words(RegularDays([11, 25])) == "on Friday of weeks 2 and 4"

expect in_words(RegularDays([0, 9, 18]))
  == "on Monday of week 1; Wednesday of week 2; Friday of week 3"

expect clock(8 * 3600 + 1) == "08:01" and clock(24 * 3600) == "24:00"
