// These tests run the real main on a simulated machine.
import server/scenarios { CommandResult, run_command }

const heading = "name,address,latitude,longitude,minutes,visits,days,driver\n"
const cafe = "Cafe,1 High St,51.5,-2.6,45,2,Tue,\n"
const drivers = "name,latitude,longitude,tue,wed\nAnn,51.4,-2.6,08:00-09:30,08:00-09:30\n"

fn with_customers(rows: Str, scene: fn()) {
  customers = "{heading}{rows}"
  scenarios.run(main, autostart: false, files: [("c.csv", customers), ("d.csv", drivers)], scene)
}

test "the whole report" with scenarios {
  // The cafe is 21 minutes and 41 seconds from Ann's home.
  expected = """
    Accepted 1 of 1 customer.
    Each cycle has 2 visits in 2 rounds, with 1 h 27 min of driving.

    == ROUNDS ==

    Week 1, Tuesday: Ann, until 09:30
      08:00          Leave home
      08:22  45 min  Cafe, 1 High St
      09:29          Back home

    Week 3, Tuesday: Ann, until 09:30
      08:00          Leave home
      08:22  45 min  Cafe, 1 High St
      09:29          Back home

    == NOTICES ==

    Cafe, 1 High St
      Your driver is Ann.
      We come on Tuesday of weeks 1 and 3.
      That's 2 visits in each four-week cycle.

    """

  with_customers(
    cafe,
    () => expect run_command("c.csv d.csv") == CommandResult { stdout: expected },
  )
}

test "at a lower speed there's no time for the trip home" with scenarios {
  with_customers(cafe, () => {
    result = run_command("c.csv d.csv --speed 38")
    expect result.exit_code == 1 and not result.stdout.contains("ROUNDS")
    expect result.stdout.contains(
      "the trip there and back don't fit in the hours of any one driver"
    )
  })
}

test "declined customers are listed with the reason, and the rest are still planned"
    with scenarios {
  rows = "{cafe}Gym,,51.4,-2.6,5,8,Tue Wed,\nInn,,51.4,-2.6,5,4,Sun,Ann\nSpa,,51.4,-2.6,80,4,Tue,\n"
  expected = """
    == DECLINED ==

    Gym
      8 visits can't be 3 to 4 days apart on only Tuesday and Wednesday.

    Inn
      The visits don't fall within the working days of Ann.

    Spa
      No room was found for all of the visits in the rounds of any one driver.

    == ROUNDS ==
    """

  with_customers("{rows}Vet,,51.5,-2.6,45,2,Tue,\n", () => {
    result = run_command("c.csv d.csv")
    expect result.exit_code == 1 and result.stdout.starts_with("Accepted 2 of 5 customers.")
    expect result.stdout.contains(expected)
  })
}

test "a mistake in the input prints no plan" with scenarios {
  with_customers("{cafe}Gym,,51.4,-2.6,5,8,,Bo\n", () => {
    expect run_command("c.csv d.csv") == CommandResult {
      exit_code: 2,
      stderr: "rounds: c.csv: line 3: driver must be a name from the drivers' file, not \"Bo\"\n",
    }

    expect run_command("c.csv x.csv")
      == CommandResult { exit_code: 2, stderr: "rounds: x.csv: no such file or folder\n" }
    expect run_command("c.csv d.csv --speed 0").exit_code == 2
  })
}

test "a start date puts dates on the rounds and the notices" with scenarios {
  with_customers(cafe, () => {
    printed = run_command("c.csv d.csv --start 2027-12-20").stdout
    expect printed.contains("\nWeek 3, Tuesday 2028-01-04: Ann, until 09:30\n")
    expect printed.ends_with(
      "Week 1 begins on 2027-12-20. In that cycle, we come on:\n    Tue 2027-12-21  Tue 2028-01-04\n"
    )
  })
}

test "a start date has to be a Monday, with four weeks after it" with scenarios {
  with_customers(cafe, () => {
    result = run_command("c.csv d.csv --start {each("2027-01-06", "9999-12-27")}")
    expect result.exit_code == 2 and result.stderr.contains("must be a Monday")
  })
}

const long_days = "08:00-16:00,08:00-16:00,08:00-16:00,08:00-16:00"
const short_days = "08:00-11:00,08:00-11:00,08:00-11:00,08:00-11:00"
const full_time_ann = "Ann,51.4,-2.6,{long_days},08:00-16:00"
const farm_shop = "Farm Shop,51.7,-2.6,30"
const village_inn = "Village Inn,51.7,-2.601,30"
const shop_alone: [Str; 2] = ["09:06  30 min  Farm Shop", "10:41          Back home"]
const inn_alone: [Str; 2] = ["09:06  30 min  Village Inn", "10:41          Back home"]

const shop_and_inn: [Str; 3] = [
  "09:06  30 min  Farm Shop",
  "09:36  30 min  Village Inn",
  "11:11          Back home",
]

// `week` has the rounds that each of the four weeks should have.
fn expect_weekly_plan(customer_rows: [Text], driver_rows: [Text], totals: Str, week: [Text]) {
  customers = "name,latitude,longitude,minutes,visits,days\n{customer_rows.join("\n")}\n"
  hours = "name,latitude,longitude,mon,tue,wed,thu,fri\n{driver_rows.join("\n")}\n"
  rounds = [1, 2, 3, 4].flat_map(number => week.map(round => "Week {number}, {round}\n")).join("")
  scenarios.run(main, autostart: false, files: [("c.csv", customers), ("d.csv", hours)], () => {
    result = run_command("c.csv d.csv")
    expect result.exit_code == 0
    expect result.stdout.cut_text("== NOTICES ==").0
      == "Accepted {customer_rows.size} of {customer_rows.size} customers.\n"
        + "Each cycle has {totals} of driving.\n\n== ROUNDS ==\n\n{rounds}"
  })
}

fn round_from_eight(title: Str, lines: [Str]) -> Text {
  "{title}\n  08:00          Leave home\n  {lines.join("\n  ")}\n"
}

test "neighbors share a trip on the one day that both allow" with scenarios {
  expect_weekly_plan(
    ["{farm_shop},4,Mon Fri", "{village_inn},4,Tue Fri"],
    [full_time_ann],
    "8 visits in 4 rounds, with 8 h 41 min",
    [round_from_eight("Friday: Ann, until 16:00", shop_and_inn)],
  )
}

test "neighbors share a trip on the one day that's long enough" with scenarios {
  expect_weekly_plan(
    ["{farm_shop},4,", "{village_inn},4,"],
    ["Ann,51.4,-2.6,{short_days},08:00-16:00"],
    "8 visits in 4 rounds, with 8 h 41 min",
    [round_from_eight("Friday: Ann, until 16:00", shop_and_inn)],
  )
}

test "neighbors share a trip with the one driver who has time for both" with scenarios {
  expect_weekly_plan(
    ["{farm_shop},4,", "{village_inn},4,"],
    [
      "Ann,51.4,-2.6,08:00-11:00,08:00-11:00,off,off,off",
      "Bilal,51.4,-2.6,off,off,08:00-16:00,off,off",
    ],
    "8 visits in 4 rounds, with 8 h 41 min",
    [round_from_eight("Wednesday: Bilal, until 16:00", shop_and_inn)],
  )
}

test "three neighbors share a trip" with scenarios {
  stops: [Str; 4] = [
    "09:06  30 min  Village Inn",
    "09:41  20 min  School",
    "10:07  45 min  Old Mill",
    "11:55          Back home",
  ]

  expect_weekly_plan(
    [
      "{village_inn},4,Mon Fri",
      "Old Mill,51.69,-2.57,45,4,Tue Fri",
      "School,51.72,-2.58,20,4,Wed Fri",
    ],
    [full_time_ann],
    "12 visits in 4 rounds, with 9 h 20 min",
    [round_from_eight("Friday: Ann, until 16:00", stops)],
  )
}

test "weekly and twice-weekly neighbors share a trip" with scenarios {
  expect_weekly_plan(
    ["{farm_shop},8,Mon Thu Fri", "{village_inn},4,Wed Fri"],
    [full_time_ann],
    "12 visits in 8 rounds, with 17 h 22 min",
    [
      round_from_eight("Monday: Ann, until 16:00", shop_alone),
      round_from_eight("Friday: Ann, until 16:00", shop_and_inn),
    ],
  )
}

test "neighbors don't share a trip that would end a few seconds late" with scenarios {
  expect_weekly_plan(
    ["{farm_shop},4,Fri", "{village_inn},4,Tue Fri"],
    ["Ann,51.4,-2.6,{long_days},08:00-11:10"],
    "8 visits in 8 rounds, with 17 h 21 min",
    [
      round_from_eight("Tuesday: Ann, until 16:00", inn_alone),
      round_from_eight("Friday: Ann, until 11:10", shop_alone),
    ],
  )
}

test "two streets of a village share a trip on the one day that both allow" with scenarios {
  var customers = "name,latitude,longitude,minutes,visits,days\n"
  for house in 1..=12 {
    customers.add("{house} High St,51.7,-2.6,5,4,Mon Fri\n")
    customers.add("{house} Mill Lane,51.7,-2.59,5,4,Tue Fri\n")
  }

  hours = "name,latitude,longitude,mon,tue,wed,thu,fri\n{full_time_ann}\n"
  scenarios.run(main, autostart: false, files: [("c.csv", customers), ("d.csv", hours)], () => {
    printed = run_command("c.csv d.csv").stdout
    expect printed.lines()[1] == "Each cycle has 96 visits in 4 rounds, with 8 h 46 min of driving."
    expect printed.count("We come every Friday.") == 24
  })
}
