// These tests run the real main on a simulated machine.
import server/scenarios { CommandResult, check_all_or_nothing, run_command }

// Runs the scene on a machine that has the program, and these files.
pub fn with_main(files: [(Str, [u8])], scene: fn()) {
  scenarios.run(main, autostart: false, files: files, scene)
}

const heading = "name,address,latitude,longitude,minutes,visits,days,driver,min_gap,max_gap\n"
const drivers = "name,latitude,longitude,tue,wed\nAnn,51.4,-2.6,08:00-09:30,08:00-09:30\n"

fn with_customers(rows: Str, scene: fn()) {
  customers = "{heading}{rows}"
  scenarios.run(main, autostart: false, files: [("c.csv", customers), ("d.csv", drivers)], scene)
}

fn in_each_week(rounds: [Text]) -> Text {
  [1, 2, 3, 4].flat_map(number => rounds.map(round => "Week {number}, {round}\n")).join("")
}

fn summary_of(accepted: Str, totals: Str) -> Text {
  "Accepted {accepted}.\nEach cycle has {totals} of driving.\n\n"
}

// Each customer's name, weekdays and number of visits.
fn anns_notices(customers: [(Str, Str, Int)]) -> Text {
  notices = customers.map(((name, weekdays, visits)) => {
    "{name}\n  Your driver is Ann.\n  We come every {weekdays}.\n"
      + "  That's {visits} visits in each four-week cycle.\n"
  })

  "== NOTICES ==\n\n{notices.join("\n")}"
}

const saved_heading = "week,day,date,driver,name,address,minutes\n"

// Expects the whole report from keeping to p.csv.
fn expect_kept(options: Str, exit_code: u8, summary: [Str], sections: [Text]) {
  expect run_command("c.csv d.csv --keep p.csv{options}")
    == CommandResult { exit_code, stdout: "{summary.join("\n")}\n\n{sections.join("")}" }
}

// Each driver is a name and a break. They all have the same home, and these hours on weekdays.
fn write_breaks(customer_rows: [Str], breaks: [(Str, Str)], hours: Str = "08:00-17:00") {
  columns = "name,latitude,longitude,minutes,visits,days,driver"
  scenarios.write_file("c.csv", "{columns}\n{customer_rows.join("\n")}\n")
  week = "{hours},".repeat(5)
  rows = breaks.map(((name, minutes)) => "{name},51.4,-2.6,{week}off,off,{minutes}\n")
  scenarios.write_file(
    "d.csv",
    "name,latitude,longitude,mon,tue,wed,thu,fri,sat,sun,break\n{rows.join("")}",
  )
}

fn expect_rounds(totals: Str, week: Str, notices: Str) {
  count = notices.count("Your driver")
  rounds = week.split_text("\n\n").map(round => "{round}\n")
  expect run_command("c.csv d.csv") == CommandResult {
    stdout: summary_of("{count} of {count} customers", totals)
      + "== ROUNDS ==\n\n{in_each_week(rounds)}{notices}",
  }
}

fn weekly_notices(customers: [(Str, Str)]) -> Text {
  anns_notices(customers.map(((name, weekday)) => (name, weekday, 4)))
}

test "a long round has a break, which delays the times after it and isn't counted as driving"
    with scenarios {
  week = """
    Monday: Ann, until 17:00
      08:00          Leave home
      08:26  60 min  Farm Shop
      09:45  75 min  Village Inn
      11:00          Break for 30 min
      11:49  90 min  Old Mill
      13:44          Back home
    """

  with_customers("", () => {
    write_breaks(
      [
        "Farm Shop,51.5,-2.7,60,4,Mon,",
        "Village Inn,51.56,-2.6,75,4,Mon,",
        "Old Mill,51.5,-2.5,90,4,Mon,",
      ],
      [("Ann", "30")],
    )
    notices =
      weekly_notices([("Farm Shop", "Monday"), ("Village Inn", "Monday"), ("Old Mill", "Monday")])
    expect_rounds("12 visits in 4 rounds, with 5 h 55 min", week, notices)
  })
}

test "a short round has no break, and a long one may have it after the final visit" with scenarios {
  week = """
    Tuesday: Ann, until 17:00
      08:00          Leave home
      08:26  60 min  Farm Shop
      09:52          Back home

    Thursday: Ann, until 17:00
      08:00           Leave home
      08:35  180 min  Village Inn
      11:35           Break for 45 min
      12:55           Back home
    """

  with_customers("", () => {
    write_breaks(
      ["Farm Shop,51.5,-2.7,60,4,Tue,", "Village Inn,51.56,-2.6,180,4,Thu,"],
      [("Ann", "45")],
    )
    notices = weekly_notices([("Farm Shop", "Tuesday"), ("Village Inn", "Thursday")])
    expect_rounds("8 visits in 8 rounds, with 8 h 2 min", week, notices)
  })
}

test "the break follows the first visit if none ends within four hours" with scenarios {
  week = """
    Wednesday: Ann, until 17:00
      08:00           Leave home
      08:26  240 min  Farm Shop
      12:26           Break for 20 min
      13:13   30 min  Old Mill
      14:09           Back home
    """

  with_customers("", () => {
    write_breaks(
      ["Farm Shop,51.5,-2.7,240,4,Wed,", "Old Mill,51.5,-2.5,30,4,Wed,"],
      [("Ann", "20")],
    )
    notices = weekly_notices([("Farm Shop", "Wednesday"), ("Old Mill", "Wednesday")])
    expect_rounds("8 visits in 4 rounds, with 5 h 13 min", week, notices)
  })
}

test "a round of exactly four hours has no break, and a visit that ends then comes before one"
    with scenarios {
  week = """
    Monday: Ann, until 17:00
      08:00           Leave home
      08:15  210 min  School
      12:00           Back home

    Tuesday: Ann, until 17:00
      08:00           Leave home
      08:15  211 min  Chapel
      11:46           Break for 30 min
      12:31           Back home

    Wednesday: Ann, until 17:00
      08:00           Leave home
      08:15  100 min  Hall
      09:55  125 min  Surgery
      12:00           Break for 30 min
      12:45           Back home
    """

  rows: [Str; 4] = [
    "School,51.46914,-2.6,210,4,Mon,",
    "Chapel,51.46914,-2.6,211,4,Tue,",
    "Hall,51.46914,-2.6,100,4,Wed,",
    "Surgery,51.46914,-2.6,125,4,Wed,",
  ]

  with_customers("", () => {
    write_breaks(rows, [("Ann", "30")])
    notices = weekly_notices([
      ("School", "Monday"),
      ("Chapel", "Tuesday"),
      ("Hall", "Wednesday"),
      ("Surgery", "Wednesday"),
    ])
    expect_rounds("16 visits in 12 rounds, with 6 h 0 min", week, notices)
  })
}

test "each driver has their own break, and blank or 0 means none" with scenarios {
  week = """
    Friday: Ann, until 17:00
      08:00           Leave home
      08:26  240 min  Farm Shop
      12:52           Back home

    Friday: Bilal, until 17:00
      08:00           Leave home
      08:35  240 min  Village Inn
      12:35           Break for 120 min
      15:10           Back home

    Friday: Cara, until 17:00
      08:00           Leave home
      08:26  240 min  Old Mill
      12:52           Back home
    """

  notices = [("Farm Shop", "Ann"), ("Village Inn", "Bilal"), ("Old Mill", "Cara")].map(
    ((name, driver)) => {
      "\n{name}\n  Your driver is {driver}.\n  We come every Friday.\n"
        + "  That's 4 visits in each four-week cycle.\n"
    }
  )

  with_customers("", () => {
    write_breaks(
      [
        "Farm Shop,51.5,-2.7,240,4,Fri,Ann",
        "Village Inn,51.56,-2.6,240,4,Fri,Bilal",
        "Old Mill,51.5,-2.5,240,4,Fri,Cara",
      ],
      [("Ann", ""), ("Bilal", "120"), ("Cara", "0")],
    )
    expect_rounds(
      "12 visits in 12 rounds, with 11 h 27 min",
      week,
      "== NOTICES ==\n{notices.join("")}",
    )
  })
}

const shop_and_mill: [Str; 2] = ["Farm Shop,51.5,-2.7,120,4,Thu,", "Old Mill,51.5,-2.5,100,4,Thu,"]

test "a break isn't saved, so a kept plan has the driver's break as it is now" with scenarios {
  morning = "Ann, until 17:00\n  08:00           Leave home\n  08:26  120 min  Farm Shop\n  10:26           Break for"
  dates = ["2027-01-14", "2027-01-21", "2027-01-28", "2027-02-04"]
  var dated_rounds = "== ROUNDS ==\n\n", saved = copy saved_heading
  for at, date in dates {
    dated_rounds.add("Week {at + 1}, Thursday {date}: {morning} 30 min\n")
    dated_rounds.add("  11:23  100 min  Old Mill\n  13:29           Back home\n\n")
    saved.add("{at + 1},Thu,{date},Ann,Farm Shop,,120\n{at + 1},Thu,{date},Ann,Old Mill,,100\n")
  }

  notices = weekly_notices([("Farm Shop", "Thursday"), ("Old Mill", "Thursday")])
  first_dates =
    "  Week 1 begins on 2027-01-11. In that cycle, we come on:\n    Thu {dates.join("  Thu ")}\n"
  totals =
    "Accepted 2 of 2 customers.\nEach cycle has 8 visits in 4 rounds, with 5 h 13 min of driving."

  with_customers("", () => {
    write_breaks(shop_and_mill, [("Ann", "30")])
    expect run_command("c.csv d.csv --save p.csv --start 2027-01-11") == CommandResult {
      stdout: "{totals}\n\n{dated_rounds}" + notices.replace("cycle.\n", "cycle.\n{first_dates}"),
    }

    expect scenarios.read_file("p.csv") == saved

    write_breaks(shop_and_mill, [("Ann", "60")])
    expect_kept(
      "",
      0,
      [totals, "Since the saved plan: 2 kept, 0 moved, 0 new, 0 stopped."],
      [
        "== ROUNDS ==\n\n",
        in_each_week([
          "Thursday: {morning} 60 min\n  11:53  100 min  Old Mill\n  13:59           Back home\n",
        ]),
        notices,
      ],
    )
  })
}

test "a break of over two hours is a mistake" with scenarios {
  with_customers("", () => {
    write_breaks(shop_and_mill, [("Ann", "30"), ("Bilal", "121")])
    expect run_command("c.csv d.csv") == CommandResult {
      exit_code: 2,
      stderr: "rounds: d.csv: line 3: break must be a whole number of minutes from 0 to 120, not \"121\"\n",
    }
  })
}

test "a break never brings a driver home late, even in a saved round" with scenarios {
  with_customers("", () => {
    write_breaks(shop_and_mill, [("Ann", "30")], "08:00-13:29")
    expect run_command("c.csv d.csv --save p.csv").stdout.count("13:29           Back home") == 4

    write_breaks(shop_and_mill, [("Ann", "31")], "08:00-13:29")
    result = run_command("c.csv d.csv --keep p.csv")
    expect result.exit_code == 1 and not result.stdout.contains("Break")
    expect result.stdout.contains("Since the saved plan: 1 kept, 0 moved, 0 new, 1 stopped.")
    expect result.stdout.contains("== DECLINED ==\n\nOld Mill\n  No room was found")
  })
}

test "the reason names the break, if only the break doesn't fit" with scenarios {
  expected = """
    Accepted 1 of 4 customers.
    Each cycle has 4 visits in 4 rounds, with 2 h 0 min of driving.

    == DECLINED ==

    Chapel
      A visit, the trip there and back, and the break don't fit in the hours of any one driver.

    Hall
      A visit, the trip there and back, and the break don't fit in the hours of Ann.

    Surgery
      A visit and the trip there and back don't fit in the hours of any one driver.

    == ROUNDS ==
    """

  with_customers("", () => {
    // The trip there and back takes half an hour.
    rows = [
      "School,51.46914,-2.6,210,4,Mon,",
      "Chapel,51.46914,-2.6,211,4,,",
      "Hall,51.46914,-2.6,230,4,,Ann",
      "Surgery,51.46914,-2.6,241,4,,",
    ]

    write_breaks(rows, [("Ann", "30")], "08:00-12:30")
    to_school_only = [
      "08:00           Leave home",
      "08:15  210 min  School",
      "12:00           Back home",
    ]
    expect run_command("c.csv d.csv") == CommandResult {
      exit_code: 1,
      stdout: "{expected}\n\n"
        + in_each_week(["Monday: Ann, until 12:30\n  {to_school_only.join("\n  ")}\n"])
        + weekly_notices([("School", "Monday")]),
    }
  })
}

test "the help gives the break column" with scenarios {
  with_customers("", () => {
    expect run_command("--help").stdout.contains("mon to sun; minutes under break\n")
  })
}
