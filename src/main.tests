// These tests run the real main on a simulated machine.
import server/scenarios { CommandResult, check_all_or_nothing, run_command }

// Runs the scene on a machine that has the program, and these files.
pub fn with_main(files: [(Str, [u8])], scene: fn()) {
  scenarios.run(main, autostart: false, files: files, scene)
}

const heading = "name,address,latitude,longitude,minutes,visits,days,driver,min_gap,max_gap\n"
const cafe = "Cafe,1 High St,51.5,-2.6,45,2,Tue,,,\n"
const drivers = "name,latitude,longitude,tue,wed\nAnn,51.4,-2.6,08:00-09:30,08:00-09:30\n"

fn with_customers(rows: Str, scene: fn()) {
  customers = "{heading}{rows}"
  scenarios.run(main, autostart: false, files: [("c.csv", customers), ("d.csv", drivers)], scene)
}

const long_days = "08:00-16:00,08:00-16:00,08:00-16:00,08:00-16:00"
const full_time_ann = "Ann,51.4,-2.6,{long_days},08:00-16:00"

fn in_each_week(rounds: [Text]) -> Text {
  [1, 2, 3, 4].flat_map(number => rounds.map(round => "Week {number}, {round}\n")).join("")
}

fn round_from_eight(title: Str, lines: [Str]) -> Text {
  "{title}\n  08:00          Leave home\n  {lines.join("\n  ")}\n"
}

fn summary_of(accepted: Str, totals: Str) -> Text {
  "Accepted {accepted}.\nEach cycle has {totals} of driving.\n\n"
}

// Each customer's name, weekdays and number of visits.
fn anns_notices(customers: [(Str, Str, Int)]) -> Text {
  notices = customers.map(((name, weekdays, visits)) => {
    "{name}\n  Your driver is Ann.\n  We come every {weekdays}.\n"
      + "  That's {visits} visits in each four-week cycle.\n"
  })

  "== NOTICES ==\n\n{notices.join("\n")}"
}

const saved_heading = "week,day,date,driver,name,address,minutes\n"

// Expects the whole report from keeping to p.csv.
fn expect_kept(options: Str, exit_code: u8, summary: [Str], sections: [Text]) {
  expect run_command("c.csv d.csv --keep p.csv{options}")
    == CommandResult { exit_code, stdout: "{summary.join("\n")}\n\n{sections.join("")}" }
}

fn changes_section(entries: [Str]) -> Text { "== CHANGES ==\n\n{entries.join("\n\n")}\n\n" }

test "a changeover gap is told if it's too short or too long, and those who have gone come last"
    with scenarios {
  expected = """
    Since the saved plan: 0 kept, 3 moved, 0 new, 2 stopped.

    == CHANGES ==

    Gym
      Moved. It was Ann, on Monday of week 1.
      The changeover gap is 29 days, outside their limits.

    Inn
      Moved. It was Ann, on Monday of week 4.

    Spa, 2 Mill Lane
      Moved. It was Ann, on Sunday of week 4.
      The changeover gap is 2 days, outside their limits.

    Zoo, 9 Park Rd
      Stopped. It was Cy, on Tuesday of week 1.

    Bar
      Stopped. It was Ann, on Wednesday of week 1.

    == ROUNDS ==
    """

  rows =
    "Gym,,51.4,-2.6,5,4,Tue,,,\nInn,,51.4,-2.6,5,4,Tue,,,8\nSpa,2 Mill Lane,51.4,-2.6,5,4,Tue,,3,\n"
  with_customers(rows, () => {
    saved = "1,Mon,,Ann,gym,,5\n1,Tue,,Cy,Zoo,9 Park Rd,5\n1,Wed,,Ann,Bar,,5\n4,Mon,,Ann,Inn,,5\n"
      + "4,Sun,,Ann,Spa,2 MILL LANE,5\n"
    scenarios.write_file("p.csv", "{saved_heading}{saved}")
    expect run_command("c.csv d.csv --keep p.csv").stdout.contains(expected)
  })
}

const to_farm_shop: [Str; 2] = ["08:22  30 min  Farm Shop", "09:14          Back home"]

// Ann has these hours from Monday to Friday.
fn with_saved_plan(customer_rows: Str, hours: Str, saved_rows: Str, scene: fn()) {
  with_customers(customer_rows, () => {
    scenarios.write_file(
      "d.csv",
      "name,latitude,longitude,mon,tue,wed,thu,fri\nAnn,51.4,-2.6,{hours}\n",
    )
    scenarios.write_file("p.csv", "{saved_heading}{saved_rows}")
    scene()
  })
}

test "a moved customer gets the weeks that keep their changeover gap" with scenarios {
  saved = "2,Fri,,Ann,Farm Shop,,30\n4,Fri,,Ann,Farm Shop,,30\n"
  with_saved_plan(
    "Farm Shop,,51.5,-2.6,30,2,Thu,,12,16\n",
    "{long_days},08:00-16:00",
    saved,
    () => {
      summary: [Str; 3] = [
        "Accepted 1 of 1 customer.",
        "Each cycle has 2 visits in 2 rounds, with 1 h 27 min of driving.",
        "Since the saved plan: 0 kept, 1 moved, 0 new, 0 stopped.",
      ]

      expect_kept(each("", " --effort 0"), 0, summary, [
        changes_section(["Farm Shop\n  Moved. It was Ann, on Friday of weeks 2 and 4."]),
        "== ROUNDS ==\n\n",
        round_from_eight("Week 2, Thursday: Ann, until 16:00", to_farm_shop) + "\n",
        round_from_eight("Week 4, Thursday: Ann, until 16:00", to_farm_shop) + "\n",
        "== NOTICES ==\n\nFarm Shop\n  Your driver is Ann.\n  We come on Thursday of weeks 2 and 4.\n",
        "  That's 2 visits in each four-week cycle.\n",
      ])
    },
  )
}

test "a changeover gap is brought near its limits before a trip is shared" with scenarios {
  rows = "Farm Shop,,51.5,-2.6,30,1,Mon-Thu,,,\nVillage Inn,,51.5,-2.601,30,1,,,,\n"
  saved = "1,Mon,,Ann,Village Inn,,30\n4,Fri,,Ann,Farm Shop,,30\n"
  with_saved_plan(rows, "{long_days},08:00-16:00", saved, () => {
    summary: [Str; 3] = [
      "Accepted 2 of 2 customers.",
      "Each cycle has 2 visits in 2 rounds, with 1 h 27 min of driving.",
      "Since the saved plan: 1 kept, 1 moved, 0 new, 0 stopped.",
    ]

    to_inn: [Str; 2] = ["08:22  30 min  Village Inn", "09:14          Back home"]
    expect_kept(each("", " --effort 0"), 0, summary, [
      changes_section([
        "Farm Shop\n  Moved. It was Ann, on Friday of week 4.\n"
          + "  The changeover gap is 27 days, outside their limits.",
      ]),
      "== ROUNDS ==\n\n",
      round_from_eight("Week 1, Monday: Ann, until 16:00", to_inn) + "\n",
      round_from_eight("Week 4, Thursday: Ann, until 16:00", to_farm_shop) + "\n",
      "== NOTICES ==\n\nFarm Shop\n  Your driver is Ann.\n  We come on Thursday of week 4.\n",
      "  That's 1 visit in each four-week cycle.\n\n",
      "Village Inn\n  Your driver is Ann.\n  We come on Monday of week 1.\n",
      "  That's 1 visit in each four-week cycle.\n",
    ])
  })
}

test "a changeover gap is kept before a new customer is accepted" with scenarios {
  rows = "Farm Shop,,51.5,-2.6,60,4,Mon Thu,,6,8\nVillage Inn,,51.5,-2.601,60,4,Thu,,,\n"
  saved = [1, 2, 3, 4].map(week => "{week},Fri,,Ann,Farm Shop,,60\n").join("")
  with_saved_plan(rows, "08:00-10:00,off,off,08:00-10:00,off", saved, () => {
    summary: [Str; 3] = [
      "Accepted 1 of 2 customers.",
      "Each cycle has 4 visits in 4 rounds, with 2 h 54 min of driving.",
      "Since the saved plan: 0 kept, 1 moved, 0 new, 0 stopped.",
    ]

    stops: [Str; 2] = ["08:22  60 min  Farm Shop", "09:44          Back home"]
    expect_kept(each("", " --effort 0"), 1, summary, [
      changes_section(["Farm Shop\n  Moved. It was Ann, every Friday."]),
      "== DECLINED ==\n\nVillage Inn\n",
      "  No room was found for all of the visits in the rounds of any one driver.\n\n",
      "== ROUNDS ==\n\n",
      in_each_week([round_from_eight("Thursday: Ann, until 10:00", stops)]),
      anns_notices([("Farm Shop", "Thursday", 4)]),
    ])
  })
}

// Both are saved for the cycle that starts on 2027-02-08. The shop's day changes, and the inn's
// driver.
fn expect_changeover(start: Str, shop_warning: Str) {
  with_customers(
    "Farm Shop,,51.5,-2.6,30,4,Wed,,6,8\nVillage Inn,,51.5,-2.601,30,4,Mon,,,\n",
    () => {
      scenarios.write_file(
        "d.csv",
        "name,latitude,longitude,mon,tue,wed,thu,fri\n{full_time_ann}\n",
      )
      dates = [("02-08", "02-11"), ("02-15", "02-18"), ("02-22", "02-25"), ("03-01", "03-04")]
      var saved = copy saved_heading
      for at, (monday, thursday) in dates {
        saved.add("{at + 1},Mon,2027-{monday},Bilal,Village Inn,,30\n")
        saved.add("{at + 1},Thu,2027-{thursday},Ann,Farm Shop,,30\n")
      }

      scenarios.write_file("p.csv", saved)
      result = run_command("c.csv d.csv --keep p.csv{start}")
      expect result.exit_code == 0
      expect result.stdout.cut_text("== ROUNDS ==").0
        == "Accepted 2 of 2 customers.\n"
          + "Each cycle has 8 visits in 8 rounds, with 5 h 47 min of driving.\n"
          + "Since the saved plan: 0 kept, 2 moved, 0 new, 0 stopped.\n\n"
          + changes_section([
            "Farm Shop\n  Moved. It was Ann, every Thursday.{shop_warning}",
            "Village Inn\n  Moved. It was Bilal, every Monday.",
          ])
    },
  )
}

const gap_is_unknown = "\n  The changeover gap is unknown, as the saved plan may not have begun."

test "the changeover gap is unknown if the saved dates aren't over by the start" with scenarios {
  expect_changeover(" --start {each("2027-02-08", "2027-01-11")}", gap_is_unknown)
}

test "with earlier dates or no start, the saved plan is taken to have run" with scenarios {
  expect_changeover(each(" --start 2027-03-08", ""), "")
}

test "one saved date on the start makes the gap unknown, even if it was broken" with scenarios {
  (date, warning) = each(
    ("2027-02-08", gap_is_unknown),
    ("2027-01-11", "\n  The changeover gap is 15 days, outside their limits."),
    ("", "\n  The changeover gap is 15 days, outside their limits."),
  )

  with_customers(cafe, () => {
    rows = "3,Mon,2027-01-25,Ann,Cafe,1 High St,45\n1,Mon,{date},Ann,Cafe,1 High St,45\n"
    scenarios.write_file("p.csv", "{saved_heading}{rows}")
    expect run_command("c.csv d.csv --keep p.csv --start 2027-02-08").stdout
      .contains("on Monday of weeks 1 and 3.{warning}\n\n== ROUNDS")
  })
}

test "saving twice before a cycle starts doesn't hide a broken gap" with scenarios {
  with_customers("Farm Shop,,51.5,-2.6,30,4,Fri,,6,8\n", () => {
    scenarios.write_file("d.csv", "name,latitude,longitude,mon,tue,wed,thu,fri\n{full_time_ann}\n")
    expect run_command("c.csv d.csv --start 2027-01-11 --save p.csv").exit_code == 0

    again = "c.csv d.csv --start 2027-02-08 --keep p.csv --save p.csv"
    scenarios.write_file("c.csv", "{heading}Farm Shop,,51.5,-2.6,30,4,Thu,,6,8\n")
    expect run_command(again).stdout.contains("It was Ann, every Friday.\n\n")

    // The last real visit is on Friday 5 February, which is 5 days before the first Wednesday.
    scenarios.write_file("c.csv", "{heading}Farm Shop,,51.5,-2.6,30,4,Wed,,6,8\n")
    expect run_command(again).stdout.contains("It was Ann, every Thursday.{gap_is_unknown}\n\n")
  })
}

// Each driver is a name and a break. They all have the same home, and these hours on weekdays.
fn write_breaks(customer_rows: [Str], breaks: [(Str, Str)], hours: Str = "08:00-17:00") {
  columns = "name,latitude,longitude,minutes,visits,days,driver"
  scenarios.write_file("c.csv", "{columns}\n{customer_rows.join("\n")}\n")
  week = "{hours},".repeat(5)
  rows = breaks.map(((name, minutes)) => "{name},51.4,-2.6,{week}off,off,{minutes}\n")
  scenarios.write_file(
    "d.csv",
    "name,latitude,longitude,mon,tue,wed,thu,fri,sat,sun,break\n{rows.join("")}",
  )
}

fn expect_rounds(totals: Str, week: Str, notices: Str) {
  count = notices.count("Your driver")
  rounds = week.split_text("\n\n").map(round => "{round}\n")
  expect run_command("c.csv d.csv") == CommandResult {
    stdout: summary_of("{count} of {count} customers", totals)
      + "== ROUNDS ==\n\n{in_each_week(rounds)}{notices}",
  }
}

fn weekly_notices(customers: [(Str, Str)]) -> Text {
  anns_notices(customers.map(((name, weekday)) => (name, weekday, 4)))
}

test "a long round has a break, which delays the times after it and isn't counted as driving"
    with scenarios {
  week = """
    Monday: Ann, until 17:00
      08:00          Leave home
      08:26  60 min  Farm Shop
      09:45  75 min  Village Inn
      11:00          Break for 30 min
      11:49  90 min  Old Mill
      13:44          Back home
    """

  with_customers("", () => {
    write_breaks(
      [
        "Farm Shop,51.5,-2.7,60,4,Mon,",
        "Village Inn,51.56,-2.6,75,4,Mon,",
        "Old Mill,51.5,-2.5,90,4,Mon,",
      ],
      [("Ann", "30")],
    )
    notices =
      weekly_notices([("Farm Shop", "Monday"), ("Village Inn", "Monday"), ("Old Mill", "Monday")])
    expect_rounds("12 visits in 4 rounds, with 5 h 55 min", week, notices)
  })
}

test "a short round has no break, and a long one may have it after the final visit" with scenarios {
  week = """
    Tuesday: Ann, until 17:00
      08:00          Leave home
      08:26  60 min  Farm Shop
      09:52          Back home

    Thursday: Ann, until 17:00
      08:00           Leave home
      08:35  180 min  Village Inn
      11:35           Break for 45 min
      12:55           Back home
    """

  with_customers("", () => {
    write_breaks(
      ["Farm Shop,51.5,-2.7,60,4,Tue,", "Village Inn,51.56,-2.6,180,4,Thu,"],
      [("Ann", "45")],
    )
    notices = weekly_notices([("Farm Shop", "Tuesday"), ("Village Inn", "Thursday")])
    expect_rounds("8 visits in 8 rounds, with 8 h 2 min", week, notices)
  })
}

test "the break follows the first visit if none ends within four hours" with scenarios {
  week = """
    Wednesday: Ann, until 17:00
      08:00           Leave home
      08:26  240 min  Farm Shop
      12:26           Break for 20 min
      13:13   30 min  Old Mill
      14:09           Back home
    """

  with_customers("", () => {
    write_breaks(
      ["Farm Shop,51.5,-2.7,240,4,Wed,", "Old Mill,51.5,-2.5,30,4,Wed,"],
      [("Ann", "20")],
    )
    notices = weekly_notices([("Farm Shop", "Wednesday"), ("Old Mill", "Wednesday")])
    expect_rounds("8 visits in 4 rounds, with 5 h 13 min", week, notices)
  })
}

test "a round of exactly four hours has no break, and a visit that ends then comes before one"
    with scenarios {
  week = """
    Monday: Ann, until 17:00
      08:00           Leave home
      08:15  210 min  School
      12:00           Back home

    Tuesday: Ann, until 17:00
      08:00           Leave home
      08:15  211 min  Chapel
      11:46           Break for 30 min
      12:31           Back home

    Wednesday: Ann, until 17:00
      08:00           Leave home
      08:15  100 min  Hall
      09:55  125 min  Surgery
      12:00           Break for 30 min
      12:45           Back home
    """

  rows: [Str; 4] = [
    "School,51.46914,-2.6,210,4,Mon,",
    "Chapel,51.46914,-2.6,211,4,Tue,",
    "Hall,51.46914,-2.6,100,4,Wed,",
    "Surgery,51.46914,-2.6,125,4,Wed,",
  ]

  with_customers("", () => {
    write_breaks(rows, [("Ann", "30")])
    notices = weekly_notices([
      ("School", "Monday"),
      ("Chapel", "Tuesday"),
      ("Hall", "Wednesday"),
      ("Surgery", "Wednesday"),
    ])
    expect_rounds("16 visits in 12 rounds, with 6 h 0 min", week, notices)
  })
}

test "each driver has their own break, and blank or 0 means none" with scenarios {
  week = """
    Friday: Ann, until 17:00
      08:00           Leave home
      08:26  240 min  Farm Shop
      12:52           Back home

    Friday: Bilal, until 17:00
      08:00           Leave home
      08:35  240 min  Village Inn
      12:35           Break for 120 min
      15:10           Back home

    Friday: Cara, until 17:00
      08:00           Leave home
      08:26  240 min  Old Mill
      12:52           Back home
    """

  notices = [("Farm Shop", "Ann"), ("Village Inn", "Bilal"), ("Old Mill", "Cara")].map(
    ((name, driver)) => {
      "\n{name}\n  Your driver is {driver}.\n  We come every Friday.\n"
        + "  That's 4 visits in each four-week cycle.\n"
    }
  )

  with_customers("", () => {
    write_breaks(
      [
        "Farm Shop,51.5,-2.7,240,4,Fri,Ann",
        "Village Inn,51.56,-2.6,240,4,Fri,Bilal",
        "Old Mill,51.5,-2.5,240,4,Fri,Cara",
      ],
      [("Ann", ""), ("Bilal", "120"), ("Cara", "0")],
    )
    expect_rounds(
      "12 visits in 12 rounds, with 11 h 27 min",
      week,
      "== NOTICES ==\n{notices.join("")}",
    )
  })
}

const shop_and_mill: [Str; 2] = ["Farm Shop,51.5,-2.7,120,4,Thu,", "Old Mill,51.5,-2.5,100,4,Thu,"]

test "a break isn't saved, so a kept plan has the driver's break as it is now" with scenarios {
  morning = "Ann, until 17:00\n  08:00           Leave home\n  08:26  120 min  Farm Shop\n  10:26           Break for"
  dates = ["2027-01-14", "2027-01-21", "2027-01-28", "2027-02-04"]
  var dated_rounds = "== ROUNDS ==\n\n", saved = copy saved_heading
  for at, date in dates {
    dated_rounds.add("Week {at + 1}, Thursday {date}: {morning} 30 min\n")
    dated_rounds.add("  11:23  100 min  Old Mill\n  13:29           Back home\n\n")
    saved.add("{at + 1},Thu,{date},Ann,Farm Shop,,120\n{at + 1},Thu,{date},Ann,Old Mill,,100\n")
  }

  notices = weekly_notices([("Farm Shop", "Thursday"), ("Old Mill", "Thursday")])
  first_dates =
    "  Week 1 begins on 2027-01-11. In that cycle, we come on:\n    Thu {dates.join("  Thu ")}\n"
  totals =
    "Accepted 2 of 2 customers.\nEach cycle has 8 visits in 4 rounds, with 5 h 13 min of driving."

  with_customers("", () => {
    write_breaks(shop_and_mill, [("Ann", "30")])
    expect run_command("c.csv d.csv --save p.csv --start 2027-01-11") == CommandResult {
      stdout: "{totals}\n\n{dated_rounds}" + notices.replace("cycle.\n", "cycle.\n{first_dates}"),
    }

    expect scenarios.read_file("p.csv") == saved

    write_breaks(shop_and_mill, [("Ann", "60")])
    expect_kept(
      "",
      0,
      [totals, "Since the saved plan: 2 kept, 0 moved, 0 new, 0 stopped."],
      [
        "== ROUNDS ==\n\n",
        in_each_week([
          "Thursday: {morning} 60 min\n  11:53  100 min  Old Mill\n  13:59           Back home\n",
        ]),
        notices,
      ],
    )
  })
}

test "a break of over two hours is a mistake" with scenarios {
  with_customers("", () => {
    write_breaks(shop_and_mill, [("Ann", "30"), ("Bilal", "121")])
    expect run_command("c.csv d.csv") == CommandResult {
      exit_code: 2,
      stderr: "rounds: d.csv: line 3: break must be a whole number of minutes from 0 to 120, not \"121\"\n",
    }
  })
}

test "a break never brings a driver home late, even in a saved round" with scenarios {
  with_customers("", () => {
    write_breaks(shop_and_mill, [("Ann", "30")], "08:00-13:29")
    expect run_command("c.csv d.csv --save p.csv").stdout.count("13:29           Back home") == 4

    write_breaks(shop_and_mill, [("Ann", "31")], "08:00-13:29")
    result = run_command("c.csv d.csv --keep p.csv")
    expect result.exit_code == 1 and not result.stdout.contains("Break")
    expect result.stdout.contains("Since the saved plan: 1 kept, 0 moved, 0 new, 1 stopped.")
    expect result.stdout.contains("== DECLINED ==\n\nOld Mill\n  No room was found")
  })
}

test "the reason names the break, if only the break doesn't fit" with scenarios {
  expected = """
    Accepted 1 of 4 customers.
    Each cycle has 4 visits in 4 rounds, with 2 h 0 min of driving.

    == DECLINED ==

    Chapel
      A visit, the trip there and back, and the break don't fit in the hours of any one driver.

    Hall
      A visit, the trip there and back, and the break don't fit in the hours of Ann.

    Surgery
      A visit and the trip there and back don't fit in the hours of any one driver.

    == ROUNDS ==
    """

  with_customers("", () => {
    // The trip there and back takes half an hour.
    rows = [
      "School,51.46914,-2.6,210,4,Mon,",
      "Chapel,51.46914,-2.6,211,4,,",
      "Hall,51.46914,-2.6,230,4,,Ann",
      "Surgery,51.46914,-2.6,241,4,,",
    ]

    write_breaks(rows, [("Ann", "30")], "08:00-12:30")
    to_school_only = [
      "08:00           Leave home",
      "08:15  210 min  School",
      "12:00           Back home",
    ]
    expect run_command("c.csv d.csv") == CommandResult {
      exit_code: 1,
      stdout: "{expected}\n\n"
        + in_each_week(["Monday: Ann, until 12:30\n  {to_school_only.join("\n  ")}\n"])
        + weekly_notices([("School", "Monday")]),
    }
  })
}

test "the help gives the break column" with scenarios {
  with_customers("", () => {
    expect run_command("--help").stdout.contains("mon to sun; minutes under break\n")
  })
}
