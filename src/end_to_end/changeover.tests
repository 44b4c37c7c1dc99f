// The gap from a customer's last saved visit to their first new one: how the planner tries to keep
// it, and what the company is told if it's broken or unknown.
import server/scenarios { run_command }
import ./files { cafe, customers_file, full_time_ann, part_time_ann, saved_weekly, with_files }
import ./printed { Report, every_week, expect_report, no_room, notice }

const to_shop = """
  08:00          Leave home
  08:22  30 min  Farm Shop
  09:14          Back home
  """

const gap_is_unknown = "The changeover gap is unknown, as the saved plan may not have begun."

test "a moved customer gets the weeks that keep their changeover gap" with scenarios {
  saved: List<Text> = ["2,Fri,,Ann,Farm Shop,,30", "4,Fri,,Ann,Farm Shop,,30"]
  with_files(["Farm Shop,51.5,-2.6,30,2,Thu,12,16"], [full_time_ann], saved, () => {
    expect_report("c.csv d.csv --keep p.csv{each("", " --effort 0")}", Report {
      accepted: "1 of 1 customer",
      totals: "2 visits in 2 rounds, with 1 h 27 min",
      since: "0 kept, 1 moved, 0 new, 0 stopped",
      changes: [("Farm Shop", "Moved. It was Ann, on Friday of weeks 2 and 4.")],
      rounds: [
        ("Week 2, Thursday: Ann, until 16:00", to_shop),
        ("Week 4, Thursday: Ann, until 16:00", to_shop),
      ],
      notices: [notice("Farm Shop", "Ann", "on Thursday of weeks 2 and 4", 2)],
    })
  })
}

test "a changeover gap is brought near its limits before a trip is shared" with scenarios {
  customers: List<Text> = ["Farm Shop,51.5,-2.6,30,1,Mon-Thu", "Village Inn,51.5,-2.601,30,1"]
  saved: List<Text> = ["1,Mon,,Ann,Village Inn,,30", "4,Fri,,Ann,Farm Shop,,30"]
  to_inn = to_shop.replace("Farm Shop", "Village Inn")
  moved = """
    Moved. It was Ann, on Friday of week 4.
    The changeover gap is 27 days, outside their limits.
    """

  with_files(customers, [full_time_ann], saved, () => {
    expect_report("c.csv d.csv --keep p.csv{each("", " --effort 0")}", Report {
      accepted: "2 of 2 customers",
      totals: "2 visits in 2 rounds, with 1 h 27 min",
      since: "1 kept, 1 moved, 0 new, 0 stopped",
      changes: [("Farm Shop", moved)],
      rounds: [
        ("Week 1, Monday: Ann, until 16:00", to_inn),
        ("Week 4, Thursday: Ann, until 16:00", to_shop),
      ],
      notices: [
        notice("Farm Shop", "Ann", "on Thursday of week 4", 1),
        notice("Village Inn", "Ann", "on Monday of week 1", 1),
      ],
    })
  })
}

test "a changeover gap is kept before a new customer is accepted" with scenarios {
  customers: List<Text> = [
    "Farm Shop,51.5,-2.6,60,4,Mon Thu,6,8",
    "Village Inn,51.5,-2.601,60,4,Thu",
  ]
  ann = "Ann,51.4,-2.6,08:00-10:00,off,off,08:00-10:00,off"
  stops = """
    08:00          Leave home
    08:22  60 min  Farm Shop
    09:44          Back home
    """

  with_files(customers, [ann], saved_weekly(["Fri,,Ann,Farm Shop,,60"]), () => {
    expect_report("c.csv d.csv --keep p.csv{each("", " --effort 0")}", Report {
      accepted: "1 of 2 customers",
      totals: "4 visits in 4 rounds, with 2 h 54 min",
      since: "0 kept, 1 moved, 0 new, 0 stopped",
      changes: [("Farm Shop", "Moved. It was Ann, every Friday.")],
      declined: [("Village Inn", no_room)],
      rounds: every_week([("Thursday: Ann, until 10:00", stops)]),
      notices: [notice("Farm Shop", "Ann", "every Thursday", 4)],
    })
  })
}

test "a changeover gap is told if it's too short or too long, and those who have gone come last"
    with scenarios {
  customers: List<Text> = [
    "Gym,51.4,-2.6,5,4,Tue",
    "Inn,51.4,-2.6,5,4,Tue,,8",
    "Spa,51.4,-2.6,5,4,Tue,3,,,2 Mill Lane",
  ]

  saved: List<Text> = [
    "1,Mon,,Ann,gym,,5",
    "1,Tue,,Cy,Zoo,9 Park Rd,5",
    "1,Wed,,Ann,Bar,,5",
    "4,Mon,,Ann,Inn,,5",
    "4,Sun,,Ann,Spa,2 MILL LANE,5",
  ]

  expected = """
    Since the saved plan: 0 kept, 3 moved, 0 new, 2 stopped.

    == CHANGES ==

    Gym
      Moved. It was Ann, on Monday of week 1.
      The changeover gap is 29 days, outside their limits.

    Inn
      Moved. It was Ann, on Monday of week 4.

    Spa, 2 Mill Lane
      Moved. It was Ann, on Sunday of week 4.
      The changeover gap is 2 days, outside their limits.

    Zoo, 9 Park Rd
      Stopped. It was Cy, on Tuesday of week 1.

    Bar
      Stopped. It was Ann, on Wednesday of week 1.

    == ROUNDS ==
    """

  with_files(customers, [part_time_ann], saved, () => {
    expect run_command("c.csv d.csv --keep p.csv").stdout.contains(expected)
  })
}

// Both are saved for the cycle that starts on 2027-02-08. The shop's day changes, and the inn's
// driver.
fn expect_shop_warning(start: Str, warning: Str) {
  customers: List<Text> = ["Farm Shop,51.5,-2.6,30,4,Wed,6,8", "Village Inn,51.5,-2.601,30,4,Mon"]
  dates = [("02-08", "02-11"), ("02-15", "02-18"), ("02-22", "02-25"), ("03-01", "03-04")]
  var saved = List<Text>()
  for at, (monday, thursday) in dates {
    saved.push("{at + 1},Mon,2027-{monday},Bilal,Village Inn,,30")
    saved.push("{at + 1},Thu,2027-{thursday},Ann,Farm Shop,,30")
  }

  before_rounds = Report {
    accepted: "2 of 2 customers",
    totals: "8 visits in 8 rounds, with 5 h 47 min",
    since: "0 kept, 2 moved, 0 new, 0 stopped",
    changes: [
      ("Farm Shop", "Moved. It was Ann, every Thursday.{warning}"),
      ("Village Inn", "Moved. It was Bilal, every Monday."),
    ],
  }

  with_files(customers, [full_time_ann], saved, () => {
    result = run_command("c.csv d.csv --keep p.csv{start}")
    expect result.exit_code == 0
    expect result.stdout.cut_text("\n== ROUNDS ==").0 == before_rounds.text()
  })
}

test "the changeover gap is unknown if the saved dates aren't over by the start" with scenarios {
  expect_shop_warning(" --start {each("2027-02-08", "2027-01-11")}", "\n{gap_is_unknown}")
}

test "with earlier dates or no start, the saved plan is taken to have run" with scenarios {
  expect_shop_warning(each(" --start 2027-03-08", ""), "")
}

test "one saved date on the start makes the gap unknown, even if it was broken" with scenarios {
  (date, warning) = each(
    ("2027-02-08", gap_is_unknown),
    ("2027-01-11", "The changeover gap is 15 days, outside their limits."),
    ("", "The changeover gap is 15 days, outside their limits."),
  )

  saved: List<Text> = [
    "3,Mon,2027-01-25,Ann,Cafe,1 High St,45",
    "1,Mon,{date},Ann,Cafe,1 High St,45",
  ]
  with_files([cafe], [part_time_ann], saved, () => {
    expect run_command("c.csv d.csv --keep p.csv --start 2027-02-08").stdout
      .contains("on Monday of weeks 1 and 3.\n  {warning}\n\n== ROUNDS")
  })
}

test "saving twice before a cycle starts doesn't hide a broken gap" with scenarios {
  with_files(["Farm Shop,51.5,-2.6,30,4,Fri,6,8"], [full_time_ann], () => {
    expect run_command("c.csv d.csv --start 2027-01-11 --save p.csv").exit_code == 0

    again = "c.csv d.csv --start 2027-02-08 --keep p.csv --save p.csv"
    scenarios.write_file("c.csv", customers_file(["Farm Shop,51.5,-2.6,30,4,Thu,6,8"]))
    expect run_command(again).stdout.contains("It was Ann, every Friday.\n\n")

    // The last real visit is on Friday 5 February, which is 5 days before the first Wednesday.
    scenarios.write_file("c.csv", customers_file(["Farm Shop,51.5,-2.6,30,4,Wed,6,8"]))
    expect run_command(again).stdout.contains("It was Ann, every Thursday.\n  {gap_is_unknown}\n\n")
  })
}
