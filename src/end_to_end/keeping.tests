// With --keep, returning customers keep their days and drivers as the two lists change.
import server/scenarios
import ./files {
  cafe, customers_file, full_time_ann, part_time_ann, saved_file, saved_weekly, with_files,
}
import ./printed { Report, every_week, expect_report, no_driver, no_room, notice }

const farm_shop = "Farm Shop,51.7,-2.6,30"
const village_inn = "Village Inn,51.7,-2.601,30"
const nearby_bilal = "Bilal,51.68,-2.6,08:00-16:00,08:00-16:00,08:00-16:00,08:00-16:00,08:00-16:00"

const moved_from_friday = """
  Moved. It was Ann, every Friday.
  The changeover gap is 3 days, outside their limits.
  """

const to_shop_for_an_hour = """
  08:00          Leave home
  09:06  60 min  Farm Shop
  11:11          Back home
  """

test "a saved plan keeps a customer on a day that a fresh plan wouldn't pick" with scenarios {
  saved: List<Text> = ["2,Tue,,Ann,Cafe,1 High St,45", "4,Tue,,Ann,Cafe,1 High St,45"]
  with_files([cafe], [part_time_ann], saved, () => {
    result = scenarios.run_command("c.csv d.csv --keep p.csv --save p.csv")
    expect result.exit_code == 0 and result.stdout.contains("We come on Tuesday of weeks 2 and 4.")
    expect scenarios.read_file("p.csv") == saved_file(saved)
  })
}

test "customers keep their days as others join and leave, even if moving would share a trip"
    with scenarios {
  to_shop_and_inn = """
    08:00          Leave home
    09:06  30 min  Farm Shop
    09:36  30 min  Village Inn
    11:11          Back home
    """

  to_school = """
    08:00          Leave home
    09:10  20 min  School
    10:39          Back home
    """

  to_shop_and_mill = """
    08:00          Leave home
    09:06  30 min  Farm Shop
    09:40  45 min  Old Mill
    11:28          Back home
    """

  to_mill_and_shop = """
    08:00          Leave home
    09:04  45 min  Old Mill
    09:53  30 min  FARM SHOP
    11:28          Back home
    """

  with_files(["{farm_shop},4,Mon Fri", "{village_inn},4,Tue Fri"], [full_time_ann], () => {
    expect_report("c.csv d.csv --save p.csv", Report {
      accepted: "2 of 2 customers",
      totals: "8 visits in 4 rounds, with 8 h 41 min",
      rounds: every_week([("Friday: Ann, until 16:00", to_shop_and_inn)]),
      notices: [
        notice("Farm Shop", "Ann", "every Friday", 4),
        notice("Village Inn", "Ann", "every Friday", 4),
      ],
    })

    (school, old_mill) = ("School,51.72,-2.605,20,4", "Old Mill,51.69,-2.57,45,4")
    scenarios.write_file("c.csv", customers_file([
      "{school},Mon",
      "{farm_shop},4,Mon Fri",
      "{old_mill},Wed Fri",
    ]))

    expect_report("c.csv d.csv --keep p.csv --save p.csv", Report {
      accepted: "3 of 3 customers",
      totals: "12 visits in 8 rounds, with 18 h 6 min",
      since: "1 kept, 0 moved, 2 new, 1 stopped",
      changes: [
        ("School", "New."),
        ("Old Mill", "New."),
        ("Village Inn", "Stopped. It was Ann, every Friday."),
      ],
      rounds: every_week([
        ("Monday: Ann, until 16:00", to_school),
        ("Friday: Ann, until 16:00", to_shop_and_mill),
      ]),
      notices: [
        notice("School", "Ann", "every Monday", 4),
        notice("Farm Shop", "Ann", "every Friday", 4),
        notice("Old Mill", "Ann", "every Friday", 4),
      ],
    })

    scenarios.write_file("c.csv", customers_file([old_mill, "FARM SHOP,51.7,-2.6,30,4", school]))
    expect_report("c.csv d.csv --keep p.csv", Report {
      accepted: "3 of 3 customers",
      totals: "12 visits in 8 rounds, with 18 h 6 min",
      since: "3 kept, 0 moved, 0 new, 0 stopped",
      rounds: every_week([
        ("Monday: Ann, until 16:00", to_school),
        ("Friday: Ann, until 16:00", to_mill_and_shop),
      ]),
      notices: [
        notice("Old Mill", "Ann", "every Friday", 4),
        notice("FARM SHOP", "Ann", "every Friday", 4),
        notice("School", "Ann", "every Monday", 4),
      ],
    })
  })
}

test "the customer whose visits grew is the one who moves, and keeps their driver" with scenarios {
  customers: List<Text> = ["Farm Shop,51.7,-2.6,60,4,Mon Fri", "{village_inn},4,Mon Fri"]
  ann = "Ann,51.4,-2.6,08:00-16:00,off,off,off,08:00-11:30"
  saved = saved_weekly(["Fri,,Ann,Farm Shop,,30", "Fri,,Ann,Village Inn,,30"])
  to_inn = """
    08:00          Leave home
    09:06  30 min  Village Inn
    10:41          Back home
    """

  with_files(customers, [ann, nearby_bilal], saved, () => {
    expect_report("c.csv d.csv --keep p.csv", Report {
      accepted: "2 of 2 customers",
      totals: "8 visits in 8 rounds, with 17 h 21 min",
      since: "1 kept, 1 moved, 0 new, 0 stopped",
      changes: [("Farm Shop", moved_from_friday)],
      rounds: every_week([
        ("Monday: Ann, until 16:00", to_shop_for_an_hour),
        ("Friday: Ann, until 11:30", to_inn),
      ]),
      notices: [
        notice("Farm Shop", "Ann", "every Monday", 4),
        notice("Village Inn", "Ann", "every Friday", 4),
      ],
    })
  })
}

test "one returning customer comes before two new ones" with scenarios {
  customers: List<Text> = [
    "Old Mill,51.69,-2.57,20,4,Mon",
    "School,51.72,-2.605,20,4,Mon",
    "Farm Shop,51.7,-2.6,60,4,Mon Fri",
    "{village_inn},2,Fri",
  ]

  saved: List<Text> = [
    "1,Fri,,Ann,Farm Shop,,60",
    "2,Fri,,Ann,Farm Shop,,60",
    "2,Fri,,Ann,Village Inn,,30",
    "3,Fri,,Ann,Farm Shop,,60",
    "4,Fri,,Ann,Farm Shop,,60",
    "4,Fri,,Ann,Village Inn,,30",
  ]

  with_files(customers, ["Ann,51.4,-2.6,08:00-11:20,off,off,off,off"], saved, () => {
    expect_report("c.csv d.csv --keep p.csv", Report {
      accepted: "1 of 4 customers",
      totals: "4 visits in 4 rounds, with 8 h 41 min",
      since: "0 kept, 1 moved, 0 new, 1 stopped",
      changes: [
        ("Farm Shop", moved_from_friday),
        ("Village Inn", "Stopped. It was Ann, on Friday of weeks 2 and 4."),
      ],
      declined: [("Old Mill", no_room), ("School", no_room), ("Village Inn", no_driver)],
      rounds: every_week([("Monday: Ann, until 11:20", to_shop_for_an_hour)]),
      notices: [notice("Farm Shop", "Ann", "every Monday", 4)],
    })
  })
}

test "when a driver leaves, their customers keep their days" with scenarios {
  saved: List<Text> = [
    "1,Tue,2027-01-12,Ann,Village Inn,,30",
    "2,Fri,2027-01-22,Ann,Farm Shop,,30",
    "4,Fri,2027-02-05,Ann,Farm Shop,,30",
  ]

  to_shop = """
    08:00          Leave home
    08:05  30 min  Farm Shop
    08:39          Back home
    """

  to_inn = to_shop.replace("Farm Shop", "Village Inn")
  dates = "Week 1 begins on 2027-03-08. In that cycle, we come on:\n"
  with_files(["{farm_shop},2", "{village_inn},1"], [nearby_bilal], saved, () => {
    expect_report("c.csv d.csv --keep p.csv --start 2027-03-08", Report {
      accepted: "2 of 2 customers",
      totals: "3 visits in 3 rounds, with 0 h 27 min",
      since: "0 kept, 2 moved, 0 new, 0 stopped",
      changes: [
        ("Farm Shop", "Moved. It was Ann, on Friday of weeks 2 and 4."),
        ("Village Inn", "Moved. It was Ann, on Tuesday of week 1."),
      ],
      rounds: [
        ("Week 1, Tuesday 2027-03-09: Bilal, until 16:00", to_inn),
        ("Week 2, Friday 2027-03-19: Bilal, until 16:00", to_shop),
        ("Week 4, Friday 2027-04-02: Bilal, until 16:00", to_shop),
      ],
      notices: [
        notice(
          "Farm Shop",
          "Bilal",
          "on Friday of weeks 2 and 4",
          2,
          "{dates}  Fri 2027-03-19  Fri 2027-04-02",
        ),
        notice("Village Inn", "Bilal", "on Tuesday of week 1", 1, "{dates}  Tue 2027-03-09"),
      ],
    })
  })
}

test "when full drivers are all replaced, everyone keeps their days" with scenarios {
  customers: List<Text> = [
    "Old Mill,51.5,-2.602,70,4",
    "Farm Shop,51.5,-2.6,40,4",
    "School,51.5,-2.603,110,4",
    "Village Inn,51.5,-2.601,80,4",
  ]

  saved = saved_weekly([
    "Mon,,Ann,Farm Shop,,40",
    "Mon,,Ann,Village Inn,,80",
    "Mon,,Bilal,Old Mill,,70",
    "Mon,,Bilal,School,,110",
  ])

  caras = """
    08:00          Leave home
    08:22  40 min  Farm Shop
    09:02  80 min  Village Inn
    10:44          Back home
    """

  devs = """
    08:00           Leave home
    08:22   70 min  Old Mill
    09:32  110 min  School
    11:44           Back home
    """

  moves = [
    ("Old Mill", "Bilal", "Dev"),
    ("Farm Shop", "Ann", "Cara"),
    ("School", "Bilal", "Dev"),
    ("Village Inn", "Ann", "Cara"),
  ]

  with_files(customers, ["Cara,51.4,-2.6,08:00-10:45", "Dev,51.4,-2.6,08:00-11:45"], saved, () => {
    expect_report("c.csv d.csv --keep p.csv{each(" --effort 0", "")}", Report {
      accepted: "4 of 4 customers",
      totals: "16 visits in 8 rounds, with 5 h 49 min",
      since: "0 kept, 4 moved, 0 new, 0 stopped",
      changes: moves.map(((name, was, _)) => ("{name}", "Moved. It was {was}, every Monday.")),
      rounds: every_week([
        ("Monday: Cara, until 10:45", caras),
        ("Monday: Dev, until 11:45", devs),
      ]),
      notices: moves.map(((name, _, now)) => notice(name, now, "every Monday", 4)),
    })
  })
}
