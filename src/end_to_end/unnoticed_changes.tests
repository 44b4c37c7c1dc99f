// A saved plan knows people only by name and address, and holds no speed, places or hours. These
// are the changes that --keep therefore can't see for what they are.
import server/scenarios
import ./files { full_time_ann, saved_weekly, with_files }
import ./printed { Report, every_week, expect_report, no_room, notice }

const to_shop = """
  08:00          Leave home
  08:22  30 min  Farm Shop
  09:14          Back home
  """

test "a kept plan is timed at today's speed" with scenarios {
  saved: List<Text> = [
    "1,Mon,,Ann,Farm Shop,,30",
    "2,Wed,,Ann,Farm Shop,,30",
    "3,Fri,,Ann,Farm Shop,,30",
  ]
  days = "on Monday of week 1; Wednesday of week 2; Friday of week 3"
  stops = """
    08:00          Leave home
    08:35  30 min  Farm Shop
    09:40          Back home
    """

  with_files(["Farm Shop,51.5,-2.6,30,3"], [full_time_ann], saved, () => {
    expect_report("c.csv d.csv --keep p.csv --speed 25", Report {
      accepted: "1 of 1 customer",
      totals: "3 visits in 3 rounds, with 3 h 29 min",
      since: "1 kept, 0 moved, 0 new, 0 stopped",
      rounds: [
        ("Week 1, Monday: Ann, until 16:00", stops),
        ("Week 2, Wednesday: Ann, until 16:00", stops),
        ("Week 3, Friday: Ann, until 16:00", stops),
      ],
      notices: [notice("Farm Shop", "Ann", days, 3)],
    })
  })
}

test "a customer whose address is filled in is stopped and new" with scenarios {
  saved = saved_weekly(["Fri,,Ann,Farm Shop,,30"])
  now = "Farm Shop, 1 High St"
  with_files(["Farm Shop,51.5,-2.6,30,4,Fri,,,,1 High St"], [full_time_ann], saved, () => {
    expect_report("c.csv d.csv --keep p.csv", Report {
      accepted: "1 of 1 customer",
      totals: "4 visits in 4 rounds, with 2 h 54 min",
      since: "0 kept, 0 moved, 1 new, 1 stopped",
      changes: [(now, "New."), ("Farm Shop", "Stopped. It was Ann, every Friday.")],
      rounds: every_week([("Friday: Ann, until 16:00", to_shop.replace("Farm Shop", now))]),
      notices: [notice(now, "Ann", "every Friday", 4)],
    })
  })
}

test "a customer whose place changes can push out one who's listed later" with scenarios {
  customers: List<Text> = ["Farm Shop,51.5,-2.6,100,4,Mon", "Village Inn,51.4,-2.6,100,4,Mon"]
  saved = saved_weekly(["Mon,,Ann,Farm Shop,,100", "Mon,,Ann,Village Inn,,100"])
  stops = """
    08:00           Leave home
    08:22  100 min  Farm Shop
    10:24           Back home
    """

  with_files(customers, ["Ann,51.4,-2.6,08:00-12:00"], saved, () => {
    expect_report("c.csv d.csv --keep p.csv", Report {
      accepted: "1 of 2 customers",
      totals: "4 visits in 4 rounds, with 2 h 54 min",
      since: "1 kept, 0 moved, 0 new, 1 stopped",
      changes: [("Village Inn", "Stopped. It was Ann, every Monday.")],
      declined: [("Village Inn", no_room)],
      rounds: every_week([("Monday: Ann, until 12:00", stops)]),
      notices: [notice("Farm Shop", "Ann", "every Monday", 4)],
    })
  })
}

test "when two drivers swap names, their customers follow the names" with scenarios {
  customers: List<Text> = ["Farm Shop,51.5,-2.6,30,4", "Village Inn,51.5,-2.55,30,4"]
  drivers: List<Text> = ["Bilal,51.4,-2.6,08:00-16:00,off", "Ann,51.4,-2.6,off,08:00-16:00"]
  saved = saved_weekly(["Mon,,Ann,Farm Shop,,30", "Tue,,Bilal,Village Inn,,30"])
  to_inn = """
    08:00          Leave home
    08:23  30 min  Village Inn
    09:16          Back home
    """

  shop_moved = """
    Moved. It was Ann, every Monday.
    The changeover gap is 8 days, outside their limits.
    """

  inn_moved = """
    Moved. It was Bilal, every Tuesday.
    The changeover gap is 6 days, outside their limits.
    """

  with_files(customers, drivers, saved, () => {
    expect_report("c.csv d.csv --keep p.csv", Report {
      accepted: "2 of 2 customers",
      totals: "8 visits in 8 rounds, with 5 h 56 min",
      since: "0 kept, 2 moved, 0 new, 0 stopped",
      changes: [("Farm Shop", shop_moved), ("Village Inn", inn_moved)],
      rounds: every_week([
        ("Monday: Bilal, until 16:00", to_inn),
        ("Tuesday: Ann, until 16:00", to_shop),
      ]),
      notices: [
        notice("Farm Shop", "Ann", "every Tuesday", 4),
        notice("Village Inn", "Bilal", "every Monday", 4),
      ],
    })
  })
}
