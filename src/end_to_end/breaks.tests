// A driver's break: where it goes on the sheet, and the time that it takes from visits.
import server/scenarios { CommandResult, run_command }
import ./files { drivers_file, saved_file, with_files }
import ./printed { Entry, Report, every_week, expect_report, notice }

const shop_and_mill: List<Text> = ["Farm Shop,51.5,-2.7,120,4,Thu", "Old Mill,51.5,-2.5,100,4,Thu"]

// The driver has these hours from Monday to Friday.
fn driver_row(name: Str, break_minutes: Str, hours: Str = "08:00-17:00") -> Text {
  "{name},51.4,-2.6,{"{hours},".repeat(5)}off,off,{break_minutes}"
}

test "a long round has a break, which delays the times after it and isn't counted as driving"
    with scenarios {
  customers: List<Text> = [
    "Farm Shop,51.5,-2.7,60,4,Mon",
    "Village Inn,51.56,-2.6,75,4,Mon",
    "Old Mill,51.5,-2.5,90,4,Mon",
  ]

  stops = """
    08:00          Leave home
    08:26  60 min  Farm Shop
    09:45  75 min  Village Inn
    11:00          Break for 30 min
    11:49  90 min  Old Mill
    13:44          Back home
    """

  with_files(customers, [driver_row("Ann", "30")], () => {
    expect_report("c.csv d.csv", Report {
      accepted: "3 of 3 customers",
      totals: "12 visits in 4 rounds, with 5 h 55 min",
      rounds: every_week([("Monday: Ann, until 17:00", stops)]),
      notices: [
        notice("Farm Shop", "Ann", "every Monday", 4),
        notice("Village Inn", "Ann", "every Monday", 4),
        notice("Old Mill", "Ann", "every Monday", 4),
      ],
    })
  })
}

test "a short round has no break, and a long one may have it after the final visit" with scenarios {
  customers: List<Text> = ["Farm Shop,51.5,-2.7,60,4,Tue", "Village Inn,51.56,-2.6,180,4,Thu"]
  short = """
    08:00          Leave home
    08:26  60 min  Farm Shop
    09:52          Back home
    """

  long = """
    08:00           Leave home
    08:35  180 min  Village Inn
    11:35           Break for 45 min
    12:55           Back home
    """

  with_files(customers, [driver_row("Ann", "45")], () => {
    expect_report("c.csv d.csv", Report {
      accepted: "2 of 2 customers",
      totals: "8 visits in 8 rounds, with 8 h 2 min",
      rounds: every_week([
        ("Tuesday: Ann, until 17:00", short),
        ("Thursday: Ann, until 17:00", long),
      ]),
      notices: [
        notice("Farm Shop", "Ann", "every Tuesday", 4),
        notice("Village Inn", "Ann", "every Thursday", 4),
      ],
    })
  })
}

test "the break follows the first visit if none ends within four hours" with scenarios {
  customers: List<Text> = ["Farm Shop,51.5,-2.7,240,4,Wed", "Old Mill,51.5,-2.5,30,4,Wed"]
  stops = """
    08:00           Leave home
    08:26  240 min  Farm Shop
    12:26           Break for 20 min
    13:13   30 min  Old Mill
    14:09           Back home
    """

  with_files(customers, [driver_row("Ann", "20")], () => {
    expect_report("c.csv d.csv", Report {
      accepted: "2 of 2 customers",
      totals: "8 visits in 4 rounds, with 5 h 13 min",
      rounds: every_week([("Wednesday: Ann, until 17:00", stops)]),
      notices: ["Farm Shop", "Old Mill"].map(name => notice(name, "Ann", "every Wednesday", 4)),
    })
  })
}

test "a round of exactly four hours has no break, and a visit that ends then comes before one"
    with scenarios {
  customers: List<Text> = [
    "School,51.46914,-2.6,210,4,Mon",
    "Chapel,51.46914,-2.6,211,4,Tue",
    "Hall,51.46914,-2.6,100,4,Wed",
    "Surgery,51.46914,-2.6,125,4,Wed",
  ]

  monday = """
    08:00           Leave home
    08:15  210 min  School
    12:00           Back home
    """

  tuesday = """
    08:00           Leave home
    08:15  211 min  Chapel
    11:46           Break for 30 min
    12:31           Back home
    """

  wednesday = """
    08:00           Leave home
    08:15  100 min  Hall
    09:55  125 min  Surgery
    12:00           Break for 30 min
    12:45           Back home
    """

  with_files(customers, [driver_row("Ann", "30")], () => {
    expect_report("c.csv d.csv", Report {
      accepted: "4 of 4 customers",
      totals: "16 visits in 12 rounds, with 6 h 0 min",
      rounds: every_week([
        ("Monday: Ann, until 17:00", monday),
        ("Tuesday: Ann, until 17:00", tuesday),
        ("Wednesday: Ann, until 17:00", wednesday),
      ]),
      notices: [
        notice("School", "Ann", "every Monday", 4),
        notice("Chapel", "Ann", "every Tuesday", 4),
        notice("Hall", "Ann", "every Wednesday", 4),
        notice("Surgery", "Ann", "every Wednesday", 4),
      ],
    })
  })
}

test "each driver has their own break, and blank or 0 means none" with scenarios {
  drivers = [driver_row("Ann", ""), driver_row("Bilal", "120"), driver_row("Cara", "0")]
  customers: List<Text> = [
    "Farm Shop,51.5,-2.7,240,4,Fri,,,Ann",
    "Village Inn,51.56,-2.6,240,4,Fri,,,Bilal",
    "Old Mill,51.5,-2.5,240,4,Fri,,,Cara",
  ]

  anns = """
    08:00           Leave home
    08:26  240 min  Farm Shop
    12:52           Back home
    """

  bilals = """
    08:00           Leave home
    08:35  240 min  Village Inn
    12:35           Break for 120 min
    15:10           Back home
    """

  caras = anns.replace("Farm Shop", "Old Mill")
  with_files(customers, drivers, () => {
    expect_report("c.csv d.csv", Report {
      accepted: "3 of 3 customers",
      totals: "12 visits in 12 rounds, with 11 h 27 min",
      rounds: every_week([
        ("Friday: Ann, until 17:00", anns),
        ("Friday: Bilal, until 17:00", bilals),
        ("Friday: Cara, until 17:00", caras),
      ]),
      notices: [
        notice("Farm Shop", "Ann", "every Friday", 4),
        notice("Village Inn", "Bilal", "every Friday", 4),
        notice("Old Mill", "Cara", "every Friday", 4),
      ],
    })
  })
}

test "a break isn't saved, so a kept plan has the driver's break as it is now" with scenarios {
  with_half_hour = """
    08:00           Leave home
    08:26  120 min  Farm Shop
    10:26           Break for 30 min
    11:23  100 min  Old Mill
    13:29           Back home
    """

  with_hour = """
    08:00           Leave home
    08:26  120 min  Farm Shop
    10:26           Break for 60 min
    11:53  100 min  Old Mill
    13:59           Back home
    """

  names = ["Farm Shop", "Old Mill"]
  dates = ["2027-01-14", "2027-01-21", "2027-01-28", "2027-02-04"]
  come_on = "Week 1 begins on 2027-01-11. In that cycle, we come on:\n  Thu {dates.join("  Thu ")}"
  var rounds = List<Entry>(), saved = List<Text>()
  for at, date in dates {
    rounds.push(("Week {at + 1}, Thursday {date}: Ann, until 17:00", with_half_hour))
    saved.push("{at + 1},Thu,{date},Ann,Farm Shop,,120")
    saved.push("{at + 1},Thu,{date},Ann,Old Mill,,100")
  }

  with_files(shop_and_mill, [driver_row("Ann", "30")], () => {
    expect_report("c.csv d.csv --save p.csv --start 2027-01-11", Report {
      accepted: "2 of 2 customers",
      totals: "8 visits in 4 rounds, with 5 h 13 min",
      rounds,
      notices: names.map(name => notice(name, "Ann", "every Thursday", 4, come_on)),
    })

    expect scenarios.read_file("p.csv") == saved_file(saved)

    scenarios.write_file("d.csv", drivers_file([driver_row("Ann", "60")]))
    expect_report("c.csv d.csv --keep p.csv", Report {
      accepted: "2 of 2 customers",
      totals: "8 visits in 4 rounds, with 5 h 13 min",
      since: "2 kept, 0 moved, 0 new, 0 stopped",
      rounds: every_week([("Thursday: Ann, until 17:00", with_hour)]),
      notices: names.map(name => notice(name, "Ann", "every Thursday", 4)),
    })
  })
}

test "a break of over two hours is a mistake" with scenarios {
  with_files(shop_and_mill, [driver_row("Ann", "30"), driver_row("Bilal", "121")], () => {
    expect run_command("c.csv d.csv") == CommandResult {
      exit_code: 2,
      stderr: "rounds: d.csv: line 3: break must be a whole number of minutes from 0 to 120, not \"121\"\n",
    }
  })
}

test "a break never brings a driver home late, even in a saved round" with scenarios {
  with_files(shop_and_mill, [driver_row("Ann", "30", "08:00-13:29")], () => {
    expect run_command("c.csv d.csv --save p.csv").stdout.count("13:29           Back home") == 4

    scenarios.write_file("d.csv", drivers_file([driver_row("Ann", "31", "08:00-13:29")]))
    result = run_command("c.csv d.csv --keep p.csv")
    expect result.exit_code == 1 and not result.stdout.contains("Break")
    expect result.stdout.contains("Since the saved plan: 1 kept, 0 moved, 0 new, 1 stopped.")
    expect result.stdout.contains("== DECLINED ==\n\nOld Mill\n  No room was found")
  })
}

test "the reason names the break, if only the break doesn't fit" with scenarios {
  // The trip there and back takes half an hour.
  customers: List<Text> = [
    "School,51.46914,-2.6,210,4,Mon",
    "Chapel,51.46914,-2.6,211,4",
    "Hall,51.46914,-2.6,230,4,,,,Ann",
    "Surgery,51.46914,-2.6,241,4",
  ]

  stops = """
    08:00           Leave home
    08:15  210 min  School
    12:00           Back home
    """

  break_is_too_much = "A visit, the trip there and back, and the break don't fit in the hours of"
  with_files(customers, [driver_row("Ann", "30", "08:00-12:30")], () => {
    expect_report("c.csv d.csv", Report {
      accepted: "1 of 4 customers",
      totals: "4 visits in 4 rounds, with 2 h 0 min",
      declined: [
        ("Chapel", "{break_is_too_much} any one driver."),
        ("Hall", "{break_is_too_much} Ann."),
        (
          "Surgery",
          "A visit and the trip there and back don't fit in the hours of any one driver.",
        ),
      ],
      rounds: every_week([("Monday: Ann, until 12:30", stops)]),
      notices: [notice("School", "Ann", "every Monday", 4)],
    })
  })
}

test "the help gives the break column" with scenarios {
  with_files(shop_and_mill, [driver_row("Ann", "30")], () => {
    expect run_command("--help").stdout.contains("mon to sun; minutes under break\n")
  })
}
