// Neighbors share a trip when their weekdays and the drivers' hours allow it.
import server/scenarios { run_command }
import ./files { full_time_ann, with_files }
import ./printed { Report, every_week, expect_report, notice }

const farm_shop = "Farm Shop,51.7,-2.6,30"
const village_inn = "Village Inn,51.7,-2.601,30"

const to_shop = """
  08:00          Leave home
  09:06  30 min  Farm Shop
  10:41          Back home
  """

const to_inn = """
  08:00          Leave home
  09:06  30 min  Village Inn
  10:41          Back home
  """

const to_shop_and_inn = """
  08:00          Leave home
  09:06  30 min  Farm Shop
  09:36  30 min  Village Inn
  11:11          Back home
  """

fn one_weekly_trip(weekday: Str, driver: Str) -> Report {
  Report {
    accepted: "2 of 2 customers",
    totals: "8 visits in 4 rounds, with 8 h 41 min",
    rounds: every_week([("{weekday}: {driver}, until 16:00", to_shop_and_inn)]),
    notices: ["Farm Shop", "Village Inn"].map(name => notice(name, driver, "every {weekday}", 4)),
  }
}

test "neighbors share a trip on the one day that both allow" with scenarios {
  with_files(["{farm_shop},4,Mon Fri", "{village_inn},4,Tue Fri"], [full_time_ann], () => {
    expect_report("c.csv d.csv", one_weekly_trip("Friday", "Ann"))
  })
}

test "neighbors share a trip on the one day that's long enough" with scenarios {
  ann = "Ann,51.4,-2.6,08:00-11:00,08:00-11:00,08:00-11:00,08:00-11:00,08:00-16:00"
  with_files(["{farm_shop},4", "{village_inn},4"], [ann], () => {
    expect_report("c.csv d.csv", one_weekly_trip("Friday", "Ann"))
  })
}

test "neighbors share a trip with the one driver who has time for both" with scenarios {
  ann = "Ann,51.4,-2.6,08:00-11:00,08:00-11:00,off,off,off"
  bilal = "Bilal,51.4,-2.6,off,off,08:00-16:00,off,off"
  with_files(["{farm_shop},4", "{village_inn},4"], [ann, bilal], () => {
    expect_report("c.csv d.csv", one_weekly_trip("Wednesday", "Bilal"))
  })
}

test "three neighbors share a trip" with scenarios {
  customers = [
    "{village_inn},4,Mon Fri",
    "Old Mill,51.69,-2.57,45,4,Tue Fri",
    "School,51.72,-2.58,20,4,Wed Fri",
  ]

  stops = """
    08:00          Leave home
    09:06  30 min  Village Inn
    09:41  20 min  School
    10:07  45 min  Old Mill
    11:55          Back home
    """

  with_files(customers, [full_time_ann], () => {
    expect_report("c.csv d.csv", Report {
      accepted: "3 of 3 customers",
      totals: "12 visits in 4 rounds, with 9 h 20 min",
      rounds: every_week([("Friday: Ann, until 16:00", stops)]),
      notices: ["Village Inn", "Old Mill", "School"].map(
        name => notice(name, "Ann", "every Friday", 4)
      ),
    })
  })
}

test "weekly and twice-weekly neighbors share a trip" with scenarios {
  with_files(["{farm_shop},8,Mon Thu Fri", "{village_inn},4,Wed Fri"], [full_time_ann], () => {
    expect_report("c.csv d.csv", Report {
      accepted: "2 of 2 customers",
      totals: "12 visits in 8 rounds, with 17 h 22 min",
      rounds: every_week([
        ("Monday: Ann, until 16:00", to_shop),
        ("Friday: Ann, until 16:00", to_shop_and_inn),
      ]),
      notices: [
        notice("Farm Shop", "Ann", "every Monday and Friday", 8),
        notice("Village Inn", "Ann", "every Friday", 4),
      ],
    })
  })
}

test "neighbors don't share a trip that would end a few seconds late" with scenarios {
  ann = "Ann,51.4,-2.6,08:00-16:00,08:00-16:00,08:00-16:00,08:00-16:00,08:00-11:10"
  with_files(["{farm_shop},4,Fri", "{village_inn},4,Tue Fri"], [ann], () => {
    expect_report("c.csv d.csv", Report {
      accepted: "2 of 2 customers",
      totals: "8 visits in 8 rounds, with 17 h 21 min",
      rounds: every_week([
        ("Tuesday: Ann, until 16:00", to_inn),
        ("Friday: Ann, until 11:10", to_shop),
      ]),
      notices: [
        notice("Farm Shop", "Ann", "every Friday", 4),
        notice("Village Inn", "Ann", "every Tuesday", 4),
      ],
    })
  })
}

test "two streets of a village share a trip on the one day that both allow" with scenarios {
  var customers = List<Text>()
  for house in 1..=12 {
    customers.push("{house} High St,51.7,-2.6,5,4,Mon Fri")
    customers.push("{house} Mill Lane,51.7,-2.59,5,4,Tue Fri")
  }

  with_files(customers, [full_time_ann], () => {
    stdout = run_command("c.csv d.csv").stdout
    expect stdout.lines()[1] == "Each cycle has 96 visits in 4 rounds, with 8 h 46 min of driving."
    expect stdout.count("We come every Friday.") == 24
  })
}
