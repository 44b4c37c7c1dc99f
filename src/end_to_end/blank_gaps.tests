// A gap that's left blank widens only as far as the customer's own row needs.
import server/scenarios
import ./files { full_time_ann, with_files }
import ./printed { Report, every_week, expect_report, no_driver, notice }

const to_cafe = """
  08:00          Leave home
  08:11  30 min  Cafe
  08:52          Back home
  """

const to_shop = """
  08:00          Leave home
  08:11  20 min  Shop
  08:42          Back home
  """

test "blank gaps widen for weekdays that leave just one pattern" with scenarios {
  to_both = """
    08:00          Leave home
    08:11  30 min  Cafe
    08:51  45 min  Hotel
    09:44          Back home
    """

  to_hotel = """
    08:00          Leave home
    08:09  45 min  Hotel
    09:02          Back home
    """

  customers: List<Text> = [
    "Cafe,51.45,-2.6,30,8,Mon Wed",
    "Hotel,51.42,-2.55,45,16,Mon Tue Wed Thu",
  ]
  with_files(customers, [full_time_ann], () => {
    expect_report("c.csv d.csv", Report {
      accepted: "2 of 2 customers",
      totals: "24 visits in 16 rounds, with 5 h 56 min",
      rounds: every_week([
        ("Monday: Ann, until 16:00", to_both),
        ("Tuesday: Ann, until 16:00", to_hotel),
        ("Wednesday: Ann, until 16:00", to_both),
        ("Thursday: Ann, until 16:00", to_hotel),
      ]),
      notices: [
        notice("Cafe", "Ann", "every Monday and Wednesday", 8),
        notice("Hotel", "Ann", "every Monday, Tuesday, Wednesday and Thursday", 16),
      ],
    })
  })
}

// The cafe is visited on Monday and `second_day`, though Tuesday would share the shop's trip.
fn expect_cafe_apart_from_shop(cafe: Str, second_day: Str) {
  with_files([cafe, "Shop,51.45,-2.601,20,4,Tue"], [full_time_ann], () => {
    expect_report("c.csv d.csv", Report {
      accepted: "2 of 2 customers",
      totals: "12 visits in 12 rounds, with 4 h 21 min",
      rounds: every_week([
        ("Monday: Ann, until 16:00", to_cafe),
        ("Tuesday: Ann, until 16:00", to_shop),
        ("{second_day}: Ann, until 16:00", to_cafe),
      ]),
      notices: [
        notice("Cafe", "Ann", "every Monday and {second_day}", 8),
        notice("Shop", "Ann", "every Tuesday", 4),
      ],
    })
  })
}

test "blank gaps widen no further to save driving" with scenarios {
  expect_cafe_apart_from_shop("Cafe,51.45,-2.6,30,8,Mon Tue Wed,,", "Wednesday")
}

test "stating the greatest gap keeps the default for the least" with scenarios {
  expect_cafe_apart_from_shop("Cafe,51.45,-2.6,30,8,Mon Tue Thu,,6", "Thursday")
}

test "stating the least gap keeps the default for the greatest" with scenarios {
  expect_cafe_apart_from_shop("Cafe,51.45,-2.6,30,8,Mon Tue Thu,1,", "Thursday")
}

test "blank gaps don't widen to suit a driver's working days" with scenarios {
  ann = "Ann,51.4,-2.6,08:00-16:00,off,08:00-16:00,off,off"
  with_files(["Cafe,51.45,-2.6,30,8", "Shop,51.45,-2.601,20,4,Wed"], [ann], () => {
    expect_report("c.csv d.csv", Report {
      accepted: "1 of 2 customers",
      totals: "4 visits in 4 rounds, with 1 h 27 min",
      declined: [("Cafe", no_driver)],
      rounds: every_week([("Wednesday: Ann, until 16:00", to_shop)]),
      notices: [notice("Shop", "Ann", "every Wednesday", 4)],
    })
  })
}

test "a customer with no pattern is told whether the gaps or the weekdays are at fault"
    with scenarios {
  customers: List<Text> = [
    "Cafe,51.45,-2.6,30,8,Mon Wed,2,",
    "Bakery,51.43,-2.6,15,8,Mon Wed,3,",
    "Dairy,51.44,-2.6,15,8,Mon Wed,,4",
    "Garage,51.46,-2.6,15,8,Mon,,",
    "School,51.47,-2.6,15,9,Tue Fri,2,6",
  ]

  with_files(customers, [full_time_ann], () => {
    expect_report("c.csv d.csv", Report {
      accepted: "1 of 5 customers",
      totals: "8 visits in 8 rounds, with 2 h 54 min",
      declined: [
        ("Bakery", "8 visits can't be 3 to 28 days apart on only Monday and Wednesday."),
        ("Dairy", "8 visits can't be 1 to 4 days apart on only Monday and Wednesday."),
        ("Garage", "8 visits need at least 2 allowed weekdays, not only Monday."),
        ("School", "9 visits need at least 3 allowed weekdays, not only Tuesday and Friday."),
      ],
      rounds: every_week([
        ("Monday: Ann, until 16:00", to_cafe),
        ("Wednesday: Ann, until 16:00", to_cafe),
      ]),
      notices: [notice("Cafe", "Ann", "every Monday and Wednesday", 8)],
    })
  })
}
