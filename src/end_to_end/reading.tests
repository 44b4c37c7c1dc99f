// How the customers' and drivers' files are read, and what a mistake in one does.
import server/scenarios { CommandResult, run_command }
import /src/main { with_main }
import ./files { cafe, drivers_file, full_time_ann, part_time_ann, with_files }
import ./printed { Report, every_week, expect_report, notice }

test "a mistake in the input prints no plan" with scenarios {
  with_files([cafe, "Gym,51.4,-2.6,5,8,,,,Bo"], [part_time_ann], () => {
    expect run_command("c.csv d.csv") == CommandResult {
      exit_code: 2,
      stderr: "rounds: c.csv: line 3: driver must be a name from the drivers' file, not \"Bo\"\n",
    }

    expect run_command("c.csv x.csv")
      == CommandResult { exit_code: 2, stderr: "rounds: x.csv: no such file or folder\n" }
    expect run_command("c.csv d.csv --speed 0").exit_code == 2
  })
}

test "direction marks in pasted text are neither printed nor taken for mistakes" with scenarios {
  shop = "\u{202a}Shop\u{202c},\u{200e}51.45,-2.601,20,4,Tue,,,Ann\u{200f}"
  ann = "\u{2066}Ann\u{2069},51.4,-2.6{",08:00-16:00".repeat(5)}"
  stops = """
    08:00          Leave home
    08:11  20 min  Shop
    08:42          Back home
    """

  with_files([shop], [ann], () => {
    expect_report("c.csv d.csv", Report {
      accepted: "1 of 1 customer",
      totals: "4 visits in 4 rounds, with 1 h 27 min",
      rounds: every_week([("Tuesday: Ann, until 16:00", stops)]),
      notices: [notice("Shop", "Ann", "every Tuesday", 4)],
    })
  })
}

test "a misspelled column is refused, so that its limit isn't dropped" with scenarios {
  customers = "name,latitude,longitude,minutes,visits,days,min_gap,maxgap,driver\n"
    + "Farm Shop,51.5,-2.6,30,4,Fri,,,\n"
  drivers = drivers_file([full_time_ann])
  with_main([("c.csv", customers), ("d.csv", drivers)], () => {
    result = run_command("c.csv d.csv")
    expect result.exit_code == 2 and result.stdout.is_empty()
    expect result.stderr.starts_with("rounds: c.csv: line 1: \"maxgap\" isn't one of the columns")
  })
}

test "a spreadsheet's export is read, and runs of spaces in a cell become one" with scenarios {
  customers = "\u{feff}Address,NAME,Visits,Minutes,Days,Latitude,Longitude\r\n"
    + "\"2 Quay St, Bath\",Corner  Cafe,4,30,Sat-Mon,51.5,-2.6\r\n"
    + ",,,,,,\r\n"
    + "9 Mill Lane,Corner Cafe,4,45,sunday,51.5,-2.55\r\n"
  drivers = "Name,Latitude,Longitude,Sat,Sun\r\nAnn,51.4,-2.6,8:00 - 12:00,8:00-13:00\r\n"
  stops = """
    08:00          Leave home
    08:22  30 min  Corner Cafe, 2 Quay St, Bath
    08:59  45 min  Corner Cafe, 9 Mill Lane
    10:07          Back home
    """

  with_main([("c.csv", customers), ("d.csv", drivers)], () => {
    expect_report("c.csv d.csv", Report {
      accepted: "2 of 2 customers",
      totals: "8 visits in 4 rounds, with 3 h 25 min",
      rounds: every_week([("Sunday: Ann, until 13:00", stops)]),
      notices: [
        notice("Corner Cafe, 2 Quay St, Bath", "Ann", "every Sunday", 4),
        notice("Corner Cafe, 9 Mill Lane", "Ann", "every Sunday", 4),
      ],
    })
  })
}
