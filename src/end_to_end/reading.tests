// How the customers' and drivers' files are read, and what a mistake in one does.
import server/scenarios { CommandResult, run_command }
import ./files { cafe, part_time_ann, with_files }
import ./printed { Report, every_week, expect_report, notice }

test "a mistake in the input prints no plan" with scenarios {
  with_files([cafe, "Gym,51.4,-2.6,5,8,,,,Bo"], [part_time_ann], () => {
    expect run_command("c.csv d.csv") == CommandResult {
      exit_code: 2,
      stderr: "rounds: c.csv: line 3: driver must be a name from the drivers' file, not \"Bo\"\n",
    }

    expect run_command("c.csv x.csv")
      == CommandResult { exit_code: 2, stderr: "rounds: x.csv: no such file or folder\n" }
    expect run_command("c.csv d.csv --speed 0").exit_code == 2
  })
}

test "direction marks in pasted text are neither printed nor taken for mistakes" with scenarios {
  shop = "\u{202a}Shop\u{202c},\u{200e}51.45,-2.601,20,4,Tue,,,Ann\u{200f}"
  ann = "\u{2066}Ann\u{2069},51.4,-2.6{",08:00-16:00".repeat(5)}"
  stops = """
    08:00          Leave home
    08:11  20 min  Shop
    08:42          Back home
    """

  with_files([shop], [ann], () => {
    expect_report("c.csv d.csv", Report {
      accepted: "1 of 1 customer",
      totals: "4 visits in 4 rounds, with 1 h 27 min",
      rounds: every_week([("Tuesday: Ann, until 16:00", stops)]),
      notices: [notice("Shop", "Ann", "every Tuesday", 4)],
    })
  })
}
