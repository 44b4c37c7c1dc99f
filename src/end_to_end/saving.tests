// What --save writes and when, and what a mistake in a saved file does.
import server/scenarios { CommandResult, check_all_or_nothing, check_concurrent, run_command }
import ./files { cafe, customers_file, drivers_file, part_time_ann, saved_file, with_files }

test "a saved plan has a row for each visit, even if someone is declined" with scenarios {
  in_bath = "Cafe,51.5,-2.6,45,2,Tue,,,,\"1 High St, Bath\""
  with_files(["Inn,51.4,-2.6,5,4,Sun", in_bath], [part_time_ann], () => {
    expect run_command("c.csv d.csv --save p.csv") == run_command("c.csv d.csv")
    expect scenarios.read_file("p.csv") == saved_file([
      "1,Tue,,Ann,Cafe,\"1 High St, Bath\",45",
      "3,Tue,,Ann,Cafe,\"1 High St, Bath\",45",
    ])

    expect run_command("c.csv d.csv --save p.csv --start 2027-01-11").exit_code == 1
    expect scenarios.read_file("p.csv") == saved_file([
      "1,Tue,2027-01-12,Ann,Cafe,\"1 High St, Bath\",45",
      "3,Tue,2027-01-26,Ann,Cafe,\"1 High St, Bath\",45",
    ])
  })
}

test "a name that starts with = is saved as it was entered" with scenarios {
  ann = "=Ann,51.4,-2.6{",08:00-17:00".repeat(5)},off,off,30"
  with_files(["=Shop,51.5,-2.7,240,1,Mon"], [ann], () => {
    expect run_command("c.csv d.csv --save p.csv").exit_code == 0
    expect scenarios.read_file("p.csv") == saved_file(["1,Mon,,=Ann,=Shop,,240"])
  })
}

test "a plan is never saved over the customers or the drivers" with scenarios {
  with_files([cafe], [part_time_ann], () => {
    result = run_command("c.csv d.csv --save {each("c.csv", "./d.csv")}")
    expect result.exit_code == 2 and result.stdout.is_empty()
    expect result.stderr.contains("--save can't be the customers' or drivers' file")
    expect scenarios.read_file("c.csv") == customers_file([cafe])
      and scenarios.read_file("d.csv") == drivers_file([part_time_ann])
  })
}

test "a plan that can't be saved is still printed" with scenarios {
  with_files([cafe], [part_time_ann], () => {
    expect run_command("c.csv d.csv --save gone/p.csv") == CommandResult {
      exit_code: 3,
      stdout: run_command("c.csv d.csv").stdout,
      stderr: "rounds: the plan wasn't saved: gone/p.csv: no such file or folder\n",
    }
  })
}

test "a plan is saved whole or not at all" with scenarios {
  with_files([cafe], [part_time_ann], ["2,Wed,,Ann,Gym,,5"], () => {
    check_all_or_nothing("c.csv d.csv --effort 0 --save p.csv")
  })
}

test "two runs that save at once leave one whole plan" with scenarios {
  with_files([cafe], [part_time_ann], () => {
    command = "c.csv d.csv --effort 0 --save p.csv"
    check_concurrent(command, "{command} --start 2027-01-11")
  })
}

test "a mistake in the saved plan prints no plan, and saves none" with scenarios {
  (saved, options, message): (List<Text>, Str, Str) = each(
    (
      ["1,Tue,2027-01-12,Ann,Village Inn,,30", "2,Fri,2027-01-22,Ann,Farm Shop,,30"],
      " --start 2027-01-25",
      "line 2: 2027-01-12 isn't a whole number of four-week cycles from 2027-01-26, its date with this --start",
    ),
    (
      ["1,Tue,,Ann,Village Inn,,30", "2,Fri,,Ann,Farm Shop,,30", "4,Fri,,Bilal,Farm Shop,,30"],
      "",
      "line 4: Farm Shop's driver is Bilal here, but Ann above",
    ),
  )

  customers: List<Text> = ["Farm Shop,51.7,-2.6,30,2", "Village Inn,51.7,-2.601,30,1"]
  with_files(customers, [part_time_ann], saved, () => {
    expect run_command("c.csv d.csv --keep p.csv --save p.csv{options}")
      == CommandResult { exit_code: 2, stderr: "rounds: p.csv: {message}\n" }
    expect scenarios.read_file("p.csv") == saved_file(saved)
    expect run_command("c.csv d.csv --keep x.csv")
      == CommandResult { exit_code: 2, stderr: "rounds: x.csv: no such file or folder\n" }
  })
}
