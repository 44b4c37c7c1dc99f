// The report's layout, and the options that need no saved plan.
import server/scenarios { CommandResult, run_command }
import ./files { cafe, part_time_ann, with_files }

test "the whole report" with scenarios {
  // The cafe is 21 minutes and 41 seconds from Ann's home.
  expected = """
    Accepted 1 of 1 customer.
    Each cycle has 2 visits in 2 rounds, with 1 h 27 min of driving.

    == ROUNDS ==

    Week 1, Tuesday: Ann, until 09:30
      08:00          Leave home
      08:22  45 min  Cafe, 1 High St
      09:29          Back home

    Week 3, Tuesday: Ann, until 09:30
      08:00          Leave home
      08:22  45 min  Cafe, 1 High St
      09:29          Back home

    == NOTICES ==

    Cafe, 1 High St
      Your driver is Ann.
      We come on Tuesday of weeks 1 and 3.
      That's 2 visits in each four-week cycle.

    """

  with_files([cafe], [part_time_ann], () => {
    expect run_command("c.csv d.csv") == CommandResult { stdout: expected }
  })
}

test "at a lower speed there's no time for the trip home" with scenarios {
  with_files([cafe], [part_time_ann], () => {
    result = run_command("c.csv d.csv --speed 38")
    expect result.exit_code == 1 and not result.stdout.contains("ROUNDS")
    expect result.stdout.contains(
      "the trip there and back don't fit in the hours of any one driver"
    )
  })
}

test "declined customers are listed with the reason, and the rest are still planned"
    with scenarios {
  customers: List<Text> = [
    cafe,
    "Gym,51.4,-2.6,5,8,Tue Wed,3,4",
    "Inn,51.4,-2.6,5,4,Sun,,,Ann",
    "Spa,51.4,-2.6,80,4,Tue",
    "Vet,51.5,-2.6,45,2,Tue",
  ]

  expected = """
    == DECLINED ==

    Gym
      8 visits can't be 3 to 4 days apart on only Tuesday and Wednesday.

    Inn
      The visits don't fall within the working days of Ann.

    Spa
      No room was found for all of the visits in the rounds of any one driver.

    == ROUNDS ==
    """

  with_files(customers, [part_time_ann], () => {
    result = run_command("c.csv d.csv")
    expect result.exit_code == 1 and result.stdout.starts_with("Accepted 2 of 5 customers.")
    expect result.stdout.contains(expected)
  })
}

test "a start date puts dates on the rounds and the notices" with scenarios {
  with_files([cafe], [part_time_ann], () => {
    printed = run_command("c.csv d.csv --start 2027-12-20").stdout
    expect printed.contains("\nWeek 3, Tuesday 2028-01-04: Ann, until 09:30\n")
    expect printed.ends_with(
      "Week 1 begins on 2027-12-20. In that cycle, we come on:\n    Tue 2027-12-21  Tue 2028-01-04\n"
    )
  })
}

test "a start date has to be a Monday, with four weeks after it" with scenarios {
  with_files([cafe], [part_time_ann], () => {
    result = run_command("c.csv d.csv --start {each("2027-01-06", "9999-12-27")}")
    expect result.exit_code == 2 and result.stderr.contains("must be a Monday")
  })
}
