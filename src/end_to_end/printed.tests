// What an end-to-end test expects to be printed. It shares nothing with report.stet.
import server/scenarios { CommandResult, run_command }

// A heading, and the lines that are indented below it.
pub type Entry = (Text, Text)

// A part that's left empty isn't printed.
pub data Report {
  accepted: Text,    // Such as "1 of 2 customers".
  totals: Text,      // Such as "8 visits in 4 rounds, with 8 h 41 min".
  since: Text = "",  // Such as "1 kept, 0 moved, 2 new, 1 stopped".
  changes: List<Entry> = [],
  declined: List<Entry> = [],
  rounds: List<Entry> = [],
  notices: List<Entry> = [],
}

pub const no_room = "No room was found for all of the visits in the rounds of any one driver."
pub const no_driver = "The visits don't fall within the working days of any one driver."

// Expects just this report, no error, and the exit code that goes with it.
pub fn expect_report(arguments: Str, expected: Report) {
  exit_code = if expected.declined.is_empty() { 0 } else { 1 }
  expect run_command(arguments) == CommandResult { exit_code, stdout: expected.text() }
}

pub fn Report.text(self) -> Text {
  "Accepted {@accepted}.\nEach cycle has {@totals} of driving.\n"
    + (if @since.is_empty() { "" } else { "Since the saved plan: {@since}.\n" })
    + section("CHANGES", @changes)
    + section("DECLINED", @declined)
    + section("ROUNDS", @rounds)
    + section("NOTICES", @notices)
}

fn section(title: Str, entries: [Entry]) -> Text {
  texts = entries.map(((heading, lines)) => "\n{heading}\n  {lines.replace("\n", "\n  ")}\n")
  if entries.is_empty() { "" } else { "\n== {title} ==\n{texts.join("")}" }
}

// A cycle's rounds, from one week's whose headings begin with the weekday.
pub fn every_week(rounds: [Entry]) -> List<Entry> {
  [1, 2, 3, 4].flat_map(week => {
    rounds.map(((heading, stops)) => ("Week {week}, {heading}", copy stops))
  })
}

// `days` is such as "every Friday". `dates` has the lines that --start adds.
pub fn notice(customer: Str, driver: Str, days: Str, visits: Int, dates: Str = "") -> Entry {
  count = if visits == 1 { "1 visit" } else { "{visits} visits" }
  lines = "Your driver is {driver}.\nWe come {days}.\nThat's {count} in each four-week cycle."
  (customer, if dates.is_empty() { lines } else { "{lines}\n{dates}" })
}
