// rounds CUSTOMERS DRIVERS
//
// Exits with 0 if everyone was accepted, 1 if the plan leaves someone out, 2 for a mistake in the
// command or a file, and 3 if the output was lost or the plan couldn't be saved.
import cli
import io
import system
import ./calendar { StartDate }
import ./company { Company }
import ./input
import ./planner
import ./report { report }
import ./saved { read_saved, saved_text }
import ./search { Effort }
import ./sheet { Mistake }
import ./travel { Speed }

// Plans four weeks of service rounds from two CSV files, and prints the rounds and a notice for
// each customer.
data Options {
  // name, latitude, longitude, minutes, visits; optional: address, days, min_gap, max_gap, driver
  customers: cli.File,
  // name, latitude, longitude; hours such as 08:00-16:30 under mon to sun; minutes under break
  drivers: cli.File,
  speed: Speed = 40,     // the average speed on the road, in km/h
  effort: Effort = 100,  // how long to search for better rounds
  start: StartDate?,     // the Monday of week 1, such as 2027-01-11, to print dates
  keep: cli.File?,       // a saved plan, whose days and drivers are kept where they can be
  save: cli.File?,       // also write the plan to this CSV file
}

Options is cli.Cli {
  customers as "CUSTOMERS",
  drivers as "DRIVERS",
  speed as "--speed KMH",
  effort as "--effort N",
  start as "--start DATE",
  keep as "--keep FILE",
  save as "--save FILE"
}

data BadInput { message: Text }

fn read_file<T: Owned>(file: cli.File, parse: fn(Str) -> T fails Mistake) -> T {
  text = io.read_text(file.path()) catch e { fail BadInput { message: "{e.unquoted()}" } }
  parse(text) catch e {
    fail BadInput { message: "{file}: line {e.line}: {e.message}" }
  }
}

fn read_company(options: Options) -> Company {
  drivers = read_file(options.drivers, input.read_drivers)
  customers = read_file(options.customers, text => input.read_customers(text, drivers))
  var company = Company { customers, drivers, speed: options.speed }
  if options.keep is some(file) {
    company.saved = read_file(file, text => read_saved(text, company, options.start))
  }

  company
}

fn is_an_input(file: cli.File, options: Options) -> Bool {
  io.is_same_file(file.path(), options.customers.path())
    or io.is_same_file(file.path(), options.drivers.path())
}

fn save(text: Str, file: cli.File, options: Options) {
  if is_an_input(file, options) { fail io.error(file.path(), :denied) }
  io.save(file.path(), text)
}

fn main() -> u8 {
  // Nothing is saved until the plan has been printed, or over one of the two lists.
  claim before io.save(_, _, _) { io.with_stdout returned _ }
  claim before io.save(_, _, _) { last is_an_input returned false }
  claim never uses files except [files.read, io.save]

  options = cli.read<Options>("rounds") catch e { return cli.report(e) }
  company = read_company(options) catch e {
    return io.report(2, "rounds: {system.unquoted_line(e.message)}")
  }

  // A file that can't be looked at doesn't hold up the printed plan. It fails when it's saved.
  if options.save is some(file) and (is_an_input(file, options) catch _ { false }) {
    return cli.report(cli.invalid("rounds", "--save can't be the customers' or drivers' file"))
  }

  plan = planner.make_plan(company, options.effort)
  io.with_stdout(add => add(report(plan, options.start))) catch e {
    return io.report(3, "rounds: the output is incomplete: {e}")
  }

  if options.save is some(file) {
    save(saved_text(plan, options.start), file, options) catch e {
      return io.report(3, "rounds: the plan wasn't saved: {system.unquoted_line(e.unquoted())}")
    }
  }

  if plan.outcomes.all(outcome => outcome is :accepted(_)) { 0 } else { 1 }
}
