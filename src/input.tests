import random
import ./contract { default_gaps }
import ./sheet { Mistake }

const drivers_file =
  "name,latitude,longitude,mon,tue,sun\nAnn,51,-2,8:00-16:00,Off,9:30-12:00\nBo,51,-2,,,\n"

const heading = "name,address,latitude,longitude,minutes,visits,days,min_gap,max_gap,driver\n"

fn customers_in(rows: Str) -> List<Customer> {
  read_customers("{heading}{rows}", read_drivers(drivers_file))
}

fn mistake_in(rows: Str) -> Text {
  _ = customers_in(rows) catch e { return "{e.line}: {e.message}" }
  "no mistake"
}

test "a driver's hours are read for each weekday" {
  ann = read_drivers(drivers_file)[0]
  expect ann.name == "Ann" and ann.home == Place(51.0, -2.0)
  expect ann.shifts[0] == Shift { start: 480, end: 960 }
  expect ann.shifts[6] == Shift { start: 570, end: 720 }
  expect ann.shifts[1..6].all(shift => shift is none)
}

test "mistakes in the drivers' file" {
  expect read_drivers("{drivers_file}ANN,0,0,,,\n") fails Mistake {
    line: 4,
    message: "ANN is listed twice",
  }

  expect read_drivers("{drivers_file}Cy,0,0,22:00-06:00,,\n") fails Mistake { line: 4, .. }
}

test "a break is from 0 to 120 minutes, and there's none if it's blank or left out" {
  drivers = read_drivers("name,latitude,longitude,Break\nA,0,0,\nB,0,0,0\nC,0,0, 1 \nD,0,0,120\n")
  expect drivers.map(driver => Int(driver.break_minutes)) == [0, 0, 1, 120]
  expect read_drivers(drivers_file)[0].break_minutes == 0
}

test "any other break is a mistake" {
  cell = each("121", "-1", "7.5", "30 min", "0:30", "off", "99999999999999999999")
  expect read_drivers("name,latitude,longitude,break\nAnn,0,0,{cell}\n") fails Mistake {
    line: 2,
    message: "break must be a whole number of minutes from 0 to 120, not \"{cell}\"",
  }
}

test "each of a customer's columns is read" {
  contract = Contract { visits: 8, weekdays: [:monday, :wednesday], min_gap: 2, max_gap: 5 }
  expect customers_in("Cafe,1 High St,51.5,-2.5,45,8,Mon Wed,2,5,bo\n") == [
    Customer {
      name: "Cafe",
      address: "1 High St",
      place: Place(51.5, -2.5),
      minutes: 45,
      contract,
      required_driver: 1,
    },
  ]
}

test "blank cells allow any day and driver, and each blank gap has its own default" {
  customers = customers_in("A,,0,0,5,8,,,,\nB,,0,0,5,8,,2,,\nC,,0,0,5,8,,,5,\n")
  expect customers[0].contract.weekdays.size == 7 and customers[0].required_driver is none
  expect customers.map(each_one => (each_one.contract.min_gap, each_one.contract.max_gap))
    == [(3, 4), (2, 4), (3, 5)]
}

test "blank gaps widen together, a day at a time" {
  customers = customers_in("A,,0,0,5,8,Mon Tue Wed,,,\nB,,0,0,5,3,Tue,,,\nC,,0,0,5,3,,1,,\n")
  expect customers.map(each_one => (each_one.contract.min_gap, each_one.contract.max_gap))
    == [(2, 5), (5, 14), (1, 11)]
}

fn contract_in(visits: Visits, weekdays: [Weekday], min_gap: Int?, max_gap: Int?) -> Contract {
  days = weekdays.map(weekday => weekday.short).join(" ")
  gaps = [min_gap, max_gap].map(gap => if gap is some(stated) { "{stated}" } else { "" })
  customers_in("A,,0,0,5,{visits},{days},{gaps.join(",")},")[0].contract
}

// Whether visits can go from some day to the same day of the next week, fortnight or cycle.
fn has_days(visits: Visits, weekdays: [Weekday], least: Int, greatest: Int) -> Bool {
  repeats = visits.gcd(4)
  is_allowed = List.filled_by(35, day => weekdays.has(Weekday.all[day % 7]))
  for first in weekdays.map(weekday => Int(weekday)) {
    last = first + 28 / repeats
    var reached: List<Int> = [first]
    for _ in 0..visits / repeats {
      var next = List<Int>()
      for day in first..=last {
        if is_allowed[day] and reached.any(before => least <= day - before <= greatest) {
          next.push(day)
        }
      }

      reached = next
    }

    if reached.has(last) { return true }
  }

  false
}

// The rule for blank gaps, a step at a time. It shares only the defaults with the program.
fn model_gaps(visits: Visits, weekdays: [Weekday], min_gap: Int?, max_gap: Int?) -> (Int, Int) {
  var least: Int = min_gap else default_gaps(visits).0
  var greatest: Int = max_gap else default_gaps(visits).1
  for _ in 0..28 {
    if has_days(visits, weekdays, least, greatest) { break }
    if min_gap is none and least > 1 { least -= 1 }
    if max_gap is none and greatest < 28 { greatest += 1 }
  }

  (least, greatest)
}

test "a row's gaps are as stated, or as near their defaults as its weekdays allow" (seed: u32) {
  var rng = random.new(seed)
  visits: Visits = rng.between(1, if rng.chance(0.7) { 10 } else { 28 })
  weekdays = rng.sample(Weekday.all, rng.between(1, min(visits / 4 + 3, 7)))
  (least, greatest) = (rng.between(1, 28 / visits), 28.ceil_div(visits) + rng.below(6))
  (min_gap, max_gap) = (each(none, some(least)), each(none, some(greatest)))
  contract = contract_in(visits, weekdays, min_gap, max_gap)
  expect (Int(contract.min_gap), Int(contract.max_gap))
    == model_gaps(visits, weekdays, min_gap, max_gap)
}

test "with no gap stated, there's a pattern just when enough weekdays are allowed" {
  visits: Visits = each(1..=28)
  for allowed in 1..128 {
    weekdays = Weekday.all.filter(weekday => (allowed >> Int(weekday)) & 1 == 1)
    contract = contract_in(visits, weekdays, none, none)
    expect has_days(visits, weekdays, contract.min_gap, contract.max_gap)
      == (4 * weekdays.size >= visits)
  }
}

test "mistakes in the customers' file" {
  expect mistake_in(",,0,0,5,8,,,,") == "2: name is blank"
  expect mistake_in("A,,91,0,5,8,,,,") == "2: latitude must be degrees from -90 to 90, not \"91\""
  expect mistake_in("A,,0,nan,5,8,,,,").starts_with("2: longitude must be")
  expect mistake_in("A,,0,0,{each("0", "1441", "1.5")},8,,,,").starts_with("2: minutes must be")
  expect mistake_in("A,,0,0,5,29,,,,").starts_with("2: visits must be")
  expect mistake_in("A,,0,0,5,8,Someday,,,").starts_with("2: days must be")
  expect mistake_in("A,,0,0,5,8,,0,,").starts_with("2: min_gap must be")
  expect mistake_in("A,,0,0,5,8,,4,,") == "2: min_gap can't be over 3 for 8 visits in four weeks"
  expect mistake_in("A,,0,0,5,1,,,27,") == "2: max_gap can't be under 28 for 1 visit in four weeks"
  expect mistake_in("A,,0,0,5,8,,,,Cy").starts_with("2: driver must be")
}

test "two customers may share a name only at different addresses" {
  expect mistake_in("A,North,0,0,5,8,,,,\nA,South,0,0,5,8,,,,") == "no mistake"
  expect mistake_in("A,,0,0,5,8,,,,\na,,1,1,5,8,,,,").starts_with("3: a is listed twice")
}

test "damaged input is read or refused, and never crashes" (position: u16, new_text: Text) {
  row = "Cafe,1 High St,51.5,-2.5,45,8,Mon-Wed,2,5,Bo\n"
  at = Int(position) % row.size
  _ = mistake_in("{row[..at]}{new_text}{row[at + 1..]}")
}

const direction_marks = "\u{61c}\u{200e}\u{200f}\u{202a}\u{202b}\u{202c}\u{202d}\u{202e}"
  + "\u{2066}\u{2067}\u{2068}\u{2069}"

// The text with one direction mark in it, for each mark and each place.
fn with_a_mark(text: Str) -> List<Text> {
  var marked = List<Text>()
  for mark in direction_marks.chars {
    for at in 0..=text.size {
      if text.is_boundary(at) { marked.push("{text[..at]}{mark}{text[at..]}") }
    }
  }

  marked
}

test "a direction mark changes nothing, wherever it is in either file" {
  hours = "\u{feff}name,latitude,longitude,mon,tue,\r\n\"Ann\",51,-2,8:00-16:00,off,\r\n,,,,,\r\n"
  drivers = read_drivers(hours)
  for marked in with_a_mark(hours) { expect read_drivers(marked) == drivers }

  rows = "{heading} Café  Noir ,\"1 High St, \"\"A\"\"\",51.5,-2.5,45,8,Mon - Wed,,5,Ann\n\n"
  customers = read_customers(rows, drivers)
  for marked in with_a_mark(rows) { expect read_customers(marked, drivers) == customers }
}

test "a direction mark neither hides a mistake nor changes how it's told" {
  rows = each("A,,0,0,5,8,,,,\nA,,0,0,5,8,,,,", "\n,,0,0,5,8,,,,", "A,,north,0,5,8,,,,")
  expect mistake_in(rows) != "no mistake"
  for marked in with_a_mark(rows) { expect mistake_in(marked) == mistake_in(rows) }
}
