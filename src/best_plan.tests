// The best score that a tiny company can have, found by trying every plan. It's written from the
// rules, and shares only the time of a drive with the program.
import ./calendar { Day }
import ./company { Company, CustomerId, Driver, DriverId }
import ./contract { Contract }
import ./score { Score }
import ./travel { Place, drive_seconds }

// Every pattern that keeps the contract and begins with these days.
fn patterns_from(contract: Contract, days: [Int]) -> List<List<Int>> {
  if days.size == contract.visits {
    closing_gap = days[0] + 28 - days[days.size - 1]
    is_regular = (days.size % 4 != 0 or days.all(day => days.has((day + 7) % 28)))
      and (days.size % 2 != 0 or days.all(day => days.has((day + 14) % 28)))
    if is_regular and contract.min_gap <= closing_gap <= contract.max_gap { return [copy days] }
    return []
  }

  var found = List<List<Int>>()
  for day in 0..28 {
    if days.last() is some(last) and not (contract.min_gap <= day - last <= contract.max_gap) {
      continue
    }

    if not contract.weekdays.any(weekday => Int(weekday) == day % 7) { continue }
    found.append(patterns_from(contract, days + [day]))
  }

  found
}

// Whether drives and visits that take this long fit in the driver's day, along with any break.
pub fn fits_in_day(person: Driver, day: Int, seconds: Int) -> Bool {
  shift = person.shifts[day % 7] else return false
  break_minutes = if seconds > 4 * 3600 { person.break_minutes } else { 0 }
  seconds + break_minutes * 60 <= (shift.end - shift.start) * 60
}

fn fits_in_order(company: Company, driver: DriverId, day: Day, stops: [CustomerId]) -> Bool {
  person = company.drivers[driver]
  var here = person.home, seconds = 0
  for stop in stops {
    customer = company.customers[stop]
    seconds += drive_seconds(here, customer.place, company.speed) + customer.minutes * 60
    here = customer.place
  }

  fits_in_day(person, day, seconds + drive_seconds(here, person.home, company.speed))
}

// The returning customers who have to keep their saved driver and days.
pub fn who_stays_put(company: Company) -> List<CustomerId> {
  var staying = List<CustomerId>()
  plan = company.saved else return staying
  for is_longer in [false, true] {
    for id, customer in company.customers {
      saved = plan.returning.get(id) else continue
      driver = saved.driver.id else continue
      if (customer.minutes > saved.minutes) != is_longer { continue }
      if customer.required_driver is some(required) and required != driver { continue }
      if not patterns_from(customer.contract, []).has(saved.days.map(day => Int(day))) { continue }
      fits = saved.days.all(day => {
        rounds = plan.rounds.get(saved.driver.key) else panic("they have this customer")
        fits_in_order(
          company,
          driver,
          day,
          rounds[day].filter(stop => stop == id or staying.has(stop)),
        )
      })

      if fits { staying.push(id) }
    }
  }

  staying
}

// Bit n is set if customer n is in it.
type Party = Int

// The least driving that goes to each of the party and ends at home.
fn least_driving(company: Company, from: Place, party: Party, home: Place) -> Int {
  var totals = List<Int>()
  for id, customer in company.customers {
    if (party >> id) & 1 == 0 { continue }
    rest = least_driving(company, customer.place, party - (1 << id), home)
    totals.push(drive_seconds(from, customer.place, company.speed) + rest)
  }

  totals.min() else drive_seconds(from, home, company.speed)
}

data RoundTimes { driving: Int, whole: Int }

fn round_times(company: Company, home: Place, party: Party) -> RoundTimes {
  driving = least_driving(company, home, party, home)
  var whole = driving
  for id, customer in company.customers {
    if (party >> id) & 1 == 1 { whole += customer.minutes * 60 }
  }

  RoundTimes { driving, whole }
}

type Trial {
  company: read Company,
  patterns: List<List<List<Int>>>,  // For each customer.
  times: List<List<RoundTimes>>,    // For each driver, and each party.
  parties: List<[Party; 28]>,       // For each driver, and each day.
  staying: List<CustomerId>,
  best: Score = Score { accepted: 0, driving_seconds: 0 },
}

// The aims in their order, where more is better.
fn aims(score: Score) -> [Int; 6] {
  continuity = score.continuity
  new = score.accepted - continuity.returning_accepted
  [
    continuity.returning_accepted,
    continuity.same_driver,
    continuity.same_days,
    -continuity.changeover_miss,
    new,
    -score.driving_seconds,
  ]
}

// The score with one more customer accepted, before any driving for them.
pub fn with_booking(
  take score: Score,
  company: Company,
  id: CustomerId,
  driver: DriverId,
  days: [Int],
) -> Score {
  score.accepted += 1
  saved = company.saved_customer(id) else return score
  score.continuity.returning_accepted += 1
  if saved.driver.id == driver { score.continuity.same_driver += 1 }
  if saved.days.map(day => Int(day)) == days { score.continuity.same_days += 1 }

  limits = company.customers[id].contract
  gap = 28 - saved.days[saved.days.size - 1] + days[0]
  score.continuity.changeover_miss += max(limits.min_gap - gap, 0) + max(gap - limits.max_gap, 0)
  score
}

pub fn best_possible_score(company: Company) -> Score {
  var trial = Trial {
    company,
    patterns: company.customers.map(customer => patterns_from(customer.contract, [])),
    times: company.drivers.map(driver => {
      List.filled_by(1 << company.customers.size, party => round_times(company, driver.home, party))
    }),
    parties: company.drivers.map(_ => [0; 28]),
    staying: who_stays_put(company),
  }

  trial.try_all(0, Score { accepted: 0, driving_seconds: 0 })
  trial.best
}

// Tries each way to serve or decline the customers from `next` on.
fn Trial.try_all(edit self, next: CustomerId, so_far: Score) {
  // Serving more customers never takes less driving, or mends a changeover gap.
  var at_most = aims(so_far)
  for id in next..@company.customers.size {
    if @company.is_returning(id) {
      for aim in 0..3 { at_most[aim] += 1 }
    } else {
      at_most[4] += 1
    }
  }

  if at_most <= aims(@best) { return }
  if next == @company.customers.size {
    @best = so_far
    return
  }

  stays_put = @staying.has(next)
  for driver in 0..@company.drivers.size {
    if @company.customers[next].required_driver is some(required) and required != driver {
      continue
    }

    for days in copy @patterns[next] {
      var score = with_booking(so_far, @company, next, driver, days)
      is_kept = score.continuity.same_driver > so_far.continuity.same_driver
        and score.continuity.same_days > so_far.continuity.same_days
      if stays_put and not is_kept { continue }

      score.driving_seconds += @added_driving(next, driver, days) else continue
      for day in days { @parties[driver][day] += 1 << next }
      @try_all(next + 1, score)
      for day in days { @parties[driver][day] -= 1 << next }
    }
  }

  if not stays_put { @try_all(next + 1, so_far) }
}

// Returns none if the driver would be late or off on one of the days.
fn Trial.added_driving(self, id: CustomerId, driver: DriverId, days: [Int]) -> Int? {
  var added = 0
  for day in days {
    party = @parties[driver][day]
    joined = @times[driver][party + (1 << id)]
    if not fits_in_day(@company.drivers[driver], day, joined.whole) { return none }
    added += joined.driving - @times[driver][party].driving
  }

  added
}
