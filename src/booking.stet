// Chooses a customer's driver and days, and books them.
import ./calendar { cycle_days, weekday_of }
import ./company { Company, CustomerId, DriverId }
import ./draft { Draft }
import ./patterns { DayCosts, Pattern, cheapest_pattern }
import ./plan { suits_customer }
import ./route { Stop }
import ./score { Continuity, continuity_of }

// What a booking may choose from, and how it prices a day.
pub data Booker {
  drivers: [DriverId],

  // How many times a detour in a round that has stops counts, against the trip for a new round.
  detour_weight: Int = 1,
}

// The best days that one driver has for a customer.
data Offer { driver: DriverId, pattern: Pattern, continuity: Continuity }

fn Offer.is_better_than(self, other: Offer) -> Bool {
  if @continuity != other.continuity { return @continuity.is_better_than(other.continuity) }
  @pattern.cost < other.pattern.cost
}

// Books the customer with whichever of these drivers, and on whichever days, add the least driving.
// That's what brings neighbors together. Returns false if there's no room.
pub fn book(edit draft: Draft, id: CustomerId, drivers: [DriverId]) -> Bool {
  Booker { drivers }.book(edit draft, id)
}

// A saved driver, saved days and the changeover gap come before the cost. Ties go to the earlier
// driver.
pub fn Booker.book(self, edit draft: Draft, id: CustomerId) -> Bool {
  require draft.services[id] is none

  var best: Offer? = none
  for driver in @drivers {
    draft.add_work(cycle_days)
    if not draft.company.customers[id].accepts(driver) { continue }
    costs = @day_costs(edit draft, id, driver)
    offer = best_offer(draft.company, id, driver, costs) else continue
    if best is some(chosen) and not offer.is_better_than(chosen) { continue }
    best = offer
  }

  chosen = best else return false
  draft.book_on(id, chosen.driver, chosen.pattern.days)
  true
}

// Tightens the routes and books whoever fits, until nobody else does.
pub fn Booker.fill(self, edit draft: Draft, candidates: [CustomerId]) {
  loop {
    draft.tighten_routes()
    before = draft.score.accepted
    for id in candidates {
      if draft.services[id] is none { _ = @book(edit draft, id) }
    }

    draft.keep()
    if draft.score.accepted == before { return }
  }
}

// The cost of adding the customer to this driver's round, on each allowed day that has room.
fn Booker.day_costs(self, edit draft: Draft, id: CustomerId, driver: DriverId) -> DayCosts {
  customer = draft.company.customers[id]
  stop = Stop(id, customer)
  var costs: DayCosts = [none; cycle_days], positions = 0
  for day in 0..cycle_days {
    if not customer.contract.weekdays.has(weekday_of(day)) { continue }
    route = draft.route(driver, day)
    positions += route.stops.size
    opening = route.best_opening(stop) else continue
    costs[day] = opening.detour * if route.stops.is_empty() { 1 } else { @detour_weight }
  }

  draft.add_work(positions)
  costs
}

fn best_offer(company: Company, id: CustomerId, driver: DriverId, costs: DayCosts) -> Offer? {
  require driver < company.drivers.size, company.customers[id].accepts(driver)
  claim if result is some(offer) {
    suits_customer(company, id, offer.driver, offer.pattern.days)
  }

  contract = company.customers[id].contract
  pattern = saved_pattern(company, id, costs)
    else cheapest_pattern(contract, costs, company.saved_customer(id)?.last_day())
    else return none
  continuity = continuity_of(company, id, driver, pattern.days)
  Offer { driver, pattern, continuity }
}

// The customer's saved days, if those still keep their contract and are all on offer.
pub fn saved_pattern(company: Company, id: CustomerId, costs: DayCosts) -> Pattern? {
  saved = try company.saved_customer(id)
  if not company.customers[id].contract.allows(saved.days) { return none }

  var cost = 0
  for day in saved.days { cost += try costs[day] }
  Pattern { days: saved.days, cost }
}
