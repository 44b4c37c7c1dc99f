// Pins the returning customers who stay put, so that nothing later can move them.
import ./calendar { Day }
import ./company { Company, CustomerId, DriverId }
import ./draft { Draft }
import ./route { Stop }

// A draft of just those who stay put. Anyone whose visits have grown goes last, so that they can't
// push out someone who hasn't changed.
pub fn pinned_draft(company: Company) -> Draft {
  var draft = Draft(company), longer = List<CustomerId>()
  for id, customer in company.customers {
    saved = company.saved_customer(id) else continue
    if customer.minutes > saved.minutes { longer.push(id) } else { try_pinning(edit draft, id) }
  }

  for id in longer { try_pinning(edit draft, id) }
  draft.tighten_routes()
  draft.keep()
  draft
}

// Gives a returning customer their saved driver and days for good, if those suit them and fit
// beside the others who are pinned, with the stops in saved order. Nobody else may be booked yet.
fn try_pinning(edit draft: Draft, id: CustomerId) {
  driver = draft.company.saved_customer(id)?.driver.id else return
  if book_as_saved(edit draft, id, driver) { draft.pin(id) }
}

// Books a returning customer with this driver on their saved days, and at their saved place in each
// round. The driver must have just those who were booked in this way from the same saved rounds.
// Returns false if that doesn't suit the customer, or doesn't fit.
pub fn book_as_saved(edit draft: Draft, id: CustomerId, driver: DriverId) -> Bool {
  require draft.services[id] is none, driver < draft.company.drivers.size

  customer = draft.company.customers[id]
  saved = draft.company.saved_customer(id) else return false
  if not customer.accepts(driver) or not customer.contract.allows(saved.days) { return false }

  stop = Stop(id, customer)
  positions = saved.days.map(day => saved_position(draft, id, saved.driver.key, day))
  for at, day in saved.days {
    if not draft.route(driver, day).fits_at(positions[at], stop) { return false }
  }

  draft.book_at(id, driver, saved.days, positions)
  true
}

// How many of those who are booked came before the customer in this saved round.
fn saved_position(draft: Draft, id: CustomerId, driver_key: Str, day: Day) -> Size {
  round = draft.company.saved_round(driver_key, day)
  at = round.find(id) else panic("a saved visit is in its round")
  round[..at].count(other => draft.services[other] is not none)
}
