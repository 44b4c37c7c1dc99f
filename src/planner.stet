// Makes a plan for a company.
import ./calendar { Day, cycle_days }
import ./company { Company, Customer, CustomerId, DriverId }
import ./draft { Draft }
import ./handover { handed_over }
import ./neighbors { by_area }
import ./patterns { DayCosts, cheapest_pattern }
import ./plan { Outcome, Plan, Rounds }
import ./refusal { find_refusal }
import ./search { Effort, improve }

// With this weight, a customer starts a new round sooner than make a detour of a tenth of its trip.
const large_village_weight = 10

// It can't ask the clock or the machine for anything, so the same input gives the same plan.
pub fn make_plan(company: Company, effort: Effort) -> Plan uses nothing {
  claim identical(result.company, company)

  // Why each customer couldn't be served even if there were no others.
  no_rounds: List<Rounds> = company.drivers.map(_ => [List<CustomerId>(); cycle_days])
  obstacles = List.filled_by(company.customers.size, id => find_refusal(company, no_rounds, id))
  pinned = pinned_draft(company)
  var candidates = List<CustomerId>()
  for id, refusal in obstacles {
    if refusal is none and not pinned.is_pinned[id] { candidates.push(id) }
  }

  // Those who are returning are planned by themselves first, with no new customers in their way.
  candidates.sort_by(id => not company.is_returning(id))
  returning = candidates.filter(id => company.is_returning(id))
  var starts: List<Draft> = [pinned]
  if handed_over(pinned) is some(start) { starts.push(start) }
  if 0 < returning.size < candidates.size { starts = [planned(starts, pinned, returning, effort)] }
  var draft = planned(starts, pinned, candidates, effort)
  fill(edit draft, candidates)
  while make_way(edit draft, candidates) or mend_changeovers(edit draft, candidates) {
    fill(edit draft, candidates)
  }

  var outcomes = List<Outcome>()
  for id, service in draft.services {
    outcomes.push(
      if service is some(booked) {
        :accepted(booked)
      } else {
        :declined(obstacles[id] else :no_room)
      }
    )
  }

  rounds = List.filled_by(company.drivers.size, driver => draft.rounds(driver))
  Plan.checked(company, outcomes, rounds) else panic("the planner broke one of its rules")
}

// A draft of just those who stay put. Anyone whose visits have grown goes last, so that they can't
// push out someone who hasn't changed.
fn pinned_draft(company: Company) -> Draft {
  var draft = Draft(company), longer = List<CustomerId>()
  for id, customer in company.customers {
    saved = company.saved_customer(id) else continue
    if customer.minutes > saved.minutes { longer.push(id) } else { draft.try_pinning(id) }
  }

  for id in longer { draft.try_pinning(id) }
  draft.tighten_routes()
  draft.keep()
  draft
}

// The draft with these candidates planned around those who are pinned, from whichever of the
// starts is the most promising.
fn planned(
  take starts: List<Draft>,
  pinned: Draft,
  candidates: [CustomerId],
  effort: Effort,
) -> Draft {
  hopefuls = candidates.filter(
    id => starts.any(start => start.services[id] is not none) or has_room(pinned, id)
  )
  var draft = improve(first_draft(starts, hopefuls, effort), pinned, hopefuls, effort)
  if draft.is_pinned.has(true) {
    for id in candidates {
      if draft.services[id] is none or draft.company.is_returning(id) { squeeze_in(edit draft, id) }
    }
  }

  while mend_changeovers(edit draft, candidates) {}
  draft
}

// Books again each customer whose changeover gap is broken, in case better days have room by now.
// Returns false if nobody gained by it, and then nothing has changed.
fn mend_changeovers(edit draft: Draft, candidates: [CustomerId]) -> Bool {
  drivers = all_drivers(draft.company)
  at_first = draft.score.continuity
  for id in candidates {
    if not draft.has_broken_changeover(id) { continue }
    draft.keep()
    before = draft.score.continuity
    draft.cancel(id)
    if draft.book(id, drivers) and draft.score.continuity > before {
      draft.keep()
    } else {
      draft.undo()
    }
  }

  draft.score.continuity > at_first
}

// The search finds new orders for a round by canceling its stops, which it can't do to pinned ones.
// So this reorders rounds to suit the customer, and books them again. That's undone unless it's
// better.
fn squeeze_in(edit draft: Draft, id: CustomerId) {
  draft.keep()
  before = draft.score
  draft.cancel(id)
  draft.make_room_for(id)
  if draft.book(id, all_drivers(draft.company)) and not before.is_as_good_as(draft.score) {
    draft.keep()
  } else {
    draft.undo()
  }
}

// One way to make a first draft.
data Approach { order: List<CustomerId>, detour_weight: Int = 1 }

// No one approach suits every company, so this tries each from each start. Ties go to the earlier.
fn first_draft(take starts: List<Draft>, candidates: [CustomerId], effort: Effort) -> Draft {
  approaches = approaches_for(starts[0].company, candidates, effort)
  var drafts = starts.flat_map(start => List.filled(approaches.size, start))
  drafts.parallel_each((at, edit draft) => {
    approach = approaches[at % approaches.size]
    fill(edit draft, approach.order, approach.detour_weight)
  })

  var best = 0
  for at, draft in drafts {
    if not drafts[best].score.is_as_good_as(draft.score) { best = at }
  }

  drafts.remove(best)
}

fn approaches_for(company: Company, candidates: [CustomerId], effort: Effort) -> List<Approach> {
  // Frequent customers are the hardest to fit, so they should go first if there's room for
  // everyone. If there isn't, more get in when those who take the least time go first.
  customers = company.customers
  var approaches: List<Approach> = [
    Approach { order: candidates.sorted_by(id => -customers[id].contract.visits) },
    Approach {
      order: candidates.sorted_by(id => customers[id].minutes * customers[id].contract.visits),
    },
  ]

  if effort == 0 or candidates.is_empty() { return approaches }

  // In the file's order, a round may take in a few customers from every village, and the search
  // can't part large ones. So these book a village at a time.
  places = candidates.map(id => customers[id].place)
  var order = by_area(places, company.drivers[0].home).map(at => candidates[at])
  order.sort_by(id => -customers[id].contract.visits)
  approaches.push(Approach { order })

  // That lets a village's first few fill up the last one's rounds, which suits small villages. A
  // large one needs rounds of its own anyway, and the detour to it would be wasted.
  approaches.push(Approach { order, detour_weight: large_village_weight })
  approaches
}

// Tightens the routes and books whoever fits, until nobody else does.
fn fill(edit draft: Draft, candidates: [CustomerId], detour_weight: Int = 1) {
  drivers = all_drivers(draft.company)
  loop {
    draft.tighten_routes()
    before = draft.score.accepted
    for id in candidates {
      if draft.services[id] is none { _ = draft.book(id, drivers, detour_weight) }
    }

    draft.keep()
    if draft.score.accepted == before { return }
  }
}

// Books one returning customer whom only new ones are keeping out, and cancels the new customers in
// those rounds. Returns false if there's nobody like that.
fn make_way(edit draft: Draft, candidates: [CustomerId]) -> Bool {
  company = draft.company
  declined = candidates.filter(id => company.is_returning(id) and draft.services[id] is none)
  if declined.is_empty() { return false }

  var without_new = copy draft
  for id in candidates {
    if not company.is_returning(id) { without_new.cancel(id) }
  }

  drivers = all_drivers(company)
  for id in declined {
    if not without_new.book(id, drivers) { continue }
    service = without_new.services[id] else panic("they were just booked")
    for day in service.days {
      for other in draft.movable_stops(service.driver, day) {
        if not company.is_returning(other) { draft.cancel(other) }
      }
    }

    if not draft.book(id, [service.driver]) { panic("those rounds have the same room") }
    return true
  }

  false
}

fn all_drivers(company: Company) -> List<DriverId> {
  List.filled_by(company.drivers.size, driver => driver)
}

// Whether the customer could be booked with nobody else moved.
fn has_room(draft: Draft, id: CustomerId) -> Bool {
  customer = draft.company.customers[id]
  any driver in 0..draft.company.drivers.size {
    customer.accepts(driver) and has_pattern(customer, day => draft.has_opening(id, driver, day))
  }
}

fn has_pattern(customer: Customer, is_open: fn(Day) -> Bool) -> Bool {
  var costs: DayCosts = [none; cycle_days]
  for day in 0..cycle_days {
    if is_open(day) { costs[day] = 0 }
  }

  cheapest_pattern(customer.contract, costs) is not none
}
