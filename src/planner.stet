// Makes a plan for a company.
import ./booking { Booker }
import ./calendar { Day, cycle_days }
import ./company { Company, CustomerId, Rounds }
import ./contract { Contract }
import ./draft { Draft }
import ./first_draft { best_first_draft }
import ./handover { handed_over }
import ./patterns { DayCosts, cheapest_pattern }
import ./pinning { pinned_draft }
import ./plan { Outcome, Plan }
import ./refusal { Refusal, find_refusal }
import ./repairs { make_way, mend_changeovers, squeeze_in }
import ./search { Effort, improve }

// It can't ask the clock or the machine for anything, so the same input gives the same plan.
pub fn make_plan(company: Company, effort: Effort) -> Plan uses nothing {
  claim identical(result.company, company)

  obstacles = find_obstacles(company)
  pinned = pinned_draft(company)
  candidates = find_candidates(pinned, obstacles)
  returning = candidates.filter(id => company.is_returning(id))

  var draft = if 0 < returning.size < candidates.size {
    // Those who are returning are planned by themselves first, with no new customers in their way.
    without_new = planned(starts_from(pinned), pinned, returning, effort)
    planned([without_new], pinned, candidates, effort)
  } else {
    planned(starts_from(pinned), pinned, candidates, effort)
  }

  settle(edit draft, candidates)
  rounds = company.driver_ids().map(driver => draft.rounds(driver))
  Plan.checked(company, outcomes_of(draft, obstacles), rounds)
    else panic("the planner broke one of its rules")
}

// Why each customer couldn't be served even if there were no others.
fn find_obstacles(company: Company) -> List<Refusal?> {
  no_rounds: List<Rounds> = company.drivers.map(_ => [List<CustomerId>(); cycle_days])
  List.filled_by(company.customers.size, id => find_refusal(company, no_rounds, id))
}

// Those who are left to plan for, with the returning ones first.
fn find_candidates(pinned: Draft, obstacles: [Refusal?]) -> List<CustomerId> {
  var candidates = List<CustomerId>()
  for id, refusal in obstacles {
    if refusal is none and not pinned.is_pinned[id] { candidates.push(id) }
  }

  candidates.sort_by(id => not pinned.company.is_returning(id))
  candidates
}

// Handing over the rounds of those who have gone isn't always best, so both ways are tried.
fn starts_from(pinned: Draft) -> List<Draft> {
  var starts: List<Draft> = [pinned]
  if handed_over(pinned) is some(start) { starts.push(start) }
  starts
}

// The draft with these candidates planned around those who are pinned, from whichever of the
// starts is the most promising.
fn planned(
  take starts: List<Draft>,
  pinned: Draft,
  candidates: [CustomerId],
  effort: Effort,
) -> Draft {
  hopefuls = candidates.filter(
    id => starts.any(start => start.services[id] is not none) or could_book(pinned, id)
  )
  var draft = improve(best_first_draft(starts, hopefuls, effort), pinned, hopefuls, effort)
  if draft.is_pinned.has(true) {
    for id in candidates {
      if draft.services[id] is none or draft.company.is_returning(id) { squeeze_in(edit draft, id) }
    }
  }

  // A changeover gap outranks a new customer, so it gets the room that's free now, before a later
  // stage books new customers into it.
  while mend_changeovers(edit draft, candidates) {}
  draft
}

// Brings the draft to what `Plan.checked` asks: nobody is left out who fits or whom only new
// customers keep out, and no changeover gap could be nearer. Filling reorders rounds and each
// repair moves people, which can open up room for any of the three, so they repeat until none has
// work.
fn settle(edit draft: Draft, candidates: [CustomerId]) {
  drivers = draft.company.driver_ids()
  booker = Booker { drivers }
  booker.fill(edit draft, candidates)
  while make_way(edit draft, candidates) or mend_changeovers(edit draft, candidates) {
    booker.fill(edit draft, candidates)
  }
}

fn outcomes_of(draft: Draft, obstacles: [Refusal?]) -> List<Outcome> {
  List.filled_by(draft.services.size, id => {
    service = draft.services[id] else return Outcome.declined(obstacles[id] else :no_room)
    :accepted(service)
  })
}

// Whether the customer could be booked with nobody else moved.
fn could_book(draft: Draft, id: CustomerId) -> Bool {
  customer = draft.company.customers[id]
  any driver in 0..draft.company.drivers.size {
    customer.accepts(driver)
      and has_pattern_on(customer.contract, day => draft.has_opening(id, driver, day))
  }
}

fn has_pattern_on(contract: Contract, is_open: fn(Day) -> Bool) -> Bool {
  var costs: DayCosts = [none; cycle_days]
  for day in 0..cycle_days {
    if is_open(day) { costs[day] = 0 }
  }

  cheapest_pattern(contract, costs) is not none
}
