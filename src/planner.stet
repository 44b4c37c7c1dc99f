// Makes a plan for a company.
import ./calendar { Day, cycle_days }
import ./company { Company, CustomerId }
import ./contract { Contract }
import ./draft { Draft }
import ./first_draft { best_first_draft, fill }
import ./handover { handed_over }
import ./patterns { DayCosts, cheapest_pattern }
import ./pinning { pinned_draft }
import ./plan { Outcome, Plan, Rounds }
import ./refusal { find_refusal }
import ./repairs { make_way, mend_changeovers, squeeze_in }
import ./search { Effort, improve }

// It can't ask the clock or the machine for anything, so the same input gives the same plan.
pub fn make_plan(company: Company, effort: Effort) -> Plan uses nothing {
  claim identical(result.company, company)

  // Why each customer couldn't be served even if there were no others.
  no_rounds: List<Rounds> = company.drivers.map(_ => [List<CustomerId>(); cycle_days])
  obstacles = List.filled_by(company.customers.size, id => find_refusal(company, no_rounds, id))
  pinned = pinned_draft(company)
  var candidates = List<CustomerId>()
  for id, refusal in obstacles {
    if refusal is none and not pinned.is_pinned[id] { candidates.push(id) }
  }

  // Those who are returning are planned by themselves first, with no new customers in their way.
  candidates.sort_by(id => not company.is_returning(id))
  returning = candidates.filter(id => company.is_returning(id))
  var starts: List<Draft> = [pinned]
  if handed_over(pinned) is some(start) { starts.push(start) }
  if 0 < returning.size < candidates.size { starts = [planned(starts, pinned, returning, effort)] }
  var draft = planned(starts, pinned, candidates, effort)
  fill(edit draft, candidates)
  while make_way(edit draft, candidates) or mend_changeovers(edit draft, candidates) {
    fill(edit draft, candidates)
  }

  var outcomes = List<Outcome>()
  for id, service in draft.services {
    outcomes.push(
      if service is some(booked) {
        :accepted(booked)
      } else {
        :declined(obstacles[id] else :no_room)
      }
    )
  }

  rounds = List.filled_by(company.drivers.size, driver => draft.rounds(driver))
  Plan.checked(company, outcomes, rounds) else panic("the planner broke one of its rules")
}

// The draft with these candidates planned around those who are pinned, from whichever of the
// starts is the most promising.
fn planned(
  take starts: List<Draft>,
  pinned: Draft,
  candidates: [CustomerId],
  effort: Effort,
) -> Draft {
  hopefuls = candidates.filter(
    id => starts.any(start => start.services[id] is not none) or could_book(pinned, id)
  )
  var draft = improve(best_first_draft(starts, hopefuls, effort), pinned, hopefuls, effort)
  if draft.is_pinned.has(true) {
    for id in candidates {
      if draft.services[id] is none or draft.company.is_returning(id) { squeeze_in(edit draft, id) }
    }
  }

  while mend_changeovers(edit draft, candidates) {}
  draft
}

// Whether the customer could be booked with nobody else moved.
fn could_book(draft: Draft, id: CustomerId) -> Bool {
  customer = draft.company.customers[id]
  any driver in 0..draft.company.drivers.size {
    customer.accepts(driver)
      and has_pattern_on(customer.contract, day => draft.has_opening(id, driver, day))
  }
}

fn has_pattern_on(contract: Contract, is_open: fn(Day) -> Bool) -> Bool {
  var costs: DayCosts = [none; cycle_days]
  for day in 0..cycle_days {
    if is_open(day) { costs[day] = 0 }
  }

  cheapest_pattern(contract, costs) is not none
}
