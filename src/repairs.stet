// Mends what the search can leave wrong when there's a saved plan.
import ./booking { book }
import ./company { CustomerId }
import ./draft { Draft }
import ./score { Score, continuity_of }

// Books again each customer whose changeover gap is broken, in case better days have room by now.
// Returns false if nobody gained by it, and then nothing has changed.
pub fn mend_changeovers(edit draft: Draft, candidates: [CustomerId]) -> Bool {
  at_first = draft.score.continuity
  for id in candidates {
    if not has_broken_changeover(draft, id) { continue }
    try_rebooking(edit draft, id, may_reorder: false, (before, after) => {
      after.continuity.is_better_than(before.continuity)
    })
  }

  draft.score.continuity.is_better_than(at_first)
}

fn has_broken_changeover(draft: Draft, id: CustomerId) -> Bool {
  service = draft.services[id] else return false
  continuity_of(draft.company, id, service.driver, service.days).changeover_miss > 0
}

// The search finds new orders for a round by canceling its stops, which it can't do to pinned ones.
// So this reorders rounds to suit the customer, and books them again. That's undone unless it's
// better.
pub fn squeeze_in(edit draft: Draft, id: CustomerId) {
  try_rebooking(
    edit draft,
    id,
    may_reorder: true,
    (before, after) => not before.is_as_good_as(after),
  )
}

// Cancels the customer and books them with any driver. That's undone unless they're booked, and the
// scores before and after show a gain.
fn try_rebooking(
  edit draft: Draft,
  id: CustomerId,
  may_reorder: Bool,
  is_gain: fn(Score, Score) -> Bool,
) {
  draft.keep()
  before = draft.score
  draft.cancel(id)
  if may_reorder { draft.make_room_for(id) }
  if book(edit draft, id, draft.company.driver_ids()) and is_gain(before, draft.score) {
    draft.keep()
  } else {
    draft.undo()
  }
}

// Books one returning customer whom only new ones are keeping out, and cancels the new customers in
// those rounds. Returns false if there's nobody like that.
pub fn make_way(edit draft: Draft, candidates: [CustomerId]) -> Bool {
  company = draft.company
  declined = candidates.filter(id => company.is_returning(id) and draft.services[id] is none)
  if declined.is_empty() { return false }

  var without_new = copy draft
  for id in candidates {
    if not company.is_returning(id) { without_new.cancel(id) }
  }

  drivers = company.driver_ids()
  for id in declined {
    if not book(edit without_new, id, drivers) { continue }
    service = without_new.services[id] else panic("they were just booked")
    for day in service.days {
      for other in draft.movable_stops(service.driver, day) {
        if not company.is_returning(other) { draft.cancel(other) }
      }
    }

    if not book(edit draft, id, [service.driver]) { panic("those rounds have the same room") }
    return true
  }

  false
}
