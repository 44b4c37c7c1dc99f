import ./booking { book }
import ./plan { Outcome, Plan }
import ./refusal { find_refusal }
import ./samples

type FewCustomers = Int where 0 <= it < 8
type Step = book(FewCustomers) | cancel(FewCustomers) | tighten | keep | undo

test "any steps leave a valid plan and a true score, and undo goes back to what was kept" (
  seed: u32,
  steps: List<Step>,
) {
  business = samples.random_company(seed, 8, 2)
  var draft = Draft(business), kept = Draft(business)
  for step in steps {
    match step {
      :book(id) => if draft.services[id] is none { _ = book(edit draft, id, [0, 1]) }
      :cancel(id) => draft.cancel(id)
      :tighten => draft.tighten_routes()
      :keep => {
        draft.keep()
        kept = draft
      }
      :undo => {
        draft.undo()
        expect draft.services == kept.services
        expect draft.rounds(0) == kept.rounds(0) and draft.rounds(1) == kept.rounds(1)
      }
    }

    expect draft.score.accepted == draft.services.count(service => service is not none)
    expect draft.score.driving_seconds == draft.routes.sum(route => route.driving_seconds())
  }

  // A plan can't leave out anyone who fits.
  loop {
    before = draft.score.accepted
    for id in 0..8 {
      if draft.services[id] is none { _ = book(edit draft, id, [0, 1]) }
    }

    if draft.score.accepted == before { break }
  }

  rounds = [draft.rounds(0), draft.rounds(1)]
  outcomes: List<Outcome> = List.filled_by(8, id => {
    if draft.services[id] is some(booked) { return Outcome.accepted(booked) }
    :declined(find_refusal(business, rounds, id) else panic("the draft missed some room"))
  })

  expect Plan.checked(business, outcomes, rounds) is not none
}
