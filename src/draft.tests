import ./plan { Outcome, Plan }
import ./refusal { find_refusal }
import ./samples { customer, driver, place }

test "a customer is booked on a neighbor's day, with the neighbor's driver" {
  var first = customer(place(20, 0), 4)
  first.contract.weekdays = [:thursday]
  first.required_driver = 1
  person = driver(place(0, 0), [:monday, :thursday])
  business = samples.company([first, customer(place(20, 1), 2)], [person, person])

  var draft = Draft(business)
  expect draft.book(0, [0, 1]) and draft.book(1, [0, 1])
  expect draft.services[1] == Service { driver: 1, days: [3, 17] }
}

test "with a weight on detours, a customer in another village starts a new round" {
  (weight, day): (Int, Day) = each((1, 0), (10, 1))
  customers = [place(20, 0), place(20, 10), place(20, 1)].map(house => customer(house, 1))
  business = samples.company(customers, [driver(place(0, 0), [:monday, :tuesday])])

  var draft = Draft(business)
  for id in 0..3 { expect draft.book(id, [0], weight) }
  expect draft.services[1]?.days == [day] and draft.services[2]?.days == [0]
}

test "one full day rules out a weekly customer, until it's freed" {
  business = samples.company(
    [customer(place(1, 0), 1, 40), customer(place(1, 0), 4, 40)],
    [driver(place(0, 0), [:monday], 60)],
  )

  var draft = Draft(business)
  expect draft.book(0, [0]) and not draft.book(1, [0])
  expect draft.score == Score { accepted: 1, driving_seconds: 120 }
  draft.cancel(0)
  expect draft.book(1, [0])
}

type FewCustomers = Int where 0 <= it < 8
type Step = book(FewCustomers) | cancel(FewCustomers) | tighten | keep | undo

test "any steps leave a valid plan and a true score, and undo goes back to what was kept" (
  seed: u32,
  steps: List<Step>,
) {
  business = samples.random_company(seed, 8, 2)
  var draft = Draft(business), kept = Draft(business)
  for step in steps {
    match step {
      :book(id) => if draft.services[id] is none { _ = draft.book(id, [0, 1]) }
      :cancel(id) => draft.cancel(id)
      :tighten => draft.tighten_routes()
      :keep => {
        draft.keep()
        kept = draft
      }
      :undo => {
        draft.undo()
        expect draft.services == kept.services
        expect draft.rounds(0) == kept.rounds(0) and draft.rounds(1) == kept.rounds(1)
      }
    }

    expect draft.score.accepted == draft.services.count(service => service is not none)
    expect draft.score.driving_seconds == draft.routes.sum(route => route.driving_seconds())
  }

  // A plan can't leave out anyone who fits.
  loop {
    before = draft.score.accepted
    for id in 0..8 {
      if draft.services[id] is none { _ = draft.book(id, [0, 1]) }
    }

    if draft.score.accepted == before { break }
  }

  rounds = [draft.rounds(0), draft.rounds(1)]
  outcomes: List<Outcome> = List.filled_by(8, id => {
    if draft.services[id] is some(booked) { return Outcome.accepted(booked) }
    :declined(find_refusal(business, rounds, id) else panic("the draft missed some room"))
  })

  expect Plan.checked(business, outcomes, rounds) is not none
}

test "a returning customer gets their saved driver, or else their saved days, before a short drive" {
  drivers = [
    driver(place(0, 0), [:monday]),
    driver(place(10, 0), [:monday, :friday]),
    driver(place(20, 0), [:tuesday]),
  ]

  business = samples.with_saved(
    samples.company([customer(place(0, 0), 1)], drivers),
    "week,day,driver,name,minutes\n2,Fri,D2,C0,30\n",
  )

  var draft = Draft(business)
  expect draft.book(0, [0, 1, 2]) and draft.services[0] == Service { driver: 2, days: [8] }
  expect draft.score.continuity
    == Continuity { returning_accepted: 1, same_driver: 1, changeover_miss: 3 }
  draft.cancel(0)
  expect draft.book(0, [0, 1]) and draft.services[0] == Service { driver: 1, days: [11] }
  expect draft.score.continuity == Continuity { returning_accepted: 1, same_days: 1 }
}
