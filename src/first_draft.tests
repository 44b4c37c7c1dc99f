import ./calendar { Day }
import ./samples { customer, driver, place }

test "with a weight on detours, a customer in another village starts a new round" {
  (has_weight, day): (Bool, Day) = each((false, 0), (true, 1))
  customers = [place(20, 0), place(20, 10), place(20, 1)].map(house => customer(house, 1))
  business = samples.company(customers, [driver(place(0, 0), [:monday, :tuesday])])

  var draft = Draft(business)
  for id in 0..3 {
    expect if has_weight {
      book_favoring_new_rounds(edit draft, id, [0])
    } else {
      book(edit draft, id, [0])
    }
  }

  expect draft.services[1]?.days == [day] and draft.services[2]?.days == [0]
}
