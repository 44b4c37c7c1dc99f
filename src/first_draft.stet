// Books the customers one at a time, in a few different orders, to give the search a start.
import ./booking { Booker }
import ./company { Company, CustomerId, DriverId }
import ./draft { Draft }
import ./neighbors { by_area }
import ./search { Effort }

// With this weight, a customer starts a new round sooner than make a detour of a tenth of its trip.
const large_village_weight = 10

// One way to make a first draft.
data Approach { order: List<CustomerId>, booker: Booker }

// No one approach suits every company, so this tries each from each start. Ties go to the earlier.
pub fn best_first_draft(
  take starts: List<Draft>,
  candidates: [CustomerId],
  effort: Effort,
) -> Draft {
  drivers = starts[0].company.driver_ids()
  approaches = approaches_for(starts[0].company, candidates, drivers, effort)
  var drafts = starts.flat_map(start => List.filled(approaches.size, start))
  drafts.parallel_each((at, edit draft) => {
    approach = approaches[at % approaches.size]
    approach.booker.fill(edit draft, approach.order)
  })

  var best = 0
  for at, draft in drafts {
    if not drafts[best].score.is_as_good_as(draft.score) { best = at }
  }

  drafts.remove(best)
}

fn approaches_for(
  company: Company,
  candidates: [CustomerId],
  drivers: [DriverId],
  effort: Effort,
) -> List<Approach> {
  // Frequent customers are the hardest to fit, so they should go first if there's room for
  // everyone. If there isn't, more get in when those who take the least time go first.
  customers = company.customers
  booker = Booker { drivers }
  var approaches: List<Approach> = [
    Approach { order: candidates.sorted_by(id => -customers[id].contract.visits), booker },
    Approach {
      order: candidates.sorted_by(id => customers[id].minutes * customers[id].contract.visits),
      booker,
    },
  ]

  if effort == 0 or candidates.is_empty() { return approaches }

  // In the file's order, a round may take in a few customers from every village, and the search
  // can't part large ones. So these book a village at a time.
  places = candidates.map(id => customers[id].place)
  var order = by_area(places, company.drivers[0].home).map(at => candidates[at])
  order.sort_by(id => -customers[id].contract.visits)
  approaches.push(Approach { order, booker })

  // That lets a village's first few fill up the last one's rounds, which suits small villages. A
  // large one needs rounds of its own anyway, and the detour to it would be wasted.
  approaches.push(Approach {
    order,
    booker: Booker { drivers, detour_weight: large_village_weight },
  })

  approaches
}
