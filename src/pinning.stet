// Pins the returning customers who stay put, so that nothing later can move them.
import ./company { Company, CustomerId }
import ./draft { Draft }

// A draft of just those who stay put. Anyone whose visits have grown goes last, so that they can't
// push out someone who hasn't changed.
pub fn pinned_draft(company: Company) -> Draft {
  var draft = Draft(company), longer = List<CustomerId>()
  for id, customer in company.customers {
    saved = company.saved_customer(id) else continue
    if customer.minutes > saved.minutes { longer.push(id) } else { draft.try_pinning(id) }
  }

  for id in longer { draft.try_pinning(id) }
  draft.tighten_routes()
  draft.keep()
  draft
}
