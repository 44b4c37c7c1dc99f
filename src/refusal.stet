// The reasons for declining a customer, and when each of them is true.
import ./company { Company, CustomerId, Rounds }
import ./contract { can_be_kept }
import ./patterns { has_pattern }
import ./room { any_driver_meets, any_driver_would_meet, would_fit }

pub type Refusal =
  | no_days            // No pattern keeps the contract, whoever drives.
  | no_driver          // No driver who may come works on all the days of a pattern.
  | out_of_reach       // The visit and the trip there and back wouldn't fit in their hours.
  | no_time_for_break  // They would, but not along with the break.
  | no_room            // The rounds are full.

// The reason is the first thing that stands in the customer's way.
pub spec fn Refusal.is_true(self, company: Company, rounds: [Rounds], id: CustomerId) -> Bool {
  customer = company.customers.get(id) else return false
  match self {
    :no_days => not can_be_kept(customer.contract)
    :no_driver =>
      can_be_kept(customer.contract) and not any_driver_would_meet(company, rounds, id, :at_work)
    :out_of_reach => any_driver_would_meet(company, rounds, id, :at_work)
      and not any_driver_would_meet(company, rounds, id, :time_without_break)
    :no_time_for_break => any_driver_would_meet(company, rounds, id, :time_without_break)
      and not any_driver_would_meet(company, rounds, id, :time_alone)
    :no_room => any_driver_would_meet(company, rounds, id, :time_alone)
      and not any_driver_would_meet(company, rounds, id, :time_in_round)
  }
}

// Why the customer can't join these rounds, or none if they can.
pub fn find_refusal(company: Company, rounds: [Rounds], id: CustomerId) -> Refusal? {
  require rounds.size == company.drivers.size, id < company.customers.size
  claim (result is none) == would_fit(company, rounds, id)
  claim if result is some(refusal) { refusal.is_true(company, rounds, id) }

  if not has_pattern(company.customers[id].contract) { return :no_days }
  if any_driver_meets(company, rounds, id, :time_in_round) { return none }
  if not any_driver_meets(company, rounds, id, :at_work) { return :no_driver }
  if not any_driver_meets(company, rounds, id, :time_without_break) { return :out_of_reach }
  if not any_driver_meets(company, rounds, id, :time_alone) { return :no_time_for_break }
  :no_room
}
