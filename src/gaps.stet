// Settles the gaps that a customer leaves blank. Only their own row has a say, so no driver or
// other customer can loosen them.
import ./calendar { Weekday, cycle_days }
import ./contract { Contract, Gap, Visits, can_be_kept, default_gaps }
import ./patterns { has_pattern }

// What a customer's row asks for. A gap is none if it's left blank.
pub data Request { visits: Visits, weekdays: List<Weekday>, min_gap: Gap?, max_gap: Gap? }

// The contract in which each blank gap is this many days wider than its default.
spec fn Request.after_steps(self, steps: Int) -> Contract {
  (least, greatest) = default_gaps(@visits)
  Contract {
    visits: @visits,
    weekdays: @weekdays,
    min_gap: @min_gap else (least - steps).clamp(1, least),
    max_gap: @max_gap else (greatest + steps).clamp(greatest, 28),
  }
}

// The contract with no limits on the gaps but those that are stated.
spec fn Request.as_stated(self) -> Contract {
  Contract {
    visits: @visits,
    weekdays: @weekdays,
    min_gap: @min_gap else 1,
    max_gap: @max_gap else 28,
  }
}

pub fn Request.contract(self) -> Contract {
  claim result.visits == @visits and result.weekdays == @weekdays

  // A stated gap never moves.
  claim if @min_gap is some(stated) { result.min_gap == stated }
  claim if @max_gap is some(stated) { result.max_gap == stated }

  // Nobody is declined for a limit that they didn't state, or is told of one.
  claim can_be_kept(result) or result == @as_stated()

  // Blank gaps widen together from their defaults, and no further than they have to.
  claim any steps in 0..28 {
    result == @after_steps(steps)
      and every fewer in 0..steps { not can_be_kept(@after_steps(fewer)) }
  }

  (least, greatest) = default_gaps(@visits)
  var contract = @filled_with(least, greatest)
  widest = @filled_with(1, cycle_days)

  // If even the widest limits leave no pattern, there's no need to try each step on the way.
  if contract == widest or not has_pattern(widest) { return widest }

  spec var steps = 0
  while not has_pattern(contract) {
    invariant 0 <= steps < 28 and contract == @after_steps(steps)
    invariant every fewer in 0..steps { not can_be_kept(@after_steps(fewer)) }

    contract = @filled_with(max(contract.min_gap - 1, 1), min(contract.max_gap + 1, cycle_days))
    spec steps += 1
  }

  contract
}

// The contract that has these limits in place of the blanks.
fn Request.filled_with(self, least: Gap, greatest: Gap) -> Contract {
  Contract {
    visits: @visits,
    weekdays: @weekdays,
    min_gap: @min_gap else least,
    max_gap: @max_gap else greatest,
  }
}
