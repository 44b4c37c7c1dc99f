// Settles the gaps that a customer leaves blank. Only their own row has a say, so no driver or
// other customer can loosen them.
import ./calendar { Day, Weekday, cycle_days }
import ./contract { Contract, Gap, Visits, can_be_kept, default_gaps }

// What a customer's row asks for. A gap is none if it's left blank.
pub data Request { visits: Visits, weekdays: List<Weekday>, min_gap: Gap?, max_gap: Gap? }

// The contract in which each blank gap is this many days wider than its default.
spec fn Request.after_steps(self, steps: Int) -> Contract {
  (least, greatest) = default_gaps(@visits)
  Contract {
    visits: @visits,
    weekdays: @weekdays,
    min_gap: @min_gap else (least - steps).clamp(1, least),
    max_gap: @max_gap else (greatest + steps).clamp(greatest, 28),
  }
}

// The contract with no limits on the gaps but those that are stated.
spec fn Request.as_stated(self) -> Contract {
  Contract {
    visits: @visits,
    weekdays: @weekdays,
    min_gap: @min_gap else 1,
    max_gap: @max_gap else 28,
  }
}

pub fn Request.contract(self) -> Contract {
  claim result.visits == @visits and result.weekdays == @weekdays

  // A stated gap never moves.
  claim if @min_gap is some(stated) { result.min_gap == stated }
  claim if @max_gap is some(stated) { result.max_gap == stated }

  // Nobody is declined for a limit that they didn't state, or is told of one.
  claim can_be_kept(result) or result == @as_stated()

  // Blank gaps widen together from their defaults, and no further than they have to.
  claim any steps in 0..28 {
    result == @after_steps(steps)
      and every fewer in 0..steps { not can_be_kept(@after_steps(fewer)) }
  }

  (min_gap, max_gap) = if @min_gap is none and @max_gap is none {
    default_gaps(@visits)
  } else {
    (@min_gap else 1, @max_gap else cycle_days)
  }

  Contract { visits: @visits, weekdays: @weekdays, min_gap, max_gap }
}
