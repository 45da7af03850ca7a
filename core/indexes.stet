// Finds the constraints that have a literal, so that only those are updated when an option changes.

import ./constraints { Constraint, Literal, uses_of }

internal type Index {
  positions: List<List<Size>>,  // For each literal's slot, the constraints that have it.
  pub readonly constraints: ProofOnly<List<Constraint>>,
}
  // It lists each constraint as often as that has the literal.
  claim every slot, listed in @positions {
    every at: Size {
      listed.count_of(at)
        == if at < @constraints.size { uses_of(@constraints[at].literals(), slot) } else { 0 }
    }
  }

internal fn Index.new(option_count: Size) -> Index {
  proved require option_count <= 1 << 48
  claim result.is_for(option_count) and result.constraints.is_empty()

  Index { positions: List.filled(2 * option_count, List<Size>()), constraints: proof_only([]) }
}

// The constraints have to be added in the order of their positions.
internal fn Index.add(edit self, at: Size, constraint: Constraint) {
  proved require at == @constraints.size
  proved require every literal in constraint.literals() { literal.slot() < @positions.size }
  claim never panics
  claim @constraints == old @constraints + [constraint] and @positions.size == old @positions.size

  for place, literal in constraint.literals() {
    invariant every slot, listed in @positions {
      every other: Size {
        listed.count_of(other)
          == (old @positions)[slot].count_of(other)
            + if other == at { uses_of(constraint.literals()[..place], slot) } else { 0 }
      }
    }

    @positions[literal.slot()].push(at)
  }

  @constraints = proof_only(@constraints + [constraint])
}

// The positions of the constraints that have the literal, once for each time that they do.
internal fn Index.having(self, literal: Literal) -> [Size] { @positions[literal.slot()] }

internal spec fn Index.is_for(self, option_count: Int) -> Bool {
  @positions.size == 2 * option_count
}
