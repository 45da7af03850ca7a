// Cuts a clash down, so that no party or rule is blamed that could be spared.

import ./constraints { Constraint }
import ./search { solve }

// Takes constraints that can't be met along with the `fixed` ones. Returns the positions of some
// that still can't, but could if any one of them were dropped. Later ones are dropped first.
pub fn needed(blamed: [Constraint], fixed: [Constraint]) -> List<Size> {
  (option_count, constraints) = compact(blamed + fixed)
  var kept = List.filled_by(constraints.size, at => Size(at))
  for at in reverse 0..blamed.size {
    others = kept.filter(other => other != at)
    if solve(option_count, others.map(other => constraints[other])) is :impossible(_) {
      kept = others
    }
  }

  kept.filter(at => at < blamed.size)
}

// Renumbers the options from 0, so that the work depends on the size of the clash, and not of the
// table. An option that no constraint could want in is simply left out. Returns how many remain.
fn compact(constraints: [Constraint]) -> (Size, List<Constraint>) {
  var wanted = Set<Size>()
  for constraint in constraints {
    for literal in constraint.literals {
      if not literal.is_in { wanted.add(literal.option) }
    }
  }

  (wanted.size, constraints.map(constraint => constraint.over(wanted)))
}
