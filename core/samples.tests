// Random constraints, and a way to solve them by trying every set.

import random
import ./constraints { Constraint, Literal, at_most_one, not_all }

pub const option_count = 7

// Most have three literals, since it takes those to make the search back up. An option may be in
// one constraint twice.
pub fn random_constraints(edit rng: random.Rng) -> List<Constraint> {
  var constraints = List<Constraint>()
  for _ in 0..rng.below(32) {
    var literals = List<Literal>()
    for _ in 0..(rng.choice([1, 2, 2, 3, 3, 3, 3, 3, 3, 3, 3, 4]) else panic("there are sizes")) {
      literals.push(Literal { option: rng.below(option_count), is_in: rng.chance(0.5) })
    }

    options = literals.map(literal => literal.option)
    constraints.push(if rng.chance(0.1) { at_most_one(options) } else { not_all(literals) })
  }

  constraints
}

// Returns whether each option is in the best set, if any set meets the constraints.
pub fn best_set(constraints: [Constraint]) -> List<Bool>? {
  for bits in reverse 0..1 << option_count {
    is_met = constraints.all(constraint => {
      constraint.literals().count(each => has(bits, each.option) == each.is_in) <= constraint.limit
    })

    if is_met {
      return List.filled_by(option_count, option => has(bits, option))
    }
  }

  none
}

// The first option has the highest bit, so a better set is a larger number.
fn has(bits: Int, option: Int) -> Bool { (bits >> (option_count - 1 - option)) & 1 == 1 }
