// The commonest long reason is a chain of requirements that each end at something lacking. Its
// shape alone shows that it has nothing to spare, which takes no search.

part proofs/chains

import ./constraints { Constraint, is_out, meets }

// Whether one constraint demands some option, and each of the others is all that stands against an
// option that this leads to.
pub fn is_chain(constraints: [Constraint]) -> Bool {
  claim never panics
  claim if result {
    every at in 0..constraints.size { can_spare(constraints, at) }
  }

  var against = Map<Size, Size>()  // For each option, the constraint that taking it could break.
  var demand: Size? = none
  for at, constraint in constraints {
    invariant are_laid_out(constraints[..at], against, demand)

    if constraint.limit != constraint.literals().size - 1 { return false }
    if constraint.literals().first_where(literal => literal.is_in) is some(first) {
      if against.has(first.option) { return false }
      if constraint.literals().any(each => each.is_in and each != first) { return false }
      against[first.option] = at
    } else {
      if demand is not none { return false }
      demand = at
    }
  }

  start = demand else return false
  spec all_against = against
  proof nothing_spares_the_demand(constraints, against, start)

  var to_visit: List<Size> = [start]
  while to_visit.pop() is some(at) {
    invariant every each in to_visit { can_spare(constraints, each) }
    invariant are_ticked_off(constraints, all_against, against)
    decreases against.size + to_visit.size

    spec left_count = against.size + to_visit.size
    for literal in constraints[at].literals() {
      invariant every each in to_visit { can_spare(constraints, each) }
      invariant are_ticked_off(constraints, all_against, against)
      invariant against.size + to_visit.size == left_count

      if not literal.is_in and against.swap_remove(literal.option) is some(next) {
        proof one_more_option(constraints, all_against, start, at, literal.option)
        to_visit.push(next)
      }
    }
  }

  against.is_empty()
}

// Some set meets all of the constraints but this one.
pub spec fn can_spare(constraints: [Constraint], spared: Size) -> Bool {
  spared < constraints.size and any set: SpecSet<Int> { meets_others(set, constraints, spared) }
}

pub spec fn meets_others(set: SpecSet<Int>, constraints: [Constraint], spared: Size) -> Bool {
  every at, constraint in constraints { at == spared or meets(set, constraint) }
}
