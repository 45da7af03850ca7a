// The commonest long reason is a chain of requirements that each end at something lacking. Its
// shape alone shows that it has nothing to spare, which takes no search.

import ./constraints { Constraint, is_out, meets }

// Whether one constraint demands some option, and each of the others is all that stands against an
// option that this leads to.
pub fn is_chain(constraints: [Constraint]) -> Bool {
  claim never panics
  claim if result {
    every at in 0..constraints.size { can_spare(constraints, at) }
  }

  var against = Map<Size, Size>()  // For each option, the constraint that taking it could break.
  var demand: Size? = none
  for at, constraint in constraints {
    invariant are_laid_out(constraints[..at], against, demand)

    if constraint.limit != constraint.literals().size - 1 { return false }
    if constraint.literals().first_where(literal => literal.is_in) is some(first) {
      if against.has(first.option) { return false }
      if constraint.literals().any(each => each.is_in and each != first) { return false }
      against[first.option] = at
    } else {
      if demand is not none { return false }
      demand = at
    }
  }

  start = demand else return false
  spec all_against = against
  proof nothing_spares_the_demand(constraints, against, start)

  var to_visit: List<Size> = [start]
  while to_visit.pop() is some(at) {
    invariant every each in to_visit { can_spare(constraints, each) }
    invariant are_ticked_off(constraints, all_against, against)
    decreases against.size + to_visit.size

    spec left_count = against.size + to_visit.size
    for literal in constraints[at].literals() {
      invariant every each in to_visit { can_spare(constraints, each) }
      invariant are_ticked_off(constraints, all_against, against)
      invariant against.size + to_visit.size == left_count

      if not literal.is_in and against.swap_remove(literal.option) is some(next) {
        proof one_more_option(constraints, all_against, start, at, literal.option)
        to_visit.push(next)
      }
    }
  }

  against.is_empty()
}

// Some set meets all of the constraints but this one.
pub spec fn can_spare(constraints: [Constraint], spared: Size) -> Bool {
  spared < constraints.size and any set: SpecSet<Int> { meets_others(set, constraints, spared) }
}

pub spec fn meets_others(set: SpecSet<Int>, constraints: [Constraint], spared: Size) -> Bool {
  every at, constraint in constraints { at == spared or meets(set, constraint) }
}

// Each constraint is met if any of its literals fails. Each but the demand is against an option,
// and no two are against the same one.
spec fn are_laid_out(constraints: [Constraint], against: Map<Size, Size>, demand: Size?) -> Bool {
  (every _, at in against { at < constraints.size })
    and (if demand is some(at) { at < constraints.size })
    and every at, constraint in constraints {
      constraint.limit == constraint.literals().size - 1
        and (demand == at or any literal in constraint.literals() { literal.is_in })
        and every literal in constraint.literals() {
          if literal.is_in { against.get(literal.option) == at }
        }
    }
}

// A constraint is only taken from the map once it can be spared.
spec fn are_ticked_off(
  constraints: [Constraint],
  all: Map<Size, Size>,
  left: Map<Size, Size>,
) -> Bool {
  (every option, at in left { all.get(option) == at })
    and every option, at in all { left.has(option) or can_spare(constraints, at) }
}

// The empty set meets every constraint that's against an option.
proof fn nothing_spares_the_demand(
  constraints: [Constraint],
  against: Map<Size, Size>,
  demand: Size,
) {
  require are_laid_out(constraints, against, demand)
  claim can_spare(constraints, demand)

  prove meets_others(SpecSet<Int>(), constraints, demand)
}

// Adding an option that the spared constraint asks for meets it, and can break only the one that's
// against that option.
proof fn one_more_option(
  constraints: [Constraint],
  against: Map<Size, Size>,
  demand: Size,
  spared: Size,
  option: Size,
) {
  require are_laid_out(constraints, against, demand), can_spare(constraints, spared)
  require constraints[spared].literals().has(is_out(option)), against.has(option)
  claim can_spare(constraints, against[option])

  prove every set: SpecSet<Int> {
    if meets_others(set, constraints, spared) {
      meets_others(set.with_key(option), constraints, against[option])
    }
  }
}
