// Why a chain has nothing to spare.

part of chains

// Each constraint is met if any of its literals fails. Each but the demand is against an option,
// and no two are against the same one.
spec fn are_laid_out(constraints: [Constraint], against: Map<Size, Size>, demand: Size?) -> Bool {
  (every _, at in against { at < constraints.size })
    and (if demand is some(at) { at < constraints.size })
    and every at, constraint in constraints {
      constraint.limit == constraint.literals().size - 1
        and (demand == at or any literal in constraint.literals() { literal.is_in })
        and every literal in constraint.literals() {
          if literal.is_in { against.get(literal.option) == at }
        }
    }
}

// A constraint is only taken from the map once it can be spared.
spec fn are_ticked_off(
  constraints: [Constraint],
  all: Map<Size, Size>,
  left: Map<Size, Size>,
) -> Bool {
  (every option, at in left { all.get(option) == at })
    and every option, at in all { left.has(option) or can_spare(constraints, at) }
}

// The empty set meets every constraint that's against an option.
proof fn nothing_spares_the_demand(
  constraints: [Constraint],
  against: Map<Size, Size>,
  demand: Size,
) {
  require are_laid_out(constraints, against, demand)
  claim can_spare(constraints, demand)

  prove meets_others(SpecSet<Int>(), constraints, demand)
}

// Adding an option that the spared constraint asks for meets it, and can break only the one that's
// against that option.
proof fn one_more_option(
  constraints: [Constraint],
  against: Map<Size, Size>,
  demand: Size,
  spared: Size,
  option: Size,
) {
  require are_laid_out(constraints, against, demand), can_spare(constraints, spared)
  require constraints[spared].literals().has(is_out(option)), against.has(option)
  claim can_spare(constraints, against[option])

  prove every set: SpecSet<Int> {
    if meets_others(set, constraints, spared) {
      meets_others(set.with_key(option), constraints, against[option])
    }
  }
}
