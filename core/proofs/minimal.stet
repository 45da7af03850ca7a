// Why a clash that's been cut down still stands, and has nothing to spare.

part of minimal

// For each marked constraint, some set breaks only that one.
spec fn are_needed(constraints: [Constraint], is_needed: [Bool]) -> Bool {
  is_needed.size == constraints.size and every at in 0..constraints.size {
    if is_needed[at] {
      any set: SpecSet<Int> { breaks_only(set, constraints, at) }
    }
  }
}

spec fn breaks_only(set: SpecSet<Int>, constraints: [Constraint], broken: Int) -> Bool {
  every at, constraint in constraints { meets(set, constraint) == (at != broken) }
}

// Whichever constraints of one list a set meets, some set meets those of the other list.
spec fn are_equivalent(a: [Constraint], b: [Constraint]) -> Bool {
  is_no_harder(a, b) and is_no_harder(b, a)
}

spec fn is_no_harder(a: [Constraint], b: [Constraint]) -> Bool {
  a.size == b.size and every set: SpecSet<Int> {
    any other: SpecSet<Int> { does_as_well(other, a, set, b) }
  }
}

spec fn does_as_well(
  a_set: SpecSet<Int>,
  a: [Constraint],
  b_set: SpecSet<Int>,
  b: [Constraint],
) -> Bool {
  a.size == b.size and every at in 0..a.size {
    if meets(b_set, b[at]) { meets(a_set, a[at]) }
  }
}

spec fn has_wanted(wanted: Set<Size>, literals: [Literal]) -> Bool {
  every literal in literals { literal.is_in or wanted.has(literal.option) }
}

proof fn renumbering_is_equivalent(before: [Constraint], after: [Constraint], wanted: Set<Size>) {
  require before.size == after.size
  require every at, constraint in before {
    has_wanted(wanted, constraint.literals())
      and after[at].limit == constraint.limit
      and every set: SpecSet<Int> {
        matches(set, after[at].literals())
          == matches(set, renumbered(constraint.literals(), wanted))
      }
  }

  claim are_equivalent(before, after)

  prove every set: SpecSet<Int> {
    any other: SpecSet<Int> { does_as_well(other, after, set, before) }
  } by {
    small = SpecSet.of(range_list(0, wanted.size).filter(at => not set.has(wanted.items()[at].key)))
    prove every at in 0..wanted.size { small.has(at) != set.has(wanted.key_at(at)) }
    prove every at in 0..before.size {
      if meets(set, before[at]) { meets(small, after[at]) }
    } by {
      renumbering_keeps_matches(before[at].literals(), wanted, set, small)
    }
  }

  prove every small: SpecSet<Int> {
    any other: SpecSet<Int> { does_as_well(other, before, small, after) }
  } by {
    set = SpecSet.of(wanted.items().map(entry => Int(entry.key)))
      .filter(option => wanted.position(option) is some(at) and not small.has(at))

    prove every at in 0..before.size {
      if meets(small, after[at]) { meets(set, before[at]) }
    } by {
      renumbering_keeps_matches(before[at].literals(), wanted, set, small)
    }
  }
}

proof fn renumbering_keeps_matches(
  literals: [Literal],
  wanted: Set<Size>,
  set: SpecSet<Int>,
  small: SpecSet<Int>,
) {
  require has_wanted(wanted, literals)
  require every at in 0..wanted.size { small.has(at) != set.has(wanted.key_at(at)) }
  claim matches(small, renumbered(literals, wanted)) <= matches(set, literals)
  claim if every option: Size { wanted.has(option) or not set.has(option) } {
    matches(small, renumbered(literals, wanted)) == matches(set, literals)
  }

  if literals.size > 0 {
    renumbering_keeps_matches(literals[..literals.size - 1], wanted, set, small)
  }
}

// Its index, its counts and its set of broken constraints are all up to date.
spec fn Trial.tracks(self, constraints: [Constraint]) -> Bool {
  (every constraint in constraints { constraint.is_within(@is_in.size) })
    and @index.is_for(@is_in.size)
    and @index.constraints == constraints
    and is_room_in(@room, constraints, @is_in)
    and are_negative(@broken, @room)
}

spec fn is_room_in(room: [Int], constraints: [Constraint], is_in: [Bool]) -> Bool {
  room.size == constraints.size
    and every at, constraint in constraints { room[at] == room_in(constraint, is_in) }
}

spec fn room_in(constraint: Constraint, is_in: [Bool]) -> Int {
  constraint.limit - matches(set_of(is_in), constraint.literals())
}

spec fn are_negative(broken: Set<Size>, room: [Int]) -> Bool {
  every at: Size { broken.has(at) == (at < room.size and room[at] < 0) }
}

spec fn set_of(is_in: [Bool]) -> SpecSet<Int> {
  opaque

  claim every option: Size {
    result.has(option) == (option < is_in.size and is_in[option])
  }

  SpecSet.of(range_list(0, min(is_in.size, 1 << 57)).filter(option => is_in[option]))
}

spec fn Step.option(self) -> Size {
  match self {
    :flip(option) | :flip_back(option) => option
  }
}

spec fn flips_left(steps: [Step]) -> Int { steps.size + steps.count(step => step is :flip(_)) }

proof fn room_after_flip(constraint: Constraint, is_in: [Bool], option: Size) {
  require option < is_in.size
  claim room_in(constraint, is_in.with_item_at(option, not is_in[option]))
    == room_in(constraint, is_in)
      + uses_of(constraint.literals(), slot_of(option, is_in[option]))
      - uses_of(constraint.literals(), slot_of(option, not is_in[option]))
}

proof fn one_is_broken(trial: Trial, constraints: [Constraint]) {
  require trial.tracks(constraints)
  claim if trial.broken.size == 1 { trial.broken.key_at(0) < constraints.size }
  claim every at in 0..constraints.size {
    breaks_only(set_of(trial.is_in), constraints, at)
      == (trial.broken.size == 1 and trial.broken.key_at(0) == at)
  }

  prove every at, constraint in constraints {
    trial.broken.has(at) == not meets(set_of(trial.is_in), constraint)
  }

  if trial.broken.size > 0 { prove trial.broken.has(trial.broken.key_at(0)) }
}
