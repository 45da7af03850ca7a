// The form in which the search sees every rule and demand. Options are numbers here.

part proofs/constraints

// Says that an option is in the agreement, or that it's out.
pub data Literal { option: Size, is_in: Bool }

pub fn is_in(option: Size) -> Literal { Literal { option, is_in: true } }
pub fn is_out(option: Size) -> Literal { Literal { option, is_in: false } }

pub fn Literal.opposite(self) -> Literal { Literal { option: @option, is_in: not @is_in } }

// Its position in a list that has two places for each option.
pub fn Literal.slot(self) -> Size { 2 * @option + Int(@is_in) }

// At most `limit` of the literals may hold. One that's listed twice counts twice.
pub type Constraint { listed: Literals, pub readonly limit: Int }
  claim -1 <= @limit <= 1 << 56
  claim if @listed is :choice(literals) { are_ascending(literals) }

// A `choice` says of each of its options, once and in ascending order, that it's in. It may be very
// wide, and be part of a reason for each option, so the reasons share it and avoid reading it all.
// Other lists are quicker to copy.
type Literals = plain(List<Literal>) | choice(Frozen<List<Literal>>)

pub fn Constraint.literals(self) -> [Literal] {
  match @listed {
    :plain(literals) => literals
    :choice(literals) => literals
  }
}

pub spec fn Constraint.is_choice(self) -> Bool { @listed is :choice(_) }

pub spec fn are_ascending(literals: [Literal]) -> Bool {
  (every literal in literals { literal.is_in })
    and literals.strictly_sorted((a, b) => a.option < b.option)
}

// What a constraint means.
pub spec fn meets(set: SpecSet<Int>, constraint: Constraint) -> Bool {
  constraint.literals().count(literal => set.has(literal.option) == literal.is_in)
    <= constraint.limit
}

pub spec fn meets_all(set: SpecSet<Int>, constraints: [Constraint]) -> Bool {
  every constraint in constraints { meets(set, constraint) }
}

pub spec fn meets_those(set: SpecSet<Int>, constraints: [Constraint], positions: [Size]) -> Bool {
  every at in positions { at < constraints.size and meets(set, constraints[at]) }
}

pub spec fn Constraint.is_within(self, option_count: Int) -> Bool {
  every literal in @literals() { literal.option < option_count }
}

// How many of the literals have this slot.
pub spec fn uses_of(literals: [Literal], slot: Int) -> Int {
  literals.count(literal => slot_of(literal.option, literal.is_in) == slot)
}

pub spec fn slot_of(option: Int, is_in: Bool) -> Int { 2 * option + Int(is_in) }

// Every set meets this.
pub fn empty() -> Constraint { none_of([]) }

pub fn Constraint.is_empty(self) -> Bool { @literals().is_empty() and @limit >= 0 }

// With no literals, this can never be met.
pub fn not_all(take literals: List<Literal>) -> Constraint {
  claim result.literals() == literals
    and result.limit == literals.size - 1
    and not result.is_choice()
  claim every set: SpecSet<Int> {
    meets(set, result) == any literal in literals { set.has(literal.option) != literal.is_in }
  }

  limit = literals.size - 1
  Constraint { listed: :plain(literals), limit }
}

pub fn none_of(take literals: List<Literal>) -> Constraint {
  claim result.literals() == literals and not result.is_choice()
  claim every set: SpecSet<Int> {
    meets(set, result) == every literal in literals { set.has(literal.option) != literal.is_in }
  }

  Constraint { listed: :plain(literals), limit: 0 }
}

pub fn at_most_one(options: [Size]) -> Constraint {
  claim result.limit == 1 and every literal in result.literals() { options.has(literal.option) }
  claim every set: SpecSet<Int> {
    meets(set, result) == (options.count(option => set.has(option)) <= 1)
  }

  sorted = options.sorted()
  literals = sorted.map(is_in)

  // An option that's listed twice counts twice, and looking it up in a `choice` would find it once.
  for at in 1..sorted.size {
    if sorted[at - 1] == sorted[at] { return Constraint { listed: :plain(literals), limit: 1 } }
  }

  Constraint { listed: :choice(Frozen.of(literals)), limit: 1 }
}

// The options of the literals that pass a test, in the order that they're first found. It's for a
// test that no literal of a `choice` passes, so it skips those, which may be very wide.
pub fn options_outside_choices(
  constraints: [Constraint],
  passes: pure fn(Literal) -> Bool,
) -> Set<Size> {
  claim every constraint in constraints {
    constraint.is_choice() or every literal in constraint.literals() {
      if passes(literal) returns true { result.has(literal.option) }
    }
  }

  claim every option in result {
    any constraint in constraints {
      constraint.literals().any(literal => literal.option == option)
    }
  }

  var options = Set<Size>()
  for constraint in constraints {
    :plain(literals) = constraint.listed else continue
    for literal in literals {
      if passes(literal) { options.add(literal.option) }
    }
  }

  options
}

// Lets each position in the set stand for its option's absence, and drops the literals of the other
// options.
pub fn Constraint.over_absences(self, options: Set<Size>) -> Constraint {
  claim result.is_within(options.size)
  claim result.limit == @limit
  claim every set: SpecSet<Int> {
    matches(set, result.literals()) == matches(set, renumbered(@literals(), options))
  }

  literals = match @listed {
    :choice(wide) if options.size < wide.size => look_up_absences(wide, options)
    else => @literals().filter_map(literal => {
      Literal { option: try options.position(literal.option), is_in: not literal.is_in }
    })
  }

  Constraint { listed: :plain(literals), limit: @limit }
}

// Does that for a choice by looking up the few options in it, and not by reading it all.
fn look_up_absences(choice: [Literal], options: Set<Size>) -> List<Literal> {
  proved require are_ascending(choice)
  claim every literal in result { literal.option < options.size }
  claim every set: SpecSet<Int> {
    matches(set, result) == matches(set, renumbered(choice, options))
  }

  var literals = List<Literal>()
  for at in 0..options.size {
    invariant every set: SpecSet<Int> {
      matches(set, literals) == absent_count(set, choice, options, at)
    }

    if has_option(choice, options.key_at(at)) { literals.push(is_out(at)) }
  }

  prove every set: SpecSet<Int> {
    matches(set, literals) == matches(set, renumbered(choice, options))
  } by {
    either_side_finds_them(set, choice, options)
  }

  literals
}

fn has_option(choice: [Literal], option: Size) -> Bool {
  proved require are_ascending(choice)
  claim result == choice.has(is_in(option))

  choice.get(choice.partition_point(literal => literal.option < option)) == is_in(option)
}

// How many of the literals hold in the set.
pub spec fn matches(set: SpecSet<Int>, literals: [Literal]) -> Int {
  literals.count(literal => set.has(literal.option) == literal.is_in)
}

pub spec fn renumbered(literals: [Literal], options: Set<Size>) -> [Literal] {
  last = literals.last() else return []
  before = renumbered(literals[..literals.size - 1], options)
  option = options.position(last.option) else return before
  before + [Literal { option, is_in: not last.is_in }]
}
