// The form in which the search sees every rule and demand. Options are numbers here.

// Says that an option is in the agreement, or that it's out.
pub data Literal { option: Size, is_in: Bool }

pub fn is_in(option: Size) -> Literal { Literal { option, is_in: true } }
pub fn is_out(option: Size) -> Literal { Literal { option, is_in: false } }

pub fn Literal.opposite(self) -> Literal { Literal { option: @option, is_in: not @is_in } }

// Its position in a list that has two places for each option.
pub fn Literal.slot(self) -> Size { 2 * @option + Int(@is_in) }

// At most `limit` of the literals may hold. One that's listed twice counts twice.
pub type Constraint { pub readonly literals: List<Literal>, pub readonly limit: Int }
  claim -1 <= @limit <= 1 << 56

// What a constraint means.
pub spec fn meets(set: SpecSet<Int>, constraint: Constraint) -> Bool {
  constraint.literals.count(literal => set.has(literal.option) == literal.is_in) <= constraint.limit
}

pub spec fn meets_all(set: SpecSet<Int>, constraints: [Constraint]) -> Bool {
  every constraint in constraints { meets(set, constraint) }
}

pub spec fn meets_those(set: SpecSet<Int>, constraints: [Constraint], positions: [Size]) -> Bool {
  every at in positions { at < constraints.size and meets(set, constraints[at]) }
}

pub spec fn Constraint.is_within(self, option_count: Int) -> Bool {
  every literal in @literals { literal.option < option_count }
}

// How many of the literals have this slot.
pub spec fn uses_of(literals: [Literal], slot: Int) -> Int {
  literals.count(literal => slot_of(literal.option, literal.is_in) == slot)
}

pub spec fn slot_of(option: Int, is_in: Bool) -> Int { 2 * option + Int(is_in) }

// Every set meets this.
pub fn empty() -> Constraint { Constraint { literals: [], limit: 0 } }

pub fn Constraint.is_empty(self) -> Bool { @literals.is_empty() and @limit >= 0 }

// With no literals, this can never be met.
pub fn not_all(take literals: List<Literal>) -> Constraint {
  claim result.literals == literals and result.limit == literals.size - 1
  claim every set: SpecSet<Int> {
    meets(set, result) == any literal in literals { set.has(literal.option) != literal.is_in }
  }

  limit = literals.size - 1
  Constraint { literals, limit }
}

pub fn none_of(take literals: List<Literal>) -> Constraint {
  claim result.literals == literals
  claim every set: SpecSet<Int> {
    meets(set, result) == every literal in literals { set.has(literal.option) != literal.is_in }
  }

  Constraint { literals, limit: 0 }
}

pub fn at_most_one(options: [Size]) -> Constraint {
  Constraint { literals: options.map(is_in), limit: 1 }
}

// Lets each position in the set stand for its option's absence, and drops the literals of the other
// options.
pub fn Constraint.over_absences(self, options: Set<Size>) -> Constraint {
  claim result.is_within(options.size)
  claim result.literals == renumbered(@literals, options) and result.limit == @limit

  literals = @literals.filter_map(literal => {
    Literal { option: try options.position(literal.option), is_in: not literal.is_in }
  })

  Constraint { literals, limit: @limit }
}

pub spec fn renumbered(literals: [Literal], options: Set<Size>) -> [Literal] {
  last = literals.last() else return []
  before = renumbered(literals[..literals.size - 1], options)
  option = options.position(last.option) else return before
  before + [Literal { option, is_in: not last.is_in }]
}
