// The form in which the search sees every rule and demand. Options are numbers here.

// Says that an option is in the agreement, or that it's out.
pub data Literal { option: Size, is_in: Bool }

pub fn is_in(option: Size) -> Literal { Literal { option, is_in: true } }
pub fn is_out(option: Size) -> Literal { Literal { option, is_in: false } }

// Its position in a list that has two places for each option.
pub fn Literal.slot(self) -> Size { 2 * @option + Int(@is_in) }

// At most `limit` of the literals may hold. One that's listed twice counts twice.
pub type Constraint { pub readonly literals: List<Literal>, pub readonly limit: Int }

// With no literals, this can never be met.
pub fn not_all(take literals: List<Literal>) -> Constraint {
  limit = literals.size - 1
  Constraint { literals, limit }
}

pub fn at_most_one(options: [Size]) -> Constraint {
  Constraint { literals: options.map(is_in), limit: 1 }
}

// Numbers each option by its position in the set, and drops the literals of the others.
pub fn Constraint.over(self, options: Set<Size>) -> Constraint {
  literals = @literals.filter_map(literal => {
    Literal { option: try options.position(literal.option), is_in: literal.is_in }
  })

  Constraint { literals, limit: @limit }
}
