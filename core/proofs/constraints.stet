// Why looking up a few options in a choice is as good as reading them all.

part of constraints

// How many of the positions before `end` aren't in the set, and stand for one of the literals.
spec fn absent_count(set: SpecSet<Int>, literals: [Literal], options: Set<Size>, end: Int) -> Int {
  require end <= options.size

  range_list(0, end).count(at => literals.has(is_in(options.items()[at].key)) and not set.has(at))
}

// Looking up each option among the literals finds the same as looking up each literal's option.
proof fn either_side_finds_them(set: SpecSet<Int>, literals: [Literal], options: Set<Size>) {
  require are_ascending(literals)
  claim matches(set, renumbered(literals, options))
    == absent_count(set, literals, options, options.size)

  if literals.last() is some(last) {
    before = literals[..literals.size - 1]
    either_side_finds_them(set, before, options)
    if options.position(last.option) is some(place) {
      count_differs_at(
        range_list(0, options.size),
        place,
        at => literals.has(is_in(options.items()[at].key)) and not set.has(at),
        at => before.has(is_in(options.items()[at].key)) and not set.has(at),
      )
    }
  }
}
