// Why what the search learns at a dead end is true.

part of search

spec fn Search.is_dead_end(self, dead_end: DeadEnd) -> Bool {
  are_ascending_below(dead_end.times, @trail.size)
    and (every at in dead_end.entries { at < @entries.size })
    and every set: SpecSet<Int> { not @is_inside(set, dead_end) }
}

spec fn are_ascending_below(times: [Size], end: Int) -> Bool {
  times.strictly_sorted((a, b) => a < b) and every time in times { time < end }
}

// The set meets the dead end's entries, and goes the way that the trail does at its times.
spec fn Search.is_inside(self, set: SpecSet<Int>, dead_end: DeadEnd) -> Bool {
  meets_entries(set, @entries, dead_end.entries)
    and every time in dead_end.times { @goes_along(set, time) }
}

spec fn Search.goes_along(self, set: SpecSet<Int>, time: Size) -> Bool {
  time < @trail.size
    and @trail[time] < @states.size
    and @states[@trail[time]].is_in() == set.has(@trail[time])
}

// `times` has the time of each literal that held before the end.
spec fn Search.has_causes(self, times: [Size], literals: [Literal], end: Int) -> Bool {
  every literal in literals {
    if held_before(@states, @times, literal, end) { times.has(@times[literal.option]) }
  }
}

proof fn broken_is_a_dead_end(search: Search, dead_end: DeadEnd, broken: Size) {
  require search.is_valid(), search.is_broken(broken), dead_end.entries.has(broken)
  require search.has_causes(
    dead_end.times,
    search.entries[broken].constraint.literals(),
    search.trail.size,
  )
  claim every set: SpecSet<Int> { not search.is_inside(set, dead_end) }
}

// A forced option can be replaced with its entry, and what brought that to its limit.
proof fn still_a_dead_end(search: Search, before: DeadEnd, after: DeadEnd, time: Size, by: Size) {
  require search.is_valid(), search.is_dead_end(before), time < search.trail.size
  require search.states[search.trail[time]] is :forced(_, forcing) and forcing == by
  require after.entries == before.entries + [by]
  require every each in before.times { each == time or after.times.has(each) }
  require search.has_causes(after.times, search.entries[by].constraint.literals(), time)
  claim every set: SpecSet<Int> { not search.is_inside(set, after) } by {
    prove every literal in search.entries[by].constraint.literals() {
      if held_before(search.states, search.times, literal, time) {
        set.has(literal.option) == literal.is_in
      }
    }

    // The entry forces the option in this set too, which puts it inside the earlier dead end.
    prove search.is_inside(set, before)
  }
}
