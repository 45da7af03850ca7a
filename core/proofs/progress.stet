// Why the search ends. Read the trail as a number in base 3, with a digit for each time. A pick,
// or a guess that stays, lowers the digit just past the trail. Backing up leads to a forced option
// where one of those was, which lowers that digit, whatever becomes of those after it.

part of search

spec fn Search.digit(self, time: Int) -> Int {
  option = @trail.get(time) else return 2
  if @states.get(option) is some(:picked | :guessed(_)) { 1 } else { 0 }
}

spec fn Search.distance(self, digit_count: Int) -> Int {
  claim result >= 0

  if digit_count <= 0 { 0 } else { 3 * @distance(digit_count - 1) + @digit(digit_count - 1) }
}

spec fn Search.agrees_until(self, other: Search, end: Int) -> Bool {
  every time in 0..end { @digit(time) == other.digit(time) }
}

spec fn Search.only_forces_after(self, before: Search) -> Bool {
  before.trail.size <= @trail.size
    and @agrees_until(before, before.trail.size)
    and every time in before.trail.size..@trail.size { @digit(time) == 0 }
}

// The constraint is just at its limit, and has an option that's still open.
spec fn forces(states: [State], constraint: Constraint) -> Bool {
  holding(states, constraint) == constraint.limit
    and any literal in constraint.literals() { states.get(literal.option) is some(:open) }
}

spec fn Search.is_about_to_force(self) -> Bool {
  @pending.items().first() is some(at)
    and at < @entries.size
    and forces(@states, @entries[at].constraint)
}

spec fn open_count(states: [State]) -> Int { states.count(state => state is :open) }

pub proof fn size_is_bounded(numbers: Set<Size>, end: Size) {
  require every number in numbers { number < end }
  claim numbers.size <= end

  pigeonhole_in_range(numbers.items(), entry => entry.key, 0, end)
}

proof fn gets_closer(before: Search, after: Search, time: Int) {
  require after.is_timed(), after.agrees_until(before, time), after.digit(time) < before.digit(time)
  claim after.distance(after.states.size) < before.distance(after.states.size)

  pigeonhole_in_range(after.trail, option => option, 0, after.states.size)
  prove every count in time + 1..after.states.size + 1 {
    after.distance(count) < before.distance(count)
  }
}
