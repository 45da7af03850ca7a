// What's true of a search between its steps.

part of search

spec fn Search.is_valid(self) -> Bool {
  @is_consistent()
    and (every option in @decisions { option < @states.size and @states[option].is_decision() })
    and @decisions.strictly_sorted((a, b) => @times[a] < @times[b])
    and (every option, state in @states {
      if state.is_decision() { @decisions.has(option) }
    })
    and every place in 0..@decisions.size - 1 { @states[@decisions[place]] is :picked }
}

spec fn State.is_decision(self) -> Bool { self is :picked | :guessed(_) }

spec fn Search.has_no_guess(self) -> Bool {
  every state in @states { state is not :guessed(_) }
}

// It's ready for a decision.
spec fn Search.is_at_rest(self) -> Bool { @is_unbroken() and @has_no_guess() }

// It has settled every option, and broken no entry.
spec fn Search.is_finished(self) -> Bool {
  @is_valid()
    and @starts_with(@given)
    and @is_at_rest()
    and every state in @states { state is not :open }
}

// The options that are in.
spec fn Search.options(self) -> SpecSet<Int> {
  opaque

  claim every option: Int {
    result.has(option) == (0 <= option < @states.size and @states[option].is_in() == true)
  }

  SpecSet.of(range_list(0, @states.size).filter(option => @states[option].is_in() == true))
}

// All of that but the list of decisions, which is changed in a step of its own.
spec fn Search.is_consistent(self) -> Bool {
  @is_indexed()
    and @is_counted()
    and @are_pending_full()
    and @is_timed()
    and @is_justified()
    and are_derived(@entries)
}

spec fn Search.is_indexed(self) -> Bool {
  @index.is_for(@states.size)
    and @index.constraints.size == @entries.size
    and (every at, entry in @entries { @index.constraints[at] == entry.constraint })
    and every entry in @entries { entry.constraint.is_within(@states.size) }
}

spec fn Search.is_counted(self) -> Bool {
  every entry in @entries { entry.holding == holding(@states, entry.constraint) }
}

spec fn Search.are_pending_full(self) -> Bool {
  every at in @pending.items() {
    at < @entries.size and @entries[at].holding >= @entries[at].constraint.limit
  }
}

// The trail has each settled option once, where `times` says.
spec fn Search.is_timed(self) -> Bool {
  @times.size == @states.size
    and (every time, option in @trail {
      option < @states.size and @states[option] is not :open and @times[option] == time
    })
    and every option, state in @states {
      if state is not :open {
        @times[option] < @trail.size and @trail[@times[option]] == option
      }
    }
}

// A pick was the first open option. No entry was broken at the time of a decision. A forced option
// would have broken its entry if it had gone the other way.
spec fn Search.is_justified(self) -> Bool {
  require @times.size == @states.size

  (every option, state in @states {
    if state is :picked {
      every earlier in 0..option {
        @states[earlier] is not :open and @times[earlier] < @times[option]
      }
    }
  })
    and (every option, state in @states {
      if state.is_decision() {
        every entry in @entries {
          @holding_before(entry.constraint, @times[option]) <= entry.constraint.limit
        }
      }
    })
    and every option, state in @states {
      if state is :forced(value, by) {
        by < @entries.size
          and @entries[by].constraint.literals().has(Literal { option, is_in: not value })
          and @holding_before(@entries[by].constraint, @times[option])
            >= @entries[by].constraint.limit
      }
    }
}

// Each learned entry follows from its sources, which come before it.
spec fn are_derived(entries: [Entry]) -> Bool {
  every at, entry in entries {
    if entry.learned_from is some(sources) { follows_from(entries, at, sources, entry.constraint) }
  }
}

spec fn follows_from(entries: [Entry], end: Int, sources: [Size], learned: Constraint) -> Bool {
  (every source in sources { source < end }) and every set: SpecSet<Int> {
    if meets_entries(set, entries, sources) { meets(set, learned) }
  }
}

spec fn meets_entries(set: SpecSet<Int>, entries: [Entry], positions: [Size]) -> Bool {
  every at in positions { at < entries.size and meets(set, entries[at].constraint) }
}

spec fn Search.can_set(self, option: Size, state: State) -> Bool {
  option < @states.size and @states[option] is :open and match state {
    :open => false
    :picked => @is_unbroken() and @is_settled_below(option)
    :guessed(_) => @is_unbroken()
    :forced(value, by) => by < @entries.size
      and @entries[by].holding >= @entries[by].constraint.limit
      and @entries[by].constraint.literals().has(Literal { option, is_in: not value })
  }
}

spec fn Search.is_settled_below(self, end: Size) -> Bool {
  end <= @states.size and every option in 0..end { @states[option] is not :open }
}

spec fn Search.is_broken(self, at: Size) -> Bool {
  at < @entries.size and @entries[at].holding > @entries[at].constraint.limit
}

spec fn Search.is_unbroken(self) -> Bool {
  every entry in @entries { entry.holding <= entry.constraint.limit }
}

// No broken entry will be overlooked.
spec fn Search.is_watchful(self) -> Bool {
  every at, entry in @entries {
    entry.holding <= entry.constraint.limit or @pending.items().has(at)
  }
}

spec fn Search.are_picked(self, options: [Size]) -> Bool {
  options.strictly_sorted((a, b) => a < b)
    and every option in options { option < @states.size and @states[option] is :picked }
}

// Its first entries are these, and it has learned the rest.
spec fn Search.starts_with(self, constraints: [Constraint]) -> Bool {
  constraints.size <= @entries.size
    and (every at, constraint in constraints { @entries[at].constraint == constraint })
    and every at, entry in @entries { (entry.learned_from is none) == (at < constraints.size) }
}

// Its options are as they were in the other search, when that one's trail was this long.
spec fn Search.is_rewound(self, later: Search) -> Bool {
  @states.size == later.states.size
    and @times.size == @states.size
    and @times == later.times
    and every option, state in @states {
      state == if @times[option] < @trail.size { later.states[option] } else { :open }
    }
}

// The guesser only names options and entries that the search has.
spec fn Guesser.is_for(self, search: Search) -> Bool {
  @started_at <= search.entries.size
    and @picked_at.size == search.states.size
    and every suspect in @suspects { suspect.option < search.states.size }
}

// Every entry is still there, and only its count may have changed.
spec fn keeps(before: [Entry], after: [Entry]) -> Bool {
  before.size <= after.size and every at in 0..before.size {
    after[at].constraint == before[at].constraint
      and after[at].learned_from == before[at].learned_from
  }
}

spec fn settles_more(before: [State], after: [State]) -> Bool {
  after.size == before.size
    and every option, state in before { state is :open or after[option] == state }
}

spec fn holds(states: [State], literal: Literal) -> Bool {
  literal.option < states.size and states[literal.option].is_in() == literal.is_in
}

spec fn held_before(states: [State], times: [Size], literal: Literal, time: Int) -> Bool {
  holds(states, literal) and literal.option < times.size and times[literal.option] < time
}

spec fn holding(states: [State], constraint: Constraint) -> Int {
  constraint.literals().count(literal => holds(states, literal))
}

spec fn Search.holding_before(self, constraint: Constraint, time: Int) -> Int {
  count_before(@states, @times, constraint, time)
}

spec fn count_before(states: [State], times: [Size], constraint: Constraint, time: Int) -> Int {
  constraint.literals().count(literal => held_before(states, times, literal, time))
}

// How the counts change when one more option is settled.
proof fn one_step_apart(before: Search, after: Search, option: Size) {
  require before.is_timed(), option < before.states.size, after.states.size == before.states.size
  require before.states[option] is :open, after.states[option] is not :open
  require after.times.size == before.times.size, after.times[option] == before.trail.size
  require every other in 0..before.states.size {
    other == option
      or (after.states[other] == before.states[other] and after.times[other] == before.times[other])
  }

  claim every constraint: Constraint {
    holding(after.states, constraint)
      == holding(before.states, constraint)
        + uses_of(constraint.literals(), slot_of(option, after.states[option].is_in() == true))
  }

  claim every constraint: Constraint {
    after.holding_before(constraint, before.trail.size) == holding(before.states, constraint)
  }

  claim every constraint: Constraint {
    every time in 0..=before.trail.size {
      after.holding_before(constraint, time) == before.holding_before(constraint, time)
    }
  }
}

proof fn all_are_met(search: Search) {
  require search.is_indexed(), search.is_counted(), search.is_unbroken()
  require every state in search.states { state is not :open }
  claim every entry in search.entries { meets(search.options(), entry.constraint) }
}
