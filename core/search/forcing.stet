// Settles options, works out what they force, and undoes them again.

part of search

// All of its options are open.
fn Search.new(option_count: Size, constraints: [Constraint]) -> Search {
  proved require option_count <= 1 << 48
  proved require every constraint in constraints { constraint.is_within(option_count) }
  claim never panics
  claim result.is_valid() and result.is_watchful() and result.has_no_guess()
  claim result.states.size == option_count
  claim result.starts_with(constraints) and result.given == constraints

  var search = Search {
    entries: [],
    index: Index(option_count),
    states: List.filled(option_count, State.open),
    trail: [],
    decisions: [],
    pending: Deque(),
    times: List.filled(option_count, Size(0)),
    given: proof_only(constraints),
  }

  for at, constraint in constraints {
    invariant search.entries.size == at and search.starts_with(constraints[..at])

    search.add(Entry { constraint })
  }

  search
}

fn State.is_in(self) -> Bool? {
  match self {
    :open => none
    :picked => true
    :guessed(value) | :forced(value, _) => value
  }
}

fn Search.holds(self, literal: Literal) -> Bool { @states[literal.option].is_in() == literal.is_in }

fn Search.has(self, option: Size) -> Bool { @holds(is_in(option)) }

fn Search.add(edit self, take entry: Entry) {
  proved require @is_valid() and @is_watchful() and entry.constraint.is_within(@states.size)
  proved require every option, state in @states {
    if state.is_decision() {
      @holding_before(entry.constraint, @times[option]) <= entry.constraint.limit
    }
  }

  proved require if entry.learned_from is some(sources) {
    follows_from(@entries, @entries.size, sources, entry.constraint)
  }

  claim never panics
  claim @is_valid() and @is_watchful() and @entries.size == old @entries.size + 1
  claim keeps(old @entries, @entries)
  claim @entries[old @entries.size].constraint == entry.constraint
  claim @entries[old @entries.size].learned_from == entry.learned_from
  claim if old @pending.is_empty() and forces(@states, entry.constraint) { @is_about_to_force() }

  at = @entries.size
  @index.add(at, entry.constraint)
  entry.holding = entry.constraint.literals().count(literal => @holds(literal))
  if entry.holding >= entry.constraint.limit { @pending.push_back(at) }
  @entries.push(entry)
}

fn Search.decide(edit self, option: Size, state: State) {
  proved require @is_valid() and @is_at_rest() and state.is_decision() and @can_set(option, state)
  claim never panics
  claim @is_valid() and @is_watchful() and keeps(old @entries, @entries)
  claim @states == (old @states).with_item_at(option, state) and @trail == old @trail + [option]

  @decisions.push(option)
  @set(option, state)
}

fn Search.set(edit self, option: Size, state: State) {
  proved require @is_consistent() and @can_set(option, state)
  claim never panics
  claim @is_consistent() and keeps(old @entries, @entries)
  claim if (old self).is_watchful() { @is_watchful() }
  claim @states == (old @states).with_item_at(option, state) and @trail == old @trail + [option]
  claim @entries.size == old @entries.size
  claim every at, entry in @entries { entry.holding >= (old @entries)[at].holding }

  @states[option] = state
  @times[option] = @trail.size
  @trail.push(option)
  affected = @index.having(Literal { option, is_in: @has(option) })
  for place, at in affected {
    invariant every other, each in @entries {
      each.holding == (old @entries)[other].holding + affected[..place].count_of(other)
    }

    edit entry = @entries[at]
    entry.holding += 1
    if entry.holding >= entry.constraint.limit { @pending.push_back(at) }
  }

  proof one_step_apart(old self, self, option)
  prove @is_indexed()
  prove @is_justified()
}

// Settles every option that the entries force. Returns an entry that's over its limit, if it comes
// to one.
fn Search.propagate(edit self) -> Size? {
  proved require @is_valid() and @is_watchful()
  claim never panics
  claim @is_valid() and keeps(old @entries, @entries) and settles_more(old @states, @states)
  claim if result is some(at) { @is_broken(at) } else { @is_unbroken() }
  claim @only_forces_after(old self)
  claim if (old self).is_about_to_force() { @trail.size > old @trail.size }

  while @pending.pop_front() is some(at) {
    invariant @is_valid() and @is_watchful()
    invariant if (old self).is_about_to_force() {
      @trail.size > old @trail.size or @is_about_to_force()
    }

    decreases (open_count(@states), @pending.size)

    if @entries[at].holding > @entries[at].constraint.limit { return at }
    spec constraint = @entries[at].constraint
    spec before = self
    for place in 0..@entries[at].constraint.literals().size {
      invariant at < @entries.size
        and @entries[at].constraint == constraint
        and @entries[at].holding >= constraint.limit
      invariant (@trail.size > before.trail.size
          and open_count(@states) < open_count(before.states))
        or (identical(self, before)
          and every done in constraint.literals()[..place] { @states[done.option] is not :open })

      literal = @entries[at].constraint.literals()[place]
      if @states[literal.option] is :open { @set(literal.option, :forced(not literal.is_in, at)) }
    }
  }

  none
}

// Undoes the other decisions, and all that was settled after the first of them.
fn Search.keep_decisions(edit self, count: Size) {
  proved require @is_valid() and count < @decisions.size
  claim never panics
  claim @is_valid()
    and @is_at_rest()
    and keeps(old @entries, @entries)
    and @entries.size == old @entries.size
  claim @is_rewound(old self) and @trail.size == @times[(old @decisions)[count]]

  first_undone = @decisions[count]
  @decisions.truncate(count)
  @pending.clear()
  while @states[first_undone] is not :open {
    invariant @is_consistent()
      and @pending.is_empty()
      and keeps(old @entries, @entries)
      and @entries.size == old @entries.size
    invariant @is_rewound(old self) and @trail.size >= @times[first_undone]
    decreases @trail.size

    @reopen_last()
  }

  prove every at, entry in @entries { entry.holding <= entry.constraint.limit } by {
    prove (old self).holding_before((old @entries)[at].constraint, @trail.size)
      <= entry.constraint.limit
    prove entry.holding == (old self).holding_before(entry.constraint, @trail.size)
  }
}

fn Search.reopen_last(edit self) {
  proved require @is_consistent() and @pending.is_empty() and @trail.size > 0
  claim never panics
  claim @is_consistent() and keeps(old @entries, @entries) and @entries.size == old @entries.size
  claim @trail.size == old @trail.size - 1 and @is_rewound(old self)

  option = @trail.pop() else panic("some option is settled")
  affected = @index.having(Literal { option, is_in: @has(option) })
  for place, at in affected {
    invariant every other, each in @entries {
      each.holding == (old @entries)[other].holding - affected[..place].count_of(other)
    }

    @entries[at].holding -= 1
  }

  @states[option] = :open
  proof one_step_apart(self, old self, option)
  prove @is_indexed()
}
