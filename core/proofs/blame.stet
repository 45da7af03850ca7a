// Why what the search blames is enough, and why the first set that it finds is the best.

part of search

// The set meets the blamed entries, and has the blamed picks.
spec fn Search.is_blamed(self, set: SpecSet<Int>, blame: Blame) -> Bool {
  meets_entries(set, @entries, blame.constraints) and every pick in blame.picks { set.has(pick) }
}

// The blame has whatever made a literal hold, for each of its entries.
spec fn Search.is_complete(self, blame: Blame) -> Bool {
  every at in blame.constraints {
    at < @entries.size and every literal in @entries[at].constraint.literals() {
      if holds(@states, literal) { @is_explained(literal.option, blame) }
    }
  }
}

spec fn Search.is_explained(self, option: Size, blame: Blame) -> Bool {
  option < @states.size and match @states[option] {
    :open | :guessed(_) => false
    :picked => blame.picks.has(option)
    :forced(_, by) => blame.constraints.has(by)
  }
}

// The same for some literals, while trace_back is still gathering the blame.
spec fn Search.are_traced(self, literals: [Literal], reached: Set<Size>, picks: Set<Size>) -> Bool {
  every literal in literals {
    if holds(@states, literal) {
      if @states[literal.option] is :forced(_, by) {
        reached.has(by)
      } else {
        picks.has(literal.option)
      }
    }
  }
}

// These are entries and picks, and if nothing is broken, none of them came after the start.
spec fn Search.lead_to(self, start: Size, reached: Set<Size>, picks: Set<Size>) -> Bool {
  reached.has(start)
    and (every at in reached { at < @entries.size })
    and (every pick in picks {
      pick < @states.size and pick < @times.size and @states[pick] is :picked
    })
    and every time: Size {
      if @is_unbroken() and @was_full(start, time) {
        (every at in reached { @was_full(at, time) })
          and every pick in picks { @times[pick] < time }
      }
    }
}

spec fn Search.are_lone_places(self, places: [Size?]) -> Bool {
  places.size == @entries.size and every at, entry in @entries {
    if places[at] is some(place) {
      entry.holding == 1
        and entry.constraint.literals().get(place) is some(literal)
        and holds(@states, literal)
    }
  }
}

spec fn Search.was_full(self, at: Size, time: Size) -> Bool {
  at < @entries.size
    and @holding_before(@entries[at].constraint, time) >= @entries[at].constraint.limit
}

spec fn has_sources(reached: Set<Size>, entry: Entry) -> Bool {
  if entry.learned_from is some(sources) {
    every source in sources { reached.has(source) }
  }
}

// If an entry isn't broken, none of its literals has come to hold since it reached its limit.
proof fn nothing_since_full(search: Search, at: Size) {
  require search.is_valid(), at < search.entries.size
  claim every time: Size {
    if search.is_unbroken() and search.was_full(at, time) {
      every literal in search.entries[at].constraint.literals() {
        if holds(search.states, literal) {
          search.times[literal.option] < time
            and if search.states[literal.option] is :forced(_, by) { search.was_full(by, time) }
        }
      }
    }
  }
}

// A set that has all that's blamed agrees with the search on each option that the blame explains.
proof fn blamed_agree(search: Search, blame: Blame, set: SpecSet<Int>, option: Size) {
  require search.is_valid(), search.is_complete(blame), search.is_blamed(set, blame)
  require search.is_explained(option, blame)
  decreases search.times[option]
  claim search.states[option].is_in() == set.has(option)

  if search.states[option] is :forced(value, by) {
    prove every literal in search.entries[by].constraint.literals() {
      if held_before(search.states, search.times, literal, search.times[option]) {
        set.has(literal.option) == literal.is_in
      }
    } by {
      blamed_agree(search, blame, set, literal.option)
    }
  }
}

proof fn learned_are_met(entries: [Entry], reached: Set<Size>, set: SpecSet<Int>, end: Int) {
  require are_derived(entries), 0 <= end <= entries.size
  require every at, entry in entries {
    if reached.has(at) {
      has_sources(reached, entry)
        and (entry.learned_from is not none or meets(set, entry.constraint))
    }
  }

  claim every at in 0..end {
    if reached.has(at) { meets(set, entries[at].constraint) }
  }

  if end > 0 { learned_are_met(entries, reached, set, end - 1) }
}

// Whatever meets the given constraints meets the learned ones.
proof fn learning_loses_nothing(search: Search, set: SpecSet<Int>, end: Int) {
  require are_derived(search.entries),
    search.starts_with(search.given),
    meets_all(set, search.given)
  require 0 <= end <= search.entries.size
  claim every at in 0..end { meets(set, search.entries[at].constraint) }

  if end > 0 { learning_loses_nothing(search, set, end - 1) }
}

// A set that meets every entry, and has the picks made up to some option's time, agrees on that
// one.
proof fn picks_decide(search: Search, set: SpecSet<Int>, option: Size) {
  require search.is_valid(), search.has_no_guess()
  require option < search.states.size, search.states[option] is not :open
  require every entry in search.entries { meets(set, entry.constraint) }
  require every pick, state in search.states {
    if state is :picked and search.times[pick] <= search.times[option] { set.has(pick) }
  }

  decreases search.times[option]
  claim search.states[option].is_in() == set.has(option)

  if search.states[option] is :forced(value, by) {
    prove every literal in search.entries[by].constraint.literals() {
      if held_before(search.states, search.times, literal, search.times[option]) {
        set.has(literal.option) == literal.is_in
      }
    } by {
      picks_decide(search, set, literal.option)
    }
  }
}

proof fn is_the_best(search: Search) {
  require search.is_finished()
  claim every other: SpecSet<Int> {
    if meets_all(other, search.given) { is_as_good(search.options(), other, search.states.size) }
  } by {
    learning_loses_nothing(search, other, search.entries.size)
    prove every option in 0..search.states.size {
      if other.has(option) and not search.options().has(option) {
        any earlier in 0..option { search.options().has(earlier) and not other.has(earlier) }
      }
    } by {
      picks_decide(search, other, option)
    }
  }
}
