// Once the search has finished, says which constraints and picks kept an option out.

part of search

// The positions of some constraints, and some picked options, each in ascending order.
pub data Blame { constraints: List<Size>, picks: List<Size> }

// Returns given constraints, and picks that rank above the option, that together leave no room for
// it.
internal fn Search.why_not(self, option: Size) -> Blame {
  proved require @is_finished() and @leaves_out(option)
  claim never panics
  claim every at in result.constraints { at < @given.size }
  claim every pick in result.picks { pick < option and @options().has(pick) }
  claim every set: SpecSet<Int> {
    if meets_those(set, @given, result.constraints) and result.picks.all(pick => set.has(pick)) {
      not set.has(option)
    }
  }

  :forced(false, by) = @states[option] else panic("the option is one that was left out")
  blame = @trace_back(by)
  prove every set: SpecSet<Int> {
    if @is_blamed(set, blame) { not set.has(option) }
  } by {
    blamed_agree(self, blame, set, option)
  }

  Blame { constraints: @given_only(blame.constraints), picks: blame.picks }
}

fn Search.lone_place(self, entry: Entry) -> Size? {
  if entry.holding != 1 { return none }
  entry.constraint.literals().find_where(literal => @holds(literal))
}

// Some of an entry's literals, which include all that hold. One option can keep out any number of
// rivals, so each of their reasons has to find it without a look at the others.
fn Search.likely_causes(self, at: Size) -> [Literal] {
  proved require @is_indexed() and @is_counted() and @knows_lone_places() and at < @entries.size
  claim never panics
  claim every literal in result { @entries[at].constraint.literals().has(literal) }
  claim every literal in @entries[at].constraint.literals() {
    if holds(@states, literal) { result.has(literal) }
  }

  literals = @entries[at].constraint.literals()[..]
  if @lone_places[at] is some(place) { literals[place..place + 1] } else { literals }
}

// Returns an entry, with the entries and picks that made its literals hold. An entry that forces
// anything settles all its other options at once, so the literals that hold now are those that
// brought it to its limit.
fn Search.trace_back(self, start: Size) -> Blame {
  proved require @is_finished() and start < @entries.size
  claim never panics
  claim result.constraints.has(start) and @is_complete(result) and @are_picked(result.picks)
  claim every time: Size {
    if @is_unbroken() and @was_full(start, time) {
      every pick in result.picks { @times[pick] < time }
    }
  }

  var reached = Set.of([start]), picks = Set<Size>(), to_visit: List<Size> = [start]
  while to_visit.pop() is some(at) {
    invariant @lead_to(start, reached, picks) and every each in to_visit { reached.has(each) }
    invariant every each in reached {
      to_visit.has(each) or @are_traced(@entries[each].constraint.literals(), reached, picks)
    }

    decreases @entries.size - reached.size + to_visit.size

    spec visited_count = reached.size - to_visit.size
    proof size_is_bounded(reached, @entries.size)
    proof nothing_since_full(self, at)
    literals = @likely_causes(at)
    for place, literal in literals {
      invariant @lead_to(start, reached, picks) and every each in to_visit { reached.has(each) }
      invariant every each in reached {
        each == at
          or to_visit.has(each)
          or @are_traced(@entries[each].constraint.literals(), reached, picks)
      }

      invariant @are_traced(literals[..place], reached, picks)
      invariant reached.size - to_visit.size == visited_count

      if not @holds(literal) { continue }
      if @states[literal.option] is :forced(_, by) {
        if reached.add(by) { to_visit.push(by) }
      } else {
        picks.add(literal.option)
      }
    }
  }

  Blame { constraints: ascending(reached), picks: ascending(picks) }
}

fn ascending(numbers: Set<Size>) -> List<Size> {
  claim result.strictly_sorted((a, b) => a < b)
  claim every number: Size { result.has(number) == numbers.has(number) }

  numbers.keys().sorted()
}
