// At a dead end, the search learns a constraint against the nearest causes, and backs up. Those
// causes may have been forced, so the one constraint closes the dead end to all the picks that lead
// to it.

part of search

// No set that meets these entries goes the way that the trail does at all of these times, which are
// in ascending order.
type DeadEnd { entries: List<Size>, times: List<Size> }

// Starts from what broke an entry, and replaces the latest cause with what forced it, until backing
// up could undo that cause alone. This is known as the first unique implication point. If no cause
// is left, no decision had a part in it.
fn Search.dead_end(self, broken: Size) -> DeadEnd {
  proved require @is_valid() and @is_broken(broken)
  claim never panics
  claim @is_dead_end(result)
  claim result.times.is_empty() or @way_out(result.times) is not none

  var dead_end = DeadEnd { entries: [], times: [] }
  @add_causes(edit dead_end, broken, before: @trail.size)
  proof broken_is_a_dead_end(self, dead_end, broken)
  while not dead_end.times.is_empty() and @way_out(dead_end.times) is none {
    invariant @is_dead_end(dead_end)
    decreases (dead_end.times.last() else -1) + 1

    spec before = dead_end
    latest = dead_end.times.pop() else panic("it has a cause")
    :forced(_, by) = @states[@trail[latest]] else panic("a decision can be undone alone")
    @add_causes(edit dead_end, by, before: latest)
    proof still_a_dead_end(self, before, dead_end, latest, by)
  }

  dead_end
}

// Adds an entry, and the times at which its literals came to hold.
fn Search.add_causes(self, edit dead_end: DeadEnd, at: Size, before: Size) {
  proved require @is_valid() and at < @entries.size and are_ascending_below(dead_end.times, before)
  claim never panics
  claim dead_end.entries == old dead_end.entries + [at]
  claim are_ascending_below(dead_end.times, before)
  claim every time in old dead_end.times { dead_end.times.has(time) }
  claim @has_causes(dead_end.times, @entries[at].constraint.literals(), before)

  dead_end.entries.push(at)
  for literal in @entries[at].constraint.literals() {
    if not @holds(literal) { continue }
    time = @times[literal.option]
    if time < before { add_in_order(edit dead_end.times, time) }
  }
}

fn add_in_order(edit numbers: List<Size>, number: Size) {
  proved require numbers.strictly_sorted((a, b) => a < b)
  claim never panics
  claim numbers.strictly_sorted((a, b) => a < b)
  claim every each: Size {
    numbers.has(each) == (each == number or (old numbers).has(each))
  }

  place = numbers.partition_point(each => each < number)
  if numbers.get(place) != number { numbers.insert(place, number) }
}

// The fewest decisions to keep, so as to undo the last of these times and none of the others.
fn Search.way_out(self, times: [Size]) -> Size? {
  proved require every option in @decisions { option < @times.size }
  claim never panics

  kept_count = match times {
    [.., last_kept, _] => @decisions.partition_point(option => @times[option] <= last_kept)
    else => 0
  }

  first_undone = try @decisions.get(kept_count)
  if @times[first_undone] <= try times.last() { kept_count } else { none }
}

// Undoes the dead end's latest cause, and learns a constraint that then forces that option the
// other way. Returns an option that no open one comes before.
fn Search.back_up(edit self, take dead_end: DeadEnd) -> Size {
  proved require @is_valid() and @starts_with(@given)
  proved require @is_dead_end(dead_end) and @way_out(dead_end.times) is not none
  claim never panics
  claim @is_valid() and @is_watchful() and keeps(old @entries, @entries)
  claim @states.size == old @states.size and @starts_with(@given)
  claim @has_no_guess() and @is_settled_below(result)
  claim @is_about_to_force() and @agrees_until(old self, @trail.size)
  claim (old self).digit(@trail.size) == 1

  learned = not_all(dead_end.times.map(time => @literal_at(time)))
  kept_count = @way_out(dead_end.times) else panic("a dead end with a cause has a way out")
  first_undone = @decisions[kept_count]
  was_picked = @states[first_undone] is :picked
  @keep_decisions(kept_count)

  // The new constraint rules out no set that the dead end's entries allow.
  prove every set: SpecSet<Int> {
    if meets_entries(set, @entries, dead_end.entries) { meets(set, learned) }
  }

  // All of its literals but the last still hold, so it forces that one not to.
  prove every literal in learned.literals()[..learned.limit] { holds(@states, literal) }
  prove forces(@states, learned)
  @add(Entry { constraint: learned, learned_from: dead_end.entries })

  // A pick was the first open option, so all before it stay settled. A guess may be at any option,
  // and so says nothing about those before it.
  if was_picked { first_undone } else { 0 }
}

fn Search.literal_at(self, time: Size) -> Literal {
  Literal { option: @trail[time], is_in: @has(@trail[time]) }
}

// Replaces each learned entry with the given ones that it follows from.
fn Search.given_only(self, positions: [Size]) -> List<Size> {
  proved require are_derived(@entries) and @starts_with(@given)
  proved require every at in positions { at < @entries.size }
  claim never panics
  claim every at in result { at < @given.size }
  claim every set: SpecSet<Int> {
    if meets_those(set, @given, result) { meets_entries(set, @entries, positions) }
  }

  var reached = Set.of(positions), to_visit = copy positions
  while to_visit.pop() is some(at) {
    invariant every each in positions { reached.has(each) }
    invariant every each in to_visit { reached.has(each) }
    invariant every each in reached {
      each < @entries.size and (to_visit.has(each) or has_sources(reached, @entries[each]))
    }

    decreases @entries.size - reached.size + to_visit.size

    spec visited_count = reached.size - to_visit.size
    proof size_is_bounded(reached, @entries.size)
    sources = @entries[at].learned_from else continue
    for place, source in sources {
      invariant every each in positions { reached.has(each) }
      invariant every each in to_visit { reached.has(each) }
      invariant every each in sources[..place] { reached.has(each) }
      invariant every each in reached {
        each < @entries.size
          and (each == at or to_visit.has(each) or has_sources(reached, @entries[each]))
      }

      invariant reached.size - to_visit.size == visited_count

      if reached.add(source) { to_visit.push(source) }
    }
  }

  given = reached.keys().filter(at => @entries[at].learned_from is none).sorted()
  prove every set: SpecSet<Int> {
    if meets_those(set, @given, given) { meets_entries(set, @entries, positions) }
  } by {
    learned_are_met(@entries, reached, set, @entries.size)
  }

  given
}
