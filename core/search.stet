// Finds the best set of options that meets some constraints. Options are numbered by rank, and of
// two sets, the better is the one that has the first option on which they differ.
//
// The search picks the first option that's still open, and works out what that forces. At a dead
// end it finds the picks that are to blame, learns a constraint against making them together, and
// backs up. So it never retries the combinations of picks that had no part in the trouble. An
// option is only ever ruled out by picks that rank above it, so the first set found is the best.

import ./constraints { Constraint, Literal, is_in, not_all }

// `impossible` has the positions of constraints that can't be met together, in ascending order.
pub type Answer = found(Search) | impossible(List<Size>)

// The positions of some constraints, and some picked options, each in ascending order.
pub data Blame { constraints: List<Size>, picks: List<Size> }

type State = open | picked | forced(is_in: Bool, by: Size)

type Entry {
  constraint: Constraint,
  holding: Int = 0,                  // How many of its literals hold now.
  learned_from: List<Size>? = none,  // The entries that it follows from, unless it was given.
}

pub type Search {
  entries: List<Entry>,
  entries_with: List<List<Size>>,  // For each literal's slot, the entries that have it.
  states: List<State>,
  trail: List<Size>,     // The options that aren't open, in the order that they were settled.
  picks: List<Size>,     // Those of them that were picked, which are in ascending order.
  pending: Deque<Size>,  // The entries that have reached their limit, and not been acted on.
}

pub fn solve(option_count: Size, constraints: [Constraint]) -> Answer {
  var search = Search {
    entries: [],
    entries_with: List.filled(2 * option_count, List<Size>()),
    states: List.filled(option_count, State.open),
    trail: [],
    picks: [],
    pending: Deque(),
  }

  for constraint in constraints { search.add(Entry { constraint }) }

  var next: Size = 0  // No option before this one is open.
  loop {
    if search.propagate() is some(broken) {
      blame = search.trace_back(broken)
      if blame.picks.is_empty() { return :impossible(search.given_only(blame.constraints)) }
      next = search.back_up(blame)
    } else {
      while next < option_count and search.states[next] is not :open { next += 1 }
      if next == option_count { return :found(search) }
      search.picks.push(next)
      search.set(next, :picked)
    }
  }
}

pub fn Search.has(self, option: Size) -> Bool { @holds(is_in(option)) }

// Returns given constraints, and picks that rank above the option, that together leave no room for
// it.
pub fn Search.why_not(self, option: Size) -> Blame {
  :forced(false, by) = @states[option] else panic("the option is one that was left out")
  blame = @trace_back(by)
  Blame { constraints: @given_only(blame.constraints), picks: blame.picks }
}

fn State.is_in(self) -> Bool? {
  match self {
    :open => none
    :picked => true
    :forced(value, _) => value
  }
}

fn Search.holds(self, literal: Literal) -> Bool { @states[literal.option].is_in() == literal.is_in }

fn Search.add(edit self, take entry: Entry) {
  at = @entries.size
  for literal in entry.constraint.literals { @entries_with[literal.slot()].push(at) }
  entry.holding = entry.constraint.literals.count(literal => @holds(literal))
  if entry.holding >= entry.constraint.limit { @pending.push_back(at) }
  @entries.push(entry)
}

fn Search.set(edit self, option: Size, state: State) {
  @states[option] = state
  @trail.push(option)
  for at in @entries_with[Literal { option, is_in: @has(option) }.slot()] {
    edit entry = @entries[at]
    entry.holding += 1
    if entry.holding >= entry.constraint.limit { @pending.push_back(at) }
  }
}

// Settles every option that the entries force. Returns an entry that's over its limit, if it comes
// to one.
fn Search.propagate(edit self) -> Size? {
  while @pending.pop_front() is some(at) {
    if @entries[at].holding > @entries[at].constraint.limit { return at }
    for place in 0..@entries[at].constraint.literals.size {
      literal = @entries[at].constraint.literals[place]
      if @states[literal.option] is :open { @set(literal.option, :forced(not literal.is_in, at)) }
    }
  }

  none
}

// Returns an entry, with the entries and picks that made its literals hold. An entry that forces
// anything settles all its other options at once, so the literals that hold now are those that
// brought it to its limit.
fn Search.trace_back(self, start: Size) -> Blame {
  var reached = Set.of([start]), picks = Set<Size>(), to_visit: List<Size> = [start]
  while to_visit.pop() is some(at) {
    for literal in @entries[at].constraint.literals {
      if not @holds(literal) { continue }
      if @states[literal.option] is :forced(_, by) {
        if reached.add(by) { to_visit.push(by) }
      } else {
        picks.add(literal.option)
      }
    }
  }

  Blame { constraints: reached.keys().sorted(), picks: picks.keys().sorted() }
}

// Replaces each learned entry with the given ones that it follows from.
fn Search.given_only(self, positions: [Size]) -> List<Size> {
  var reached = Set.of(positions), to_visit = copy positions
  while to_visit.pop() is some(at) {
    sources = @entries[at].learned_from else continue
    for source in sources {
      if reached.add(source) { to_visit.push(source) }
    }
  }

  reached.keys().filter(at => @entries[at].learned_from is none).sorted()
}

// Goes back to just after the last but one of the blamed picks, and learns a constraint that then
// rules out the last. Returns the first option that's open again.
fn Search.back_up(edit self, take blame: Blame) -> Size {
  kept_count = match blame.picks {
    [.., last_kept, _] => @picks.partition_point(pick => pick <= last_kept)
    else => 0
  }

  first_undone = @picks[kept_count]
  @picks.truncate(kept_count)
  while @trail.pop() is some(option) {
    for at in @entries_with[Literal { option, is_in: @has(option) }.slot()] {
      @entries[at].holding -= 1
    }

    @states[option] = :open
    if option == first_undone { break }
  }

  @pending.clear()
  @add(Entry { constraint: not_all(blame.picks.map(is_in)), learned_from: blame.constraints })
  first_undone
}
