// Finds the best set of options that meets some constraints. Options are numbered by rank, and of
// two sets, the better is the one that has the first option on which they differ.
//
// A setting's steps count as options here (see comparisons.stet).
//
// The search picks the first option that's still open, and works out what that forces. At a dead
// end it learns a constraint against the nearest causes, and backs up. Those causes may have been
// forced, so the one constraint closes the dead end to all the picks that lead to it. An option is
// only ever ruled out by picks that rank above it, so the first set found is the best.
//
// Picking in turn can meet one obstacle in countless forms, as when many choices depend on a
// version whose turn comes later. So when it has met many dead ends under one pick, the search
// guesses at the options that those keep naming, one at a time. A guess is only there to be learned
// from, and is undone whether or not it leads to a dead end.

part proofs/blame, proofs/dead_ends, proofs/progress, proofs/search

import ./constraints {
  Constraint, Literal, is_in, meets, meets_all, meets_those, not_all, slot_of, uses_of,
}

// `impossible` has the positions of constraints that can't be met together, in ascending order.
pub type Answer = found(Search) | impossible(List<Size>)

// The positions of some constraints, and some picked options, each in ascending order.
pub data Blame { constraints: List<Size>, picks: List<Size> }

// No set that meets these entries goes the way that the trail does at all of these times, which are
// in ascending order.
type DeadEnd { entries: List<Size>, times: List<Size> }

// How many dead ends the search meets under one pick before it turns to guesses. What it learns
// from those tends to make reasons longer, so a search that has to give reasons waits longer at
// first.
internal const short_patience = 16
const long_patience = 256

// A round of guesses is drawn from this many dead ends, and ends when this many in a row are
// harmless.
const recent_count = 32
const harmless_limit = 16

// Tells when it's time for guesses. Its clock is the number of entries, as each dead end adds one.
type Timer { picked_at: List<Size>, guessed_at: Size, patience: Size }

type State = open | picked | guessed(is_in: Bool) | forced(is_in: Bool, by: Size)

type Entry {
  constraint: Constraint,
  holding: Int = 0,                  // How many of its literals hold now.
  learned_from: List<Size>? = none,  // The entries that it follows from, unless it was given.
}

pub type Search {
  entries: List<Entry>,
  entries_with: List<List<Size>>,  // For each literal's slot, the entries that have it.
  states: List<State>,
  trail: List<Size>,     // The options that aren't open, in the order that they were settled.
  picks: List<Size>,     // Those of them that were picked, and then any that was guessed.
  times: List<Size>,     // Where each option is in the trail, unless it's open.
  pending: Deque<Size>,  // The entries that have reached their limit, and not been acted on.

  // Once it's finished, for each entry in which just one literal holds, that literal's place.
  lone_places: List<Size?> = [],

  // The constraints that it was asked to meet, which are those of its first entries.
  pub readonly given: ProofOnly<List<Constraint>>,
}

internal fn solve(
  option_count: Size,
  constraints: [Constraint],
  patience: Size = long_patience,
) -> Answer {
  proved require option_count <= 1 << 48
  proved require every constraint in constraints { constraint.is_within(option_count) }
  claim never panics
  claim terminates
  claim if result is :found(search) {
    search.has_solved(option_count, constraints) and meets_all(search.options(), constraints)
  }

  claim if result is :found(search) {
    every other: SpecSet<Int> {
      if meets_all(other, constraints) { is_as_good(search.options(), other, option_count) }
    }
  }

  claim if result is :impossible(blamed) {
    (every at in blamed { at < constraints.size })
      and every set: SpecSet<Int> { not meets_those(set, constraints, blamed) }
  }

  var search = Search {
    entries: [],
    entries_with: List.filled(2 * option_count, List<Size>()),
    states: List.filled(option_count, State.open),
    trail: [],
    picks: [],
    pending: Deque(),
    times: List.filled(option_count, Size(0)),
    given: proof_only(constraints),
  }

  for at, constraint in constraints {
    invariant search.entries.size == at and search.starts_with(constraints[..at])

    search.add(Entry { constraint })
  }

  var next: Size = 0  // No option before this one is open.
  var timer = Timer {
    picked_at: List.filled(option_count, Size(0)),
    guessed_at: constraints.size,
    patience,
  }

  var suspects = List<Literal>()
  var conflict = search.propagate()
  loop {
    invariant search.is_valid() and search.states.size == option_count
    invariant if conflict is some(at) { search.is_broken(at) } else { search.is_at_rest() }
    invariant timer.picked_at.size == option_count
      and every each in suspects { each.option < option_count }
    invariant search.starts_with(constraints) and search.given == constraints
    invariant search.is_settled_below(next)
    decreases search.distance(option_count)

    spec before = search
    if conflict is some(broken) {
      dead_end = search.dead_end(broken)
      if dead_end.times.is_empty() { return :impossible(search.given_only(dead_end.entries)) }
      next = search.back_up(dead_end)
      if timer.goes_off(search) {
        suspects = suspects_in(search.entries[constraints.size..].last_items(recent_count))
      }
    } else if search.probe(edit suspects) is some(broken) {
      conflict = broken
      timer.patience = short_patience
      proof gets_closer(before, search, before.trail.size)
      continue
    } else {
      while next < option_count and search.states[next] is not :open { next += 1 }

      if next == option_count {
        search.lone_places = search.entries.map(entry => search.lone_place(entry))
        proof all_are_met(search)
        proof is_the_best(search)
        return :found(search)
      }

      timer.picked_at[next] = search.entries.size
      search.pick(next, :picked)
    }

    spec time = min(search.trail.size, before.trail.size)
    conflict = search.propagate()
    proof gets_closer(before, search, time)
  }
}

// Wherever the other set has an option that this one lacks, it lacks an earlier one that this has.
pub spec fn is_as_good(set: SpecSet<Int>, other: SpecSet<Int>, option_count: Size) -> Bool {
  every option in 0..option_count {
    if other.has(option) and not set.has(option) {
      any earlier in 0..option { set.has(earlier) and not other.has(earlier) }
    }
  }
}

// It has settled every option, and broken no entry.
pub spec fn Search.is_finished(self) -> Bool {
  @is_valid()
    and @starts_with(@given)
    and @is_at_rest()
    and @knows_lone_places()
    and every state in @states { state is not :open }
}

pub spec fn Search.has_solved(self, option_count: Size, constraints: [Constraint]) -> Bool {
  @is_finished() and @states.size == option_count and @given == constraints
}

pub spec fn Search.leaves_out(self, option: Size) -> Bool {
  option < @states.size and not @options().has(option)
}

// The options that are in.
pub spec fn Search.options(self) -> SpecSet<Int> {
  opaque

  claim every option: Int {
    result.has(option) == (0 <= option < @states.size and @states[option].is_in() == true)
  }

  SpecSet.of(range_list(0, @states.size).filter(option => @states[option].is_in() == true))
}

pub fn Search.has(self, option: Size) -> Bool { @holds(is_in(option)) }

// Returns given constraints, and picks that rank above the option, that together leave no room for
// it.
internal fn Search.why_not(self, option: Size) -> Blame {
  proved require @is_finished() and @leaves_out(option)
  claim never panics
  claim every at in result.constraints { at < @given.size }
  claim every pick in result.picks { pick < option and @options().has(pick) }
  claim every set: SpecSet<Int> {
    if meets_those(set, @given, result.constraints) and result.picks.all(pick => set.has(pick)) {
      not set.has(option)
    }
  }

  :forced(false, by) = @states[option] else panic("the option is one that was left out")
  blame = @trace_back(by)
  prove every set: SpecSet<Int> {
    if @is_blamed(set, blame) { not set.has(option) }
  } by {
    blamed_agree(self, blame, set, option)
  }

  Blame { constraints: @given_only(blame.constraints), picks: blame.picks }
}

fn State.is_in(self) -> Bool? {
  match self {
    :open => none
    :picked => true
    :guessed(value) | :forced(value, _) => value
  }
}

fn Search.holds(self, literal: Literal) -> Bool { @states[literal.option].is_in() == literal.is_in }

fn Search.add(edit self, take entry: Entry) {
  proved require @is_valid() and @is_watchful() and entry.constraint.is_within(@states.size)
  proved require every option, state in @states {
    if state.is_chosen() {
      @holding_before(entry.constraint, @times[option]) <= entry.constraint.limit
    }
  }

  proved require if entry.learned_from is some(sources) {
    follows_from(@entries, @entries.size, sources, entry.constraint)
  }

  claim never panics
  claim @is_valid() and @is_watchful() and @entries.size == old @entries.size + 1
  claim keeps(old @entries, @entries)
  claim @entries[old @entries.size].constraint == entry.constraint
  claim @entries[old @entries.size].learned_from == entry.learned_from
  claim if old @pending.is_empty() and forces(@states, entry.constraint) { @is_about_to_force() }

  at = @entries.size
  for place, literal in entry.constraint.literals() {
    invariant every slot, listed in @entries_with {
      every other: Size {
        listed.count_of(other)
          == (old @entries_with)[slot].count_of(other)
            + if other == at { uses_of(entry.constraint.literals()[..place], slot) } else { 0 }
      }
    }

    @entries_with[literal.slot()].push(at)
  }

  entry.holding = entry.constraint.literals().count(literal => @holds(literal))
  if entry.holding >= entry.constraint.limit { @pending.push_back(at) }
  @entries.push(entry)
}

// Whether the search has run out of patience under its last pick. If so, the next time takes
// longer, since in a true puzzle guesses only add to the work.
fn Timer.goes_off(edit self, search: Search) -> Bool {
  now = search.entries.size
  picked_at = if search.picks.last() is some(pick) { @picked_at[pick] } else { 0 }
  if now - max(picked_at, @guessed_at) < @patience { return false }

  @guessed_at = now
  @patience += short_patience
  true
}

// The literals that would get past these entries, with those that they name most often last.
fn suspects_in(entries: [Entry]) -> List<Literal> {
  claim never panics
  claim every suspect in result {
    any entry in entries { entry.constraint.literals().has(suspect.opposite()) }
  }

  var counts = Map<Literal, Int>()
  for entry in entries {
    for literal in entry.constraint.literals() { counts.increment(literal.opposite()) }
  }

  counts.entry_list().sorted_by(count => count.value).map(count => count.key)
}

// Guesses at the suspects, from the last, until one breaks an entry. Returns that entry, with the
// guess still in place. Otherwise the options are as they were, and the other suspects are let go.
fn Search.probe(edit self, edit suspects: List<Literal>) -> Size? {
  proved require @is_valid() and @is_at_rest()
  proved require every suspect in suspects { suspect.option < @states.size }
  claim never panics
  claim @is_valid() and keeps(old @entries, @entries) and settles_more(old @states, @states)
  claim @entries.size == old @entries.size
  claim every suspect in suspects { suspect.option < @states.size }
  claim @agrees_until(old self, old @trail.size)
  claim if result is some(at) {
    @is_broken(at) and @digit(old @trail.size) == 1
  } else {
    @is_at_rest() and @trail.size == old @trail.size
  }

  var harmless = 0
  while harmless < harmless_limit and suspects.pop() is some(suspect) {
    invariant @is_valid() and @is_at_rest() and keeps(old @entries, @entries)
    invariant @entries.size == old @entries.size and @states == old @states
    invariant @trail.size == old @trail.size and @agrees_until(old self, @trail.size)
    decreases suspects.size

    if @states[suspect.option] is not :open { continue }
    @pick(suspect.option, :guessed(suspect.is_in))
    if @propagate() is some(broken) { return broken }
    @keep_picks(@picks.size - 1)
    harmless += 1
  }

  suspects.clear()
  none
}

fn Search.pick(edit self, option: Size, state: State) {
  proved require @is_valid() and @is_at_rest() and state.is_chosen() and @can_set(option, state)
  claim never panics
  claim @is_valid() and @is_watchful() and keeps(old @entries, @entries)
  claim @states == (old @states).with_item_at(option, state) and @trail == old @trail + [option]

  @picks.push(option)
  @set(option, state)
}

fn Search.set(edit self, option: Size, state: State) {
  proved require @is_consistent() and @can_set(option, state)
  claim never panics
  claim @is_consistent() and keeps(old @entries, @entries)
  claim if (old self).is_watchful() { @is_watchful() }
  claim @states == (old @states).with_item_at(option, state) and @trail == old @trail + [option]
  claim @entries.size == old @entries.size
  claim every at, entry in @entries { entry.holding >= (old @entries)[at].holding }

  @states[option] = state
  @times[option] = @trail.size
  @trail.push(option)
  slot = Literal { option, is_in: @has(option) }.slot()
  for place, at in @entries_with[slot] {
    invariant every other, each in @entries {
      each.holding == (old @entries)[other].holding + @entries_with[slot][..place].count_of(other)
    }

    edit entry = @entries[at]
    entry.holding += 1
    if entry.holding >= entry.constraint.limit { @pending.push_back(at) }
  }

  proof one_step_apart(old self, self, option)
  prove @is_indexed()
  prove @is_justified()
}

// Settles every option that the entries force. Returns an entry that's over its limit, if it comes
// to one.
fn Search.propagate(edit self) -> Size? {
  proved require @is_valid() and @is_watchful()
  claim never panics
  claim @is_valid() and keeps(old @entries, @entries) and settles_more(old @states, @states)
  claim if result is some(at) { @is_broken(at) } else { @is_unbroken() }
  claim @only_forces_after(old self)
  claim if (old self).is_about_to_force() { @trail.size > old @trail.size }

  while @pending.pop_front() is some(at) {
    invariant @is_valid() and @is_watchful()
    invariant if (old self).is_about_to_force() {
      @trail.size > old @trail.size or @is_about_to_force()
    }

    decreases (open_count(@states), @pending.size)

    if @entries[at].holding > @entries[at].constraint.limit { return at }
    spec constraint = @entries[at].constraint
    spec before = self
    for place in 0..@entries[at].constraint.literals().size {
      invariant at < @entries.size
        and @entries[at].constraint == constraint
        and @entries[at].holding >= constraint.limit
      invariant (@trail.size > before.trail.size
          and open_count(@states) < open_count(before.states))
        or (identical(self, before)
          and every done in constraint.literals()[..place] { @states[done.option] is not :open })

      literal = @entries[at].constraint.literals()[place]
      if @states[literal.option] is :open { @set(literal.option, :forced(not literal.is_in, at)) }
    }
  }

  none
}

fn Search.lone_place(self, entry: Entry) -> Size? {
  if entry.holding != 1 { return none }
  entry.constraint.literals().find_where(literal => @holds(literal))
}

// Some of an entry's literals, which include all that hold. One option can keep out any number of
// rivals, so each of their reasons has to find it without a look at the others.
fn Search.likely_causes(self, at: Size) -> [Literal] {
  proved require @is_indexed() and @is_counted() and @knows_lone_places() and at < @entries.size
  claim never panics
  claim every literal in result { @entries[at].constraint.literals().has(literal) }
  claim every literal in @entries[at].constraint.literals() {
    if holds(@states, literal) { result.has(literal) }
  }

  literals = @entries[at].constraint.literals()[..]
  if @lone_places[at] is some(place) { literals[place..place + 1] } else { literals }
}

// Returns an entry, with the entries and picks that made its literals hold. An entry that forces
// anything settles all its other options at once, so the literals that hold now are those that
// brought it to its limit.
fn Search.trace_back(self, start: Size) -> Blame {
  proved require @is_finished() and start < @entries.size
  claim never panics
  claim result.constraints.has(start) and @is_complete(result) and @are_picked(result.picks)
  claim every time: Size {
    if @is_unbroken() and @was_full(start, time) {
      every pick in result.picks { @times[pick] < time }
    }
  }

  var reached = Set.of([start]), picks = Set<Size>(), to_visit: List<Size> = [start]
  while to_visit.pop() is some(at) {
    invariant @lead_to(start, reached, picks) and every each in to_visit { reached.has(each) }
    invariant every each in reached {
      to_visit.has(each) or @are_traced(@entries[each].constraint.literals(), reached, picks)
    }

    decreases @entries.size - reached.size + to_visit.size

    spec visited_count = reached.size - to_visit.size
    proof size_is_bounded(reached, @entries.size)
    proof nothing_since_full(self, at)
    literals = @likely_causes(at)
    for place, literal in literals {
      invariant @lead_to(start, reached, picks) and every each in to_visit { reached.has(each) }
      invariant every each in reached {
        each == at
          or to_visit.has(each)
          or @are_traced(@entries[each].constraint.literals(), reached, picks)
      }

      invariant @are_traced(literals[..place], reached, picks)
      invariant reached.size - to_visit.size == visited_count

      if not @holds(literal) { continue }
      if @states[literal.option] is :forced(_, by) {
        if reached.add(by) { to_visit.push(by) }
      } else {
        picks.add(literal.option)
      }
    }
  }

  Blame { constraints: ascending(reached), picks: ascending(picks) }
}

fn ascending(numbers: Set<Size>) -> List<Size> {
  claim result.strictly_sorted((a, b) => a < b)
  claim every number: Size { result.has(number) == numbers.has(number) }

  numbers.keys().sorted()
}

// Replaces each learned entry with the given ones that it follows from.
fn Search.given_only(self, positions: [Size]) -> List<Size> {
  proved require are_derived(@entries) and @starts_with(@given)
  proved require every at in positions { at < @entries.size }
  claim never panics
  claim every at in result { at < @given.size }
  claim every set: SpecSet<Int> {
    if meets_those(set, @given, result) { meets_entries(set, @entries, positions) }
  }

  var reached = Set.of(positions), to_visit = copy positions
  while to_visit.pop() is some(at) {
    invariant every each in positions { reached.has(each) }
    invariant every each in to_visit { reached.has(each) }
    invariant every each in reached {
      each < @entries.size and (to_visit.has(each) or has_sources(reached, @entries[each]))
    }

    decreases @entries.size - reached.size + to_visit.size

    spec visited_count = reached.size - to_visit.size
    proof size_is_bounded(reached, @entries.size)
    sources = @entries[at].learned_from else continue
    for place, source in sources {
      invariant every each in positions { reached.has(each) }
      invariant every each in to_visit { reached.has(each) }
      invariant every each in sources[..place] { reached.has(each) }
      invariant every each in reached {
        each < @entries.size
          and (each == at or to_visit.has(each) or has_sources(reached, @entries[each]))
      }

      invariant reached.size - to_visit.size == visited_count

      if reached.add(source) { to_visit.push(source) }
    }
  }

  given = reached.keys().filter(at => @entries[at].learned_from is none).sorted()
  prove every set: SpecSet<Int> {
    if meets_those(set, @given, given) { meets_entries(set, @entries, positions) }
  } by {
    learned_are_met(@entries, reached, set, @entries.size)
  }

  given
}

// Starts from what broke an entry, and replaces the latest cause with what forced it, until backing
// up could undo that cause alone. This is known as the first unique implication point. If no cause
// is left, no pick had a part in it.
fn Search.dead_end(self, broken: Size) -> DeadEnd {
  proved require @is_valid() and @is_broken(broken)
  claim never panics
  claim @is_dead_end(result)
  claim result.times.is_empty() or @way_out(result.times) is not none

  var dead_end = DeadEnd { entries: [], times: [] }
  @add_causes(edit dead_end, broken, before: @trail.size)
  proof broken_is_a_dead_end(self, dead_end, broken)
  while not dead_end.times.is_empty() and @way_out(dead_end.times) is none {
    invariant @is_dead_end(dead_end)
    decreases (dead_end.times.last() else -1) + 1

    spec before = dead_end
    latest = dead_end.times.pop() else panic("it has a cause")
    :forced(_, by) = @states[@trail[latest]] else panic("a pick can be undone alone")
    @add_causes(edit dead_end, by, before: latest)
    proof still_a_dead_end(self, before, dead_end, latest, by)
  }

  dead_end
}

// Adds an entry, and the times at which its literals came to hold.
fn Search.add_causes(self, edit dead_end: DeadEnd, at: Size, before: Size) {
  proved require @is_valid() and at < @entries.size and are_ascending_below(dead_end.times, before)
  claim never panics
  claim dead_end.entries == old dead_end.entries + [at]
  claim are_ascending_below(dead_end.times, before)
  claim every time in old dead_end.times { dead_end.times.has(time) }
  claim @has_causes(dead_end.times, @entries[at].constraint.literals(), before)

  dead_end.entries.push(at)
  for literal in @entries[at].constraint.literals() {
    time = @times[literal.option]
    if @holds(literal) and time < before { add_in_order(edit dead_end.times, time) }
  }
}

fn add_in_order(edit numbers: List<Size>, number: Size) {
  proved require numbers.strictly_sorted((a, b) => a < b)
  claim never panics
  claim numbers.strictly_sorted((a, b) => a < b)
  claim every each: Size {
    numbers.has(each) == (each == number or (old numbers).has(each))
  }

  place = numbers.partition_point(each => each < number)
  if numbers.get(place) != number { numbers.insert(place, number) }
}

// The fewest picks to keep, so as to undo the last of these times and none of the others.
fn Search.way_out(self, times: [Size]) -> Size? {
  proved require every pick in @picks { pick < @times.size }
  claim never panics

  kept_count = match times {
    [.., last_kept, _] => @picks.partition_point(pick => @times[pick] <= last_kept)
    else => 0
  }

  first_undone = try @picks.get(kept_count)
  if @times[first_undone] <= try times.last() { kept_count } else { none }
}

// Undoes the dead end's latest cause, and learns a constraint that then forces that option the
// other way. Returns an option that no open one comes before.
fn Search.back_up(edit self, take dead_end: DeadEnd) -> Size {
  proved require @is_valid() and @starts_with(@given)
  proved require @is_dead_end(dead_end) and @way_out(dead_end.times) is not none
  claim never panics
  claim @is_valid() and @is_watchful() and keeps(old @entries, @entries)
  claim @states.size == old @states.size and @starts_with(@given)
  claim @has_no_guess() and @is_settled_below(result)
  claim @is_about_to_force() and @agrees_until(old self, @trail.size)
  claim (old self).digit(@trail.size) == 1

  learned = not_all(dead_end.times.map(time => @literal_at(time)))
  kept_count = @way_out(dead_end.times) else panic("a dead end with a cause has a way out")
  first_undone = @picks[kept_count]
  was_picked = @states[first_undone] is :picked
  @keep_picks(kept_count)

  // The new constraint rules out no set that the dead end's entries allow.
  prove every set: SpecSet<Int> {
    if meets_entries(set, @entries, dead_end.entries) { meets(set, learned) }
  }

  // All of its literals but the last still hold, so it forces that one not to.
  prove every literal in learned.literals()[..learned.limit] { holds(@states, literal) }
  prove forces(@states, learned)
  @add(Entry { constraint: learned, learned_from: dead_end.entries })
  if was_picked { first_undone } else { 0 }
}

fn Search.literal_at(self, time: Size) -> Literal {
  Literal { option: @trail[time], is_in: @has(@trail[time]) }
}

// Undoes the other picks, and all that was settled after the first of them.
fn Search.keep_picks(edit self, count: Size) {
  proved require @is_valid() and count < @picks.size
  claim never panics
  claim @is_valid()
    and @is_at_rest()
    and keeps(old @entries, @entries)
    and @entries.size == old @entries.size
  claim @is_rewound(old self) and @trail.size == @times[(old @picks)[count]]

  first_undone = @picks[count]
  @picks.truncate(count)
  @pending.clear()
  while @states[first_undone] is not :open {
    invariant @is_consistent()
      and @pending.is_empty()
      and keeps(old @entries, @entries)
      and @entries.size == old @entries.size
    invariant @is_rewound(old self) and @trail.size >= @times[first_undone]
    decreases @trail.size

    @reopen_last()
  }

  prove every at, entry in @entries { entry.holding <= entry.constraint.limit } by {
    prove (old self).holding_before((old @entries)[at].constraint, @trail.size)
      <= entry.constraint.limit
    prove entry.holding == (old self).holding_before(entry.constraint, @trail.size)
  }
}

fn Search.reopen_last(edit self) {
  proved require @is_consistent() and @pending.is_empty() and @trail.size > 0
  claim never panics
  claim @is_consistent() and keeps(old @entries, @entries) and @entries.size == old @entries.size
  claim @trail.size == old @trail.size - 1 and @is_rewound(old self)

  option = @trail.pop() else panic("some option is settled")
  slot = Literal { option, is_in: @has(option) }.slot()
  for place, at in @entries_with[slot] {
    invariant every other, each in @entries {
      each.holding == (old @entries)[other].holding - @entries_with[slot][..place].count_of(other)
    }

    @entries[at].holding -= 1
  }

  @states[option] = :open
  proof one_step_apart(self, old self, option)
  prove @is_indexed()
}
