// Once the search has finished, says which constraints and picks kept an option out.

part of search

// A search that has finished.
pub type Solution {
  search: Search,

  // For each entry in which just one literal holds, that literal's place. One option can keep out
  // any number of rivals, so each of their reasons has to find it without a look at the others.
  lone_places: List<Size?>,
}
  claim @search.is_finished() and @search.are_lone_places(@lone_places)

// The positions of some constraints, and some picked options, each in ascending order.
pub data Blame { constraints: List<Size>, picks: List<Size> }

fn Solution.new(take search: Search) -> Solution {
  proved require search.is_finished()
  claim never panics
  claim identical(result.search, old search)

  lone_places = search.entries.map(entry => search.lone_place(entry))
  Solution { search, lone_places }
}

fn Search.lone_place(self, entry: Entry) -> Size? {
  if entry.holding != 1 { return none }
  entry.constraint.literals().find_where(literal => @holds(literal))
}

pub fn Solution.has(self, option: Size) -> Bool { @search.has(option) }

// The options that are in.
pub spec fn Solution.options(self) -> SpecSet<Int> { @search.options() }

pub spec fn Solution.solves(self, option_count: Size, constraints: [Constraint]) -> Bool {
  @search.states.size == option_count and @search.given == constraints
}

pub spec fn Solution.leaves_out(self, option: Size) -> Bool {
  option < @search.states.size and not @options().has(option)
}

// Returns given constraints, and picks that rank above the option, that together leave no room for
// it.
internal fn Solution.why_not(self, option: Size) -> Blame {
  proved require @leaves_out(option)
  claim never panics
  claim every at in result.constraints { at < @search.given.size }
  claim every pick in result.picks { pick < option and @options().has(pick) }
  claim every set: SpecSet<Int> {
    if meets_those(set, @search.given, result.constraints)
        and result.picks.all(pick => set.has(pick)) {
      not set.has(option)
    }
  }

  :forced(false, by) = @search.states[option] else panic("the option is one that was left out")
  blame = @trace_back(by)
  prove every set: SpecSet<Int> {
    if @search.is_blamed(set, blame) { not set.has(option) }
  } by {
    blamed_agree(@search, blame, set, option)
  }

  Blame { constraints: @search.given_only(blame.constraints), picks: blame.picks }
}

// The literals of an entry that are worth reading, which include all that hold.
fn Solution.literals_to_trace(self, at: Size) -> [Literal] {
  proved require at < @search.entries.size
  claim never panics
  claim every literal in result { @search.entries[at].constraint.literals().has(literal) }
  claim every literal in @search.entries[at].constraint.literals() {
    if holds(@search.states, literal) { result.has(literal) }
  }

  literals = @search.entries[at].constraint.literals()[..]
  if @lone_places[at] is some(place) { literals[place..place + 1] } else { literals }
}

// Returns an entry, with the entries and picks that made its literals hold. An entry that forces
// anything settles all its other options at once, so the literals that hold now are those that
// brought it to its limit.
fn Solution.trace_back(self, start: Size) -> Blame {
  proved require start < @search.entries.size
  claim never panics
  claim result.constraints.has(start)
    and @search.is_complete(result)
    and @search.are_picked(result.picks)
  claim every time: Size {
    if @search.is_unbroken() and @search.was_full(start, time) {
      every pick in result.picks { @search.times[pick] < time }
    }
  }

  var reached = Set.of([start]), picks = Set<Size>(), to_visit: List<Size> = [start]
  while to_visit.pop() is some(at) {
    invariant @search.lead_to(start, reached, picks)
      and every each in to_visit { reached.has(each) }
    invariant every each in reached {
      to_visit.has(each)
        or @search.are_traced(@search.entries[each].constraint.literals(), reached, picks)
    }

    decreases @search.entries.size - reached.size + to_visit.size

    spec visited_count = reached.size - to_visit.size
    proof size_is_bounded(reached, @search.entries.size)
    proof nothing_since_full(@search, at)
    literals = @literals_to_trace(at)
    for place, literal in literals {
      invariant @search.lead_to(start, reached, picks)
        and every each in to_visit { reached.has(each) }
      invariant every each in reached {
        each == at
          or to_visit.has(each)
          or @search.are_traced(@search.entries[each].constraint.literals(), reached, picks)
      }

      invariant @search.are_traced(literals[..place], reached, picks)
      invariant reached.size - to_visit.size == visited_count

      if not @search.holds(literal) { continue }
      if @search.states[literal.option] is :forced(_, by) {
        if reached.add(by) { to_visit.push(by) }
      } else {
        picks.add(literal.option)
      }
    }
  }

  Blame { constraints: ascending(reached), picks: ascending(picks) }
}

fn ascending(numbers: Set<Size>) -> List<Size> {
  claim result.strictly_sorted((a, b) => a < b)
  claim every number: Size { result.has(number) == numbers.has(number) }

  numbers.keys().sorted()
}
