// Finds the best set of options that meets some constraints. Options are numbered by rank, and of
// two sets, the better is the one that has the first option on which they differ.
//
// A setting's steps count as options here (see comparisons.stet).
//
// The search picks the first option that's still open, and works out what that forces. At a dead
// end it learns a constraint, and backs up, and after many of those it tries some guesses. An
// option is only ever ruled out by picks that rank above it, so the first set found is the best.

part search/blaming, search/forcing, search/guessing, search/learning
part proofs/blame, proofs/dead_ends, proofs/progress, proofs/search

import ./constraints {
  Constraint, Literal, is_in, meets, meets_all, meets_those, not_all, slot_of, uses_of,
}
import ./indexes { Index }

// `impossible` has the positions of constraints that can't be met together, in ascending order.
pub type Answer = found(Solution) | impossible(List<Size>)

// Picks and guesses are both called decisions, since nothing forced them.
type State = open | picked | guessed(is_in: Bool) | forced(is_in: Bool, by: Size)

type Entry {
  constraint: Constraint,
  holding: Int = 0,                  // How many of its literals hold now.
  learned_from: List<Size>? = none,  // The entries that it follows from, unless it was given.
}

type Search {
  entries: List<Entry>,
  index: Index,  // Of the entries' constraints.
  states: List<State>,
  trail: List<Size>,      // The options that aren't open, in the order that they were settled.
  decisions: List<Size>,  // Those of them that were picked, and then any that was guessed.
  times: List<Size>,      // Where each option is in the trail, unless it's open.
  pending: Deque<Size>,   // The entries that have reached their limit, and not been acted on.

  // The constraints that it was asked to meet, which are those of its first entries.
  given: ProofOnly<List<Constraint>>,
}

internal fn solve(
  option_count: Size,
  constraints: [Constraint],
  patience: Size = long_patience,
) -> Answer {
  proved require option_count <= 1 << 48
  proved require every constraint in constraints { constraint.is_within(option_count) }
  claim never panics
  claim terminates
  claim if result is :found(solution) {
    solution.solves(option_count, constraints) and meets_all(solution.options(), constraints)
  }

  claim if result is :found(solution) {
    every other: SpecSet<Int> {
      if meets_all(other, constraints) { is_as_good(solution.options(), other, option_count) }
    }
  }

  claim if result is :impossible(blamed) {
    (every at in blamed { at < constraints.size })
      and every set: SpecSet<Int> { not meets_those(set, constraints, blamed) }
  }

  var search = Search(option_count, constraints)
  var guesser = Guesser(search, patience)
  var next: Size = 0  // No option before this one is open.
  var conflict = search.propagate()
  loop {
    // The search stays sound, and is still about the constraints that it was given.
    invariant search.is_valid()
      and search.states.size == option_count
      and search.starts_with(constraints)
      and search.given == constraints
    invariant if conflict is some(at) { search.is_broken(at) } else { search.is_at_rest() }
    invariant search.is_settled_below(next)
    decreases search.distance(option_count)

    spec before = search
    if conflict is some(broken) {
      dead_end = search.dead_end(broken)
      if dead_end.times.is_empty() { return :impossible(search.given_only(dead_end.entries)) }
      next = search.back_up(dead_end)
      guesser.note_dead_end(search)
    } else if guesser.guess(edit search) is some(broken) {
      conflict = broken
      proof gets_closer(before, search, before.trail.size)
      continue
    } else {
      while next < option_count and search.states[next] is not :open { next += 1 }

      if next == option_count {
        proof all_are_met(search)
        proof is_the_best(search)
        return :found(Solution(search))
      }

      guesser.note_pick(search, next)
      search.decide(next, :picked)
    }

    spec time = min(search.trail.size, before.trail.size)
    conflict = search.propagate()
    proof gets_closer(before, search, time)
  }
}

// Wherever the other set has an option that this one lacks, it lacks an earlier one that this has.
pub spec fn is_as_good(set: SpecSet<Int>, other: SpecSet<Int>, option_count: Size) -> Bool {
  every option in 0..option_count {
    if other.has(option) and not set.has(option) {
      any earlier in 0..option { set.has(earlier) and not other.has(earlier) }
    }
  }
}
