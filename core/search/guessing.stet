// Picking in turn can meet one obstacle in countless forms, as when many choices depend on a
// version whose turn comes later. So when it has met many dead ends under one pick, the search
// guesses at the options that those keep naming, one at a time. A guess is only there to be learned
// from, and is undone whether or not it leads to a dead end.

part of search

// How many dead ends the search meets under one pick before it turns to guesses. What it learns
// from those tends to make reasons longer, so a search that has to give reasons waits longer at
// first.
internal const short_patience = 16
const long_patience = 256

// A round of guesses is drawn from this many dead ends, and ends when this many in a row are
// harmless.
const recent_count = 32
const harmless_limit = 16

// Tells when it's time for guesses. Its clock is the number of entries, as each dead end adds one.
type Timer { picked_at: List<Size>, guessed_at: Size, patience: Size }

// Whether the search has run out of patience under its last pick. If so, the next time takes
// longer, since in a true puzzle guesses only add to the work.
fn Timer.goes_off(edit self, search: Search) -> Bool {
  now = search.entries.size
  picked_at = if search.decisions.last() is some(pick) { @picked_at[pick] } else { 0 }
  if now - max(picked_at, @guessed_at) < @patience { return false }

  @guessed_at = now
  @patience += short_patience
  true
}

// The literals that would get past these entries, with those that they name most often last.
fn suspects_in(entries: [Entry]) -> List<Literal> {
  claim never panics
  claim every suspect in result {
    any entry in entries { entry.constraint.literals().has(suspect.opposite()) }
  }

  var counts = Map<Literal, Int>()
  for entry in entries {
    for literal in entry.constraint.literals() { counts.increment(literal.opposite()) }
  }

  counts.entry_list().sorted_by(count => count.value).map(count => count.key)
}

// Guesses at the suspects, from the last, until one breaks an entry. Returns that entry, with the
// guess still in place. Otherwise the options are as they were, and the other suspects are let go.
fn Search.probe(edit self, edit suspects: List<Literal>) -> Size? {
  proved require @is_valid() and @is_at_rest()
  proved require every suspect in suspects { suspect.option < @states.size }
  claim never panics
  claim @is_valid() and keeps(old @entries, @entries) and settles_more(old @states, @states)
  claim @entries.size == old @entries.size
  claim every suspect in suspects { suspect.option < @states.size }
  claim @agrees_until(old self, old @trail.size)
  claim if result is some(at) {
    @is_broken(at) and @digit(old @trail.size) == 1
  } else {
    @is_at_rest() and @trail.size == old @trail.size
  }

  var harmless = 0
  while harmless < harmless_limit and suspects.pop() is some(suspect) {
    invariant @is_valid() and @is_at_rest() and keeps(old @entries, @entries)
    invariant @entries.size == old @entries.size and @states == old @states
    invariant @trail.size == old @trail.size and @agrees_until(old self, @trail.size)
    decreases suspects.size

    if @states[suspect.option] is not :open { continue }
    @decide(suspect.option, :guessed(suspect.is_in))
    if @propagate() is some(broken) { return broken }
    @keep_decisions(@decisions.size - 1)
    harmless += 1
  }

  suspects.clear()
  none
}
