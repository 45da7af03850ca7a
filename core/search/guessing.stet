// Picking in turn can meet one obstacle in countless forms, as when many choices depend on a
// version whose turn comes later. So when it has met many dead ends under one pick, the search
// guesses at the options that those keep naming, one at a time. A guess is only there to be learned
// from, and is undone whether or not it leads to a dead end.

part of search

// How many dead ends the search meets under one pick before it turns to guesses. What it learns
// from those tends to make reasons longer, so a search that has to give reasons waits longer at
// first.
internal const short_patience = 16
const long_patience = 256

// A round of guesses is drawn from this many dead ends, and ends when this many in a row are
// harmless.
const recent_count = 32
const harmless_limit = 16

// Tells when it's time for guesses, and makes them. Its clock is the search's number of entries, as
// each dead end adds one.
type Guesser {
  started_at: Size,
  picked_at: List<Size>,  // When each option was last picked.
  guessed_at: Size,       // When the last round of guesses began.
  patience: Size,
  suspects: List<Literal> = [],  // What's left to guess in this round, with the likeliest last.
}

fn Guesser.new(search: Search, patience: Size) -> Guesser {
  claim result.is_for(search)

  now = search.entries.size
  picked_at = List.filled(search.states.size, Size(0))
  Guesser { started_at: now, picked_at, guessed_at: now, patience }
}

fn Guesser.note_pick(edit self, search: Search, option: Size) {
  @picked_at[option] = search.entries.size
}

// Begins a round of guesses, if its patience has run out under the search's last pick. The next
// round then has to wait longer, since in a true puzzle guesses only add to the work.
fn Guesser.note_dead_end(edit self, search: Search) {
  proved require search.is_valid() and @is_for(search)
  claim never panics
  claim @is_for(search)

  now = search.entries.size
  picked_at = if search.decisions.last() is some(pick) { @picked_at[pick] } else { 0 }
  if now - max(picked_at, @guessed_at) < @patience { return }

  @guessed_at = now
  @patience += short_patience
  @suspects = suspects_in(search.entries[@started_at..].last_items(recent_count))
}

// The literals that would get past these entries, with those that they name most often last.
fn suspects_in(entries: [Entry]) -> List<Literal> {
  claim never panics
  claim every suspect in result {
    any entry in entries { entry.constraint.literals().has(suspect.opposite()) }
  }

  var counts = Map<Literal, Int>()
  for entry in entries {
    for literal in entry.constraint.literals() { counts.increment(literal.opposite()) }
  }

  counts.entry_list().sorted_by(count => count.value).map(count => count.key)
}

// Guesses at the suspects until one breaks an entry, and returns that entry, with the guess still
// in place. Otherwise the search's options are as they were, and the round is over.
fn Guesser.guess(edit self, edit search: Search) -> Size? {
  proved require search.is_valid() and search.is_at_rest() and @is_for(search)
  claim never panics
  claim search.is_valid() and @is_for(search) and settles_more(old search.states, search.states)
  claim keeps(old search.entries, search.entries) and search.entries.size == old search.entries.size
  claim search.agrees_until(old search, old search.trail.size)
  claim if result is some(at) {
    search.is_broken(at) and search.digit(old search.trail.size) == 1
  } else {
    search.is_at_rest() and search.trail.size == old search.trail.size
  }

  var harmless = 0
  while harmless < harmless_limit and @suspects.pop() is some(suspect) {
    invariant search.is_valid() and search.is_at_rest() and @is_for(search)
    invariant search.entries.size == old search.entries.size and search.states == old search.states
    invariant search.trail.size == old search.trail.size
    invariant search.agrees_until(old search, search.trail.size)
    decreases @suspects.size

    if search.states[suspect.option] is not :open { continue }
    search.decide(suspect.option, :guessed(suspect.is_in))
    if search.propagate() is some(broken) {
      @patience = short_patience  // Guessing has paid off, so the next round needn't wait long.
      return broken
    }

    search.keep_decisions(search.decisions.size - 1)
    harmless += 1
  }

  @suspects.clear()
  none
}
