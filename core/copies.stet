// Drops the later copies of a message that arrived more than once.

part proofs/copies

import ./meaning {
  are_copies, have_same_demands, have_same_support, have_same_wishes, is_one_message, rank_alike,
}
import ./parties { Party, PartyError, in_turn, range_for, same_turns, target_for }
import ./tables { Table }

// The first entry of each party, sorted by name.
pub fn first_copies(table: Table, parties: [Party], leader: Str) -> List<Party> fails PartyError {
  claim never panics
  claim if fails {
    fails :duplicate_party(name) and not is_one_message(table, parties, name, leader)
  }

  claim if succeeds { result.strictly_sorted((a, b) => a.name < b.name) }
  claim if succeeds {
    every kept in result {
      any party in parties { identical(kept, party) }
    }
  }

  claim if succeeds and parties.any(party => party.name == leader) {
    every party in parties {
      any kept in result { are_copies(table, party, kept, leader) }
    }
  }

  var sorted = parties.sorted_by(party => party.name[..])
  has_repeats = any at in 1..sorted.size { sorted[at - 1].name == sorted[at].name }
  if not has_repeats { return sorted }

  check_repeats(sorted, (a, b) => support_the_same(table, a, b))

  // If copies could ask for different things, the outcome would depend on which arrived first.
  // Without a leader there's no outcome, and the tally reports that instead.
  if sorted.any(party => party.name == leader) {
    check_repeats(sorted, (a, b) => ask_the_same(table, a, b, leader))
  }

  proof dedup_keeps_copies(table, sorted, leader)
  sorted.dedup_by(party => party.name[..])
  sorted
}

fn check_repeats(sorted: [Party], are_same: pure fn(Party, Party) -> Bool) fails PartyError {
  claim if succeeds {
    every at in 1..sorted.size {
      sorted[at - 1].name != sorted[at].name or are_same(sorted[at - 1], sorted[at])
    }
  }

  claim if fails {
    fails :duplicate_party(name) and any at in 1..sorted.size {
      sorted[at - 1].name == name
        and sorted[at].name == name
        and not are_same(sorted[at - 1], sorted[at])
    }
  }

  for at in 1..sorted.size {
    if sorted[at - 1].name == sorted[at].name and not are_same(sorted[at - 1], sorted[at]) {
      fail :duplicate_party(sorted[at].name)
    }
  }
}

fn support_the_same(table: Table, a: Party, b: Party) -> Bool {
  claim result == have_same_support(table, a, b)

  a.supports.all(option => b.supports.has(option) or not table.declares(option))
    and b.supports.all(option => a.supports.has(option) or not table.declares(option))
}

fn ask_the_same(table: Table, a: Party, b: Party, leader: Str) -> Bool {
  claim never panics
  claim terminates
  claim result
    == (have_same_demands(table, a, b) and if a.name == leader { have_same_wishes(table, a, b) })

  demand_the_same(table, a, b) and (a.name != leader or lead_the_same(table, a, b))
}

// Undeclared names count among what's insisted on, since insisting on one is a clash.
fn demand_the_same(table: Table, a: Party, b: Party) -> Bool {
  claim result == have_same_demands(table, a, b)

  a.insists == b.insists and table.settings.all((setting, numbers) => {
    range_for(a, setting, numbers) == range_for(b, setting, numbers)
  })
}

fn lead_the_same(table: Table, a: Party, b: Party) -> Bool {
  claim result == have_same_wishes(table, a, b)

  a_preferred = Set.of(a.prefers)
  b_preferred = Set.of(b.prefers)
  prove every choice in table.choices {
    (in_turn(choice, a_preferred) == in_turn(choice, b_preferred))
      == rank_alike(choice, a.prefers, b.prefers)
  } by {
    same_turns(choice, a.prefers, b.prefers)
  }

  table.choices.all(choice => in_turn(choice, a_preferred) == in_turn(choice, b_preferred))
    and table.settings.all((setting, numbers) => {
      target_for(a, setting, numbers) == target_for(b, setting, numbers)
    })
}
