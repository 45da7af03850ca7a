// Drops the later copies of a message that arrived more than once.

import ./parties { Party, PartyError, in_turn, range_for, target_for }
import ./tables { Table }

// The first entry of each party, sorted by name.
pub fn first_copies(table: Table, parties: [Party], leader: Str) -> List<Party> fails PartyError {
  var sorted = parties.sorted_by(party => party.name[..])
  has_repeats = any at in 1..sorted.size { sorted[at - 1].name == sorted[at].name }
  if not has_repeats { return sorted }

  check_repeats(sorted, (a, b) => support_the_same(table, a, b))

  // If copies could ask for different things, the outcome would depend on which arrived first.
  // Without a leader there's no outcome, and the tally reports that instead.
  if sorted.any(party => party.name == leader) {
    check_repeats(sorted, (a, b) => {
      demand_the_same(table, a, b) and (a.name != leader or lead_the_same(table, a, b))
    })
  }

  sorted.dedup_by(party => party.name[..])
  sorted
}

fn check_repeats(sorted: [Party], are_same: pure fn(Party, Party) -> Bool) fails PartyError {
  for at in 1..sorted.size {
    if sorted[at - 1].name == sorted[at].name and not are_same(sorted[at - 1], sorted[at]) {
      fail :duplicate_party(sorted[at].name)
    }
  }
}

fn support_the_same(table: Table, a: Party, b: Party) -> Bool {
  a.supports.all(option => b.supports.has(option) or not table.declares(option))
    and b.supports.all(option => a.supports.has(option) or not table.declares(option))
}

// Undeclared names count among what's insisted on, since insisting on one is a clash.
fn demand_the_same(table: Table, a: Party, b: Party) -> Bool {
  a.insists == b.insists and table.settings.all((setting, numbers) => {
    range_for(a, setting, numbers) == range_for(b, setting, numbers)
  })
}

fn lead_the_same(table: Table, a: Party, b: Party) -> Bool {
  a_preferred = Set.of(a.prefers)
  b_preferred = Set.of(b.prefers)
  table.choices.all(choice => in_turn(choice, a_preferred) == in_turn(choice, b_preferred))
    and table.settings.all((setting, numbers) => {
      target_for(a, setting, numbers) == target_for(b, setting, numbers)
    })
}
