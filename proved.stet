// Laws that compare two calls of settle. This file is only here for its proofs.

import ./core/meaning { are_copies, are_same_messages }
import ./core/newer_tables {
  best_stays, needs_an_extension, only_adds_extensions, same_settings, same_workable_terms,
}
import ./core/tallies { filter_keeps_ranks, same_tally, still_one_message }
import ./negotiate { Party, Table, settle }

// The same messages have the same outcome, or else none. The next three show what that covers.
pub proof fn same_outcome(table: Table, a: [Party], b: [Party], leader: Str) {
  require are_same_messages(table, a, b, leader)
  claim if settle(table, a, leader) returns first {
    settle(table, b, leader) returns second and identical(first, second)
  }

  still_one_message(table, a, b, leader)
  same_tally(table, a, b, leader)
}

// The entries may be in any order.
pub proof fn any_order_is_the_same_messages(table: Table, a: [Party], b: [Party], leader: Str) {
  require is_permutation(a, b)
  claim are_same_messages(table, a, b, leader)
}

// Any of them may be sent again, however often.
pub proof fn repeats_are_the_same_messages(table: Table, a: [Party], b: [Party], leader: Str) {
  require every party in a { b.has(party) }, every party in b { a.has(party) }
  claim are_same_messages(table, a, b, leader)
}

// Any of them may list what it supports, insists on, accepts and targets in another order, and gain
// or lose optional names that the table doesn't declare. It's then still a copy of what it was.
pub proof fn order_and_undeclared_names_leave_a_copy(
  table: Table,
  a: Party,
  b: Party,
  leader: Str,
) {
  require a.name == b.name, every option: Text { a.insists.has(option) == b.insists.has(option) }
  require every option: Text {
    if table.declares(option) { a.supports.has(option) == b.supports.has(option) }
  }

  require every setting, _ in table.settings {
    a.ranges.get(setting) == b.ranges.get(setting)
      and a.targets.get(setting) == b.targets.get(setting)
  }

  require a.prefers.filter(option => table.declares(option))
    == b.prefers.filter(option => table.declares(option))
  claim are_copies(table, a, b, leader)

  filter_keeps_ranks(table, a.prefers)
  filter_keeps_ranks(table, b.prefers)
}

// If a newer table only adds extensions that some party lacks, a clash stays a clash. An agreement
// keeps the same options and values exactly when none of them now needs one of those extensions.
pub proof fn same_options_under_newer_table(
  older: Table,
  newer: Table,
  parties: [Party],
  leader: Str,
) {
  require only_adds_extensions(older, newer, parties)
  claim if settle(older, parties, leader) returns before
      and settle(newer, parties, leader) returns after {
    match before {
      :clash(_) => after is :clash(_)
      :agreed(was) => (after is :agreed(now)
          and (every option: Text { now.has(option) == was.has(option) })
          and every setting: Text { now.value(setting) == was.value(setting) })
        == not needs_an_extension(was.terms(), older, newer)
    }
  }

  same_workable_terms(older, newer, parties)
  if settle(older, parties, leader) returns :agreed(was)
      and settle(newer, parties, leader) returns :agreed(now)
      and parties.first_where(party => party.name == leader) is some(leading) {
    best_stays(older, newer, parties, leading, was.terms(), now.terms())
    same_settings(older, newer)
    prove every setting: Text {
      if was.terms().value(setting) == now.terms().value(setting) {
        was.value(setting) == now.value(setting)
      }
    }
  }
}
