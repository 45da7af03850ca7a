// When a newer table's extensions change an agreement. Only proofs and tests use this module. Its
// conditions are ordinary functions, so that a test can show that real tables meet them.

part proofs/newer_tables

import ./meaning {
  Subject, Terms, accepts, comes_before, does_better, is_best, is_no_worse, is_workable, obeys,
  settles,
}
import ./parties { Party }
import ./tables { Choice, Rule, Table }

// The newer table only adds options that some party lacks, optional choices to hold them, and rules
// that name them. It may also add them to the older choices, and to the older rules' alternatives.
// It has the same settings.
pub fn only_adds_extensions(older: Table, newer: Table, parties: [Party]) -> Bool {
  keeps_choices(older, newer) and keeps_rules(older, newer) and newer.choices.all(choice => {
    choice.options.all(
      option => older.declares(option) or parties.any(party => not party.supports.has(option))
    )
  })
}

// A rule makes an agreed option or value require an added option, and offers no agreed option in
// its place.
pub spec fn needs_an_extension(agreed: Terms, older: Table, newer: Table) -> Bool {
  any rule in newer.rules {
    match rule {
      :requires(option, any_of) => agreed.has(option) and only_added_would_do(any_of, agreed, older)
      :above_requires(setting, number, any_of) =>
        agreed.value(setting) > number and only_added_would_do(any_of, agreed, older)
      :below_requires(setting, number, any_of) =>
        agreed.value(setting) < number and only_added_would_do(any_of, agreed, older)
      :excludes(_, _) | :requires_at_least(_, _, _) | :requires_at_most(_, _, _) => false
    }
  }
}

pub spec fn only_added_would_do(any_of: [Text], agreed: Terms, older: Table) -> Bool {
  (any other in any_of { not older.declares(other) })
    and every other in any_of { not agreed.has(other) }
}

fn keeps_choices(older: Table, newer: Table) -> Bool {
  older.choices.all(was => newer.choices.any(now => is_same_choice(older, was, now)))
    and newer.choices.all(
      now => is_added_choice(older, now)
        or older.choices.any(was => is_same_choice(older, was, now))
    )
    and keeps_order(older.choices, newer.choices)
}

fn is_same_choice(older: Table, was: Choice, now: Choice) -> Bool {
  now.name == was.name
    and now.kind == was.kind
    and now.numbers == was.numbers
    and now.options.filter(option => older.declares(option)) == was.options
}

fn is_added_choice(older: Table, choice: Choice) -> Bool {
  choice.kind is not :exactly_one
    and choice.numbers is none
    and choice.options.all(option => not older.declares(option))
}

// Any two choices that are in both lists are in the same order in each.
fn keeps_order(a: [Choice], b: [Choice]) -> Bool {
  every a_second, second in a {
    every a_first in 0..a_second {
      every b_first, first in b {
        every b_second in 0..b_first {
          first.name != a[a_first].name or second.name != b[b_second].name
        }
      }
    }
  }
}

fn keeps_rules(older: Table, newer: Table) -> Bool {
  older.rules.all(was => newer.rules.any(now => is_same_rule(older, was, now)))
    and newer.rules.all(
      now => older.rules.has(now) or now.options().any(option => not older.declares(option))
    )
}

fn is_same_rule(older: Table, was: Rule, now: Rule) -> Bool {
  match now {
    :requires(option, any_of) =>
      was == :requires(option, any_of.filter(other => older.declares(other)))
    :above_requires(setting, number, any_of) =>
      was == :above_requires(setting, number, any_of.filter(other => older.declares(other)))
    :below_requires(setting, number, any_of) =>
      was == :below_requires(setting, number, any_of.filter(other => older.declares(other)))
    :excludes(_, _) | :requires_at_least(_, _, _) | :requires_at_most(_, _, _) => was == now
  }
}
