// Why there's only one best set, and when a newer table keeps it.

part of newer_tables

pub proof fn best_stays(
  older: Table,
  newer: Table,
  parties: [Party],
  prefers: [Text],
  was: SpecSet<Text>,
  now: SpecSet<Text>,
) {
  require only_adds_extensions(older, newer, parties)
  require is_best(was, older, parties, prefers), is_best(now, newer, parties, prefers)
  claim (every option: Text { was.has(option) == now.has(option) })
    == not needs_an_extension(was, older, newer)

  same_workable_sets(older, newer, parties)
  if not needs_an_extension(was, older, newer) {
    prove every a: Text {
      every b: Text {
        if comes_before(older.choices, prefers, a, b) { comes_before(newer.choices, prefers, a, b) }
      }
    } by {
      same_order(older, newer, prefers, a, b)
    }

    prove every option: Text { was.has(option) == now.has(option) } by {
      no_ties(was, now, newer, prefers, option)
    }
  }
}

pub proof fn same_workable_sets(older: Table, newer: Table, parties: [Party]) {
  require only_adds_extensions(older, newer, parties)
  claim every set: SpecSet<Text> {
    is_workable(set, newer, parties)
      == (is_workable(set, older, parties) and not needs_an_extension(set, older, newer))
  } by {
    prove every option: Text {
      if older.declares(option) { newer.declares(option) }
    }

    same_obedience(older, newer, set)
  }
}

proof fn same_obedience(older: Table, newer: Table, set: SpecSet<Text>) {
  require keeps_rules(older, newer),
    every option: Text {
      if set.has(option) { older.declares(option) }
    }

  claim (every rule in newer.rules { obeys(set, rule) })
    == ((every rule in older.rules { obeys(set, rule) })
      and not needs_an_extension(set, older, newer))

  prove every was in older.rules {
    every now in newer.rules {
      if is_same_rule(older, was, now) { obeys(set, was) == obeys(set, now) }
    }
  }
}

proof fn same_order(older: Table, newer: Table, prefers: [Text], a: Text, b: Text) {
  require keeps_choices(older, newer), comes_before(older.choices, prefers, a, b)
  claim comes_before(newer.choices, prefers, a, b)

  a_was = choice_number(older, a)
  b_was = choice_number(older, b)
  a_now =
    newer.choices.find_where(now => is_same_choice(older, older.choices[a_was], now)) else never
  b_now =
    newer.choices.find_where(now => is_same_choice(older, older.choices[b_was], now)) else never
  if a_was == b_was {
    filter_keeps_order(older, newer.choices[b_now].options, a, b)
  } else {
    choices_stay_in_order(older.choices, newer.choices, a_was, b_was, a_now, b_now)
  }
}

proof fn choices_stay_in_order(
  was: [Choice],
  now: [Choice],
  a_was: Int,
  b_was: Int,
  a_now: Int,
  b_now: Int,
) {
  require keeps_order(was, now), was.all_distinct(choice => choice.name)
  require 0 <= a_was < b_was < was.size, 0 <= a_now < now.size, 0 <= b_now < now.size
  require was[a_was].name == now[a_now].name, was[b_was].name == now[b_now].name
  claim a_now < b_now
}

proof fn filter_keeps_order(table: Table, options: [Text], a: Text, b: Text) {
  claim if appears_before(options.filter(option => table.declares(option)), a, b) {
    appears_before(options, a, b)
  }

  if options.size > 0 { filter_keeps_order(table, options[..options.size - 1], a, b) }
}

spec fn is_no_worse(
  set: SpecSet<Text>,
  other: SpecSet<Text>,
  table: Table,
  prefers: [Text],
) -> Bool {
  every option: Text {
    if other.has(option) and not set.has(option) {
      any earlier: Text {
        set.has(earlier)
          and not other.has(earlier)
          and comes_before(table.choices, prefers, earlier, option)
      }
    }
  }
}

// If each of two sets is no worse than the other, they can't differ on any option, since they would
// also have to differ on an earlier one.
proof fn no_ties(a: SpecSet<Text>, b: SpecSet<Text>, table: Table, prefers: [Text], option: Text) {
  require is_no_worse(a, b, table, prefers), is_no_worse(b, a, table, prefers)
  decreases (
    choice_number(table, option),
    place_in(prefers, option),
    place_in_choice(table, option),
  )
  claim a.has(option) == b.has(option)

  prove every earlier: Text {
    if comes_before(table.choices, prefers, earlier, option) { a.has(earlier) == b.has(earlier) }
  } by {
    no_ties(a, b, table, prefers, earlier)
  }
}

spec fn choice_number(table: Table, option: Text) -> Int {
  table.choices.find_where(choice => choice.options.has(option)) else table.choices.size
}

spec fn place_in(options: [Text], option: Text) -> Int {
  options.find_where(each => each == option) else options.size
}

spec fn place_in_choice(table: Table, option: Text) -> Int {
  choice = table.choices.get(choice_number(table, option)) else return 0
  place_in(choice.options, option)
}
