// Why there's only one best agreement, and when a newer table keeps it.

part of newer_tables

pub proof fn best_stays(
  older: Table,
  newer: Table,
  parties: [Party],
  leader: Party,
  was: Terms,
  now: Terms,
) {
  require only_adds_extensions(older, newer, parties)
  require is_best(was, older, parties, leader), is_best(now, newer, parties, leader)
  claim ((every option: Text { was.has(option) == now.has(option) })
      and every setting, _ in older.settings { was.value(setting) == now.value(setting) })
    == not needs_an_extension(was, older, newer)

  same_workable_terms(older, newer, parties)
  if not needs_an_extension(was, older, newer) {
    prove every a: Subject {
      every b: Subject {
        if comes_before(older.choices, leader.prefers, a, b) {
          comes_before(newer.choices, leader.prefers, a, b)
        }
      }
    } by {
      same_order(older, newer, leader.prefers, a, b)
    }

    same_settings(older, newer)
    prove every subject: Subject {
      does_better(was, now, subject, older, leader) == does_better(was, now, subject, newer, leader)
        and does_better(now, was, subject, older, leader)
          == does_better(now, was, subject, newer, leader)
    }

    prove every option: Text { was.has(option) == now.has(option) } by {
      no_ties(was, now, newer, leader, :option(option))
    }

    prove every setting, _ in older.settings { was.value(setting) == now.value(setting) } by {
      no_ties(was, now, newer, leader, :setting(setting))
    }
  }
}

pub proof fn same_workable_terms(older: Table, newer: Table, parties: [Party]) {
  require only_adds_extensions(older, newer, parties)
  claim every terms: Terms {
    is_workable(terms, newer, parties)
      == (is_workable(terms, older, parties) and not needs_an_extension(terms, older, newer))
  } by {
    prove every option: Text {
      if older.declares(option) { newer.declares(option) }
    }

    same_settings(older, newer)
    same_obedience(older, newer, terms)
    prove every party in parties {
      every setting: Text {
        accepts(older, party, setting, terms.value(setting))
          == accepts(newer, party, setting, terms.value(setting))
      }
    }
  }
}

pub proof fn same_settings(older: Table, newer: Table) {
  require keeps_choices(older, newer)
  claim every setting: Text { older.settings.get(setting) == newer.settings.get(setting) }
}

proof fn same_obedience(older: Table, newer: Table, terms: Terms) {
  require keeps_rules(older, newer),
    every option: Text {
      if terms.has(option) { older.declares(option) }
    }

  claim (every rule in newer.rules { obeys(terms, rule) })
    == ((every rule in older.rules { obeys(terms, rule) })
      and not needs_an_extension(terms, older, newer))

  prove every was in older.rules {
    every now in newer.rules {
      if is_same_rule(older, was, now) { obeys(terms, was) == obeys(terms, now) }
    }
  }
}

proof fn same_order(older: Table, newer: Table, prefers: [Text], a: Subject, b: Subject) {
  require keeps_choices(older, newer), comes_before(older.choices, prefers, a, b)
  claim comes_before(newer.choices, prefers, a, b)

  a_was = choice_number(older, a)
  b_was = choice_number(older, b)
  a_now =
    newer.choices.find_where(now => is_same_choice(older, older.choices[a_was], now)) else never
  b_now =
    newer.choices.find_where(now => is_same_choice(older, older.choices[b_was], now)) else never
  if a_was == b_was {
    if a is :option(first) and b is :option(second) {
      filter_keeps_order(older, newer.choices[b_now].options, first, second)
    }
  } else {
    choices_stay_in_order(older.choices, newer.choices, a_was, b_was, a_now, b_now)
  }
}

proof fn choices_stay_in_order(
  was: [Choice],
  now: [Choice],
  a_was: Int,
  b_was: Int,
  a_now: Int,
  b_now: Int,
) {
  require keeps_order(was, now), was.all_distinct(choice => choice.name)
  require 0 <= a_was < b_was < was.size, 0 <= a_now < now.size, 0 <= b_now < now.size
  require was[a_was].name == now[a_now].name, was[b_was].name == now[b_now].name
  claim a_now < b_now
}

proof fn filter_keeps_order(table: Table, options: [Text], a: Text, b: Text) {
  claim if appears_before(options.filter(option => table.declares(option)), a, b) {
    appears_before(options, a, b)
  }

  if options.size > 0 { filter_keeps_order(table, options[..options.size - 1], a, b) }
}

// If each of two terms is no worse than the other, they can't differ on anything, since they would
// also have to differ on something earlier.
proof fn no_ties(a: Terms, b: Terms, table: Table, leader: Party, subject: Subject) {
  require is_no_worse(a, b, table, leader), is_no_worse(b, a, table, leader)
  decreases (
    choice_number(table, subject),
    place_in(leader.prefers, subject),
    place_in_choice(table, subject),
  )
  claim are_level(a, b, subject, table, leader)

  prove every earlier: Subject {
    if comes_before(table.choices, leader.prefers, earlier, subject) {
      are_level(a, b, earlier, table, leader)
    }
  } by {
    no_ties(a, b, table, leader, earlier)
  }
}

spec fn are_level(a: Terms, b: Terms, subject: Subject, table: Table, leader: Party) -> Bool {
  not does_better(a, b, subject, table, leader) and not does_better(b, a, subject, table, leader)
}

spec fn choice_number(table: Table, subject: Subject) -> Int {
  table.choices.find_where(choice => settles(choice, subject)) else table.choices.size
}

spec fn place_in(options: [Text], subject: Subject) -> Int {
  :option(option) = subject else return 0
  options.find_where(each => each == option) else options.size
}

spec fn place_in_choice(table: Table, subject: Subject) -> Int {
  choice = table.choices.get(choice_number(table, subject)) else return 0
  place_in(choice.options, subject)
}
