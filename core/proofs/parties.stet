// Why the tally is right, and keeps no trace of the lists' order or of unknown optional names.

part of parties

pub proof fn same_tally(table: Table, a: [Party], b: [Party], leader: Str) {
  require are_same_parties(table, a, b)
  claim if tally(table, a, leader) returns first and tally(table, b, leader) returns second {
    identical(first, second)
  }

  if first_copies(table, a, leader) returns x and first_copies(table, b, leader) returns y {
    sorting_lines_up(table, x, y)
    same_tally_in_order(table, x, y, leader)
  }
}

spec fn line_up(table: Table, a: [Party], b: [Party]) -> Bool {
  a.size == b.size and every at in 0..a.size { are_alike(table, a[at], b[at]) }
}

proof fn sorting_lines_up(table: Table, a: [Party], b: [Party]) {
  require are_same_parties(table, a, b)
  require a.strictly_sorted((p, q) => p.name < q.name), b.strictly_sorted((p, q) => p.name < q.name)
  claim line_up(table, a, b)

  same_members_sorted(a.map(party => party.name), b.map(party => party.name), (x, y) => x < y)
}

proof fn same_tally_in_order(table: Table, a: [Party], b: [Party], leader: Str) {
  require line_up(table, a, b)
  claim if tally_in_order(table, a, leader) returns first
      and tally_in_order(table, b, leader) returns second {
    identical(first, second)
  }

  maps_go_by_entries()
  same_first_unknown(table, a, b)
  if a.find_where(party => party.name == leader) is some(at) {
    prove b.find_where(party => party.name == leader) == at
    same_scales(table, a, b, a[at], b[at])
  }

  prove every option: Text { names_insisting(a, option) == names_insisting(b, option) } by {
    same_names(table, a, b, option)
  }

  // The groups may differ in who lacks an undeclared option, but the ranking has none of those.
  prove every option: Text {
    if table.declares(option) { names_lacking(a, option) == names_lacking(b, option) }
  } by {
    same_names(table, a, b, option)
  }
}

proof fn same_scales(table: Table, a: [Party], b: [Party], a_leader: Party, b_leader: Party) {
  require line_up(table, a, b), a.size > 0, are_alike(table, a_leader, b_leader)
  claim identical(scales_of(table, a, a_leader), scales_of(table, b, b_leader))

  maps_go_by_entries()
  prove every setting, numbers in table.settings {
    every ruled: Map<Text, List<Comparison>> {
      identical(
        scale_of(setting, numbers, ruled, a, a_leader),
        scale_of(setting, numbers, ruled, b, b_leader),
      )
    }
  } by {
    prove a.map(party => party.name) == b.map(party => party.name)
    prove ranges(a, setting, numbers) == ranges(b, setting, numbers)
  }
}

proof fn same_first_unknown(table: Table, a: [Party], b: [Party]) {
  require line_up(table, a, b)
  claim first_unknown(table, a) == first_unknown(table, b)
}

spec fn is_unknown(table: Table, parties: [Party], option: Str) -> Bool {
  not table.declares(option) and any party in parties { party.insists.has(option) }
}

spec fn names_lacking(parties: [Party], option: Str) -> [Text] {
  last = parties.last() else return []
  before = names_lacking(parties[..parties.size - 1], option)
  if last.supports.has(option) { before } else { before + [last.name] }
}

spec fn names_insisting(parties: [Party], option: Str) -> [Text] {
  last = parties.last() else return []
  before = names_insisting(parties[..parties.size - 1], option)
  if last.insists.has(option) { before + [last.name] } else { before }
}

proof fn same_names(table: Table, a: [Party], b: [Party], option: Text) {
  require line_up(table, a, b)
  claim names_insisting(a, option) == names_insisting(b, option)
  claim if table.declares(option) { names_lacking(a, option) == names_lacking(b, option) }

  if a.size > 0 { same_names(table, a[..a.size - 1], b[..b.size - 1], option) }
}

// Each group has comparisons of its own setting, including all that the rules make.
spec fn are_grouped(ruled: Map<Text, List<Comparison>>, table: Table) -> Bool {
  (every setting, group in ruled {
    every each in group { each.setting == setting }
  })
    and every rule in table.rules {
      if rule.comparison() is some(each) {
        ruled.get(each.setting) is some(group) and group.has(each)
      }
    }
}

spec fn Scale.is_tightest(self, names: [Text], ranges: [Range]) -> Bool {
  names.size == ranges.size
    and @lower.parties.size > 0
    and @upper.parties.size > 0
    and (every range in ranges {
      range.lowest <= @lower.number and range.highest >= @upper.number
    })
    and (every name: Text {
      @lower.parties.has(name)
        == any at, range in ranges { range.lowest == @lower.number and names[at] == name }
    })
    and every name: Text {
      @upper.parties.has(name)
        == any at, range in ranges { range.highest == @upper.number and names[at] == name }
    }
}

proof fn scale_is_right(
  table: Table,
  setting: Text,
  numbers: Numbers,
  ruled: Map<Text, List<Comparison>>,
  parties: [Party],
  leader: Party,
) {
  require not parties.is_empty(), table.settings.get(setting) == numbers, are_grouped(ruled, table)
  claim scale_of(setting, numbers, ruled, parties, leader).has_steps_for(setting, table)
  claim scale_of(setting, numbers, ruled, parties, leader).is_true_of(setting, table, parties)

  scale = scale_of(setting, numbers, ruled, parties, leader)
  names = parties.map(party => party.name)
  all = ranges(parties, setting, numbers)
  prove scale.is_tightest(names, all)
  prove every at, party in parties {
    names[at] == party.name and all[at] == accepted(table, party, setting)
  }

  prove is_lower_bound(table, parties, setting, scale.lower.number, scale.lower.parties)
  prove is_upper_bound(table, parties, setting, scale.upper.number, scale.upper.parties)
}

spec fn is_ranking(
  questions: [Question],
  choices: [Choice],
  prefers: [Text],
  scales: Map<Text, Scale>,
) -> Bool {
  questions.all_distinct(question => question)
    and (every question: Question {
      questions.has(question) == any choice in choices { is_asked_for(question, choice, scales) }
    })
    and every later in 0..questions.size {
      every earlier in 0..later {
        are_in_turn(choices, prefers, questions[earlier], questions[later])
          and are_steps_in_order(scales, questions[earlier], questions[later])
      }
    }
}

spec fn is_asked_for(question: Question, choice: Choice, scales: Map<Text, Scale>) -> Bool {
  match question {
    :option(option) => choice.options.has(option)
    :comparison(step) => choice.name == step.setting and is_step_in(scales, step)
  }
}

proof fn one_more_choice(
  table: Table,
  prefers: [Text],
  scales: Map<Text, Scale>,
  at: Size,
  ranked: [Question],
  questions: [Question],
) {
  require at < table.choices.size, are_scales_of(scales, table)
  require is_ranking(ranked, table.choices[..at], prefers, scales)
  require is_ranking(questions, [table.choices[at]], prefers, scales)
  claim is_ranking(ranked + questions, table.choices[..at + 1], prefers, scales)
}

proof fn filter_keeps_preference(table: Table, prefers: [Text], a: Text, b: Text) {
  require table.declares(a), table.declares(b)
  claim is_preferred(prefers.filter(option => table.declares(option)), a, b)
    == is_preferred(prefers, a, b)

  if prefers.size > 0 {
    filter_keeps_preference(table, prefers[..prefers.size - 1], a, b)
  }
}
