// Why the tally is right.

part of tallies

proof fn one_message_each(table: Table, firsts: [Party], parties: [Party], leader: Str) {
  require are_same_messages(table, firsts, parties, leader)
  require firsts.strictly_sorted((a, b) => a.name < b.name)
  claim every party in parties { is_one_message(table, parties, party.name, leader) }
  claim every first in firsts {
    every party in parties {
      if first.name == party.name { are_copies(table, first, party, leader) }
    }
  }
}

proof fn true_of_copies(
  table: Table,
  firsts: [Party],
  parties: [Party],
  leader: Str,
  found: Tally,
) {
  require are_same_messages(table, firsts, parties, leader)
  require found.covers(table), found.is_true_of(table, firsts)
  claim found.is_true_of(table, parties)

  prove every setting, scale in found.scales { scale.is_true_of(setting, table, parties) } by {
    prove every a in firsts {
      every b in parties {
        if are_copies(table, a, b, leader) {
          accepted(table, a, setting) == accepted(table, b, setting)
        }
      }
    }
  }
}

proof fn ranked_by_copies(table: Table, first: Party, other: Party, found: Tally) {
  require found.covers(table)
  claim if have_same_wishes(table, first, other) and found.is_ranked_by(table, first) {
    found.is_ranked_by(table, other)
  } by {
    same_order(table, first.prefers, other.prefers)
  }
}

proof fn same_order(table: Table, a: [Text], b: [Text]) {
  require every choice in table.choices { rank_alike(choice, a, b) }
  claim every p: Question {
    every q: Question {
      are_in_turn(table.choices, a, p, q) == are_in_turn(table.choices, b, p, q)
    }
  }
}

spec fn is_unknown(table: Table, parties: [Party], option: Str) -> Bool {
  not table.declares(option) and any party in parties { party.insists.has(option) }
}

spec fn names_lacking(parties: [Party], option: Str) -> [Text] {
  last = parties.last() else return []
  before = names_lacking(parties[..parties.size - 1], option)
  if last.supports.has(option) { before } else { before + [last.name] }
}

spec fn names_insisting(parties: [Party], option: Str) -> [Text] {
  last = parties.last() else return []
  before = names_insisting(parties[..parties.size - 1], option)
  if last.insists.has(option) { before + [last.name] } else { before }
}

// Each group has comparisons of its own setting, including all that the rules make.
spec fn are_grouped(ruled: Map<Text, List<Comparison>>, table: Table) -> Bool {
  (every setting, group in ruled {
    every each in group { each.setting == setting }
  })
    and every rule in table.rules {
      if rule.comparison() is some(each) {
        ruled.get(each.setting) is some(group) and group.has(each)
      }
    }
}

spec fn Scale.is_tightest(self, names: [Text], ranges: [Range]) -> Bool {
  names.size == ranges.size
    and @lower.parties.size > 0
    and @upper.parties.size > 0
    and (every range in ranges {
      range.lowest <= @lower.number and range.highest >= @upper.number
    })
    and (every name: Text {
      @lower.parties.has(name)
        == any at, range in ranges { range.lowest == @lower.number and names[at] == name }
    })
    and every name: Text {
      @upper.parties.has(name)
        == any at, range in ranges { range.highest == @upper.number and names[at] == name }
    }
}

proof fn scale_is_right(
  table: Table,
  setting: Text,
  numbers: Numbers,
  ruled: Map<Text, List<Comparison>>,
  parties: [Party],
  leader: Party,
) {
  require not parties.is_empty(), table.settings.get(setting) == numbers, are_grouped(ruled, table)
  claim scale_of(setting, numbers, ruled, parties, leader).has_steps_for(setting, table)
  claim scale_of(setting, numbers, ruled, parties, leader).is_true_of(setting, table, parties)

  scale = scale_of(setting, numbers, ruled, parties, leader)
  names = parties.map(party => party.name)
  all = ranges(parties, setting, numbers)
  prove every at, party in parties {
    names[at] == party.name and all[at] == accepted(table, party, setting)
  }

  prove is_lower_bound(table, parties, setting, scale.lower.number, scale.lower.parties)
  prove is_upper_bound(table, parties, setting, scale.upper.number, scale.upper.parties)
}

spec fn is_ranking(
  questions: [Question],
  choices: [Choice],
  prefers: [Text],
  scales: Map<Text, Scale>,
) -> Bool {
  questions.all_distinct(question => question)
    and (every question: Question {
      questions.has(question) == any choice in choices { is_asked_for(question, choice, scales) }
    })
    and every later in 0..questions.size {
      every earlier in 0..later {
        are_in_turn(choices, prefers, questions[earlier], questions[later])
          and are_steps_in_order(scales, questions[earlier], questions[later])
      }
    }
}

spec fn is_asked_for(question: Question, choice: Choice, scales: Map<Text, Scale>) -> Bool {
  match question {
    :option(option) => choice.options.has(option)
    :comparison(step) => choice.name == step.setting and is_step_in(scales, step)
  }
}

proof fn one_more_choice(
  table: Table,
  prefers: [Text],
  scales: Map<Text, Scale>,
  at: Size,
  ranked: [Question],
  questions: [Question],
) {
  require at < table.choices.size, are_scales_of(scales, table)
  require is_ranking(ranked, table.choices[..at], prefers, scales)
  require is_ranking(questions, [table.choices[at]], prefers, scales)
  claim is_ranking(ranked + questions, table.choices[..at + 1], prefers, scales)
}

proof fn filter_keeps_preference(table: Table, prefers: [Text], a: Text, b: Text) {
  require table.declares(a), table.declares(b)
  claim is_preferred(prefers.filter(option => table.declares(option)), a, b)
    == is_preferred(prefers, a, b)

  if prefers.size > 0 {
    filter_keeps_preference(table, prefers[..prefers.size - 1], a, b)
  }
}
