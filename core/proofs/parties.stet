// Why the tally is right, and keeps no trace of the lists' order or of unknown optional names.

part of parties

pub proof fn same_tally(table: Table, a: [Party], b: [Party], leader: Str) {
  require are_same_messages(table, a, b, leader)
  claim if tally(table, a, leader) returns first and tally(table, b, leader) returns second {
    identical(first, second)
  }

  if a.any(party => party.name == leader)
      and first_copies(table, a, leader) returns x
      and first_copies(table, b, leader) returns y {
    prove are_same_messages(table, x, a, leader) and are_same_messages(table, b, y, leader)
    copies_of_copies(table, x, a, b, leader)
    sorting_lines_up(table, x, y, leader)
    same_tally_in_order(table, x, y, leader)
  }
}

proof fn copies_of_copies(table: Table, a: [Party], b: [Party], c: [Party], leader: Str) {
  require are_same_messages(table, a, b, leader), are_same_messages(table, b, c, leader)
  claim are_same_messages(table, a, c, leader)
}

pub proof fn still_one_message(table: Table, a: [Party], b: [Party], leader: Str) {
  require are_same_messages(table, a, b, leader)
  claim every name: Text {
    if is_one_message(table, a, name, leader) { is_one_message(table, b, name, leader) }
  }
}

proof fn one_message_each(table: Table, firsts: [Party], parties: [Party], leader: Str) {
  require are_same_messages(table, firsts, parties, leader)
  require firsts.strictly_sorted((a, b) => a.name < b.name)
  claim every party in parties { is_one_message(table, parties, party.name, leader) }
  claim every first in firsts {
    every party in parties {
      if first.name == party.name { are_copies(table, first, party, leader) }
    }
  }
}

proof fn true_of_copies(
  table: Table,
  firsts: [Party],
  parties: [Party],
  leader: Str,
  found: Tally,
) {
  require are_same_messages(table, firsts, parties, leader)
  require found.covers(table), found.is_true_of(table, firsts)
  claim found.is_true_of(table, parties)

  prove every setting, scale in found.scales { scale.is_true_of(setting, table, parties) } by {
    prove every a in firsts {
      every b in parties {
        if are_copies(table, a, b, leader) {
          accepted(table, a, setting) == accepted(table, b, setting)
        }
      }
    }
  }
}

proof fn ranked_by_copies(table: Table, first: Party, other: Party, found: Tally) {
  require found.covers(table)
  claim if have_same_wishes(table, first, other) and found.is_ranked_by(table, first) {
    found.is_ranked_by(table, other)
  } by {
    same_order(table, first.prefers, other.prefers)
  }
}

proof fn same_order(table: Table, a: [Text], b: [Text]) {
  require every choice in table.choices { rank_alike(choice, a, b) }
  claim every p: Question {
    every q: Question {
      are_in_turn(table.choices, a, p, q) == are_in_turn(table.choices, b, p, q)
    }
  }
}

spec fn line_up(table: Table, a: [Party], b: [Party], leader: Str) -> Bool {
  a.size == b.size and every at in 0..a.size { are_copies(table, a[at], b[at], leader) }
}

proof fn sorting_lines_up(table: Table, a: [Party], b: [Party], leader: Str) {
  require are_same_messages(table, a, b, leader)
  require a.strictly_sorted((p, q) => p.name < q.name), b.strictly_sorted((p, q) => p.name < q.name)
  claim line_up(table, a, b, leader)

  same_members_sorted(a.map(party => party.name), b.map(party => party.name), (x, y) => x < y)
}

proof fn same_tally_in_order(table: Table, a: [Party], b: [Party], leader: Str) {
  require line_up(table, a, b, leader)
  claim if tally_in_order(table, a, leader) returns first
      and tally_in_order(table, b, leader) returns second {
    identical(first, second)
  }

  maps_go_by_entries()
  same_first_unknown(table, a, b, leader)
  if a.find_where(party => party.name == leader) is some(at) {
    prove b.find_where(party => party.name == leader) == at
    same_scales(table, a, b, leader, a[at], b[at])
    same_ranking(table, a[at].prefers, b[at].prefers, scales_of(table, a, a[at]))
  }

  prove every option: Text { names_insisting(a, option) == names_insisting(b, option) } by {
    same_names(table, a, b, leader, option)
  }

  // The groups may differ in who lacks an undeclared option, but the ranking has none of those.
  prove every option: Text {
    if table.declares(option) { names_lacking(a, option) == names_lacking(b, option) }
  } by {
    same_names(table, a, b, leader, option)
  }
}

proof fn same_scales(
  table: Table,
  a: [Party],
  b: [Party],
  leader: Str,
  a_leader: Party,
  b_leader: Party,
) {
  require line_up(table, a, b, leader), a.size > 0, have_same_wishes(table, a_leader, b_leader)
  claim identical(scales_of(table, a, a_leader), scales_of(table, b, b_leader))

  maps_go_by_entries()
  prove every setting, numbers in table.settings {
    every ruled: Map<Text, List<Comparison>> {
      identical(
        scale_of(setting, numbers, ruled, a, a_leader),
        scale_of(setting, numbers, ruled, b, b_leader),
      )
    }
  } by {
    prove a.map(party => party.name) == b.map(party => party.name)
    prove ranges(a, setting, numbers) == ranges(b, setting, numbers)
  }
}

proof fn same_first_unknown(table: Table, a: [Party], b: [Party], leader: Str) {
  require line_up(table, a, b, leader)
  claim first_unknown(table, a) == first_unknown(table, b)
}

spec fn is_unknown(table: Table, parties: [Party], option: Str) -> Bool {
  not table.declares(option) and any party in parties { party.insists.has(option) }
}

spec fn names_lacking(parties: [Party], option: Str) -> [Text] {
  last = parties.last() else return []
  before = names_lacking(parties[..parties.size - 1], option)
  if last.supports.has(option) { before } else { before + [last.name] }
}

spec fn names_insisting(parties: [Party], option: Str) -> [Text] {
  last = parties.last() else return []
  before = names_insisting(parties[..parties.size - 1], option)
  if last.insists.has(option) { before + [last.name] } else { before }
}

proof fn same_names(table: Table, a: [Party], b: [Party], leader: Str, option: Text) {
  require line_up(table, a, b, leader)
  claim names_insisting(a, option) == names_insisting(b, option)
  claim if table.declares(option) { names_lacking(a, option) == names_lacking(b, option) }

  if a.size > 0 {
    same_names(table, a[..a.size - 1], b[..b.size - 1], leader, option)
  }
}

// Each group has comparisons of its own setting, including all that the rules make.
spec fn are_grouped(ruled: Map<Text, List<Comparison>>, table: Table) -> Bool {
  (every setting, group in ruled {
    every each in group { each.setting == setting }
  })
    and every rule in table.rules {
      if rule.comparison() is some(each) {
        ruled.get(each.setting) is some(group) and group.has(each)
      }
    }
}

spec fn Scale.is_tightest(self, names: [Text], ranges: [Range]) -> Bool {
  names.size == ranges.size
    and @lower.parties.size > 0
    and @upper.parties.size > 0
    and (every range in ranges {
      range.lowest <= @lower.number and range.highest >= @upper.number
    })
    and (every name: Text {
      @lower.parties.has(name)
        == any at, range in ranges { range.lowest == @lower.number and names[at] == name }
    })
    and every name: Text {
      @upper.parties.has(name)
        == any at, range in ranges { range.highest == @upper.number and names[at] == name }
    }
}

proof fn scale_is_right(
  table: Table,
  setting: Text,
  numbers: Numbers,
  ruled: Map<Text, List<Comparison>>,
  parties: [Party],
  leader: Party,
) {
  require not parties.is_empty(), table.settings.get(setting) == numbers, are_grouped(ruled, table)
  claim scale_of(setting, numbers, ruled, parties, leader).has_steps_for(setting, table)
  claim scale_of(setting, numbers, ruled, parties, leader).is_true_of(setting, table, parties)

  scale = scale_of(setting, numbers, ruled, parties, leader)
  names = parties.map(party => party.name)
  all = ranges(parties, setting, numbers)
  prove every at, party in parties {
    names[at] == party.name and all[at] == accepted(table, party, setting)
  }

  prove is_lower_bound(table, parties, setting, scale.lower.number, scale.lower.parties)
  prove is_upper_bound(table, parties, setting, scale.upper.number, scale.upper.parties)
}

spec fn is_ranking(
  questions: [Question],
  choices: [Choice],
  prefers: [Text],
  scales: Map<Text, Scale>,
) -> Bool {
  questions.all_distinct(question => question)
    and (every question: Question {
      questions.has(question) == any choice in choices { is_asked_for(question, choice, scales) }
    })
    and every later in 0..questions.size {
      every earlier in 0..later {
        are_in_turn(choices, prefers, questions[earlier], questions[later])
          and are_steps_in_order(scales, questions[earlier], questions[later])
      }
    }
}

spec fn is_asked_for(question: Question, choice: Choice, scales: Map<Text, Scale>) -> Bool {
  match question {
    :option(option) => choice.options.has(option)
    :comparison(step) => choice.name == step.setting and is_step_in(scales, step)
  }
}

proof fn one_more_choice(
  table: Table,
  prefers: [Text],
  scales: Map<Text, Scale>,
  at: Size,
  ranked: [Question],
  questions: [Question],
) {
  require at < table.choices.size, are_scales_of(scales, table)
  require is_ranking(ranked, table.choices[..at], prefers, scales)
  require is_ranking(questions, [table.choices[at]], prefers, scales)
  claim is_ranking(ranked + questions, table.choices[..at + 1], prefers, scales)
}

proof fn filter_keeps_preference(table: Table, prefers: [Text], a: Text, b: Text) {
  require table.declares(a), table.declares(b)
  claim is_preferred(prefers.filter(option => table.declares(option)), a, b)
    == is_preferred(prefers, a, b)

  if prefers.size > 0 {
    filter_keeps_preference(table, prefers[..prefers.size - 1], a, b)
  }
}

proof fn turns_are_ranked(choice: Choice, prefers: [Text]) {
  require choice.options.all_distinct(option => option)
  claim in_turn(choice, Set.of(prefers))
    .strictly_sorted((a, b) => ranks_higher(choice, prefers, a, b))

  preferred = Set.of(prefers)
  prove every a: Text {
    every b: Text {
      if (preferred.position(a) else preferred.size) < (preferred.position(b) else preferred.size) {
        is_preferred(prefers, a, b)
      }
    }
  } by {
    if prefers.find_where(option => option == a) is some(first) {
      prove every earlier in 0..=first { prefers[earlier] != b }
    }
  }
}

pub proof fn same_turns(choice: Choice, a: [Text], b: [Text]) {
  require choice.options.all_distinct(option => option)
  claim (in_turn(choice, Set.of(a)) == in_turn(choice, Set.of(b))) == rank_alike(choice, a, b)

  turns_are_ranked(choice, a)
  turns_are_ranked(choice, b)
  if rank_alike(choice, a, b) {
    same_members_sorted(
      in_turn(choice, Set.of(a)),
      in_turn(choice, Set.of(b)),
      (x, y) => ranks_higher(choice, a, x, y),
    )
  }
}

proof fn same_ranking(table: Table, a: [Text], b: [Text], scales: Map<Text, Scale>) {
  require are_scales_of(scales, table), every choice in table.choices { rank_alike(choice, a, b) }

  spec x = a.filter(option => table.declares(option))
  spec y = b.filter(option => table.declares(option))
  claim ranking(table, x, scales) == ranking(table, y, scales)

  filter_keeps_ranks(table, a)
  filter_keeps_ranks(table, b)
  same_order(table, x, y)
  ranking_is_sorted(table, ranking(table, x, scales), x, scales)
  ranking_is_sorted(table, ranking(table, y, scales), x, scales)
  same_members_sorted(
    ranking(table, x, scales),
    ranking(table, y, scales),
    (p, q) => is_asked_before(table, x, scales, p, q),
  )
}

spec fn is_asked_before(
  table: Table,
  prefers: [Text],
  scales: Map<Text, Scale>,
  a: Question,
  b: Question,
) -> Bool {
  are_in_turn(table.choices, prefers, a, b) and are_steps_in_order(scales, a, b)
}

proof fn ranking_is_sorted(
  table: Table,
  ranked: [Question],
  prefers: [Text],
  scales: Map<Text, Scale>,
) {
  require is_ranking(ranked, table.choices, prefers, scales)
  claim ranked.strictly_sorted((a, b) => is_asked_before(table, prefers, scales, a, b))
}

pub proof fn alike_are_copies(table: Table, a: [Party], b: [Party], leader: Str) {
  require are_same_parties(table, a, b)
  claim are_same_messages(table, a, b, leader)

  prove every p in a {
    every q in b {
      if are_alike(table, p, q) { are_copies(table, p, q, leader) }
    }
  } by {
    filter_keeps_ranks(table, p.prefers)
    filter_keeps_ranks(table, q.prefers)
  }
}

proof fn filter_keeps_ranks(table: Table, prefers: [Text]) {
  spec declared = prefers.filter(option => table.declares(option))
  claim every choice in table.choices { rank_alike(choice, declared, prefers) }

  prove every a: Text {
    every b: Text {
      if table.declares(a) and table.declares(b) {
        is_preferred(declared, a, b) == is_preferred(prefers, a, b)
      }
    }
  } by {
    filter_keeps_preference(table, prefers, a, b)
  }
}
