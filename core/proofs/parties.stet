// Why the tally is right, and keeps no trace of the lists' order or of unknown optional names.

part of parties

pub proof fn same_tally(table: Table, a: [Party], b: [Party], leader: Str) {
  require are_same_parties(table, a, b)
  claim if tally(table, a, leader) returns first and tally(table, b, leader) returns second {
    identical(first, second)
  }

  if by_name(a) returns x and by_name(b) returns y {
    sorting_lines_up(table, x, y)
    same_tally_in_order(table, x, y, leader)
  }
}

spec fn line_up(table: Table, a: [Party], b: [Party]) -> Bool {
  a.size == b.size and every at in 0..a.size { are_alike(table, a[at], b[at]) }
}

proof fn sorting_lines_up(table: Table, a: [Party], b: [Party]) {
  require are_same_parties(table, a, b)
  require a.strictly_sorted((p, q) => p.name < q.name), b.strictly_sorted((p, q) => p.name < q.name)
  claim line_up(table, a, b)

  same_members_sorted(a.map(party => party.name), b.map(party => party.name), (x, y) => x < y)
}

proof fn same_tally_in_order(table: Table, a: [Party], b: [Party], leader: Str) {
  require line_up(table, a, b)
  claim if tally_in_order(table, a, leader) returns first
      and tally_in_order(table, b, leader) returns second {
    identical(first, second)
  }

  same_first_unknown(table, a, b)
  prove every option: Text { names_insisting(a, option) == names_insisting(b, option) } by {
    same_names(table, a, b, option)
  }

  // The groups may differ in who lacks an undeclared option, but the ranking has none of those.
  prove every option: Text {
    if table.declares(option) { names_lacking(a, option) == names_lacking(b, option) }
  } by {
    same_names(table, a, b, option)
  }
}

proof fn same_first_unknown(table: Table, a: [Party], b: [Party]) {
  require line_up(table, a, b)
  claim first_unknown(table, a) == first_unknown(table, b)
}

spec fn is_unknown(table: Table, parties: [Party], option: Str) -> Bool {
  not table.declares(option) and any party in parties { party.insists.has(option) }
}

spec fn names_lacking(parties: [Party], option: Str) -> [Text] {
  last = parties.last() else return []
  before = names_lacking(parties[..parties.size - 1], option)
  if last.supports.has(option) { before } else { before + [last.name] }
}

spec fn names_insisting(parties: [Party], option: Str) -> [Text] {
  last = parties.last() else return []
  before = names_insisting(parties[..parties.size - 1], option)
  if last.insists.has(option) { before + [last.name] } else { before }
}

proof fn same_names(table: Table, a: [Party], b: [Party], option: Text) {
  require line_up(table, a, b)
  claim names_insisting(a, option) == names_insisting(b, option)
  claim if table.declares(option) { names_lacking(a, option) == names_lacking(b, option) }

  if a.size > 0 { same_names(table, a[..a.size - 1], b[..b.size - 1], option) }
}

spec fn is_ranking(options: [Text], choices: [Choice], prefers: [Text]) -> Bool {
  options.all_distinct(option => option)
    and (every option: Text { options.has(option) == is_listed(choices, option) })
    and every later in 0..options.size {
      every earlier in 0..later {
        comes_before(choices, prefers, :option(options[earlier]), :option(options[later]))
      }
    }
}

proof fn one_more_choice(table: Table, prefers: [Text], at: Size, ranked: [Text], options: [Text]) {
  require at < table.choices.size, is_ranking(ranked, table.choices[..at], prefers)
  require is_permutation(options, table.choices[at].options)
  require every later in 0..options.size {
    every earlier in 0..later {
      ranks_higher(table.choices[at], prefers, options[earlier], options[later])
    }
  }

  claim is_ranking(ranked + options, table.choices[..at + 1], prefers)
}

proof fn filter_keeps_preference(table: Table, prefers: [Text], a: Text, b: Text) {
  require table.declares(a), table.declares(b)
  claim is_preferred(prefers.filter(option => table.declares(option)), a, b)
    == is_preferred(prefers, a, b)

  if prefers.size > 0 {
    filter_keeps_preference(table, prefers[..prefers.size - 1], a, b)
  }
}
