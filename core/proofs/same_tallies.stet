// Why the tally keeps no trace of the lists' order, of repeats, or of unknown optional names.

part of tallies

pub proof fn same_tally(table: Table, a: [Party], b: [Party], leader: Str) {
  require are_same_messages(table, a, b, leader)
  claim if tally(table, a, leader) returns first and tally(table, b, leader) returns second {
    identical(first, second)
  }

  if a.any(party => party.name == leader)
      and first_copies(table, a, leader) returns x
      and first_copies(table, b, leader) returns y {
    prove are_same_messages(table, x, a, leader) and are_same_messages(table, b, y, leader)
    copies_of_copies(table, x, a, b, leader)
    sorting_lines_up(table, x, y, leader)
    same_tally_in_name_order(table, x, y, leader)
  }
}

proof fn copies_of_copies(table: Table, a: [Party], b: [Party], c: [Party], leader: Str) {
  require are_same_messages(table, a, b, leader), are_same_messages(table, b, c, leader)
  claim are_same_messages(table, a, c, leader)
}

pub proof fn still_one_message(table: Table, a: [Party], b: [Party], leader: Str) {
  require are_same_messages(table, a, b, leader)
  claim every name: Text {
    if is_one_message(table, a, name, leader) { is_one_message(table, b, name, leader) }
  }
}

spec fn line_up(table: Table, a: [Party], b: [Party], leader: Str) -> Bool {
  a.size == b.size and every at in 0..a.size { are_copies(table, a[at], b[at], leader) }
}

proof fn sorting_lines_up(table: Table, a: [Party], b: [Party], leader: Str) {
  require are_same_messages(table, a, b, leader)
  require a.strictly_sorted((p, q) => p.name < q.name), b.strictly_sorted((p, q) => p.name < q.name)
  claim line_up(table, a, b, leader)

  same_members_sorted(a.map(party => party.name), b.map(party => party.name), (x, y) => x < y)
}

proof fn same_tally_in_name_order(table: Table, a: [Party], b: [Party], leader: Str) {
  require line_up(table, a, b, leader)
  claim if tally_in_name_order(table, a, leader) returns first
      and tally_in_name_order(table, b, leader) returns second {
    identical(first, second)
  }

  maps_go_by_entries()
  same_first_unknown(table, a, b, leader)
  if a.find_where(party => party.name == leader) is some(at) {
    prove b.find_where(party => party.name == leader) == at
    same_scales(table, a, b, leader, a[at], b[at])
    same_ranking(table, a[at].prefers, b[at].prefers, scales_of(table, a, a[at]))
  }

  prove every option: Text { names_insisting(a, option) == names_insisting(b, option) } by {
    same_names(table, a, b, leader, option)
  }

  // The groups may differ in who lacks an undeclared option, but the ranking has none of those.
  prove every option: Text {
    if table.declares(option) { names_lacking(a, option) == names_lacking(b, option) }
  } by {
    same_names(table, a, b, leader, option)
  }
}

proof fn same_scales(
  table: Table,
  a: [Party],
  b: [Party],
  leader: Str,
  a_leader: Party,
  b_leader: Party,
) {
  require line_up(table, a, b, leader), a.size > 0, have_same_wishes(table, a_leader, b_leader)
  claim identical(scales_of(table, a, a_leader), scales_of(table, b, b_leader))

  maps_go_by_entries()
  prove every setting, numbers in table.settings {
    every ruled: Map<Text, List<Comparison>> {
      identical(
        scale_of(setting, numbers, ruled, a, a_leader),
        scale_of(setting, numbers, ruled, b, b_leader),
      )
    }
  } by {
    prove a.map(party => party.name) == b.map(party => party.name)
    prove ranges(a, setting, numbers) == ranges(b, setting, numbers)
  }
}

proof fn same_first_unknown(table: Table, a: [Party], b: [Party], leader: Str) {
  require line_up(table, a, b, leader)
  claim first_unknown(table, a) == first_unknown(table, b)
}

proof fn same_names(table: Table, a: [Party], b: [Party], leader: Str, option: Text) {
  require line_up(table, a, b, leader)
  claim names_insisting(a, option) == names_insisting(b, option)
  claim if table.declares(option) { names_lacking(a, option) == names_lacking(b, option) }

  if a.size > 0 {
    same_names(table, a[..a.size - 1], b[..b.size - 1], leader, option)
  }
}

proof fn same_ranking(table: Table, a: [Text], b: [Text], scales: Map<Text, Scale>) {
  require are_scales_of(scales, table), every choice in table.choices { rank_alike(choice, a, b) }

  spec x = a.filter(option => table.declares(option))
  spec y = b.filter(option => table.declares(option))
  claim ranking(table, x, scales) == ranking(table, y, scales)

  filter_keeps_ranks(table, a)
  filter_keeps_ranks(table, b)
  same_order(table, x, y)
  ranking_is_sorted(table, ranking(table, x, scales), x, scales)
  ranking_is_sorted(table, ranking(table, y, scales), x, scales)
  same_members_sorted(
    ranking(table, x, scales),
    ranking(table, y, scales),
    (p, q) => is_asked_before(table, x, scales, p, q),
  )
}

spec fn is_asked_before(
  table: Table,
  prefers: [Text],
  scales: Map<Text, Scale>,
  a: Question,
  b: Question,
) -> Bool {
  are_in_turn(table.choices, prefers, a, b) and are_steps_in_order(scales, a, b)
}

proof fn ranking_is_sorted(
  table: Table,
  ranked: [Question],
  prefers: [Text],
  scales: Map<Text, Scale>,
) {
  require is_ranking(ranked, table.choices, prefers, scales)
  claim ranked.strictly_sorted((a, b) => is_asked_before(table, prefers, scales, a, b))
}

pub proof fn filter_keeps_ranks(table: Table, prefers: [Text]) {
  spec declared = prefers.filter(option => table.declares(option))
  claim every choice in table.choices { rank_alike(choice, declared, prefers) }

  prove every a: Text {
    every b: Text {
      if table.declares(a) and table.declares(b) {
        is_preferred(declared, a, b) == is_preferred(prefers, a, b)
      }
    }
  } by {
    filter_keeps_preference(table, prefers, a, b)
  }
}
