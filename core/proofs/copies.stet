// Why every entry that is dropped leaves a copy behind.

part of copies

spec fn are_neighbors_copies(table: Table, sorted: [Party], leader: Str) -> Bool {
  every at in 1..sorted.size {
    if sorted[at - 1].name == sorted[at].name {
      are_copies(table, sorted[at - 1], sorted[at], leader)
    }
  }
}

proof fn dedup_keeps_copies(table: Table, sorted: [Party], leader: Str) {
  require every later in 0..sorted.size {
    every earlier in 0..later { sorted[earlier].name <= sorted[later].name }
  }

  spec firsts = sorted.deduped_by(party => party.name[..])
  claim firsts.strictly_sorted((a, b) => a.name < b.name)
  claim every kept in firsts {
    any party in sorted { identical(kept, party) }
  }

  claim if are_neighbors_copies(table, sorted, leader) {
    every party in sorted {
      any kept in firsts { are_copies(table, party, kept, leader) }
    }
  }

  if sorted.size > 0 { dedup_keeps_copies(table, sorted[..sorted.size - 1], leader) }
}
