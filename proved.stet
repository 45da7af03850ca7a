// Laws that compare two calls of settle. This file is only here for its proofs.

import ./core/parties { are_same_parties, same_tally }
import ./negotiate { Party, Table, settle }

// Neither the order that the lists arrived in nor an unknown optional name changes the outcome.
pub proof fn same_outcome(table: Table, a: [Party], b: [Party], leader: Str) {
  require are_same_parties(table, a, b)
  claim if settle(table, a, leader) returns first and settle(table, b, leader) returns second {
    identical(first, second)
  }

  same_tally(table, a, b, leader)
}

// Shows that the law above covers every reordering of the parties.
pub proof fn any_order_is_the_same_parties(table: Table, a: [Party], b: [Party]) {
  require is_permutation(a, b)
  claim are_same_parties(table, a, b)
}
