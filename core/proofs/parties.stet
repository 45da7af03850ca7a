// Why a choice's options take their turns in the order that the leader ranks them.

part of parties

pub proof fn turns_are_ranked(choice: Choice, prefers: [Text]) {
  require choice.options.all_distinct(option => option)
  claim in_turn(choice, Set.of(prefers))
    .strictly_sorted((a, b) => ranks_higher(choice, prefers, a, b))

  preferred = Set.of(prefers)
  prove every a: Text {
    every b: Text {
      if (preferred.position(a) else preferred.size) < (preferred.position(b) else preferred.size) {
        is_preferred(prefers, a, b)
      }
    }
  } by {
    if prefers.find_where(option => option == a) is some(first) {
      prove every earlier in 0..=first { prefers[earlier] != b }
    }
  }
}

pub proof fn same_turns(choice: Choice, a: [Text], b: [Text]) {
  require choice.options.all_distinct(option => option)
  claim (in_turn(choice, Set.of(a)) == in_turn(choice, Set.of(b))) == rank_alike(choice, a, b)

  turns_are_ranked(choice, a)
  turns_are_ranked(choice, b)
  if rank_alike(choice, a, b) {
    same_members_sorted(
      in_turn(choice, Set.of(a)),
      in_turn(choice, Set.of(b)),
      (x, y) => ranks_higher(choice, a, x, y),
    )
  }
}
