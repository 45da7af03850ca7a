import random
import ./constraints { at_most_one, is_in, is_out, not_all }
import ./samples { best_set, random_constraints }

test "what's kept can't be met, but could be without any one of them" (seed: u64) {
  var rng = random.new(seed)
  for _ in 0..5 {
    blamed = random_constraints(edit rng)
    fixed = [not_all([is_out(0)])][..rng.below(2)]
    if best_set(blamed + fixed) is not none { continue }
    kept = needed(blamed, fixed).map(at => blamed[at])
    expect best_set(kept + fixed) is none
    for at in 0..kept.size {
      expect best_set(kept[..at] + kept[at + 1..] + fixed) is not none
    }
  }
}

test "of two that would each do, the earlier is kept" {
  blamed = [not_all([is_out(70)]), at_most_one([5, 70, 900]), not_all([is_in(70), is_in(900)])]
  expect needed(blamed, [not_all([is_out(900)])]) == [0, 1]
}

test "a wide choice is needed for just the rivals that the others ask for" {
  suite = at_most_one(List.filled_by(100, at => Size(2 * at)).reversed())
  (first, second) = each((0, 198), (40, 42))
  demands = [not_all([is_out(first)]), not_all([is_out(second)])]
  expect needed([suite] + demands, []) == [0, 1, 2]

  // 41 is between two of the rivals, and isn't one itself.
  either = not_all([is_out(second), is_out(41)])
  expect needed([suite, not_all([is_in(41)]), either], demands[..1]) == [0, 1, 2]
}
