import random
import ./constraints { at_most_one, is_out }
import ./samples { best_set, option_count, random_constraints }

test "the search agrees with trying every set, and what it blames is enough" (seed: u64) {
  var rng = random.new(seed)

  // These are too small to use up its patience, so it's also run with none, to make it guess.
  for patience in List.filled(10, Size(long_patience)) + List.filled(10, Size(0)) {
    constraints = random_constraints(edit rng)
    match solve(option_count, constraints, patience) {
      :impossible(blamed) => expect best_set(blamed.map(at => constraints[at])) is none
      :found(solution) => {
        expect best_set(constraints) == List.filled_by(option_count, option => solution.has(option))
        for option in 0..option_count {
          if solution.has(option) { continue }
          blame = solution.why_not(option)
          expect blame.picks.all(pick => pick < option and solution.has(pick))
          wanted = (blame.picks + [option]).map(pick => not_all([is_out(pick)]))
          expect best_set(blame.constraints.map(at => constraints[at]) + wanted) is none
        }
      }
    }
  }
}

test "a constraint with nothing to meet it is impossible" {
  expect solve(0, []) is :found(_)
  expect solve(1, [at_most_one([0]), not_all([])]) is :impossible([1])
}

// Rules out an option by way of two others, so that it only shows once one of those is picked.
fn trap(option: Size, first: Size, second: Size) -> List<Constraint> {
  [
    not_all([is_in(option), is_in(first), is_in(second)]),
    not_all([is_in(option), is_in(first), is_out(second)]),
    not_all([is_in(option), is_out(first), is_in(second)]),
    not_all([is_in(option), is_out(first), is_out(second)]),
  ]
}

test "backing up doesn't retry the picks in between, or forget other dead ends" {
  // The traps are nested, so a search that did either would take 2^100 steps.
  var constraints = List<Constraint>()
  for option in 0..100 {
    constraints.append(trap(option, 298 - 2 * option, 299 - 2 * option))
  }

  :found(solution) = solve(300, constraints) else panic("the traps can be left out")
  for option in 0..300 { expect solution.has(option) == (option >= 100) }
}
