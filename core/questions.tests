import random
import ./comparisons { above, below }

const least = Int.min_value()
const most = Int.max_value()

// Each number that's compared with has a value on either side of it, if 64 bits allow.
const numbers = [least, least + 1, 0, 1, 2, most - 1, most]
const values = [least, least + 1, -1, 0, 1, 2, 3, most - 1, most]

fn answer(question: Question, x: Int, y: Int) -> Bool {
  :comparison(comparison) = question else panic("they're all comparisons")
  value = if comparison.setting == "x" { x } else { y }
  if comparison.side is :below { value < comparison.number } else { value > comparison.number }
}

test "answers meet the orderings just when some values would give them" (seed: u64) {
  var rng = random.new(seed), questions = Set<Question>()
  for _ in 0..6 {
    setting = if rng.chance(0.7) { "x" } else { "y" }
    number = numbers[rng.below(numbers.size)]
    questions.add(
      :comparison(if rng.chance(0.5) { below(setting, number) } else { above(setting, number) })
    )
  }

  var possible = Set<List<Bool>>()
  for x in values {
    for y in values {
      possible.add(questions.map(question => answer(question, x, y)))
    }
  }

  constraints = orderings(questions, List.filled_by(questions.size, rank => Size(rank)))
  for bits in 0..1 << questions.size {
    answers = List.filled_by(questions.size, rank => (bits >> rank) & 1 == 1)
    expect possible.has(answers) == constraints.all(constraint => {
      constraint.literals().count(each => answers[each.option] == each.is_in) <= constraint.limit
    })
  }
}

test "options, and comparisons that aren't asked for, get no orderings" {
  all: List<Question> = [:option("x"), :comparison(below("x", 1)), :comparison(below("x", 5))]
  expect orderings(Set.of(all), [0, 2]).is_empty()
}
