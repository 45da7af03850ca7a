// What the search's numbers stand for. It takes each question to be separate from the others, so it
// has to be told that a value can't be both below 5 and above 9.

part proofs/questions

import ./comparisons { Comparison }
import ./constraints { Constraint, Literal, meets, meets_all, not_all }
import ./meaning { Subject, Terms }

// Asks whether the agreement has an option, or whether a comparison holds for its value. In a Set
// of these, a question's position is its rank, which is its number in the search.
pub type Question = option(Text) | comparison(Comparison)

pub spec fn Question.subject(self) -> Subject {
  match self {
    :option(option) => :option(option)
    :comparison(comparison) => :setting(comparison.setting)
  }
}

pub spec fn says_yes(terms: Terms, question: Question) -> Bool {
  match question {
    :option(option) => terms.has(option)
    :comparison(comparison) => comparison.holds_for(terms.value(comparison.setting))
  }
}

pub spec fn question_at(questions: Set<Question>, rank: Int) -> Question {
  require 0 <= rank < questions.size

  questions.items()[rank].key
}

// The ranks are those of the questions that the terms say yes to.
pub spec fn correspond(questions: Set<Question>, terms: Terms, ranks: SpecSet<Int>) -> Bool {
  every rank in 0..questions.size {
    ranks.has(rank) == says_yes(terms, question_at(questions, rank))
  }
}

// The same, but of the comparisons only those in `compared` count.
pub spec fn correspond_on(
  questions: Set<Question>,
  compared: [Size],
  terms: Terms,
  ranks: SpecSet<Int>,
) -> Bool {
  every rank in 0..questions.size {
    if questions.key_at(rank) is :option(_) or compared.has(rank) {
      ranks.has(rank) == says_yes(terms, questions.key_at(rank))
    }
  }
}

// It's met by the answers of any terms, so it never needs to be blamed.
pub spec fn is_truism(constraint: Constraint, questions: Set<Question>) -> Bool {
  constraint.is_within(questions.size) and every terms: Terms {
    every ranks: SpecSet<Int> {
      if correspond(questions, terms, ranks) { meets(ranks, constraint) }
    }
  }
}

// A comparison, put as whether the value reaches an edge. That may be one past the last 64-bit
// number.
type Mark { setting: Text, edge: i128, reached: Literal }

// Constraints that the answers to the comparisons with these ranks meet just when some values would
// give those answers. Each is only tied to its neighbor, so there are few.
internal fn orderings(questions: Set<Question>, compared: [Size]) -> List<Constraint> {
  proved require every rank in compared { rank < questions.size }
  claim never panics
  claim every constraint in result { is_truism(constraint, questions) }
  claim every ranks: SpecSet<Int> {
    if meets_all(ranks, result) {
      any terms: Terms { correspond_on(questions, compared, terms, ranks) }
    }
  }

  marks = compared
    .filter_map(rank => mark_of(questions.key_at(rank), rank))
    .sorted_by(mark => (mark.setting[..], mark.edge))

  prove every mark in marks { mark.is_from(questions) }
  prove every rank in compared {
    questions.key_at(rank) is :option(_) or any mark in marks { mark.reached.option == rank }
  }

  prove are_sorted(marks)

  var constraints = List<Constraint>()
  for at, mark in marks {
    invariant every constraint in constraints { is_truism(constraint, questions) }
    invariant every ranks: SpecSet<Int> {
      if meets_all(ranks, constraints) {
        every done in 0..at { is_in_line(marks, done, ranks) }
      }
    }

    if mark.edge <= Int.min_value() { constraints.push(not_all([mark.reached.opposite()])) }
    if mark.edge > Int.max_value() { constraints.push(not_all([mark.reached])) }
    if at == 0 or marks[at - 1].setting != mark.setting { continue }

    lower = marks[at - 1]
    constraints.push(not_all([mark.reached, lower.reached.opposite()]))
    if lower.edge == mark.edge {
      constraints.push(not_all([lower.reached, mark.reached.opposite()]))
    }
  }

  prove every ranks: SpecSet<Int> {
    if meets_all(ranks, constraints) {
      any terms: Terms { correspond_on(questions, compared, terms, ranks) }
    }
  } by {
    some_terms_fit(questions, compared, marks, ranks)
  }

  constraints
}

fn mark_of(question: Question, rank: Size) -> Mark? {
  :comparison(comparison) = question else return none
  is_above = comparison.side is :above
  Mark {
    setting: comparison.setting,
    edge: i128(comparison.number) + Int(is_above),
    reached: Literal { option: rank, is_in: is_above },
  }
}
