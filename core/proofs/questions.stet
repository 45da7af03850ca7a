// Why answers that keep to the orderings are those of some terms.

part of questions

pub spec fn ranks_of(questions: Set<Question>, terms: Terms) -> SpecSet<Int> {
  opaque

  claim correspond(questions, terms, result)

  SpecSet.of(
    range_list(0, questions.size).filter(rank => says_yes(terms, question_at(questions, rank)))
  )
}
