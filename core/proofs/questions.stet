// Why answers that keep to the orderings are those of some terms.

part of questions

pub spec fn ranks_of(questions: Set<Question>, terms: Terms) -> SpecSet<Int> {
  opaque

  claim correspond(questions, terms, result)

  SpecSet.of(
    range_list(0, questions.size).filter(rank => says_yes(terms, question_at(questions, rank)))
  )
}

pub spec fn options_of(questions: Set<Question>, ranks: SpecSet<Int>) -> SpecSet<Text> {
  opaque

  claim every option: Text {
    result.has(option) == (questions.position(:option(option)) is some(rank) and ranks.has(rank))
  }

  options =
    questions.items().filter_map(entry => if entry.key is :option(option) { option } else { none })
  SpecSet.of(options)
    .filter(option => questions.position(:option(option)) is some(rank) and ranks.has(rank))
}
