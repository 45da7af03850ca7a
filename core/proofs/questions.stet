// Why answers that keep to the orderings are those of some terms.

part of questions

pub spec fn ranks_of(questions: Set<Question>, terms: Terms) -> SpecSet<Int> {
  opaque

  claim correspond(questions, terms, result)

  SpecSet.of(
    range_list(0, questions.size).filter(rank => says_yes(terms, question_at(questions, rank)))
  )
}

pub spec fn options_of(questions: Set<Question>, ranks: SpecSet<Int>) -> SpecSet<Text> {
  opaque

  claim every option: Text {
    result.has(option) == (questions.position(:option(option)) is some(rank) and ranks.has(rank))
  }

  options =
    questions.items().filter_map(entry => if entry.key is :option(option) { option } else { none })
  SpecSet.of(options)
    .filter(option => questions.position(:option(option)) is some(rank) and ranks.has(rank))
}

// It says what its question does.
spec fn Mark.is_from(self, questions: Set<Question>) -> Bool {
  @reached.option < questions.size
    and question_at(questions, @reached.option) is :comparison(comparison)
    and comparison.setting == @setting
    and @reached.is_in == (comparison.side is :above)
    and @edge == comparison.number + Int(@reached.is_in)
}

spec fn Mark.is_reached(self, ranks: SpecSet<Int>) -> Bool {
  ranks.has(@reached.option) == @reached.is_in
}

spec fn are_sorted(marks: [Mark]) -> Bool {
  every later in 0..marks.size {
    every earlier in 0..later {
      marks[earlier].setting < marks[later].setting
        or (marks[earlier].setting == marks[later].setting
          and marks[earlier].edge <= marks[later].edge)
    }
  }
}

// Some 64-bit number would give the mark its answer.
spec fn Mark.is_possible(self, ranks: SpecSet<Int>) -> Bool {
  if @is_reached(ranks) { @edge <= Int.max_value() } else { @edge > Int.min_value() }
}

// If they're on one setting and `a` is reached, then so is `b`, unless it's higher.
spec fn goes_with(a: Mark, b: Mark, ranks: SpecSet<Int>) -> Bool {
  if a.setting == b.setting and b.edge <= a.edge and a.is_reached(ranks) { b.is_reached(ranks) }
}

spec fn is_in_line(marks: [Mark], at: Int, ranks: SpecSet<Int>) -> Bool {
  0 <= at < marks.size
    and marks[at].is_possible(ranks)
    and if at > 0 {
      goes_with(marks[at], marks[at - 1], ranks) and goes_with(marks[at - 1], marks[at], ranks)
    }
}

// What holds between neighbors holds between any two marks.
proof fn all_go_together(marks: [Mark], ranks: SpecSet<Int>, earlier: Int, later: Int) {
  require are_sorted(marks), 0 <= earlier <= later < marks.size
  require every at in 0..marks.size { is_in_line(marks, at, ranks) }
  decreases later
  claim goes_with(marks[later], marks[earlier], ranks)
    and goes_with(marks[earlier], marks[later], ranks)

  if earlier < later {
    all_go_together(marks, ranks, earlier, later - 1)

    // A setting's marks are all together, so the chain of neighbors never leaves it.
    prove if marks[earlier].setting == marks[later].setting {
      marks[later - 1].setting == marks[later].setting
    }
  }
}

// Moves each value just far enough to give each mark its answer.
spec fn values_for(marks: [Mark], ranks: SpecSet<Int>) -> SpecMap<Text, Int> {
  last = marks.last() else return SpecMap<Text, Int>()
  values = values_for(marks[..marks.size - 1], ranks)
  value = values.get(last.setting) else 0
  moved = if last.is_reached(ranks) {
    max(i128(value), last.edge)
  } else {
    min(i128(value), last.edge - 1)
  }

  if Int.min_value() <= moved <= Int.max_value() {
    values.with_entry(last.setting, Int(moved))
  } else {
    values
  }
}

proof fn values_fit(marks: [Mark], ranks: SpecSet<Int>) {
  require every a in marks {
    a.is_possible(ranks) and every b in marks { goes_with(a, b, ranks) }
  }

  claim every mark in marks {
    mark.is_reached(ranks) == ((values_for(marks, ranks).get(mark.setting) else 0) >= mark.edge)
  }

  if marks.size > 0 { values_fit(marks[..marks.size - 1], ranks) }
}

proof fn some_terms_fit(
  questions: Set<Question>,
  compared: [Size],
  marks: [Mark],
  ranks: SpecSet<Int>,
) {
  require are_sorted(marks), every mark in marks { mark.is_from(questions) }
  require every rank in compared {
    rank < questions.size
      and (questions.key_at(rank) is :option(_)
        or any mark in marks { mark.reached.option == rank })
  }

  require every at in 0..marks.size { is_in_line(marks, at, ranks) }
  claim any terms: Terms { correspond_on(questions, compared, terms, ranks) }

  prove every a in 0..marks.size {
    every b in 0..marks.size { goes_with(marks[a], marks[b], ranks) }
  } by {
    all_go_together(marks, ranks, min(a, b), max(a, b))
  }

  values_fit(marks, ranks)
  terms = Terms { options: options_of(questions, ranks), values: values_for(marks, ranks) }
  prove correspond_on(questions, compared, terms, ranks)
}
