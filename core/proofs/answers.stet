// Why the search's best set stands for the leader's best agreement.

part of answers

// The terms answer the tally's questions as the ranks do.
spec fn answers(terms: Terms, tally: Tally, ranks: SpecSet<Int>) -> Bool {
  every rank, standing in tally.ranked { ranks.has(rank) == says_yes(terms, standing.question) }
}

// Each value answers its setting's steps as the ranks do, and is the target or a step's number.
spec fn are_read_from(values: Map<Text, Int>, tally: Tally, ranks: SpecSet<Int>) -> Bool {
  (every setting: Text { values.has(setting) == tally.scales.has(setting) })
    and (every rank, standing in tally.ranked {
      if standing.question is :comparison(step) {
        values.get(step.setting) is some(value) and step.holds_for(value) == ranks.has(rank)
      }
    })
    and every setting, scale in tally.scales {
      values.get(setting) is some(value)
        and (value == scale.target or any step in scale.steps { step.number == value })
    }
}

// Each value is its target, or the number of one of its steps.
spec fn are_at_steps(terms: Terms, tally: Tally) -> Bool {
  every setting, scale in tally.scales {
    terms.value(setting) == scale.target
      or any step in scale.steps { step.number == terms.value(setting) }
  }
}

proof fn steps_face_targets(table: Table, tally: Tally) {
  require tally.covers(table)
  claim every standing in tally.ranked {
    if standing.question is :comparison(step) {
      tally.scales.get(step.setting) is some(scale)
        and step.holds_for(scale.target)
        and scale.steps.has(step)
    }
  }
}

// Of the steps from `start` on, each value is the number of one that was missed, and no further one
// was. If none was, it's the target.
spec fn are_first_missed(
  values: Map<Text, Int>,
  tally: Tally,
  ranks: SpecSet<Int>,
  start: Int,
) -> Bool {
  require start >= 0

  (every setting, scale in tally.scales {
    values.get(setting) is some(value)
      and (value == scale.target or any rank in start..tally.ranked.size {
        tally.ranked[rank].question is :comparison(step)
          and step.setting == setting
          and step.number == value
          and not ranks.has(rank)
      })
  })
    and every rank in start..tally.ranked.size {
      if tally.ranked[rank].question is :comparison(step) and not ranks.has(rank) {
        values.get(step.setting) is some(value)
          and tally.scales.get(step.setting) is some(scale)
          and not is_nearer(value, step.number, scale.target)
      }
    }
}

// If any value gives the steps these answers, the number of the first that was missed does.
proof fn first_missed_will_do(
  values: Map<Text, Int>,
  table: Table,
  tally: Tally,
  terms: Terms,
  ranks: SpecSet<Int>,
) {
  require tally.covers(table),
    answers(terms, tally, ranks),
    are_first_missed(values, tally, ranks, 0)
  require every setting: Text { values.has(setting) == tally.scales.has(setting) }
  claim are_read_from(values, tally, ranks)

  steps_face_targets(table, tally)
}

// They're the best for any lists that this could be the tally of.
spec fn is_best_for(terms: Terms, table: Table, tally: Tally) -> Bool {
  every parties: List<Party> {
    every leader: Party {
      if tally.is_true_of(table, parties) and tally.is_ranked_by(table, leader) {
        is_best(terms, table, parties, leader)
      }
    }
  }
}

proof fn best_ranks_are_best(
  problem: Problem,
  table: Table,
  tally: Tally,
  terms: Terms,
  ranks: SpecSet<Int>,
) {
  require problem.stands_for(table, tally), problem.questions.size == tally.ranked.size
  require tally.unknown is none, answers(terms, tally, ranks), are_at_steps(terms, tally)
  require every option: Text {
    if terms.has(option) { table.declares(option) }
  }

  require meets_all(ranks, problem.constraints)
  require every other: SpecSet<Int> {
    if meets_all(other, problem.constraints) { is_as_good(ranks, other, problem.questions.size) }
  }

  claim every parties: List<Party> {
    every leader: Party {
      if tally.is_true_of(table, parties) and tally.is_ranked_by(table, leader) {
        is_best(terms, table, parties, leader)
      }
    }
  } by {
    solutions_are_workable(problem, table, tally, terms, ranks)
    prove every other: Terms {
      if is_workable(other, table, parties) { is_no_worse(terms, other, table, leader) }
    } by {
      other_ranks = ranks_of(problem.questions, other)
      solutions_are_workable(problem, table, tally, other, other_ranks)
      as_good_is_no_worse(table, tally, leader, terms, ranks, other, other_ranks)
    }
  }
}

// The first question that they answer differently decides, and no earlier subject favors the other.
proof fn as_good_is_no_worse(
  table: Table,
  tally: Tally,
  leader: Party,
  terms: Terms,
  ranks: SpecSet<Int>,
  other: Terms,
  other_ranks: SpecSet<Int>,
) {
  require tally.covers(table), tally.is_ranked_by(table, leader), are_at_steps(terms, tally)
  require answers(terms, tally, ranks), answers(other, tally, other_ranks)
  require is_as_good(ranks, other_ranks, tally.ranked.size)
  require every option: Text {
    if other.has(option) { table.declares(option) }
  }

  claim is_no_worse(terms, other, table, leader)

  prove every subject: Subject {
    if does_better(other, terms, subject, table, leader) {
      any rank in 0..tally.ranked.size {
        tally.ranked[rank].question.subject() == subject
          and other_ranks.has(rank)
          and not ranks.has(rank)
      }
    }
  } by {
    doing_better_shows(table, tally, leader, terms, other, subject)
  }

  if range_list(0, tally.ranked.size).find_where(rank => ranks.has(rank) != other_ranks.has(rank))
      is some(first) {
    prove every rank in 0..first { ranks.has(rank) == other_ranks.has(rank) }

    // Since the ranks are as good, it's these terms that say yes there.
    prove ranks.has(first) and not other_ranks.has(first)
    first_difference_decides(table, tally, leader, terms, other, first)
  }
}

// Where the other terms do better, they say yes to a question that these say no to.
proof fn doing_better_shows(
  table: Table,
  tally: Tally,
  leader: Party,
  terms: Terms,
  other: Terms,
  subject: Subject,
) {
  require tally.covers(table), tally.is_ranked_by(table, leader), are_at_steps(terms, tally)
  require does_better(other, terms, subject, table, leader)
  require every option: Text {
    if other.has(option) { table.declares(option) }
  }

  claim any standing in tally.ranked {
    standing.question.subject() == subject
      and says_yes(other, standing.question)
      and not says_yes(terms, standing.question)
  }

  if subject is :setting(setting) and tally.scales.get(setting) is some(scale) {
    if scale.steps.first_where(step => step.number == terms.value(setting)) is some(missed) {
      prove tally.asks(:comparison(missed))
      prove missed.setting == setting and missed.holds_for(other.value(setting))
    }
  }
}

proof fn first_difference_decides(
  table: Table,
  tally: Tally,
  leader: Party,
  terms: Terms,
  other: Terms,
  first: Int,
) {
  require tally.covers(table), tally.is_ranked_by(table, leader), are_at_steps(terms, tally)
  require 0 <= first < tally.ranked.size
  require says_yes(terms, tally.ranked[first].question),
    not says_yes(other, tally.ranked[first].question)
  require every rank in 0..first {
    says_yes(terms, tally.ranked[rank].question) == says_yes(other, tally.ranked[rank].question)
  }

  claim does_better(terms, other, tally.ranked[first].question.subject(), table, leader)

  steps_face_targets(table, tally)
  if tally.ranked[first].question is :comparison(step)
      and tally.scales.get(step.setting) is some(scale) {
    if scale.steps.first_where(each => each.number == terms.value(step.setting)) is some(missed) {
      prove tally.asks(:comparison(missed))
      prove missed.setting == step.setting and missed.holds_for(scale.target)

      // The other value would have had to miss an earlier step too, which puts it on the same side.
      prove every rank in 0..=first { tally.ranked[rank].question != :comparison(missed) }
    }
  }
}
