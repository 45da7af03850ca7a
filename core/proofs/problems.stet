// How a problem's numbers and constraints stand for the table's names and rules.

part of problems

// The questions start with the tally's.
spec fn numbers(questions: Set<Question>, tally: Tally) -> Bool {
  questions.size >= tally.ranked.size
    and every rank, standing in tally.ranked { question_at(questions, rank) == standing.question }
}

// It asks nothing else, and whatever meets its constraints answers them as some terms would.
spec fn Problem.asks_only(self, tally: Tally) -> Bool {
  @questions.size == tally.ranked.size and every ranks: SpecSet<Int> {
    if meets_all(ranks, @constraints) {
      any terms: Terms { correspond(@questions, terms, ranks) }
    }
  }
}

// The terms answer the tally's questions as the ranks do.
spec fn answers(terms: Terms, tally: Tally, ranks: SpecSet<Int>) -> Bool {
  every rank, standing in tally.ranked { ranks.has(rank) == says_yes(terms, standing.question) }
}

spec fn Problem.has(self, option: Text) -> Bool { @questions.has(:option(option)) }

spec fn Problem.are_ranks_of(self, ranks: [Size], options: [Text]) -> Bool {
  ranks.size == options.size and every at, rank in ranks {
    rank < @questions.size and @questions.key_at(rank) == :option(options[at])
  }
}

spec fn Problem.can_tell(self, comparison: Comparison) -> Bool {
  @questions.has(:comparison(comparison))
    or if comparison.opposite() is some(opposite) { @questions.has(:comparison(opposite)) }
}

// Each value answers its setting's steps as the ranks do, and is the target or a step's number.
spec fn are_read_from(values: Map<Text, Int>, tally: Tally, ranks: SpecSet<Int>) -> Bool {
  (every setting: Text { values.has(setting) == tally.scales.has(setting) })
    and (every rank, standing in tally.ranked {
      if standing.question is :comparison(step) {
        values.get(step.setting) is some(value) and step.holds_for(value) == ranks.has(rank)
      }
    })
    and every setting, scale in tally.scales {
      values.get(setting) is some(value)
        and (value == scale.target or any step in scale.steps { step.number == value })
    }
}

// Each value is its target, or the number of one of its steps.
spec fn are_at_steps(terms: Terms, tally: Tally) -> Bool {
  every setting, scale in tally.scales {
    terms.value(setting) == scale.target
      or any step in scale.steps { step.number == terms.value(setting) }
  }
}

proof fn steps_face_targets(table: Table, tally: Tally) {
  require tally.covers(table)
  claim every standing in tally.ranked {
    if standing.question is :comparison(step) {
      tally.scales.get(step.setting) is some(scale)
        and step.holds_for(scale.target)
        and scale.steps.has(step)
    }
  }
}

// Of the steps from `start` on, each value is the number of one that was missed, and no further one
// was. If none was, it's the target.
spec fn are_first_missed(
  values: Map<Text, Int>,
  tally: Tally,
  ranks: SpecSet<Int>,
  start: Int,
) -> Bool {
  require start >= 0

  (every setting, scale in tally.scales {
    values.get(setting) is some(value)
      and (value == scale.target or any rank in start..tally.ranked.size {
        tally.ranked[rank].question is :comparison(step)
          and step.setting == setting
          and step.number == value
          and not ranks.has(rank)
      })
  })
    and every rank in start..tally.ranked.size {
      if tally.ranked[rank].question is :comparison(step) and not ranks.has(rank) {
        values.get(step.setting) is some(value)
          and tally.scales.get(step.setting) is some(scale)
          and not is_nearer(value, step.number, scale.target)
      }
    }
}

// If any value gives the steps these answers, the number of the first that was missed does.
proof fn first_missed_will_do(
  values: Map<Text, Int>,
  table: Table,
  tally: Tally,
  terms: Terms,
  ranks: SpecSet<Int>,
) {
  require tally.covers(table),
    answers(terms, tally, ranks),
    are_first_missed(values, tally, ranks, 0)
  require every setting: Text { values.has(setting) == tally.scales.has(setting) }
  claim are_read_from(values, tally, ranks)

  steps_face_targets(table, tally)
}

// It only names questions that are asked, and only options can be rivals.
spec fn is_well_formed(constraint: Constraint, questions: Set<Question>) -> Bool {
  constraint.is_within(questions.size)
    and if constraint.are_rivals() {
      every literal in constraint.literals() {
        question_at(questions, literal.option) is :option(_)
      }
    }
}

spec fn are_well_formed(constraints: [Constraint], questions: Set<Question>) -> Bool {
  every constraint in constraints { is_well_formed(constraint, questions) }
}

spec fn expresses(
  constraint: Constraint,
  cause: Cause,
  questions: Set<Question>,
  table: Table,
) -> Bool {
  is_well_formed(constraint, questions) and every terms: Terms {
    every ranks: SpecSet<Int> {
      if correspond(questions, terms, ranks) {
        meets(ranks, constraint) == honors(terms, cause, table)
      }
    }
  }
}

// Each constraint says just what its cause does, or has no cause and is true anyway.
spec fn Problem.is_faithful(self, table: Table) -> Bool {
  every at, constraint in @constraints {
    if @causes[at] is some(cause) {
      expresses(constraint, cause, @questions, table)
    } else {
      is_truism(constraint, @questions)
    }
  }
}

spec fn Problem.is_true_so_far(self, table: Table, tally: Tally) -> Bool {
  @is_faithful(table) and are_all_from(@causes, table, tally)
}

// It has all that the table and the tally ask for, and nothing else.
spec fn Problem.stands_for(self, table: Table, tally: Tally) -> Bool {
  tally.covers(table)
    and numbers(@questions, tally)
    and (every option: Text { @has(option) == table.declares(option) })
    and @is_faithful(table)
    and are_all_from(@causes, table, tally)
    and has_offers(@causes, tally)
    and has_limits(@causes, table.choices)
    and has_rules(@causes, table.rules)
    and has_insisted(@causes, tally.ranked)
}

spec fn are_all_from(causes: [Cause?], table: Table, tally: Tally) -> Bool {
  every cause: Cause {
    if causes.has(cause) { is_from(cause, table, tally) }
  }
}

spec fn is_from(cause: Cause, table: Table, tally: Tally) -> Bool {
  every parties: List<Party> {
    if tally.is_true_of(table, parties) { is_fact(cause, table, parties) }
  }
}

// The causes say what the parties lack, and what they accept.
spec fn has_offers(causes: [Cause?], tally: Tally) -> Bool {
  has_unsupported(causes, tally.ranked)
    and every setting, scale in tally.scales { has_bounds(causes, setting, scale) }
}

spec fn has_bounds(causes: [Cause?], setting: Text, scale: Scale) -> Bool {
  causes.has(:accepts_at_least(setting, scale.lower.number, scale.lower.parties))
    and causes.has(:accepts_at_most(setting, scale.upper.number, scale.upper.parties))
}

spec fn is_bound_of(cause: Cause, setting: Text, scale: Scale) -> Bool {
  cause == :accepts_at_least(setting, scale.lower.number, scale.lower.parties)
    or cause == :accepts_at_most(setting, scale.upper.number, scale.upper.parties)
}

spec fn has_unsupported(causes: [Cause?], standings: [Standing]) -> Bool {
  every each in standings {
    if each.question is :option(option) {
      each.lacking.is_empty() or causes.has(:unsupported(option, each.lacking))
    }
  }
}

spec fn has_insisted(causes: [Cause?], standings: [Standing]) -> Bool {
  every each in standings {
    if each.question is :option(option) {
      each.insisting.is_empty() or causes.has(:insisted(option, each.insisting))
    }
  }
}

spec fn has_rules(causes: [Cause?], rules: [Rule]) -> Bool {
  every rule in rules { causes.has(:rule(rule)) }
}

spec fn has_limits(causes: [Cause?], choices: [Choice]) -> Bool {
  every choice in choices {
    (choice.kind is not :exactly_one or causes.has(:needs_one(choice.name)))
      and (choice.kind is :any_number or causes.has(:only_one(choice.name)))
      and if choice.numbers is some(numbers) {
        causes.has(:lowest(choice.name, numbers.lowest))
          and causes.has(:highest(choice.name, numbers.highest))
      }
  }
}

spec fn is_limit_of(cause: Cause, choice: Choice) -> Bool {
  (choice.kind is :exactly_one and cause == :needs_one(choice.name))
    or (choice.kind is not :any_number and cause == :only_one(choice.name))
    or (choice.numbers is some(numbers)
      and (cause == :lowest(choice.name, numbers.lowest)
        or cause == :highest(choice.name, numbers.highest)))
}

proof fn workable_honors_facts(terms: Terms, cause: Cause, table: Table, parties: [Party]) {
  require is_workable(terms, table, parties), is_fact(cause, table, parties)
  claim honors(terms, cause, table)
}

proof fn honoring_all_is_workable(
  problem: Problem,
  table: Table,
  tally: Tally,
  parties: [Party],
  terms: Terms,
) {
  require problem.stands_for(table, tally), tally.is_true_of(table, parties), tally.unknown is none
  require every option: Text {
    if terms.has(option) { table.declares(option) }
  }

  require every cause: Cause {
    if problem.causes.has(cause) { honors(terms, cause, table) }
  }

  claim is_workable(terms, table, parties)

  prove every setting, numbers in table.settings {
    numbers.lowest <= terms.value(setting) <= numbers.highest
  } by {
    prove problem.causes.has(:lowest(setting, numbers.lowest))
    prove problem.causes.has(:highest(setting, numbers.highest))
  }

  prove every setting, _ in table.settings {
    every party in parties { accepts(table, party, setting, terms.value(setting)) }
  } by {
    scale = tally.scales.get(setting) else never
    prove has_bounds(problem.causes, setting, scale) and scale.is_true_of(setting, table, parties)
    prove honors(terms, :accepts_at_least(setting, scale.lower.number, scale.lower.parties), table)
    prove honors(terms, :accepts_at_most(setting, scale.upper.number, scale.upper.parties), table)
    prove scale.lower.number <= terms.value(setting) <= scale.upper.number
  }

  prove every each in tally.ranked {
    if each.question is :option(option) {
      if terms.has(option) { each.lacking.is_empty() } else { each.insisting.is_empty() }
    }
  }
}

// Terms with the table's options are workable just when their ranks meet the constraints.
proof fn solutions_are_workable(
  problem: Problem,
  table: Table,
  tally: Tally,
  terms: Terms,
  ranks: SpecSet<Int>,
) {
  require problem.stands_for(table, tally),
    tally.unknown is none,
    correspond(problem.questions, terms, ranks)
  require every option: Text {
    if terms.has(option) { table.declares(option) }
  }

  claim every parties: List<Party> {
    if tally.is_true_of(table, parties) {
      is_workable(terms, table, parties) == meets_all(ranks, problem.constraints)
    }
  } by {
    if is_workable(terms, table, parties) {
      prove every cause: Cause {
        if problem.causes.has(cause) { honors(terms, cause, table) }
      } by {
        workable_honors_facts(terms, cause, table, parties)
      }
    } else {
      honoring_all_is_workable(problem, table, tally, parties, terms)
    }
  }
}

// They're the best for any lists that this could be the tally of.
spec fn is_best_for(terms: Terms, table: Table, tally: Tally) -> Bool {
  every parties: List<Party> {
    every leader: Party {
      if tally.is_true_of(table, parties) and tally.is_ranked_by(table, leader) {
        is_best(terms, table, parties, leader)
      }
    }
  }
}

proof fn best_ranks_are_best(
  problem: Problem,
  table: Table,
  tally: Tally,
  terms: Terms,
  ranks: SpecSet<Int>,
) {
  require problem.stands_for(table, tally), problem.questions.size == tally.ranked.size
  require tally.unknown is none, answers(terms, tally, ranks), are_at_steps(terms, tally)
  require every option: Text {
    if terms.has(option) { table.declares(option) }
  }

  require meets_all(ranks, problem.constraints)
  require every other: SpecSet<Int> {
    if meets_all(other, problem.constraints) { is_as_good(ranks, other, problem.questions.size) }
  }

  claim every parties: List<Party> {
    every leader: Party {
      if tally.is_true_of(table, parties) and tally.is_ranked_by(table, leader) {
        is_best(terms, table, parties, leader)
      }
    }
  } by {
    solutions_are_workable(problem, table, tally, terms, ranks)
    prove every other: Terms {
      if is_workable(other, table, parties) { is_no_worse(terms, other, table, leader) }
    } by {
      other_ranks = ranks_of(problem.questions, other)
      solutions_are_workable(problem, table, tally, other, other_ranks)
      as_good_is_no_worse(table, tally, leader, terms, ranks, other, other_ranks)
    }
  }
}

// The first question that they answer differently decides, and no earlier subject favors the other.
proof fn as_good_is_no_worse(
  table: Table,
  tally: Tally,
  leader: Party,
  terms: Terms,
  ranks: SpecSet<Int>,
  other: Terms,
  other_ranks: SpecSet<Int>,
) {
  require tally.covers(table), tally.is_ranked_by(table, leader), are_at_steps(terms, tally)
  require answers(terms, tally, ranks), answers(other, tally, other_ranks)
  require is_as_good(ranks, other_ranks, tally.ranked.size)
  require every option: Text {
    if other.has(option) { table.declares(option) }
  }

  claim is_no_worse(terms, other, table, leader)

  prove every subject: Subject {
    if does_better(other, terms, subject, table, leader) {
      any rank in 0..tally.ranked.size {
        tally.ranked[rank].question.subject() == subject
          and other_ranks.has(rank)
          and not ranks.has(rank)
      }
    }
  } by {
    doing_better_shows(table, tally, leader, terms, other, subject)
  }

  if range_list(0, tally.ranked.size).find_where(rank => ranks.has(rank) != other_ranks.has(rank))
      is some(first) {
    prove every rank in 0..first { ranks.has(rank) == other_ranks.has(rank) }

    // Since the ranks are as good, it's these terms that say yes there.
    prove ranks.has(first) and not other_ranks.has(first)
    first_difference_decides(table, tally, leader, terms, other, first)
  }
}

// Where the other terms do better, they say yes to a question that these say no to.
proof fn doing_better_shows(
  table: Table,
  tally: Tally,
  leader: Party,
  terms: Terms,
  other: Terms,
  subject: Subject,
) {
  require tally.covers(table), tally.is_ranked_by(table, leader), are_at_steps(terms, tally)
  require does_better(other, terms, subject, table, leader)
  require every option: Text {
    if other.has(option) { table.declares(option) }
  }

  claim any standing in tally.ranked {
    standing.question.subject() == subject
      and says_yes(other, standing.question)
      and not says_yes(terms, standing.question)
  }

  if subject is :setting(setting) and tally.scales.get(setting) is some(scale) {
    if scale.steps.first_where(step => step.number == terms.value(setting)) is some(missed) {
      prove tally.asks(:comparison(missed))
      prove missed.setting == setting and missed.holds_for(other.value(setting))
    }
  }
}

proof fn first_difference_decides(
  table: Table,
  tally: Tally,
  leader: Party,
  terms: Terms,
  other: Terms,
  first: Int,
) {
  require tally.covers(table), tally.is_ranked_by(table, leader), are_at_steps(terms, tally)
  require 0 <= first < tally.ranked.size
  require says_yes(terms, tally.ranked[first].question),
    not says_yes(other, tally.ranked[first].question)
  require every rank in 0..first {
    says_yes(terms, tally.ranked[rank].question) == says_yes(other, tally.ranked[rank].question)
  }

  claim does_better(terms, other, tally.ranked[first].question.subject(), table, leader)

  steps_face_targets(table, tally)
  if tally.ranked[first].question is :comparison(step)
      and tally.scales.get(step.setting) is some(scale) {
    if scale.steps.first_where(each => each.number == terms.value(step.setting)) is some(missed) {
      prove tally.asks(:comparison(missed))
      prove missed.setting == step.setting and missed.holds_for(scale.target)

      // The other value would have had to miss an earlier step too, which puts it on the same side.
      prove every rank in 0..=first { tally.ranked[rank].question != :comparison(missed) }
    }
  }
}
