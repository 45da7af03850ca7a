// How a problem's numbers and constraints stand for the table's names and rules.

part of problems

// The questions start with the tally's.
internal spec fn numbers(questions: Set<Question>, tally: Tally) -> Bool {
  questions.size >= tally.ranked.size
    and every rank, standing in tally.ranked { question_at(questions, rank) == standing.question }
}

// It asks nothing else, and whatever meets its constraints answers them as some terms would.
internal spec fn Problem.asks_only(self, tally: Tally) -> Bool {
  @questions.size == tally.ranked.size and every ranks: SpecSet<Int> {
    if meets_all(ranks, @constraints) {
      any terms: Terms { correspond(@questions, terms, ranks) }
    }
  }
}

spec fn Problem.has(self, option: Text) -> Bool { @questions.has(:option(option)) }

spec fn Problem.are_ranks_of(self, ranks: [Size], options: [Text]) -> Bool {
  ranks.size == options.size and every at, rank in ranks {
    rank < @questions.size and @questions.key_at(rank) == :option(options[at])
  }
}

spec fn Problem.can_tell(self, comparison: Comparison) -> Bool {
  @questions.has(:comparison(comparison))
    or if comparison.opposite() is some(opposite) { @questions.has(:comparison(opposite)) }
}

internal spec fn Problem.is_among(self, option: Text, ranks: [Size]) -> Bool {
  any rank in ranks {
    rank < @questions.size and question_at(@questions, rank) == :option(option)
  }
}

internal spec fn Problem.can_place(self, setting: Text, range: Range) -> Bool {
  @questions.has(:comparison(below(setting, range.lowest)))
    and @questions.has(:comparison(above(setting, range.highest)))
}

spec fn Problem.can_explain_value(self, setting: Text, value: Int, target: Int) -> Bool {
  require Int.min_value() <= value <= Int.max_value(), Int.min_value() <= target <= Int.max_value()

  @can_place(setting, Range { lowest: value, highest: value })
    and (value == target or @can_place(setting, nearer_than(value, target)))
}

internal spec fn Problem.can_explain(self, values: Map<Text, Int>, tally: Tally) -> Bool {
  every setting, scale in tally.scales {
    values.get(setting) is some(value) and @can_explain_value(setting, value, scale.target)
  }
}

// The second has the first's questions, with their ranks, and may have more comparisons.
spec fn extends(before: Set<Question>, after: Set<Question>) -> Bool {
  before.size <= after.size
    and (every rank in 0..before.size { after.key_at(rank) == before.key_at(rank) })
    and (every question: Question {
      if before.has(question) { after.has(question) }
    })
    and every option: Text { after.has(:option(option)) == before.has(:option(option)) }
}

// It only names questions that are asked, and a choice only names options.
spec fn is_well_formed(constraint: Constraint, questions: Set<Question>) -> Bool {
  constraint.is_within(questions.size)
    and if constraint.is_choice() {
      every literal in constraint.literals() {
        question_at(questions, literal.option) is :option(_)
      }
    }
}

internal spec fn are_well_formed(constraints: [Constraint], questions: Set<Question>) -> Bool {
  every constraint in constraints { is_well_formed(constraint, questions) }
}

internal spec fn expresses(
  constraint: Constraint,
  cause: Cause,
  questions: Set<Question>,
  table: Table,
) -> Bool {
  is_well_formed(constraint, questions) and every terms: Terms {
    every ranks: SpecSet<Int> {
      if correspond(questions, terms, ranks) {
        meets(ranks, constraint) == honors(terms, cause, table)
      }
    }
  }
}

// Each constraint says just what its cause does, or has no cause and is true anyway.
internal spec fn Problem.is_faithful(self, table: Table) -> Bool {
  every at, constraint in @constraints {
    if @causes[at] is some(cause) {
      expresses(constraint, cause, @questions, table)
    } else {
      is_truism(constraint, @questions)
    }
  }
}

spec fn Problem.is_true_so_far(self, table: Table, tally: Tally) -> Bool {
  @is_faithful(table) and are_all_from(@causes, table, tally)
}

// It has all that the table and the tally ask for, and nothing else.
internal spec fn Problem.stands_for(self, table: Table, tally: Tally) -> Bool {
  tally.covers(table)
    and numbers(@questions, tally)
    and (every option: Text { @has(option) == table.declares(option) })
    and @is_faithful(table)
    and are_all_from(@causes, table, tally)
    and has_offers(@causes, tally)
    and has_limits(@causes, table.choices)
    and has_rules(@causes, table.rules)
    and has_insisted(@causes, tally.ranked)
}

spec fn are_all_from(causes: [Cause?], table: Table, tally: Tally) -> Bool {
  every cause: Cause {
    if causes.has(cause) { is_from(cause, table, tally) }
  }
}

spec fn is_from(cause: Cause, table: Table, tally: Tally) -> Bool {
  every parties: List<Party> {
    if tally.is_true_of(table, parties) { is_fact(cause, table, parties) }
  }
}

// The causes say what the parties lack, and what they accept.
spec fn has_offers(causes: [Cause?], tally: Tally) -> Bool {
  has_unsupported(causes, tally.ranked)
    and every setting, scale in tally.scales { has_bounds(causes, setting, scale) }
}

spec fn has_bounds(causes: [Cause?], setting: Text, scale: Scale) -> Bool {
  causes.has(:accepts_at_least(setting, scale.lower.number, scale.lower.parties))
    and causes.has(:accepts_at_most(setting, scale.upper.number, scale.upper.parties))
}

spec fn is_bound_of(cause: Cause, setting: Text, scale: Scale) -> Bool {
  cause == :accepts_at_least(setting, scale.lower.number, scale.lower.parties)
    or cause == :accepts_at_most(setting, scale.upper.number, scale.upper.parties)
}

spec fn has_unsupported(causes: [Cause?], standings: [Standing]) -> Bool {
  every each in standings {
    if each.question is :option(option) {
      each.lacking.is_empty() or causes.has(:unsupported(option, each.lacking))
    }
  }
}

spec fn has_insisted(causes: [Cause?], standings: [Standing]) -> Bool {
  every each in standings {
    if each.question is :option(option) {
      each.insisting.is_empty() or causes.has(:insisted(option, each.insisting))
    }
  }
}

spec fn has_rules(causes: [Cause?], rules: [Rule]) -> Bool {
  every rule in rules { causes.has(:rule(rule)) }
}

spec fn has_limits(causes: [Cause?], choices: [Choice]) -> Bool {
  every choice in choices {
    (choice.kind is not :exactly_one or causes.has(:needs_one(choice.name)))
      and (choice.kind is :any_number or causes.has(:only_one(choice.name)))
      and if choice.numbers is some(numbers) {
        causes.has(:lowest(choice.name, numbers.lowest))
          and causes.has(:highest(choice.name, numbers.highest))
      }
  }
}

spec fn is_limit_of(cause: Cause, choice: Choice) -> Bool {
  (choice.kind is :exactly_one and cause == :needs_one(choice.name))
    or (choice.kind is not :any_number and cause == :only_one(choice.name))
    or (choice.numbers is some(numbers)
      and (cause == :lowest(choice.name, numbers.lowest)
        or cause == :highest(choice.name, numbers.highest)))
}

proof fn more_questions_change_nothing(
  before: Problem,
  after: Problem,
  table: Table,
  tally: Tally,
) {
  require before.stands_for(table, tally), extends(before.questions, after.questions)
  require after.causes == before.causes, after.constraints == before.constraints
  claim after.stands_for(table, tally)

  prove every terms: Terms {
    every ranks: SpecSet<Int> {
      if correspond(after.questions, terms, ranks) { correspond(before.questions, terms, ranks) }
    }
  }
}

proof fn workable_honors_facts(terms: Terms, cause: Cause, table: Table, parties: [Party]) {
  require is_workable(terms, table, parties), is_fact(cause, table, parties)
  claim honors(terms, cause, table)
}

proof fn honoring_all_is_workable(
  problem: Problem,
  table: Table,
  tally: Tally,
  parties: [Party],
  terms: Terms,
) {
  require problem.stands_for(table, tally), tally.is_true_of(table, parties), tally.unknown is none
  require every option: Text {
    if terms.has(option) { table.declares(option) }
  }

  require every cause: Cause {
    if problem.causes.has(cause) { honors(terms, cause, table) }
  }

  claim is_workable(terms, table, parties)

  prove every setting, numbers in table.settings {
    numbers.lowest <= terms.value(setting) <= numbers.highest
  } by {
    prove problem.causes.has(:lowest(setting, numbers.lowest))
    prove problem.causes.has(:highest(setting, numbers.highest))
  }

  prove every setting, _ in table.settings {
    every party in parties { accepts(table, party, setting, terms.value(setting)) }
  } by {
    scale = tally.scales.get(setting) else never
    prove has_bounds(problem.causes, setting, scale) and scale.is_true_of(setting, table, parties)
    prove honors(terms, :accepts_at_least(setting, scale.lower.number, scale.lower.parties), table)
    prove honors(terms, :accepts_at_most(setting, scale.upper.number, scale.upper.parties), table)
    prove scale.lower.number <= terms.value(setting) <= scale.upper.number
  }

  prove every each in tally.ranked {
    if each.question is :option(option) {
      if terms.has(option) { each.lacking.is_empty() } else { each.insisting.is_empty() }
    }
  }
}

// Terms with the table's options are workable just when their ranks meet the constraints.
internal proof fn solutions_are_workable(
  problem: Problem,
  table: Table,
  tally: Tally,
  terms: Terms,
  ranks: SpecSet<Int>,
) {
  require problem.stands_for(table, tally),
    tally.unknown is none,
    correspond(problem.questions, terms, ranks)
  require every option: Text {
    if terms.has(option) { table.declares(option) }
  }

  claim every parties: List<Party> {
    if tally.is_true_of(table, parties) {
      is_workable(terms, table, parties) == meets_all(ranks, problem.constraints)
    }
  } by {
    if is_workable(terms, table, parties) {
      prove every cause: Cause {
        if problem.causes.has(cause) { honors(terms, cause, table) }
      } by {
        workable_honors_facts(terms, cause, table, parties)
      }
    } else {
      honoring_all_is_workable(problem, table, tally, parties, terms)
    }
  }
}
