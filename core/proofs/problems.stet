// How a problem's numbers and constraints stand for the table's names and rules.

part of problems

// The questions start with the tally's.
spec fn numbers(questions: Set<Question>, tally: Tally) -> Bool {
  questions.size >= tally.ranked.size
    and every rank, standing in tally.ranked { questions.key_at(rank) == standing.question }
}

// It asks nothing else, and whatever meets its constraints answers them as some terms would.
spec fn Problem.asks_only(self, tally: Tally) -> Bool {
  @questions.size == tally.ranked.size and every ranks: SpecSet<Int> {
    if meets_all(ranks, @constraints) {
      any terms: Terms { correspond(@questions, terms, ranks) }
    }
  }
}

// The terms answer the tally's questions as the ranks do.
spec fn answers(terms: Terms, tally: Tally, ranks: SpecSet<Int>) -> Bool {
  every rank, standing in tally.ranked { ranks.has(rank) == says_yes(terms, standing.question) }
}

spec fn Problem.has(self, option: Text) -> Bool { @questions.has(:option(option)) }

spec fn Problem.are_ranks_of(self, ranks: [Size], options: [Text]) -> Bool {
  ranks.size == options.size and every at, rank in ranks {
    rank < @questions.size and @questions.key_at(rank) == :option(options[at])
  }
}

spec fn Problem.can_tell(self, comparison: Comparison) -> Bool {
  @questions.has(:comparison(comparison))
    or if comparison.opposite() is some(opposite) { @questions.has(:comparison(opposite)) }
}

spec fn Problem.compares_only(self, literals: [Literal], compared: [Size]) -> Bool {
  every literal in literals {
    literal.option < @questions.size
      and (question_at(@questions, literal.option) is :option(_) or compared.has(literal.option))
  }
}

// Each value answers its setting's steps as the ranks do, and is the target or a step's number.
spec fn are_read_from(values: Map<Text, Int>, tally: Tally, ranks: SpecSet<Int>) -> Bool {
  (every setting: Text { values.has(setting) == tally.scales.has(setting) })
    and (every rank, standing in tally.ranked {
      if standing.question is :comparison(step) {
        values.get(step.setting) is some(value) and step.holds_for(value) == ranks.has(rank)
      }
    })
    and every setting, scale in tally.scales {
      values.get(setting) is some(value)
        and (value == scale.target or any step in scale.steps { step.number == value })
    }
}

spec fn expresses(
  constraint: Constraint,
  cause: Cause,
  questions: Set<Question>,
  table: Table,
) -> Bool {
  constraint.is_within(questions.size) and every terms: Terms {
    every ranks: SpecSet<Int> {
      if correspond(questions, terms, ranks) {
        meets(ranks, constraint) == honors(terms, cause, table)
      }
    }
  }
}

// Each constraint says just what its cause does, or has no cause and is true anyway.
spec fn Problem.is_faithful(self, table: Table) -> Bool {
  @causes.size <= @constraints.size and every at, constraint in @constraints {
    if at < @causes.size {
      expresses(constraint, @causes[at], @questions, table)
    } else {
      is_truism(constraint, @questions)
    }
  }
}

// It has no orderings yet.
spec fn Problem.is_paired(self, table: Table) -> Bool {
  @causes.size == @constraints.size and every at, constraint in @constraints {
    expresses(constraint, @causes[at], @questions, table)
  }
}

spec fn Problem.is_true_so_far(self, table: Table, tally: Tally) -> Bool {
  @is_paired(table) and are_all_from(@causes, table, tally)
}

// It has all that the table and the tally ask for, and nothing else.
spec fn Problem.stands_for(self, table: Table, tally: Tally) -> Bool {
  tally.covers(table)
    and numbers(@questions, tally)
    and (every option: Text { @has(option) == table.declares(option) })
    and @is_faithful(table)
    and are_all_from(@causes, table, tally)
    and has_offers(@causes, tally)
    and has_limits(@causes, table.choices)
    and has_rules(@causes, table.rules)
    and has_insisted(@causes, tally.ranked)
}

spec fn are_all_from(causes: [Cause], table: Table, tally: Tally) -> Bool {
  every cause in causes { is_from(cause, table, tally) }
}

spec fn is_from(cause: Cause, table: Table, tally: Tally) -> Bool {
  every parties: List<Party> {
    if tally.is_true_of(table, parties) { is_fact(cause, table, parties) }
  }
}

// The causes say what the parties lack, and what they accept.
spec fn has_offers(causes: [Cause], tally: Tally) -> Bool {
  has_unsupported(causes, tally.ranked)
    and every setting, scale in tally.scales { has_bounds(causes, setting, scale) }
}

spec fn has_bounds(causes: [Cause], setting: Text, scale: Scale) -> Bool {
  causes.has(:accepts_at_least(setting, scale.lower.number, scale.lower.parties))
    and causes.has(:accepts_at_most(setting, scale.upper.number, scale.upper.parties))
}

spec fn is_bound_of(cause: Cause, setting: Text, scale: Scale) -> Bool {
  cause == :accepts_at_least(setting, scale.lower.number, scale.lower.parties)
    or cause == :accepts_at_most(setting, scale.upper.number, scale.upper.parties)
}

spec fn has_unsupported(causes: [Cause], standings: [Standing]) -> Bool {
  every each in standings {
    if each.question is :option(option) {
      each.lacking.is_empty() or causes.has(:unsupported(option, each.lacking))
    }
  }
}

spec fn has_insisted(causes: [Cause], standings: [Standing]) -> Bool {
  every each in standings {
    if each.question is :option(option) {
      each.insisting.is_empty() or causes.has(:insisted(option, each.insisting))
    }
  }
}

spec fn has_rules(causes: [Cause], rules: [Rule]) -> Bool {
  every rule in rules { causes.has(:rule(rule)) }
}

spec fn has_limits(causes: [Cause], choices: [Choice]) -> Bool {
  every choice in choices {
    (choice.kind is not :exactly_one or causes.has(:needs_one(choice.name)))
      and (choice.kind is :any_number or causes.has(:only_one(choice.name)))
      and if choice.numbers is some(numbers) {
        causes.has(:lowest(choice.name, numbers.lowest))
          and causes.has(:highest(choice.name, numbers.highest))
      }
  }
}

spec fn is_limit_of(cause: Cause, choice: Choice) -> Bool {
  (choice.kind is :exactly_one and cause == :needs_one(choice.name))
    or (choice.kind is not :any_number and cause == :only_one(choice.name))
    or (choice.numbers is some(numbers)
      and (cause == :lowest(choice.name, numbers.lowest)
        or cause == :highest(choice.name, numbers.highest)))
}

proof fn workable_honors_facts(terms: Terms, cause: Cause, table: Table, parties: [Party]) {
  require is_workable(terms, table, parties), is_fact(cause, table, parties)
  claim honors(terms, cause, table)
}

proof fn honoring_all_is_workable(
  problem: Problem,
  table: Table,
  tally: Tally,
  parties: [Party],
  terms: Terms,
) {
  require problem.stands_for(table, tally), tally.is_true_of(table, parties), tally.unknown is none
  require every option: Text {
    if terms.has(option) { table.declares(option) }
  }

  require every cause in problem.causes { honors(terms, cause, table) }
  claim is_workable(terms, table, parties)

  prove every each in tally.ranked {
    if each.question is :option(option) {
      if terms.has(option) { each.lacking.is_empty() } else { each.insisting.is_empty() }
    }
  }
}

// A set of the table's options is workable just when its ranks meet the constraints.
proof fn solutions_are_workable(
  problem: Problem,
  table: Table,
  tally: Tally,
  terms: Terms,
  ranks: SpecSet<Int>,
) {
  require problem.stands_for(table, tally),
    tally.unknown is none,
    correspond(problem.questions, terms, ranks)
  require every option: Text {
    if terms.has(option) { table.declares(option) }
  }

  claim every parties: List<Party> {
    if tally.is_true_of(table, parties) {
      is_workable(terms, table, parties) == meets_all(ranks, problem.constraints)
    }
  } by {
    if is_workable(terms, table, parties) {
      prove every cause in problem.causes { honors(terms, cause, table) } by {
        workable_honors_facts(terms, cause, table, parties)
      }
    } else {
      honoring_all_is_workable(problem, table, tally, parties, terms)
    }
  }
}

// It's the best for any lists that this could be the tally of.
spec fn is_best_for(terms: Terms, table: Table, tally: Tally) -> Bool {
  every parties: List<Party> {
    every leader: Party {
      if tally.is_true_of(table, parties) and tally.is_ranked_by(table, leader) {
        is_best(terms, table, parties, leader)
      }
    }
  }
}

proof fn best_ranks_are_best(
  problem: Problem,
  table: Table,
  tally: Tally,
  terms: Terms,
  ranks: SpecSet<Int>,
) {
  require problem.stands_for(table, tally),
    tally.unknown is none,
    correspond(problem.questions, terms, ranks)
  require every option: Text {
    if terms.has(option) { table.declares(option) }
  }

  require meets_all(ranks, problem.constraints)
  require every other: SpecSet<Int> {
    if meets_all(other, problem.constraints) { is_as_good(ranks, other, problem.questions.size) }
  }

  claim every parties: List<Party> {
    every leader: Party {
      if tally.is_true_of(table, parties) and tally.is_ranked_by(table, leader) {
        is_best(terms, table, parties, leader)
      }
    }
  } by {
    solutions_are_workable(problem, table, tally, terms, ranks)
    prove every other: Terms {
      every option: Text {
        if is_workable(other, table, parties) and other.has(option) and not terms.has(option) {
          any earlier: Text {
            terms.has(earlier)
              and not other.has(earlier)
              and comes_before(table.choices, leader.prefers, :option(earlier), :option(option))
          }
        }
      }
    } by {
      other_ranks = ranks_of(problem.questions, other)
      solutions_are_workable(problem, table, tally, other, other_ranks)
      prove is_as_good(ranks, other_ranks, problem.questions.size)
      if problem.questions.position(:option(option)) is some(rank) {
        prove other_ranks.has(rank) and not ranks.has(rank)
      }
    }
  }
}
