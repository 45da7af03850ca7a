// Puts a table and a tally to the search as constraints, each with the cause that it stands for.

part proofs/problems

import ./comparisons { Comparison, Range, above, below, nearer_than }
import ./constraints {
  Constraint, Literal, at_most_one, empty, is_in, is_out, meets, meets_all, meets_those, none_of,
  not_all,
}
import ./meaning { Terms, accepts, count_from, honors, is_fact, is_workable, obeys }
import ./outcomes { Cause }
import ./parties { Party }
import ./questions { Question, correspond, is_truism, orderings, question_at, ranks_of, says_yes }
import ./tables { Choice, Rule, Table }
import ./tallies { Scale, Standing, Tally }

internal type Problem {
  // A question's position is its rank, which is its number in the search.
  pub readonly questions: Set<Question>,
  pub readonly constraints: List<Constraint> = [],

  // What each constraint stands for. An ordering has none, since it's true of any values. They're
  // kept apart because the search takes just the constraints.
  pub readonly causes: List<Cause?> = [],
}
  claim @causes.size == @constraints.size

// Causes are reported in the order that they're added here.
internal fn Problem.new(table: Table, tally: Tally) -> Problem {
  proved require tally.covers(table)
  claim never panics
  claim result.stands_for(table, tally) and result.asks_only(tally)

  var problem = Problem { questions: Set.of(tally.ranked.map(standing => standing.question)) }
  prove numbers(problem.questions, tally)
  prove every question: Question { problem.questions.has(question) == tally.asks(question) }
  for rank, standing in tally.ranked {
    invariant problem.is_true_so_far(table, tally)
    invariant has_unsupported(problem.causes, tally.ranked[..rank])

    if standing.lacking.is_empty() { continue }
    :option(option) = standing.question else continue
    problem.add(:unsupported(option, standing.lacking), must_lack(rank))
  }

  for setting, scale in tally.scales {
    invariant problem.is_true_so_far(table, tally)
    invariant has_unsupported(problem.causes, tally.ranked)
    invariant every done, each in tally.scales {
      _rest.has(done) or has_bounds(problem.causes, done, each)
    }

    problem.add_bounds(setting, scale, proof_only(table))
  }

  for at, choice in table.choices {
    invariant problem.is_true_so_far(table, tally) and has_offers(problem.causes, tally)
    invariant has_limits(problem.causes, table.choices[..at])

    problem.add_choice(choice, proof_only(table))
  }

  for at, rule in table.rules {
    invariant problem.is_true_so_far(table, tally) and has_offers(problem.causes, tally)
    invariant has_limits(problem.causes, table.choices)
      and has_rules(problem.causes, table.rules[..at])

    problem.add(:rule(rule), problem.must_obey(rule))
  }

  for rank, standing in tally.ranked {
    invariant problem.is_true_so_far(table, tally) and has_offers(problem.causes, tally)
    invariant has_limits(problem.causes, table.choices) and has_rules(problem.causes, table.rules)
    invariant has_insisted(problem.causes, tally.ranked[..rank])

    if standing.insisting.is_empty() { continue }
    :option(option) = standing.question else continue
    problem.add(:insisted(option, standing.insisting), must_have(rank))
  }

  problem.add_orderings()
  problem
}

fn Problem.add(edit self, take cause: Cause, take constraint: Constraint) {
  claim every each: Cause {
    @causes.has(each) == ((old @causes).has(each) or each == old cause)
  }

  @causes.push(cause)
  @constraints.push(constraint)
}

fn Problem.add_orderings(edit self) {
  every_rank = List.filled_by(@questions.size, rank => Size(rank))
  @constraints.append(orderings(@questions, every_rank))
  @causes.grow_to(@constraints.size, none)
}

fn Problem.add_bounds(edit self, setting: Str, scale: Scale, table: ProofOnly<Table>) {
  proved require @is_faithful(table)
  proved require @can_tell(below(setting, scale.lower.number))
    and @can_tell(above(setting, scale.upper.number))
  claim never panics
  claim @is_faithful(table)
  claim every cause: Cause {
    @causes.has(cause) == ((old @causes).has(cause) or is_bound_of(cause, setting, scale))
  }

  lower = scale.lower
  upper = scale.upper
  @add(
    :accepts_at_least(setting, lower.number, lower.parties),
    @forbid(below(setting, lower.number)),
  )
  @add(
    :accepts_at_most(setting, upper.number, upper.parties),
    @forbid(above(setting, upper.number)),
  )
}

fn Problem.add_choice(edit self, choice: Choice, table: ProofOnly<Table>) {
  proved require @is_faithful(table) and table.choices.has(choice)
  proved require every option in choice.options { @has(option) }
  proved require if choice.numbers is some(numbers) {
    @can_tell(below(choice.name, numbers.lowest)) and @can_tell(above(choice.name, numbers.highest))
  }

  claim never panics
  claim @is_faithful(table)
  claim every cause: Cause {
    @causes.has(cause) == ((old @causes).has(cause) or is_limit_of(cause, choice))
  }

  if choice.numbers is some(numbers) {
    @add(:lowest(choice.name, numbers.lowest), @forbid(below(choice.name, numbers.lowest)))
    @add(:highest(choice.name, numbers.highest), @forbid(above(choice.name, numbers.highest)))
  } else if choice.kind is not :any_number {
    ranks = @option_ranks(choice.options)
    if choice.kind is :exactly_one {
      @add(:needs_one(choice.name), @needs_one(ranks, proof_only(choice)))
    }

    @add(:only_one(choice.name), @only_one(ranks, proof_only(choice)))
  }
}

// The comparison may not hold along with all of the other literals.
fn Problem.forbid(self, comparison: Comparison, along_with: [Literal] = []) -> Constraint {
  proved require @can_tell(comparison)
  proved require every literal in along_with { literal.option < @questions.size }
  claim never panics
  claim is_well_formed(result, @questions)
  claim every terms: Terms {
    every ranks: SpecSet<Int> {
      if correspond(@questions, terms, ranks) {
        meets(ranks, result)
          == (not says_yes(terms, :comparison(comparison))
            or any literal in along_with { ranks.has(literal.option) != literal.is_in })
      }
    }
  }

  if @questions.position(:comparison(comparison)) is some(rank) {
    return not_all([is_in(rank)] + along_with)
  }

  // Without an opposite, it holds for no number, so there's nothing to forbid.
  opposite = comparison.opposite() else return empty()
  not_all([is_out(@comparison_rank(opposite))] + along_with)
}

fn Problem.needs_one(self, options: [Size], choice: ProofOnly<Choice>) -> Constraint {
  proved require @are_ranks_of(options, choice.options)
  claim never panics
  claim is_well_formed(result, @questions)
  claim every terms: Terms {
    every ranks: SpecSet<Int> {
      if correspond(@questions, terms, ranks) {
        meets(ranks, result) == (count_from(terms, choice) >= 1)
      }
    }
  }

  not_all(options.map(is_out))
}

fn Problem.only_one(self, options: [Size], choice: ProofOnly<Choice>) -> Constraint {
  proved require @are_ranks_of(options, choice.options)
  claim never panics
  claim is_well_formed(result, @questions)
  claim every terms: Terms {
    every ranks: SpecSet<Int> {
      if correspond(@questions, terms, ranks) {
        meets(ranks, result) == (count_from(terms, choice) <= 1)
      }
    }
  }

  at_most_one(options)
}

fn Problem.must_obey(self, rule: Rule) -> Constraint {
  proved require every option: Text {
    if rule.names(option) { @has(option) }
  }

  proved require if rule.comparison() is some(comparison) { @can_tell(comparison) }
  claim never panics
  claim is_well_formed(result, @questions)
  claim every terms: Terms {
    every ranks: SpecSet<Int> {
      if correspond(@questions, terms, ranks) { meets(ranks, result) == obeys(terms, rule) }
    }
  }

  breach = match rule {
    :requires(option, any_of) => [is_in(@option_rank(option))] + @option_ranks(any_of).map(is_out)
    :excludes(first, second) => [is_in(@option_rank(first)), is_in(@option_rank(second))]
    :requires_at_least(option, _, _) | :requires_at_most(option, _, _) => [
      is_in(@option_rank(option)),
    ]
    :above_requires(_, _, any_of) | :below_requires(_, _, any_of) =>
      @option_ranks(any_of).map(is_out)
  }

  if rule.comparison() is some(comparison) { @forbid(comparison, breach) } else { not_all(breach) }
}

fn Problem.option_rank(self, option: Str) -> Size {
  @questions.position(:option(option))
    else panic("the tally ranks every option that the table declares")
}

internal fn Problem.comparison_rank(self, comparison: Comparison) -> Size {
  @questions.position(:comparison(comparison)) else panic("the comparison is one that it asks")
}

fn Problem.option_ranks(self, options: [Text]) -> List<Size> {
  claim @are_ranks_of(result, options)

  options.map(option => @option_rank(option))
}

internal fn Problem.ranks_in_order(self, choice: Choice) -> List<Size> {
  proved require choice.options.all_distinct(option => option)
  proved require every option in choice.options { @has(option) }
  claim never panics
  claim result.strictly_sorted((a, b) => a < b)
  claim every rank in result {
    rank < @questions.size
      and @questions.key_at(rank) is :option(option)
      and choice.options.has(option)
  }

  claim every option in choice.options {
    any rank in result { @questions.key_at(rank) == :option(option) }
  }

  @option_ranks(choice.options).sorted()
}

// Leaves out the orderings among these positions.
internal fn Problem.with_causes(self, positions: [Size], table: ProofOnly<Table>) -> List<Size> {
  proved require @is_faithful(table) and every at in positions { at < @constraints.size }
  claim never panics
  claim every at in result { at < @causes.size and @causes[at] is not none }
  claim every terms: Terms {
    ranks = ranks_of(@questions, terms)
    if meets_all(ranks, result.map(at => @constraints[at])) {
      meets_those(ranks, @constraints, positions)
    }
  }

  positions.filter(at => @causes[at] is not none)
}

internal fn Problem.cause_at(self, at: Size) -> Cause {
  @causes[at] else panic("an ordering is never blamed")
}

// Adds the comparisons that it takes to explain these values. The search has no part in them.
internal fn Problem.ask_about(
  edit self,
  values: Map<Text, Int>,
  tally: Tally,
  table: ProofOnly<Table>,
) {
  proved require @stands_for(table, tally)
  proved require every setting, _ in tally.scales { values.has(setting) }
  claim never panics
  claim @stands_for(table, tally) and @can_explain(values, tally)
  claim @constraints == old @constraints

  for setting, scale in tally.scales {
    invariant extends(old @questions, @questions)

    value = values[setting]
    @ask_about_range(setting, Range { lowest: value, highest: value })
    if value != scale.target { @ask_about_range(setting, nearer_than(value, scale.target)) }
  }

  proof more_questions_change_nothing(old self, self, table, tally)
}

fn Problem.ask_about_range(edit self, setting: Str, range: Range) {
  claim never panics
  claim extends(old @questions, @questions) and @can_place(setting, range)

  @questions.add(:comparison(below(setting, range.lowest)))
  @questions.add(:comparison(above(setting, range.highest)))
}

internal fn Problem.must_be_in(self, setting: Str, range: Range) -> Constraint {
  proved require @can_place(setting, range)
  claim never panics
  claim is_well_formed(result, @questions)
  claim every terms: Terms {
    every ranks: SpecSet<Int> {
      if correspond(@questions, terms, ranks) {
        meets(ranks, result) == (range.lowest <= terms.value(setting) <= range.highest)
      }
    }
  }

  too_low = @comparison_rank(below(setting, range.lowest))
  too_high = @comparison_rank(above(setting, range.highest))
  none_of([is_in(too_low), is_in(too_high)])
}

internal fn must_have(rank: Size) -> Constraint {
  claim every set: SpecSet<Int> { meets(set, result) == set.has(rank) }

  not_all([is_out(rank)])
}

fn must_lack(rank: Size) -> Constraint {
  claim every set: SpecSet<Int> { meets(set, result) == not set.has(rank) }

  not_all([is_in(rank)])
}
