// Puts a table and a tally to the search as constraints, and puts its answer back into names.

part proofs/explanations, proofs/problems

import ./constraints {
  Constraint, at_most_one, is_in, is_out, meets, meets_all, meets_those, not_all,
}
import ./meaning {
  Subject, Terms, Wish, accounts_for, answers_each_choice, are_just_enough, are_rivals, can_agree,
  can_honor, comes_before, count_from, grants, honors, is_best, is_fact, is_no_worse, is_true_clash,
  is_true_reason, is_workable, obeys,
}
import ./minimal
import ./outcomes { Agreement, Cause, Clash, Outcome, Reason }
import ./parties as lists { Party, PartyError, Standing, Tally, Unknown }
import ./questions { Question, correspond, question_at, ranks_of }
import ./search { Blame, Search, is_as_good, solve }
import ./tables { Choice, Rule, Table, is_listed }

type Problem {
  // A question's position is its rank, which is its number in the search.
  questions: Set<Question>,
  constraints: List<Constraint> = [],
  causes: List<Cause> = [],  // What each constraint stands for.
}

// No `pub` function in this package has a `proved require`, since every program that imports the
// package would have to prove it again.
pub fn outcome(table: Table, parties: [Party], leader: Str) -> Outcome fails PartyError {
  decide(table, lists.tally(table, parties, leader))
}

fn decide(table: Table, tally: Tally) -> Outcome {
  proved require tally.covers(table)
  claim never panics
  claim if result is :agreed(agreement) { accounts_for(agreement, table) }
  claim if result is :agreed(agreement) { answers_each_choice(agreement, table) }
  claim every parties: List<Party> {
    if tally.is_true_of(table, parties) and result is :agreed(agreement) {
      is_workable(agreement.terms(), table, parties)
    }
  }

  claim every parties: List<Party> {
    if tally.is_true_of(table, parties) and result is :clash(clash) {
      not can_agree(table, parties) and is_true_clash(clash, table, parties)
    }
  }

  claim if result is :agreed(agreement) { is_best_for(agreement.terms(), table, tally) }
  claim if result is :agreed(agreement) {
    are_explained(agreement.left_out, agreement.terms(), table, tally)
  }

  if tally.unknown is some(unknown) {
    causes: List<Cause> = [:unknown(unknown.option), :insisted(unknown.option, unknown.insisting)]
    proof unknown_is_a_clash(causes, table, unknown)
    return :clash(Clash { causes })
  }

  problem = Problem(table, tally)
  match solve(problem.questions.size, problem.constraints) {
    :found(search) => {
      agreement = problem.agreement(table, tally, search)
      proof solutions_are_workable(problem, table, tally, agreement.terms(), search.options())
      proof best_ranks_are_best(problem, table, tally, agreement.terms(), search.options())
      :agreed(agreement)
    }
    :impossible(blamed) => :clash(
      problem.clash(
        Blame { constraints: blamed, picks: [] },
        [],
        proof_only(Wish.anything),
        proof_only(table),
      )
    )
  }
}

// Causes are reported in the order that they're added here.
fn Problem.new(table: Table, tally: Tally) -> Problem {
  proved require tally.covers(table)
  claim never panics
  claim result.stands_for(table, tally)

  var problem = Problem { questions: Set.of(tally.ranked.map(standing => standing.question)) }
  prove numbers(problem.questions, tally)
  prove every option: Text { problem.has(option) == table.declares(option) }
  for rank, standing in tally.ranked {
    invariant problem.is_faithful(table) and are_all_from(problem.causes, table, tally)
    invariant has_unsupported(problem.causes, tally.ranked[..rank])

    if standing.lacking.is_empty() { continue }
    :option(option) = standing.question else continue
    problem.add(:unsupported(option, standing.lacking), must_lack(rank))
  }

  for at, choice in table.choices {
    invariant problem.is_faithful(table) and are_all_from(problem.causes, table, tally)
    invariant has_unsupported(problem.causes, tally.ranked)
    invariant has_limits(problem.causes, table.choices[..at])

    problem.add_choice(choice, proof_only(table))
  }

  for at, rule in table.rules {
    invariant problem.is_faithful(table) and are_all_from(problem.causes, table, tally)
    invariant has_unsupported(problem.causes, tally.ranked)
    invariant has_limits(problem.causes, table.choices)
      and has_rules(problem.causes, table.rules[..at])

    problem.add(:rule(rule), problem.must_obey(rule))
  }

  for rank, standing in tally.ranked {
    invariant problem.is_faithful(table) and are_all_from(problem.causes, table, tally)
    invariant has_unsupported(problem.causes, tally.ranked)
    invariant has_limits(problem.causes, table.choices) and has_rules(problem.causes, table.rules)
    invariant has_insisted(problem.causes, tally.ranked[..rank])

    if standing.insisting.is_empty() { continue }
    :option(option) = standing.question else continue
    problem.add(:insisted(option, standing.insisting), must_have(rank))
  }

  problem
}

fn Problem.add(edit self, take cause: Cause, take constraint: Constraint) {
  @causes.push(cause)
  @constraints.push(constraint)
}

fn Problem.add_choice(edit self, choice: Choice, table: ProofOnly<Table>) {
  proved require @is_faithful(table) and table.choices.has(choice)
  proved require every option in choice.options { @has(option) }
  claim never panics
  claim @is_faithful(table)
  claim every cause: Cause {
    @causes.has(cause) == ((old @causes).has(cause) or is_limit_of(cause, choice))
  }

  if choice.kind is :exactly_one { @add(:needs_one(choice.name), @needs_one(choice)) }
  if choice.kind is not :any_number { @add(:only_one(choice.name), @only_one(choice)) }
}

fn Problem.needs_one(self, choice: Choice) -> Constraint {
  proved require every option in choice.options { @has(option) }
  claim never panics
  claim result.is_within(@questions.size)
  claim every terms: Terms {
    every ranks: SpecSet<Int> {
      if correspond(@questions, terms, ranks) {
        meets(ranks, result) == (count_from(terms, choice) >= 1)
      }
    }
  }

  not_all(@ranks(choice.options).map(is_out))
}

fn Problem.only_one(self, choice: Choice) -> Constraint {
  proved require every option in choice.options { @has(option) }
  claim never panics
  claim result.is_within(@questions.size)
  claim every terms: Terms {
    every ranks: SpecSet<Int> {
      if correspond(@questions, terms, ranks) {
        meets(ranks, result) == (count_from(terms, choice) <= 1)
      }
    }
  }

  at_most_one(@ranks(choice.options))
}

fn Problem.must_obey(self, rule: Rule) -> Constraint {
  proved require every option: Text {
    if rule.names(option) { @has(option) }
  }

  claim never panics
  claim result.is_within(@questions.size)
  claim every terms: Terms {
    every ranks: SpecSet<Int> {
      if correspond(@questions, terms, ranks) { meets(ranks, result) == obeys(terms, rule) }
    }
  }

  breach = match rule {
    :requires(option, any_of) => [is_in(@rank(option))] + @ranks(any_of).map(is_out)
    :excludes(first, second) => [is_in(@rank(first)), is_in(@rank(second))]
  }

  not_all(breach)
}

fn Problem.rank(self, option: Str) -> Size {
  @questions.position(:option(option))
    else panic("the tally ranks every option that the table declares")
}

fn Problem.ranks(self, options: [Text]) -> List<Size> {
  claim result.size == options.size
  claim every at, rank in result {
    rank < @questions.size and @questions.key_at(rank) == :option(options[at])
  }

  options.map(option => @rank(option))
}

fn Problem.ranks_in_order(self, choice: Choice) -> List<Size> {
  proved require choice.options.all_distinct(option => option)
  proved require every option in choice.options { @has(option) }
  claim never panics
  claim result.strictly_sorted((a, b) => a < b)
  claim every rank in result {
    rank < @questions.size
      and @questions.key_at(rank) is :option(option)
      and choice.options.has(option)
  }

  claim every option in choice.options {
    any rank in result { @questions.key_at(rank) == :option(option) }
  }

  @ranks(choice.options).sorted()
}

fn Problem.agreement(self, table: Table, tally: Tally, search: Search) -> Agreement {
  proved require @stands_for(table, tally) and search.has_solved(@questions.size, @constraints)
  claim never panics
  claim accounts_for(result, table) and correspond(@questions, result.terms(), search.options())
  claim answers_each_choice(result, table)
  claim are_explained(result.left_out, result.terms(), table, tally)

  spec agreed = terms_of(@questions, search.options())
  var choice_of = Map<Text, Text>(), left_out = Map<Text, Reason>()
  for at, choice in table.choices {
    invariant names_their_choices(choice_of, table)
    invariant are_sorted_into(choice_of, left_out, agreed)
      and are_explained(left_out, agreed, table, tally)
    invariant every option: Text {
      (choice_of.has(option) or left_out.has(option)) == is_listed(table.choices[..at], option)
    }

    var winner: Text? = none  // The option that has taken this choice's only place.
    ranks = @ranks_in_order(choice)
    for place, rank in ranks {
      invariant names_their_choices(choice_of, table)
      invariant are_sorted_into(choice_of, left_out, agreed)
        and are_explained(left_out, agreed, table, tally)
      invariant every option: Text {
        (choice_of.has(option) or left_out.has(option))
          == (is_listed(table.choices[..at], option) or @is_among(option, ranks[..place]))
      }

      invariant if winner is some(by) {
        choice.kind is not :any_number and agreed.has(by) and @is_among(by, ranks[..place])
      }

      :option(option) =
        @questions.key_at(rank) else panic("a choice's ranks are those of its options")
      if search.has(rank) {
        choice_of[option] = choice.name
        if choice.kind is not :any_number { winner = option }
      } else {
        left_out[option] =
          @reason(rank, proof_only(option), winner, tally, search, proof_only(table))
      }
    }
  }

  agreement = Agreement(choice_of, left_out)
  prove every option: Text { agreement.terms().has(option) == agreed.has(option) }
  agreement
}

// Why an option was left out. `winner` is the rival that has already taken its place, if any.
fn Problem.reason(
  self,
  rank: Size,
  option: ProofOnly<Text>,
  winner: Text?,
  tally: Tally,
  search: Search,
  table: ProofOnly<Table>,
) -> Reason {
  proved require @stands_for(table, tally) and search.has_solved(@questions.size, @constraints)
  proved require search.leaves_out(rank) and question_at(@questions, rank) == :option(option)
  proved require if winner is some(by) {
    are_rivals(table, by, option) and any earlier in 0..rank {
      search.options().has(earlier) and question_at(@questions, earlier) == :option(by)
    }
  }

  claim never panics
  claim explains(result, option, terms_of(@questions, search.options()), table, tally)

  lacking = tally.ranked[rank].lacking
  if not lacking.is_empty() { return :unsupported(lacking) }
  if winner is some(by) { return :outranked(by) }
  :ruled_out(@clash(search.why_not(rank), [rank], proof_only(Wish.option(option)), table))
}

// Words what's to blame, less whatever the clash would stand without. `wanted` has the option that
// the clash keeps out, if it's about one.
fn Problem.clash(
  self,
  blame: Blame,
  wanted: [Size],
  wish: ProofOnly<Wish>,
  table: ProofOnly<Table>,
) -> Clash {
  proved require @is_faithful(table) and @rules_out(blame, wanted)
  proved require every pick in blame.picks { pick < @questions.size }
  proved require every rank in wanted { rank < @questions.size }
  proved require express_wish(wanted.map(must_have), wish, @questions)
  claim never panics
  claim every cause in result.causes { @is_cause_in(cause, blame) }
  claim are_just_enough(result.causes, table, wish)

  causes = blame.constraints.map(at => @causes[at]) + blame.picks.map(rank => @cause_of(rank))
  constraints = blame.constraints.map(at => @constraints[at]) + blame.picks.map(must_have)
  fixed = wanted.map(must_have)

  kept = minimal.needed(constraints, fixed)
  clash = Clash { causes: kept.map(at => causes[at]) }
  proof needed_causes_are_just_enough(
    @questions, table, constraints, fixed, kept, clash.causes, wish,
  )
  clash
}

fn Problem.cause_of(self, pick: Size) -> Cause {
  :option(option) = @questions.key_at(pick) else panic("no constraint has a step yet")
  :picked(option)
}

fn must_have(rank: Size) -> Constraint {
  claim every set: SpecSet<Int> { meets(set, result) == set.has(rank) }

  not_all([is_out(rank)])
}

fn must_lack(rank: Size) -> Constraint {
  claim every set: SpecSet<Int> { meets(set, result) == not set.has(rank) }

  not_all([is_in(rank)])
}
