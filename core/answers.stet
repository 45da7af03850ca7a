// Has the search solve a problem, and puts its answer back into names, with the reasons for it.

part proofs/answers, proofs/explanations

import ./comparisons { Comparison, Range, above, below, nearer_than }
import ./constraints { Constraint, Literal, meets, meets_all, meets_those, options_outside_choices }
import ./meaning {
  Subject, Terms, Wish, accounts_for, answers_each_choice, answers_each_setting, are_just_enough,
  are_rivals, are_true_by_then, can_agree, does_better, grants, honors, is_best, is_nearer,
  is_no_worse, is_true_clash, is_true_reason, is_true_value_reason, is_workable, was_settled,
}
import ./minimal
import ./outcomes { Agreement, Cause, Clash, Outcome, Reason, Settled }
import ./parties { Party, PartyError }
import ./problems {
  Problem, are_well_formed, expresses, must_have, numbers, solutions_are_workable,
}
import ./questions {
  Question, correspond, correspond_on, is_truism, options_of, orderings, question_at, ranks_of,
  says_yes,
}
import ./search { Blame, Solution, is_as_good, solve }
import ./tables { Choice, Table, is_listed }
import ./tallies { Tally, Unknown }

// No `pub` function in this package has a `proved require`, since every program that imports the
// package would have to prove it again.
pub fn outcome(table: Table, parties: [Party], leader: Str) -> Outcome fails PartyError {
  decide(table, tallies.tally(table, parties, leader))
}

fn decide(table: Table, tally: Tally) -> Outcome {
  proved require tally.covers(table)
  claim never panics
  claim if result is :agreed(agreement) { accounts_for(agreement, table) }
  claim if result is :agreed(agreement) { answers_each_choice(agreement, table) }
  claim if result is :agreed(agreement) { answers_each_setting(agreement, table) }
  claim every parties: List<Party> {
    if tally.is_true_of(table, parties) and result is :agreed(agreement) {
      is_workable(agreement.terms(), table, parties)
    }
  }

  claim every parties: List<Party> {
    if tally.is_true_of(table, parties) and result is :clash(clash) {
      not can_agree(table, parties) and is_true_clash(clash, table, parties)
    }
  }

  claim if result is :agreed(agreement) { is_best_for(agreement.terms(), table, tally) }
  claim if result is :agreed(agreement) {
    are_explained(agreement.left_out, agreement.terms(), table, tally)
      and are_values_explained(agreement.settings, agreement.terms(), table, tally)
  }

  if tally.unknown is some(unknown) {
    causes: List<Cause> = [:unknown(unknown.option), :insisted(unknown.option, unknown.insisting)]
    proof unknown_is_a_clash(causes, table, unknown)
    return :clash(Clash { causes })
  }

  problem = Problem(table, tally)
  match take solve(problem.questions.size, problem.constraints) {
    :found(solution) => {
      spec searched = problem
      spec ranks = solution.options()
      agreement = Solved(table, tally, problem, solution).agreement()
      proof solutions_are_workable(searched, table, tally, agreement.terms(), ranks)
      proof best_ranks_are_best(searched, table, tally, agreement.terms(), ranks)
      :agreed(agreement)
    }
    :impossible(blamed) => :clash(clash_among(problem, blamed, proof_only(table)))
  }
}

// Words why there's no agreement, less whatever the clash would stand without.
fn clash_among(problem: Problem, blamed: [Size], table: ProofOnly<Table>) -> Clash {
  proved require problem.is_faithful(table) and every at in blamed { at < problem.constraints.size }
  proved require every ranks: SpecSet<Int> { not meets_those(ranks, problem.constraints, blamed) }
  claim never panics
  claim every cause in result.causes { problem.causes.has(cause) }
  claim are_just_enough(result.causes, table, :anything)

  facts = problem.with_causes(blamed, table)
  constraints = facts.map(at => problem.constraints[at])
  spec causes = facts.map(at => problem.cause_at(at))
  kept = cut_down(problem.questions, constraints)
  clash = Clash { causes: kept.map(at => problem.cause_at(facts[at])) }
  proof kept_causes_are_just_enough(
    problem.questions,
    constraints,
    [],
    causes,
    kept,
    clash.causes,
    :anything,
    table,
  )
  clash
}

// A problem that the search has solved, with all that it takes to word the agreement.
type Solved {
  table: read Table,
  tally: read Tally,
  problem: Problem,
  solution: Solution,
  values: Map<Text, Int>,
}
  claim @is_sound()

// An agreement that's being written out, a choice at a time.
type Draft {
  choice_of: Map<Text, Text> = Map(),
  left_out: Map<Text, Reason> = Map(),
  settings: Map<Text, Settled> = Map(),
}

fn Solved.new(
  table: Table,
  tally: Tally,
  take problem: Problem,
  take solution: Solution,
) -> Solved {
  proved require problem.stands_for(table, tally) and problem.asks_only(tally)
  proved require solution.solves(tally.ranked.size, problem.constraints)
  proved require meets_all(solution.options(), problem.constraints)
  claim never panics
  claim identical(result.table, table) and identical(result.tally, tally)
  claim identical(result.solution, old solution)

  values = values_of(problem, tally, solution, proof_only(table))
  problem.ask_about(values, tally, proof_only(table))
  Solved { table, tally, problem, solution, values }
}

// Each setting's value is the number of the first step that it missed, or else its target.
fn values_of(
  problem: Problem,
  tally: Tally,
  solution: Solution,
  table: ProofOnly<Table>,
) -> Map<Text, Int> {
  proved require problem.stands_for(table, tally) and problem.asks_only(tally)
  proved require solution.solves(tally.ranked.size, problem.constraints)
  proved require meets_all(solution.options(), problem.constraints)
  claim never panics
  claim are_read_from(result, tally, solution.options())

  var values = Map.of_pairs(tally.scales.map((setting, scale) => (copy setting, scale.target)))
  for rank, standing in reverse tally.ranked {
    invariant every setting: Text { values.has(setting) == tally.scales.has(setting) }
    invariant are_first_missed(values, tally, solution.options(), rank)

    if standing.question is :comparison(step) and not solution.has(rank) {
      values[step.setting] = step.number
    }
  }

  prove every terms: Terms {
    if correspond(problem.questions, terms, solution.options()) {
      are_read_from(values, tally, solution.options())
    }
  } by {
    first_missed_will_do(values, table, tally, terms, solution.options())
  }

  values
}

fn Solved.agreement(self) -> Agreement {
  claim never panics
  claim accounts_for(result, @table) and answers(result.terms(), @tally, @solution.options())
  claim answers_each_choice(result, @table) and answers_each_setting(result, @table)
  claim are_explained(result.left_out, result.terms(), @table, @tally)
  claim are_values_explained(result.settings, result.terms(), @table, @tally)
  claim are_at_steps(result.terms(), @tally)

  var draft = Draft {}
  for at, choice in @table.choices {
    invariant @has_true_options(draft) and @has_true_settings(draft)
    invariant every option: Text {
      draft.lists(option) == is_listed(@table.choices[..at], option)
    }

    invariant every done in @table.choices[..at] {
      if @values.has(done.name) { draft.settings.has(done.name) }
    }

    if @values.get(choice.name) is some(value) {
      reason = @value_reason(choice.name)
      draft.settings[choice.name] = Settled { value, reason, options_before: draft.choice_of.size }
    }

    @add_options(edit draft, choice)
  }

  agreement = Agreement(take draft.choice_of, take draft.left_out, take draft.settings)
  prove every option: Text { agreement.terms().has(option) == @terms().has(option) }
  prove every setting: Text { agreement.terms().value(setting) == @terms().value(setting) }
  proof same_terms_explain(
    @terms(),
    agreement.terms(),
    agreement.left_out,
    agreement.settings,
    @table,
    @tally,
  )
  agreement
}

// Adds each of the choice's options in its turn, as agreed or with the reason that it isn't.
fn Solved.add_options(self, edit draft: Draft, choice: Choice) {
  proved require @table.choices.has(choice) and @has_true_options(draft)
  claim never panics
  claim @has_true_options(draft) and identical(draft.settings, old draft.settings)
  claim every option: Text {
    draft.lists(option) == ((old draft).lists(option) or choice.options.has(option))
  }

  var winner: Text? = none  // The option that has taken this choice's only place.
  ranks = @problem.ranks_in_order(choice)
  for place, rank in ranks {
    invariant @has_true_options(draft)
    invariant every option: Text {
      draft.lists(option)
        == ((old draft).lists(option) or @problem.is_among(option, ranks[..place]))
    }

    invariant if winner is some(by) {
      choice.kind is not :any_number and @terms().has(by) and @problem.is_among(by, ranks[..place])
    }

    :option(option) = @question(rank) else panic("a choice's ranks are those of its options")
    proof options_were_searched(self, rank)
    if @solution.has(rank) {
      draft.choice_of[option] = choice.name
      if choice.kind is not :any_number { winner = option }
    } else {
      draft.left_out[option] = @reason(rank, proof_only(option), winner)
    }
  }
}

fn Solved.question(self, rank: Size) -> read Question { @problem.questions.key_at(rank) }

// Why an option was left out. `winner` is the rival that has already taken its place, if any.
fn Solved.reason(self, rank: Size, option: ProofOnly<Text>, winner: Text?) -> Reason {
  proved require @solution.leaves_out(rank)
  proved require question_at(@problem.questions, rank) == :option(option)
  proved require if winner is some(by) {
    are_rivals(@table, by, option) and any earlier in 0..rank {
      @solution.options().has(earlier) and question_at(@problem.questions, earlier) == :option(by)
    }
  }

  claim never panics
  claim explains(result, option, @terms(), @table, @tally)

  lacking = @tally.ranked[rank].lacking
  if not lacking.is_empty() { return :unsupported(lacking) }
  if winner is some(by) { return :outranked(by) }

  blame = @solution.why_not(rank)
  proof picks_stand_for_themselves(self, blame.picks)
  clash = @obstacle(blame, must_have(rank), proof_only(Wish.option(option)))
  proof blamed_are_true(self, clash.causes, blame, rank)
  :ruled_out(clash)
}

// Why a setting's value isn't its target, if it isn't.
fn Solved.value_reason(self, setting: Str) -> Clash? {
  proved require @values.has(setting)
  claim never panics
  claim explains_value(result, setting, @terms(), @table, @tally)

  value = @values[setting]
  target = @tally.scales[setting].target
  if value == target { return none }

  missed = if value > target { below(setting, value) } else { above(setting, value) }
  prove @tally.asks(:comparison(missed))
  rank = @problem.comparison_rank(missed)
  prove rank < @tally.ranked.size and @solution.leaves_out(rank)
  var blame = @solution.why_not(rank)
  spec all_picks = blame.picks

  // Every number that ranks higher meets the setting's earlier steps, so those aren't causes.
  blame.picks.retain(pick => not @is_about(pick, setting))

  proof picks_stand_for_themselves(self, blame.picks)
  proof nearer_meets_earlier_steps(@problem, missed, rank, target, @table, @tally)
  prove every pick in all_picks { blame.picks.has(pick) or @is_about(pick, setting) }
  wanted = @problem.must_be_in(setting, nearer_than(value, target))
  clash = @obstacle(blame, wanted, proof_only(Wish.nearer(setting, value, target)))
  proof blamed_are_true(self, clash.causes, blame, rank)
  clash
}

fn Solved.is_about(self, rank: Size, setting: Str) -> Bool {
  @question(rank) is :comparison(step) and step.setting == setting
}

// Words what keeps the wanted constraint from being met, less whatever that would stand without.
fn Solved.obstacle(self, blame: Blame, wanted: Constraint, wish: ProofOnly<Wish>) -> Clash {
  proved require every pick in blame.picks { @can_keep(pick) }
  proved require @rules_out(blame, wish) and express_wish([wanted], wish, @problem.questions)
  claim never panics
  claim every cause in result.causes { @is_cause_in(cause, blame) }
  claim are_just_enough(result.causes, @table, wish)

  facts = @problem.with_causes(blame.constraints, proof_only(@table))
  var constraints = facts.map(at => @problem.constraints[at])
  spec causes = facts.map(at => @problem.cause_at(at)) + blame.picks.map(pick => @cause_for(pick))
  for done, pick in blame.picks {
    invariant constraints.size == facts.size + done
    invariant every at, constraint in constraints {
      expresses(constraint, causes[at], @problem.questions, @table)
    }

    constraints.push(@must_keep(pick))
  }

  prove every terms: Terms {
    not meet_both(@problem.questions, terms, constraints, [wanted])
  } by {
    ranks = ranks_of(@problem.questions, terms)
    prove every place, at in facts {
      meets(ranks, constraints[place]) and meets(ranks, @problem.constraints[at])
    }

    prove every place, pick in blame.picks { honors(terms, causes[facts.size + place], @table) }
    prove meets_those(ranks, @problem.constraints, blame.constraints)
    prove every pick in blame.picks { honors(terms, @cause_for(pick), @table) }
  }

  kept = cut_down(@problem.questions, constraints, [wanted])
  clash = Clash {
    causes: kept.map(at => {
      if at < facts.size {
        @problem.cause_at(facts[at])
      } else {
        @cause_of(blame.picks[at - facts.size])
      }
    }),
  }

  proof kept_causes_are_just_enough(
    @problem.questions,
    constraints,
    [wanted],
    causes,
    kept,
    clash.causes,
    wish,
    @table,
  )
  clash
}

// The search picks a setting's steps one at a time, but to a reader it was the value that was
// settled.
fn Solved.cause_of(self, pick: Size) -> Cause {
  proved require @can_keep(pick)
  claim never panics
  claim result == @cause_for(pick)

  match @question(pick) {
    :option(option) => :picked(option)
    :comparison(step) => :settled(step.setting, @values[step.setting])
  }
}

// The constraint for that cause.
fn Solved.must_keep(self, pick: Size) -> Constraint {
  proved require @can_keep(pick)
  claim never panics
  claim expresses(result, @cause_for(pick), @problem.questions, @table)

  :comparison(step) = @question(pick) else return must_have(pick)
  value = @values[step.setting]
  @problem.must_be_in(step.setting, Range { lowest: value, highest: value })
}

// Takes constraints that no terms meet, along with any that are wanted. Returns the positions of
// just enough of them to keep that so.
fn cut_down(
  questions: Set<Question>,
  blamed: [Constraint],
  wanted: [Constraint] = [],
) -> List<Size> {
  proved require are_well_formed(blamed, questions) and are_well_formed(wanted, questions)
  proved require every terms: Terms { not meet_both(questions, terms, blamed, wanted) }
  claim never panics
  claim is_cut_down(result, questions, blamed, wanted)

  // These orderings take the place of the search's own, which are no one's fault.
  compared = compared_in(questions, blamed) + compared_in(questions, wanted)
  var fixed = orderings(questions, compared)
  spec ordered = fixed
  fixed.extend(wanted)
  proof ranks_are_as_good_as_terms(questions, blamed, ordered, wanted, compared)
  minimal.needed(blamed, fixed)
}

// The ranks of the comparisons that the constraints name.
fn compared_in(questions: Set<Question>, constraints: [Constraint]) -> List<Size> {
  proved require are_well_formed(constraints, questions)
  claim never panics
  claim every rank in result { rank < questions.size }
  claim every constraint in constraints { compares_only(questions, constraint.literals(), result) }

  ranks = options_outside_choices(
    constraints,
    literal => questions.key_at(literal.option) is :comparison(_),
  )
  ranks.keys()
}
