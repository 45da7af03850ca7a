// Why what's true of the blamed constraints is true of the causes that they stand for.

part of answers

// What the solution and the values say.
spec fn Solved.terms(self) -> Terms {
  Terms {
    options: options_of(@problem.questions, @solution.options()),
    values: SpecMap.of(@values),
  }
}

// The solution is the problem's, and the terms and values are those that it stands for.
spec fn Solved.is_sound(self) -> Bool {
  @problem.stands_for(@table, @tally)
    and @solution.solves(@tally.ranked.size, @problem.constraints)
    and (every setting: Text { @values.has(setting) == @tally.scales.has(setting) })
    and answers(@terms(), @tally, @solution.options())
    and are_at_steps(@terms(), @tally)
    and @problem.can_explain(@values, @tally)
}

// Each option that the draft lists is in the right map, with its choice or a true reason.
spec fn Solved.has_true_options(self, draft: Draft) -> Bool {
  (every option: Text {
    if @terms().has(option) {
      not draft.left_out.has(option)
    } else {
      not draft.choice_of.has(option)
    }
  })
    and (every option, name in draft.choice_of {
      any choice in @table.choices { choice.name == name and choice.options.has(option) }
    })
    and are_explained(draft.left_out, @terms(), @table, @tally)
}

spec fn Solved.has_true_settings(self, draft: Draft) -> Bool {
  (every setting, settled in draft.settings { @values.get(setting) == settled.value })
    and are_values_explained(draft.settings, @terms(), @table, @tally)
}

spec fn Draft.lists(self, option: Text) -> Bool { @choice_of.has(option) or @left_out.has(option) }

// No terms that grant the wish meet the blamed constraints, and honor the blamed picks.
spec fn Solved.rules_out(self, blame: Blame, wish: Wish) -> Bool {
  (every at in blame.constraints { at < @problem.constraints.size })
    and (every pick in blame.picks { pick < @problem.questions.size })
    and every terms: Terms {
      every ranks: SpecSet<Int> {
        not (correspond(@problem.questions, terms, ranks)
          and grants(terms, wish)
          and meets_those(ranks, @problem.constraints, blame.constraints)
          and every pick in blame.picks { honors(terms, @cause_for(pick), @table) })
      }
    }
}

spec fn Solved.can_keep(self, pick: Size) -> Bool {
  pick < @problem.questions.size
    and if question_at(@problem.questions, pick) is :comparison(step) {
      @values.get(step.setting) is some(value)
        and @problem.can_place(step.setting, Range { lowest: value, highest: value })
    }
}

spec fn Solved.cause_for(self, pick: Size) -> Cause {
  require pick < @problem.questions.size

  match question_at(@problem.questions, pick) {
    :option(option) => :picked(option)
    :comparison(step) => :settled(step.setting, @values.get(step.setting) else 0)
  }
}

spec fn Solved.is_cause_in(self, cause: Cause, blame: Blame) -> Bool {
  @problem.causes.has(cause)
    or any pick in blame.picks { pick < @problem.questions.size and cause == @cause_for(pick) }
}

// The questions that were added after the search are all comparisons.
proof fn options_were_searched(solved: Solved, rank: Size) {
  require rank < solved.problem.questions.size
  require question_at(solved.problem.questions, rank) is :option(_)
  claim rank < solved.tally.ranked.size

  question = question_at(solved.problem.questions, rank)
  prove solved.tally.asks(question)
}

// Terms that honor a pick's cause say yes to the pick.
proof fn picks_stand_for_themselves(solved: Solved, picks: [Size]) {
  spec ranked = solved.tally.ranked

  require every pick in picks { pick < ranked.size and solved.solution.options().has(pick) }

  claim every pick in picks { solved.can_keep(pick) }
  claim every terms: Terms {
    every pick in picks {
      if honors(terms, solved.cause_for(pick), solved.table) {
        says_yes(terms, question_at(solved.problem.questions, pick))
      }
    }
  }
}

proof fn nearer_meets_earlier_steps(
  problem: Problem,
  missed: Comparison,
  rank: Size,
  target: Int,
  table: Table,
  tally: Tally,
) {
  require tally.covers(table), numbers(problem.questions, tally), rank < tally.ranked.size
  require tally.ranked[rank].question == :comparison(missed)
  require tally.scales.get(missed.setting) is some(scale) and scale.target == target
  claim every terms: Terms {
    every earlier in 0..=rank {
      if is_nearer(terms.value(missed.setting), missed.number, target)
          and question_at(problem.questions, earlier) is :comparison(step)
          and step.setting == missed.setting {
        step.holds_for(terms.value(missed.setting))
      }
    }
  }
}

// What's blamed for the question with this rank is a fact, or was settled in an earlier turn.
proof fn blamed_are_true(solved: Solved, causes: [Cause], blame: Blame, rank: Size) {
  spec table = solved.table
  spec tally = solved.tally

  require rank < tally.ranked.size
  require every cause in causes { solved.is_cause_in(cause, blame) }

  spec subject = tally.ranked[rank].question.subject()

  require every pick in blame.picks {
    pick < rank
      and solved.solution.options().has(pick)
      and (tally.ranked[pick].question is :option(_)
        or tally.ranked[pick].question.subject() != subject)
  }

  claim every parties: List<Party> {
    every leader: Party {
      if tally.is_true_of(table, parties) and tally.is_ranked_by(table, leader) {
        are_true_by_then(causes, subject, solved.terms(), table, parties, leader.prefers)
      }
    }
  } by {
    prove every pick in blame.picks {
      was_settled(solved.cause_for(pick), subject, solved.terms(), table, leader.prefers)
    }
  }
}

spec fn express_wish(constraints: [Constraint], wish: Wish, questions: Set<Question>) -> Bool {
  are_well_formed(constraints, questions) and every terms: Terms {
    every ranks: SpecSet<Int> {
      if correspond(questions, terms, ranks) {
        meets_all(ranks, constraints) == grants(terms, wish)
      }
    }
  }
}

proof fn unknown_is_a_clash(causes: [Cause], table: Table, unknown: Unknown) {
  require causes.size == 2, causes[0] == :unknown(unknown.option)
  require causes[1] == :insisted(unknown.option, unknown.insisting)
  claim are_just_enough(causes, table, :anything)

  without = Terms { options: SpecSet<Text>(), values: SpecMap<Text, Int>() }
  along_with = Terms { ..without, options: without.options.with_key(unknown.option) }
  prove grants(without, :anything) and honors(without, causes[0], table)
  prove grants(along_with, :anything) and honors(along_with, causes[1], table)
}

spec fn compares_only(questions: Set<Question>, literals: [Literal], compared: [Size]) -> Bool {
  every literal in literals {
    literal.option < questions.size
      and (question_at(questions, literal.option) is :option(_) or compared.has(literal.option))
  }
}

// The terms' answers meet both lists of constraints.
spec fn meet_both(
  questions: Set<Question>,
  terms: Terms,
  a: [Constraint],
  b: [Constraint],
) -> Bool {
  meets_all(ranks_of(questions, terms), a) and meets_all(ranks_of(questions, terms), b)
}

// No terms meet the wanted constraints and the kept ones, but some do if any kept one is spared.
spec fn is_cut_down(
  kept: [Size],
  questions: Set<Question>,
  blamed: [Constraint],
  wanted: [Constraint],
) -> Bool {
  kept.strictly_sorted((a, b) => a < b)
    and (every at in kept { at < blamed.size })
    and (every terms: Terms {
      ranks = ranks_of(questions, terms)
      not (meets_all(ranks, wanted) and meets_those(ranks, blamed, kept))
    })
    and every spared in kept {
      any terms: Terms {
        ranks = ranks_of(questions, terms)
        meets_all(ranks, wanted) and every at in kept { at == spared or meets(ranks, blamed[at]) }
      }
    }
}

// The two sets meet the same ones of the constraints.
spec fn go_alike(a: SpecSet<Int>, b: SpecSet<Int>, constraints: [Constraint]) -> Bool {
  every constraint in constraints { meets(a, constraint) == meets(b, constraint) }
}

proof fn same_on_compared(
  questions: Set<Question>,
  constraints: [Constraint],
  compared: [Size],
  terms: Terms,
  ranks: SpecSet<Int>,
) {
  require every constraint in constraints {
    compares_only(questions, constraint.literals(), compared)
  }

  require correspond_on(questions, compared, terms, ranks)
  claim go_alike(ranks, ranks_of(questions, terms), constraints)
}

// Along with the orderings, ranks can meet just the constraints that some terms' answers can.
proof fn ranks_are_as_good_as_terms(
  questions: Set<Question>,
  blamed: [Constraint],
  ordered: [Constraint],
  wanted: [Constraint],
  compared: [Size],
) {
  require every constraint in blamed { compares_only(questions, constraint.literals(), compared) }
  require every constraint in wanted { compares_only(questions, constraint.literals(), compared) }
  require every constraint in ordered { is_truism(constraint, questions) }
  require every ranks: SpecSet<Int> {
    if meets_all(ranks, ordered) {
      any terms: Terms { correspond_on(questions, compared, terms, ranks) }
    }
  }

  claim every terms: Terms {
    ranks = ranks_of(questions, terms)
    if meets_all(ranks, wanted) { meets_all(ranks, ordered + wanted) }
  }

  claim every ranks: SpecSet<Int> {
    if meets_all(ranks, ordered + wanted) {
      any terms: Terms {
        own = ranks_of(questions, terms)
        meets_all(own, wanted) and go_alike(ranks, own, blamed)
      }
    }
  }

  prove every ranks: SpecSet<Int> {
    every terms: Terms {
      if meets_all(ranks, wanted) and correspond_on(questions, compared, terms, ranks) {
        own = ranks_of(questions, terms)
        meets_all(own, wanted) and go_alike(ranks, own, blamed)
      }
    }
  } by {
    // Both lists only name options, and comparisons that the terms answer as the ranks do.
    same_on_compared(questions, blamed, compared, terms, ranks)
    same_on_compared(questions, wanted, compared, terms, ranks)
  }
}

// Each constraint says just what the cause in its position does.
spec fn express(
  constraints: [Constraint],
  causes: [Cause],
  questions: Set<Question>,
  table: Table,
) -> Bool {
  constraints.size == causes.size
    and every at, constraint in constraints { expresses(constraint, causes[at], questions, table) }
}

proof fn kept_causes_are_just_enough(
  questions: Set<Question>,
  blamed: [Constraint],
  wanted: [Constraint],
  all: [Cause],
  kept: [Size],
  causes: [Cause],
  wish: Wish,
  table: Table,
) {
  require express(blamed, all, questions, table), express_wish(wanted, wish, questions)
  require is_cut_down(kept, questions, blamed, wanted), causes.size == kept.size
  require every place, at in kept { causes[place] == all[at] }
  claim are_just_enough(causes, table, wish)

  prove every terms: Terms {
    ranks = ranks_of(questions, terms)
    meets_all(ranks, wanted) == grants(terms, wish) and every place, at in kept {
      meets(ranks, blamed[at]) == honors(terms, causes[place], table)
    }
  }
}

// The reason is true for any lists that this could be the tally of.
spec fn explains(reason: Reason, option: Text, agreed: Terms, table: Table, tally: Tally) -> Bool {
  every parties: List<Party> {
    every leader: Party {
      if tally.is_true_of(table, parties) and tally.is_ranked_by(table, leader) {
        is_true_reason(reason, option, agreed, table, parties, leader.prefers)
      }
    }
  }
}

spec fn are_explained(
  left_out: Map<Text, Reason>,
  agreed: Terms,
  table: Table,
  tally: Tally,
) -> Bool {
  every option, reason in left_out { explains(reason, option, agreed, table, tally) }
}

spec fn explains_value(
  reason: Clash?,
  setting: Text,
  agreed: Terms,
  table: Table,
  tally: Tally,
) -> Bool {
  every parties: List<Party> {
    every leader: Party {
      if tally.is_true_of(table, parties) and tally.is_ranked_by(table, leader) {
        is_true_value_reason(reason, setting, agreed, table, parties, leader)
      }
    }
  }
}

spec fn are_values_explained(
  settings: Map<Text, Settled>,
  agreed: Terms,
  table: Table,
  tally: Tally,
) -> Bool {
  every setting, settled in settings {
    explains_value(settled.reason, setting, agreed, table, tally)
  }
}

proof fn same_terms_explain(
  a: Terms,
  b: Terms,
  left_out: Map<Text, Reason>,
  settings: Map<Text, Settled>,
  table: Table,
  tally: Tally,
) {
  require every option: Text { a.has(option) == b.has(option) }
  require every setting: Text { a.value(setting) == b.value(setting) }
  require are_explained(left_out, a, table, tally), are_values_explained(settings, a, table, tally)
  claim are_explained(left_out, b, table, tally) and are_values_explained(settings, b, table, tally)
}
