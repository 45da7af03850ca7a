// Why what's true of the blamed constraints is true of the causes that they stand for.

part of problems

// No terms that grant the wish meet the blamed constraints, and honor the blamed picks.
spec fn Problem.rules_out(
  self,
  blame: Blame,
  values: Map<Text, Int>,
  wish: Wish,
  table: Table,
) -> Bool {
  (every at in blame.constraints { at < @constraints.size })
    and (every pick in blame.picks { pick < @questions.size })
    and every terms: Terms {
      every ranks: SpecSet<Int> {
        not (correspond(@questions, terms, ranks)
          and grants(terms, wish)
          and meets_those(ranks, @constraints, blame.constraints)
          and blame.picks.all(pick => honors(terms, @cause_of(pick, values), table)))
      }
    }
}

spec fn Problem.can_place(self, setting: Text, range: Range) -> Bool {
  @questions.has(:comparison(below(setting, range.lowest)))
    and @questions.has(:comparison(above(setting, range.highest)))
}

spec fn Problem.can_explain(self, values: Map<Text, Int>, tally: Tally) -> Bool {
  every setting, scale in tally.scales {
    values.get(setting) is some(value)
      and @can_place(setting, Range { lowest: value, highest: value })
      and (value == scale.target or @can_place(setting, nearer_than(value, scale.target)))
  }
}

spec fn Problem.is_cause_in(self, cause: Cause, blame: Blame, values: Map<Text, Int>) -> Bool {
  @causes.has(cause)
    or any pick in blame.picks { pick < @questions.size and cause == @cause_of(pick, values) }
}

spec fn express_wish(constraints: [Constraint], wish: Wish, questions: Set<Question>) -> Bool {
  every terms: Terms {
    every ranks: SpecSet<Int> {
      if correspond(questions, terms, ranks) {
        meets_all(ranks, constraints) == grants(terms, wish)
      }
    }
  }
}

proof fn unknown_is_a_clash(causes: [Cause], table: Table, unknown: Unknown) {
  require causes.size == 2, causes[0] == :unknown(unknown.option)
  require causes[1] == :insisted(unknown.option, unknown.insisting)
  claim are_just_enough(causes, table, :anything)

  prove honors(
    Terms { options: SpecSet<Text>().with_key(unknown.option), values: SpecMap<Text, Int>() },
    causes[1],
    table,
  )
}

proof fn needed_causes_are_just_enough(
  questions: Set<Question>,
  table: Table,
  blamed: [Constraint],
  fixed: [Constraint],
  kept: [Size],
  causes: [Cause],
  wish: Wish,
) {
  require causes.size == kept.size
  require every place, at in kept {
    at < blamed.size and expresses(blamed[at], causes[place], questions, table)
  }

  require express_wish(fixed, wish, questions)
  require kept.strictly_sorted((a, b) => a < b)
  require every ranks: SpecSet<Int> {
    not (meets_those(ranks, blamed, kept) and meets_all(ranks, fixed))
  }

  require every spared in kept { minimal.are_met_without(blamed, fixed, kept, spared) }
  claim are_just_enough(causes, table, wish)

  prove every terms: Terms {
    not (grants(terms, wish) and causes.all(cause => honors(terms, cause, table)))
  } by {
    ranks = ranks_of(questions, terms)

    prove meets_those(ranks, blamed, kept) and meets_all(ranks, fixed)
  }

  prove every spared in 0..causes.size { can_honor(causes, table, wish, spared) } by {
    prove every ranks: SpecSet<Int> {
      not (meets_all(ranks, fixed)
        and every at in kept { at == kept[spared] or meets(ranks, blamed[at]) })
    } by {
      terms = Terms { options: options_of(questions, ranks), values: SpecMap<Text, Int>() }
      prove every place, cause in causes {
        place == spared or (meets(ranks, blamed[kept[place]]) and honors(terms, cause, table))
      }
    }
  }
}

// The reason is true for any lists that this could be the tally of.
spec fn explains(reason: Reason, option: Text, agreed: Terms, table: Table, tally: Tally) -> Bool {
  every parties: List<Party> {
    every leader: Party {
      if tally.is_true_of(table, parties) and tally.is_ranked_by(table, leader) {
        is_true_reason(reason, option, agreed, table, parties, leader.prefers)
      }
    }
  }
}

spec fn are_explained(
  left_out: Map<Text, Reason>,
  agreed: Terms,
  table: Table,
  tally: Tally,
) -> Bool {
  every option, reason in left_out { explains(reason, option, agreed, table, tally) }
}

spec fn explains_value(
  reason: Clash?,
  setting: Text,
  agreed: Terms,
  table: Table,
  tally: Tally,
) -> Bool {
  every parties: List<Party> {
    every leader: Party {
      if tally.is_true_of(table, parties) and tally.is_ranked_by(table, leader) {
        is_true_value_reason(reason, setting, agreed, table, parties, leader)
      }
    }
  }
}

spec fn are_values_explained(
  settings: Map<Text, Settled>,
  agreed: Terms,
  table: Table,
  tally: Tally,
) -> Bool {
  every setting, settled in settings {
    explains_value(settled.reason, setting, agreed, table, tally)
  }
}

// Neither map has an option that belongs in the other.
spec fn are_sorted_into(
  choice_of: Map<Text, Text>,
  left_out: Map<Text, Reason>,
  agreed: Terms,
) -> Bool {
  every option: Text {
    if agreed.has(option) { not left_out.has(option) } else { not choice_of.has(option) }
  }
}

spec fn names_their_choices(choice_of: Map<Text, Text>, table: Table) -> Bool {
  every option, name in choice_of {
    any choice in table.choices { choice.name == name and choice.options.has(option) }
  }
}

spec fn Problem.is_among(self, option: Text, ranks: [Size]) -> Bool {
  any rank in ranks {
    rank < @questions.size and question_at(@questions, rank) == :option(option)
  }
}
