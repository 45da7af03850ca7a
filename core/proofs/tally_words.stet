// The words in which claims say that a tally is right.

part of tallies

// It ranks each of the table's options and each setting's steps once, and nothing else.
pub spec fn Tally.covers(self, table: Table) -> Bool {
  @ranked.all_distinct(standing => standing.question)
    and (every option: Text { table.declares(option) == @asks(:option(option)) })
    and (every step: Comparison { is_step_in(@scales, step) == @asks(:comparison(step)) })
    and are_scales_of(@scales, table)
    and every later in 0..@ranked.size {
      every earlier in 0..later {
        are_steps_in_order(@scales, @ranked[earlier].question, @ranked[later].question)
      }
    }
}

pub spec fn Tally.asks(self, question: Question) -> Bool {
  any standing in @ranked { standing.question == question }
}

pub spec fn is_step_in(scales: Map<Text, Scale>, step: Comparison) -> Bool {
  scales.get(step.setting) is some(scale) and scale.steps.has(step)
}

// If they're steps of one setting, the first is further from its target.
pub spec fn are_steps_in_order(scales: Map<Text, Scale>, a: Question, b: Question) -> Bool {
  if a is :comparison(first) and b is :comparison(second) and first.setting == second.setting {
    scales.get(first.setting) is some(scale)
      and is_nearer(second.number, first.number, scale.target)
  }
}

pub spec fn are_scales_of(scales: Map<Text, Scale>, table: Table) -> Bool {
  (every setting: Text { scales.has(setting) == table.settings.has(setting) })
    and every setting, scale in scales { scale.has_steps_for(setting, table) }
}

// The steps tell whether the setting keeps to the parties' bounds and to the table.
pub spec fn Scale.has_steps_for(self, setting: Text, table: Table) -> Bool {
  are_steps(@steps, setting, @target)
    and are_enough_for(@steps, below(setting, @lower.number))
    and are_enough_for(@steps, above(setting, @upper.number))
    and table.settings.get(setting) is some(numbers)
    and are_enough_for(@steps, below(setting, numbers.lowest))
    and are_enough_for(@steps, above(setting, numbers.highest))
    and every rule in table.rules {
      if rule.comparison() is some(comparison) and comparison.setting == setting {
        are_enough_for(@steps, comparison)
      }
    }
}

pub spec fn Tally.is_true_of(self, table: Table, parties: [Party]) -> Bool {
  (every standing in @ranked {
    if standing.question is :option(option) {
      are_lacking(parties, option, standing.lacking)
        and are_insisting(parties, option, standing.insisting)
    }
  })
    and (every setting, scale in @scales { scale.is_true_of(setting, table, parties) })
    and if @unknown is some(unknown) {
      is_unknown(table, parties, unknown.option)
        and are_insisting(parties, unknown.option, unknown.insisting)
    } else {
      every option: Text { not is_unknown(table, parties, option) }
    }
}

pub spec fn Scale.is_true_of(self, setting: Text, table: Table, parties: [Party]) -> Bool {
  is_lower_bound(table, parties, setting, @lower.number, @lower.parties)
    and is_upper_bound(table, parties, setting, @upper.number, @upper.parties)
}

pub spec fn Tally.is_ranked_by(self, table: Table, leader: Party) -> Bool {
  (every setting, scale in @scales { scale.target == target_of(table, leader, setting) })
    and every later in 0..@ranked.size {
      every earlier in 0..later {
        are_in_turn(
          table.choices,
          leader.prefers,
          @ranked[earlier].question,
          @ranked[later].question,
        )
      }
    }
}

pub spec fn are_in_turn(choices: [Choice], prefers: [Text], a: Question, b: Question) -> Bool {
  (a is :comparison(_) and a.subject() == b.subject())
    or comes_before(choices, prefers, a.subject(), b.subject())
}
