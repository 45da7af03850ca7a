// How a problem's numbers and constraints stand for the table's names and rules.

part of problems

spec fn numbers(options: Set<Text>, tally: Tally) -> Bool {
  options.size == tally.ranked.size
    and every rank, standing in tally.ranked { options.key_at(rank) == standing.option }
}

// The two sets have the same options, one by name and one by rank.
spec fn correspond(options: Set<Text>, terms: Terms, ranks: SpecSet<Int>) -> Bool {
  every rank in 0..options.size { ranks.has(rank) == terms.has(options.key_at(rank)) }
}

spec fn name_of(options: Set<Text>, rank: Int) -> Text {
  require 0 <= rank < options.size

  options.items()[rank].key
}

spec fn names_of(options: Set<Text>, ranks: SpecSet<Int>) -> Terms {
  opaque

  claim correspond(options, result, ranks)
  claim every option: Text {
    if result.has(option) { options.has(option) }
  }

  names = SpecSet.of(options.items().map(entry => entry.key))
    .filter(option => options.position(option) is some(rank) and ranks.has(rank))
  Terms { options: names, values: SpecMap<Text, Int>() }
}

spec fn ranks_of(options: Set<Text>, terms: Terms) -> SpecSet<Int> {
  opaque

  claim correspond(options, terms, result)

  SpecSet.of(range_list(0, options.size).filter(rank => terms.has(name_of(options, rank))))
}

spec fn expresses(constraint: Constraint, cause: Cause, options: Set<Text>, table: Table) -> Bool {
  constraint.is_within(options.size) and every terms: Terms {
    every ranks: SpecSet<Int> {
      if correspond(options, terms, ranks) {
        meets(ranks, constraint) == honors(terms, cause, table)
      }
    }
  }
}

// Each constraint says just what its cause does.
spec fn Problem.is_faithful(self, table: Table) -> Bool {
  @causes.size == @constraints.size
    and every at, constraint in @constraints { expresses(constraint, @causes[at], @options, table) }
}

// It has all that the table and the tally ask for, and nothing else.
spec fn Problem.stands_for(self, table: Table, tally: Tally) -> Bool {
  tally.covers(table)
    and numbers(@options, tally)
    and (every option: Text { @options.has(option) == table.declares(option) })
    and @is_faithful(table)
    and are_all_from(@causes, table, tally)
    and has_unsupported(@causes, tally.ranked)
    and has_limits(@causes, table.choices)
    and has_rules(@causes, table.rules)
    and has_insisted(@causes, tally.ranked)
}

spec fn are_all_from(causes: [Cause], table: Table, tally: Tally) -> Bool {
  every cause in causes { is_from(cause, table, tally) }
}

spec fn is_from(cause: Cause, table: Table, tally: Tally) -> Bool {
  every parties: List<Party> {
    if tally.is_true_of(table, parties) { is_fact(cause, table, parties) }
  }
}

spec fn has_unsupported(causes: [Cause], standings: [Standing]) -> Bool {
  every each in standings {
    each.lacking.is_empty() or causes.has(:unsupported(each.option, each.lacking))
  }
}

spec fn has_insisted(causes: [Cause], standings: [Standing]) -> Bool {
  every each in standings {
    each.insisting.is_empty() or causes.has(:insisted(each.option, each.insisting))
  }
}

spec fn has_rules(causes: [Cause], rules: [Rule]) -> Bool {
  every rule in rules { causes.has(:rule(rule)) }
}

spec fn has_limits(causes: [Cause], choices: [Choice]) -> Bool {
  every choice in choices {
    (choice.kind is not :exactly_one or causes.has(:needs_one(choice.name)))
      and (choice.kind is :any_number or causes.has(:only_one(choice.name)))
  }
}

spec fn is_limit_of(cause: Cause, choice: Choice) -> Bool {
  (choice.kind is :exactly_one and cause == :needs_one(choice.name))
    or (choice.kind is not :any_number and cause == :only_one(choice.name))
}

proof fn workable_honors_facts(terms: Terms, cause: Cause, table: Table, parties: [Party]) {
  require is_workable(terms, table, parties), is_fact(cause, table, parties)
  claim honors(terms, cause, table)
}

proof fn honoring_all_is_workable(
  problem: Problem,
  table: Table,
  tally: Tally,
  parties: [Party],
  terms: Terms,
) {
  require problem.stands_for(table, tally), tally.is_true_of(table, parties), tally.unknown is none
  require every option: Text {
    if terms.has(option) { table.declares(option) }
  }

  require every cause in problem.causes { honors(terms, cause, table) }
  claim is_workable(terms, table, parties)

  prove every each in tally.ranked {
    if terms.has(each.option) { each.lacking.is_empty() } else { each.insisting.is_empty() }
  }
}

// A set of the table's options is workable just when its ranks meet the constraints.
proof fn solutions_are_workable(
  problem: Problem,
  table: Table,
  tally: Tally,
  terms: Terms,
  ranks: SpecSet<Int>,
) {
  require problem.stands_for(table, tally),
    tally.unknown is none,
    correspond(problem.options, terms, ranks)
  require every option: Text {
    if terms.has(option) { table.declares(option) }
  }

  claim every parties: List<Party> {
    if tally.is_true_of(table, parties) {
      is_workable(terms, table, parties) == meets_all(ranks, problem.constraints)
    }
  } by {
    if is_workable(terms, table, parties) {
      prove every cause in problem.causes { honors(terms, cause, table) } by {
        workable_honors_facts(terms, cause, table, parties)
      }
    } else {
      honoring_all_is_workable(problem, table, tally, parties, terms)
    }
  }
}

// It's the best for any lists that this could be the tally of.
spec fn is_best_for(terms: Terms, table: Table, tally: Tally) -> Bool {
  every parties: List<Party> {
    every leader: Party {
      if tally.is_true_of(table, parties) and tally.is_ranked_by(table, leader.prefers) {
        is_best(terms, table, parties, leader)
      }
    }
  }
}

proof fn best_ranks_are_best(
  problem: Problem,
  table: Table,
  tally: Tally,
  terms: Terms,
  ranks: SpecSet<Int>,
) {
  require problem.stands_for(table, tally),
    tally.unknown is none,
    correspond(problem.options, terms, ranks)
  require every option: Text {
    if terms.has(option) { table.declares(option) }
  }

  require meets_all(ranks, problem.constraints)
  require every other: SpecSet<Int> {
    if meets_all(other, problem.constraints) { is_as_good(ranks, other, problem.options.size) }
  }

  claim every parties: List<Party> {
    every leader: Party {
      if tally.is_true_of(table, parties) and tally.is_ranked_by(table, leader.prefers) {
        is_best(terms, table, parties, leader)
      }
    }
  } by {
    solutions_are_workable(problem, table, tally, terms, ranks)
    prove every other: Terms {
      every option: Text {
        if is_workable(other, table, parties) and other.has(option) and not terms.has(option) {
          any earlier: Text {
            terms.has(earlier)
              and not other.has(earlier)
              and comes_before(table.choices, leader.prefers, :option(earlier), :option(option))
          }
        }
      }
    } by {
      other_ranks = ranks_of(problem.options, other)
      solutions_are_workable(problem, table, tally, other, other_ranks)
      prove is_as_good(ranks, other_ranks, problem.options.size)
      if problem.options.position(option) is some(rank) {
        prove other_ranks.has(rank) and not ranks.has(rank)
      }
    }
  }
}
