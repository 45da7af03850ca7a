// Puts a table and a tally to the search as constraints, and puts its answer back into names.

part proofs/problems

import ./constraints {
  Constraint, at_most_one, is_in, is_out, meets, meets_all, meets_those, not_all,
}
import ./meaning { accounts_for }
import ./minimal
import ./outcomes { Agreement, Cause, Clash, Outcome, Reason }
import ./parties { Tally }
import ./search { Blame, Search, solve }
import ./tables { Choice, Rule, Table, is_listed }

type Problem {
  options: Set<Text>,  // An option's position is its rank, which is its number in the search.
  constraints: List<Constraint> = [],
  causes: List<Cause> = [],  // What each constraint stands for.
}

pub fn decide(table: Table, tally: Tally) -> Outcome {
  proved require tally.covers(table)
  claim if result is :agreed(agreement) { accounts_for(agreement, table) }

  if tally.unknown is some(unknown) {
    causes: List<Cause> = [:unknown(unknown.option), :insisted(unknown.option, unknown.insisting)]
    return :clash(Clash { causes })
  }

  problem = Problem(table, tally)
  match solve(problem.options.size, problem.constraints) {
    :found(search) => :agreed(problem.agreement(table, tally, search))
    :impossible(blamed) => :clash(problem.clash(Blame { constraints: blamed, picks: [] }, []))
  }
}

// Causes are reported in the order that they're added here.
fn Problem.new(table: Table, tally: Tally) -> Problem {
  proved require tally.covers(table)
  claim numbers(result.options, tally)
  claim every constraint in result.constraints { constraint.is_within(result.options.size) }

  var problem = Problem { options: Set.of(tally.ranked.map(standing => standing.option)) }
  for rank, standing in tally.ranked {
    if standing.lacking.is_empty() { continue }
    problem.add(:unsupported(standing.option, standing.lacking), not_all([is_in(rank)]))
  }

  for choice in table.choices { problem.add_choice(choice) }
  for rule in table.rules { problem.add_rule(rule) }

  for rank, standing in tally.ranked {
    if standing.insisting.is_empty() { continue }
    problem.add(:insisted(standing.option, standing.insisting), must_have(rank))
  }

  problem
}

fn Problem.add(edit self, take cause: Cause, take constraint: Constraint) {
  @causes.push(cause)
  @constraints.push(constraint)
}

fn Problem.add_choice(edit self, choice: Choice) {
  ranks = @ranks(choice.options)
  if choice.kind is :exactly_one { @add(:needs_one(choice.name), not_all(ranks.map(is_out))) }
  if choice.kind is not :any_number { @add(:only_one(choice.name), at_most_one(ranks)) }
}

fn Problem.add_rule(edit self, rule: Rule) {
  breach = match rule {
    :requires(option, any_of) => [is_in(@rank(option))] + @ranks(any_of).map(is_out)
    :excludes(first, second) => [is_in(@rank(first)), is_in(@rank(second))]
  }

  @add(:rule(rule), not_all(breach))
}

fn Problem.rank(self, option: Str) -> Size {
  @options.position(option) else panic("the tally ranks every option that the table declares")
}

fn Problem.ranks(self, options: [Text]) -> List<Size> { options.map(option => @rank(option)) }

fn Problem.ranks_in_order(self, choice: Choice) -> List<Size> {
  proved require choice.options.all_distinct(option => option)
  claim result.strictly_sorted((a, b) => a < b)
  claim every rank in result {
    rank < @options.size and choice.options.has(@options.key_at(rank))
  }

  claim every option in choice.options {
    any rank in result { @options.key_at(rank) == option }
  }

  @ranks(choice.options).sorted()
}

fn Problem.agreement(self, table: Table, tally: Tally, search: Search) -> Agreement {
  proved require tally.covers(table) and numbers(@options, tally)
  proved require search.has_solved(@options.size, @constraints)
  claim accounts_for(result, table)

  var choice_of = Map<Text, Text>(), left_out = Map<Text, Reason>()
  for at, choice in table.choices {
    invariant every option: Text {
      Int(choice_of.has(option)) + Int(left_out.has(option))
        == Int(is_listed(table.choices[..at], option))
    }

    var winner: Text? = none  // The option that has taken this choice's only place.
    ranks = @ranks_in_order(choice)
    for place, rank in ranks {
      invariant every option: Text {
        Int(choice_of.has(option)) + Int(left_out.has(option)) == Int(
          is_listed(table.choices[..at], option)
            or any done in ranks[..place] { @options.key_at(done) == option }
        )
      }

      standing = tally.ranked[rank]
      if search.has(rank) {
        choice_of[standing.option] = choice.name
        if choice.kind is not :any_number { winner = standing.option }
      } else if not standing.lacking.is_empty() {
        left_out[standing.option] = :unsupported(standing.lacking)
      } else if winner is some(by) {
        left_out[standing.option] = :outranked(by)
      } else {
        left_out[standing.option] = :ruled_out(@clash(search.why_not(rank), [rank]))
      }
    }
  }

  Agreement(choice_of, left_out)
}

// Words what's to blame, less whatever the clash would stand without. `wanted` has the option that
// the clash keeps out, if it's about one.
fn Problem.clash(self, blame: Blame, wanted: [Size]) -> Clash {
  proved require @rules_out(blame, wanted)

  causes = blame.constraints.map(at => @causes[at])
    + blame.picks.map(rank => Cause.picked(@options.key_at(rank)))
  constraints = blame.constraints.map(at => @constraints[at]) + blame.picks.map(must_have)
  fixed = wanted.map(must_have)
  prove every set: SpecSet<Int> { not (meets_all(set, constraints) and meets_all(set, fixed)) } by {
    prove every place, at in blame.constraints { constraints[place] == @constraints[at] }
    prove meets_those(set, @constraints, blame.constraints)
    prove every place, pick in blame.picks {
      meets(set, constraints[blame.constraints.size + place]) and set.has(pick)
    }

    prove every place, rank in wanted { meets(set, fixed[place]) and set.has(rank) }
  }

  Clash { causes: minimal.needed(constraints, fixed).map(at => causes[at]) }
}

fn must_have(rank: Size) -> Constraint {
  claim every set: SpecSet<Int> { meets(set, result) == set.has(rank) }

  not_all([is_out(rank)])
}
