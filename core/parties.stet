// What each party lists, and the tally of those lists that the rest of the package works from.

part proofs/parties

import ./comparisons { Comparison, Range, above, are_enough_for, are_steps, below, steps }
import ./copies { first_copies }
import ./meaning {
  accepted, are_copies, are_insisting, are_lacking, are_same_messages, comes_before,
  have_same_wishes, is_lower_bound, is_nearer, is_one_message, is_preferred, is_upper_bound,
  rank_alike, ranks_higher, target_of,
}
import ./questions { Question }
import ./tables { Choice, Numbers, Table, is_listed }

// Any of the lists may have names that the table doesn't declare. Those are ignored, unless the
// party insists on them.
pub data Party {
  name: Text,
  supports: Set<Text>,
  prefers: List<Text>,
  insists: Set<Text>,
  ranges: Map<Text, Range> = Map(),
  targets: Map<Text, Int> = Map(),
}

// `prefers` has the favorite first, and only counts if this party leads. Neither preferring an
// option nor insisting on it adds it to what the party supports.
pub fn Party.new(
  take name: Text,
  supports: [Text],
  take prefers: List<Text> = [],
  insists: [Text] = [],
) -> Party {
  claim result.name == old name and result.prefers == old prefers
  claim result.ranges.is_empty() and result.targets.is_empty()
  claim every option: Text { result.supports.has(option) == supports.has(option) }
  claim every option: Text { result.insists.has(option) == insists.has(option) }

  Party { name, supports: Set.of(supports), prefers, insists: Set.of(insists) }
}

// The same party, accepting the values of a setting from `lowest` to `highest`. Without a range, a
// party accepts only the default.
pub fn Party.with_range(take self, setting: Str, lowest: Int, highest: Int) -> Party {
  claim identical(result, Party { ..old self, ranges: result.ranges })
  claim result.ranges.get(setting) == Range { lowest, highest }
  claim every other: Text {
    other == setting or result.ranges.get(other) == (old @ranges).get(other)
  }

  @ranges[setting] = Range { lowest, highest }
  self
}

// The same party, wanting a setting as near the target as it can be. That only counts if this party
// leads, and doesn't widen its range. Without a target, it wants the default.
pub fn Party.with_target(take self, setting: Str, target: Int) -> Party {
  claim identical(result, Party { ..old self, targets: result.targets })
  claim result.targets.get(setting) == target
  claim every other: Text {
    other == setting or result.targets.get(other) == (old @targets).get(other)
  }

  @targets[setting] = target
  self
}

pub type PartyError = duplicate_party(Text) | unknown_leader(Text)

PartyError is Shown {
  fn text(self) -> Text {
    match self {
      :duplicate_party(name) => "two parties are named {name}"
      :unknown_leader(name) => "the leader, {name}, isn't one of the parties"
    }
  }
}

// Who doesn't support an option, and who insists on it. The names are sorted. A comparison has
// neither.
pub data Standing { question: Question, lacking: List<Text>, insisting: List<Text> }

// An option that the table doesn't declare, and who insists on it.
pub data Unknown { option: Text, insisting: List<Text> }

// The tightest bound that any party has on one end of a setting, and who has it, sorted by name.
pub data Bound { number: Int, parties: List<Text> }

// What the leader wants of a setting, and what all the parties accept. The steps are the
// comparisons that decide its value.
pub data Scale { target: Int, lower: Bound, upper: Bound, steps: List<Comparison> }

// All that matters about the parties' lists. It keeps no trace of the order that they arrived in,
// or of unknown options that nobody insists on, so nothing that's computed from it can either.
pub data Tally {
  ranked: List<Standing>,    // The options and steps, in the order that they're settled.
  scales: Map<Text, Scale>,  // One for each of the table's settings.
  unknown: Unknown?,         // The first by name of the undeclared options that someone insists on.
}

// It ranks each of the table's options and each setting's steps once, and nothing else.
pub spec fn Tally.covers(self, table: Table) -> Bool {
  @ranked.all_distinct(standing => standing.question)
    and (every option: Text { table.declares(option) == @asks(:option(option)) })
    and (every step: Comparison { is_step_in(@scales, step) == @asks(:comparison(step)) })
    and are_scales_of(@scales, table)
    and every later in 0..@ranked.size {
      every earlier in 0..later {
        are_steps_in_order(@scales, @ranked[earlier].question, @ranked[later].question)
      }
    }
}

pub spec fn Tally.asks(self, question: Question) -> Bool {
  any standing in @ranked { standing.question == question }
}

pub spec fn is_step_in(scales: Map<Text, Scale>, step: Comparison) -> Bool {
  scales.get(step.setting) is some(scale) and scale.steps.has(step)
}

// If they're steps of one setting, the first is further from its target.
pub spec fn are_steps_in_order(scales: Map<Text, Scale>, a: Question, b: Question) -> Bool {
  if a is :comparison(first) and b is :comparison(second) and first.setting == second.setting {
    scales.get(first.setting) is some(scale)
      and is_nearer(second.number, first.number, scale.target)
  }
}

pub spec fn are_scales_of(scales: Map<Text, Scale>, table: Table) -> Bool {
  (every setting: Text { scales.has(setting) == table.settings.has(setting) })
    and every setting, scale in scales { scale.has_steps_for(setting, table) }
}

// The steps tell whether the setting keeps to the parties' bounds and to the table.
pub spec fn Scale.has_steps_for(self, setting: Text, table: Table) -> Bool {
  are_steps(@steps, setting, @target)
    and are_enough_for(@steps, below(setting, @lower.number))
    and are_enough_for(@steps, above(setting, @upper.number))
    and table.settings.get(setting) is some(numbers)
    and are_enough_for(@steps, below(setting, numbers.lowest))
    and are_enough_for(@steps, above(setting, numbers.highest))
    and every rule in table.rules {
      if rule.comparison() is some(comparison) and comparison.setting == setting {
        are_enough_for(@steps, comparison)
      }
    }
}

pub spec fn Tally.is_true_of(self, table: Table, parties: [Party]) -> Bool {
  (every standing in @ranked {
    if standing.question is :option(option) {
      are_lacking(parties, option, standing.lacking)
        and are_insisting(parties, option, standing.insisting)
    }
  })
    and (every setting, scale in @scales { scale.is_true_of(setting, table, parties) })
    and if @unknown is some(unknown) {
      is_unknown(table, parties, unknown.option)
        and are_insisting(parties, unknown.option, unknown.insisting)
    } else {
      every option: Text { not is_unknown(table, parties, option) }
    }
}

pub spec fn Scale.is_true_of(self, setting: Text, table: Table, parties: [Party]) -> Bool {
  is_lower_bound(table, parties, setting, @lower.number, @lower.parties)
    and is_upper_bound(table, parties, setting, @upper.number, @upper.parties)
}

pub spec fn Tally.is_ranked_by(self, table: Table, leader: Party) -> Bool {
  (every setting, scale in @scales { scale.target == target_of(table, leader, setting) })
    and every later in 0..@ranked.size {
      every earlier in 0..later {
        are_in_turn(
          table.choices,
          leader.prefers,
          @ranked[earlier].question,
          @ranked[later].question,
        )
      }
    }
}

pub spec fn are_in_turn(choices: [Choice], prefers: [Text], a: Question, b: Question) -> Bool {
  (a is :comparison(_) and a.subject() == b.subject())
    or comes_before(choices, prefers, a.subject(), b.subject())
}

pub fn tally(table: Table, parties: [Party], leader: Str) -> Tally fails PartyError {
  claim if succeeds {
    parties.all(party => is_one_message(table, parties, party.name, leader))
  }

  claim if succeeds { result.covers(table) and result.is_true_of(table, parties) }
  claim every party in parties {
    if succeeds and party.name == leader { result.is_ranked_by(table, party) }
  }

  firsts = first_copies(table, parties, leader)
  found = tally_in_order(table, firsts, leader)
  proof one_message_each(table, firsts, parties, leader)
  proof true_of_copies(table, firsts, parties, leader, found)
  prove every first in firsts {
    every party in parties {
      if have_same_wishes(table, first, party) and found.is_ranked_by(table, first) {
        found.is_ranked_by(table, party)
      }
    }
  } by {
    ranked_by_copies(table, first, party, found)
  }

  found
}

fn tally_in_order(table: Table, parties: [Party], leader: Str) -> Tally fails PartyError {
  claim if succeeds { result.covers(table) and result.is_true_of(table, parties) }
  claim if succeeds {
    any party in parties { party.name == leader and result.is_ranked_by(table, party) }
  }

  leading = parties.first_where(party => party.name == leader) else fail :unknown_leader(leader)
  prefers = leading.prefers.filter(option => table.declares(option))
  prove every a: Text {
    every b: Text {
      if table.declares(a) and table.declares(b) {
        is_preferred(prefers, a, b) == is_preferred(leading.prefers, a, b)
      }
    }
  } by {
    filter_keeps_preference(table, leading.prefers, a, b)
  }

  scales = scales_of(table, parties, leading)
  Tally {
    ranked: ranking(table, prefers, scales).map(question => standing(parties, question)),
    scales,
    unknown: first_unknown(table, parties)
      .map(option => Unknown { option, insisting: insisting(parties, option) }),
  }
}

// Lists the questions a choice at a time. Within a choice, the options that the leader prefers come
// first, and the rest follow in the table's order. A setting has its steps in their place.
fn ranking(table: Table, prefers: [Text], scales: Map<Text, Scale>) -> List<Question> {
  proved require are_scales_of(scales, table)
  claim every question in result {
    if question is :option(option) { table.declares(option) }
  }

  claim is_ranking(result, table.choices, prefers, scales)

  preferred = Set.of(prefers)
  var ranked = List<Question>()
  for at, choice in table.choices {
    // The earlier choices' questions are all there, once each and in their turn.
    invariant is_ranking(ranked, table.choices[..at], prefers, scales)

    var questions = List<Question>()
    if scales.get(choice.name) is some(scale) {
      questions = scale.steps.map(step => Question.comparison(step))
    } else {
      options = in_turn(choice, preferred)
      proof turns_are_ranked(choice, prefers)
      for option in take options { questions.push(:option(option)) }
    }

    proof one_more_choice(table, prefers, scales, at, ranked, questions)
    ranked.append(questions)
  }

  ranked
}

// A choice's options, in the order that they're settled.
pub fn in_turn(choice: Choice, preferred: Set<Text>) -> List<Text> {
  choice.options.sorted_by(option => preferred.position(option) else preferred.size)
}

fn standing(parties: [Party], question: Question) -> Standing {
  :option(option) = question else return Standing { question, lacking: [], insisting: [] }
  Standing { question, lacking: lacking(parties, option), insisting: insisting(parties, option) }
}

fn lacking(parties: [Party], option: Str) -> List<Text> {
  claim result == names_lacking(parties, option)
  claim are_lacking(parties, option, result)

  parties.filter_map(party => if party.supports.has(option) { none } else { party.name })
}

fn insisting(parties: [Party], option: Str) -> List<Text> {
  claim result == names_insisting(parties, option)
  claim are_insisting(parties, option, result)

  parties.filter_map(party => if party.insists.has(option) { party.name } else { none })
}

fn scales_of(table: Table, parties: [Party], leader: Party) -> Map<Text, Scale> {
  proved require not parties.is_empty()
  claim are_scales_of(result, table)
  claim every setting, scale in result {
    scale.is_true_of(setting, table, parties) and scale.target == target_of(table, leader, setting)
  }

  ruled = table.rules.filter_map(rule => rule.comparison()).group_by(each => copy each.setting)
  prove are_grouped(ruled, table)
  prove every setting, numbers in table.settings {
    if scale_of(setting, numbers, ruled, parties, leader) returns scale {
      scale.has_steps_for(setting, table) and scale.is_true_of(setting, table, parties)
    }
  } by {
    scale_is_right(table, setting, numbers, ruled, parties, leader)
  }

  Map.of_pairs(table.settings.map((setting, numbers) => {
    (copy setting, scale_of(setting, numbers, ruled, parties, leader))
  }))
}

// `ruled` has the comparisons that the rules make, for each setting that they name.
fn scale_of(
  setting: Str,
  numbers: Numbers,
  ruled: Map<Text, List<Comparison>>,
  parties: [Party],
  leader: Party,
) -> Scale {
  require not parties.is_empty()
  claim never panics

  target = target_for(leader, setting, numbers)
  limits =
    [below(setting, numbers.lowest), above(setting, numbers.highest)] + (ruled.get(setting) else [])
  Scale(
    setting,
    target,
    limits,
    parties.map(party => party.name),
    ranges(parties, setting, numbers),
  )
}

// What each party accepts.
fn ranges(parties: [Party], setting: Str, numbers: Numbers) -> List<Range> {
  parties.map(party => range_for(party, setting, numbers))
}

pub fn range_for(party: Party, setting: Str, numbers: Numbers) -> Range {
  party.ranges.get(setting) else Range { lowest: numbers.default, highest: numbers.default }
}

pub fn target_for(leader: Party, setting: Str, numbers: Numbers) -> Int {
  leader.targets.get(setting) else numbers.default
}

// `limits` has the comparisons that the table makes. Each of the parties has the range in the same
// position as its name.
fn Scale.new(
  setting: Str,
  target: Int,
  limits: [Comparison],
  names: [Text],
  ranges: [Range],
) -> Scale {
  require names.size == ranges.size and ranges.size > 0
  claim never panics
  claim result.target == target and result.is_tightest(names, ranges)
  claim if limits.all(limit => limit.setting == setting) {
    are_steps(result.steps, setting, target)
  }

  claim every limit in limits { are_enough_for(result.steps, limit) }
  claim are_enough_for(result.steps, below(setting, result.lower.number))
  claim are_enough_for(result.steps, above(setting, result.upper.number))

  lows = ranges.map(range => range.lowest)
  highs = ranges.map(range => range.highest)
  lower = Bound(lows.max() else panic("the leader is a party"), names, lows)
  upper = Bound(highs.min() else panic("the leader is a party"), names, highs)
  bounds = [below(setting, lower.number), above(setting, upper.number)]
  Scale { target, lower, upper, steps: steps(limits + bounds, target) }
}

fn Bound.new(number: Int, names: [Text], ends: [Int]) -> Bound {
  require names.size == ends.size
  claim result.number == number and if ends.has(number) { result.parties.size > 0 }
  claim every name: Text {
    result.parties.has(name) == any at, end in ends { end == number and names[at] == name }
  }

  var parties = List<Text>()
  for at, end in ends {
    if end == number { parties.push(names[at]) }
  }

  Bound { number, parties }
}

fn first_unknown(table: Table, parties: [Party]) -> Text? {
  claim if result is some(first) { is_unknown(table, parties, first) }
  claim every option: Text {
    if is_unknown(table, parties, option) { result is some(first) and first <= option }
  }

  insisted = parties.flat_map(party => party.insists.keys())
  insisted.filter(option => not table.declares(option)).min()
}

// Two versions of one party's lists, which differ at most in the order of what it supports, insists
// on, accepts and targets, and in optional names that the table doesn't declare.
pub spec fn are_alike(table: Table, a: Party, b: Party) -> Bool {
  a.name == b.name
    and (every option: Text { a.insists.has(option) == b.insists.has(option) })
    and (every option: Text {
      if table.declares(option) { a.supports.has(option) == b.supports.has(option) }
    })
    and (every setting, _ in table.settings {
      a.ranges.get(setting) == b.ranges.get(setting)
        and a.targets.get(setting) == b.targets.get(setting)
    })
    and a.prefers.filter(option => table.declares(option))
      == b.prefers.filter(option => table.declares(option))
}

// Each party of one group is in the other too, in any position, with lists that are alike.
pub spec fn are_same_parties(table: Table, a: [Party], b: [Party]) -> Bool {
  (every p in a {
    any q in b { are_alike(table, p, q) }
  })
    and every q in b {
      any p in a { are_alike(table, p, q) }
    }
}
