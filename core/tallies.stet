// Sums up the parties' lists in a tally, which the rest of the package works from.

part proofs/same_tallies, proofs/tallies, proofs/tally_words

import ./comparisons { Comparison, Range, above, are_enough_for, are_steps, below, steps }
import ./copies { first_copies }
import ./meaning {
  accepted, are_copies, are_insisting, are_lacking, are_same_messages, comes_before,
  have_same_wishes, is_lower_bound, is_nearer, is_one_message, is_preferred, is_upper_bound,
  rank_alike, target_of,
}
import ./parties { Party, PartyError, in_turn, range_for, target_for, turns_are_ranked }
import ./questions { Question }
import ./tables { Choice, Numbers, Table }

// Who doesn't support an option, and who insists on it. The names are sorted. A comparison has
// neither.
pub data Standing { question: Question, lacking: List<Text>, insisting: List<Text> }

// An option that the table doesn't declare, and who insists on it.
pub data Unknown { option: Text, insisting: List<Text> }

// The tightest bound that any party has on one end of a setting, and who has it, sorted by name.
pub data Bound { number: Int, parties: List<Text> }

// What the leader wants of a setting, and what all the parties accept. The steps are the
// comparisons that decide its value.
pub data Scale { target: Int, lower: Bound, upper: Bound, steps: List<Comparison> }

// All that matters about the parties' lists. It keeps no trace of the order that they arrived in,
// or of unknown options that nobody insists on, so nothing that's computed from it can either.
pub data Tally {
  ranked: List<Standing>,    // The options and steps, in the order that they're settled.
  scales: Map<Text, Scale>,  // One for each of the table's settings.
  unknown: Unknown?,         // The first by name of the undeclared options that someone insists on.
}

pub fn tally(table: Table, parties: [Party], leader: Str) -> Tally fails PartyError {
  claim if succeeds {
    parties.all(party => is_one_message(table, parties, party.name, leader))
  }

  claim if succeeds { result.covers(table) and result.is_true_of(table, parties) }
  claim every party in parties {
    if succeeds and party.name == leader { result.is_ranked_by(table, party) }
  }

  firsts = first_copies(table, parties, leader)
  found = tally_in_name_order(table, firsts, leader)
  proof one_message_each(table, firsts, parties, leader)
  proof true_of_copies(table, firsts, parties, leader, found)
  prove every first in firsts {
    every party in parties {
      if have_same_wishes(table, first, party) and found.is_ranked_by(table, first) {
        found.is_ranked_by(table, party)
      }
    }
  } by {
    ranked_by_copies(table, first, party, found)
  }

  found
}

// Takes one entry for each party, sorted by name. The tally lists names in the order given.
fn tally_in_name_order(table: Table, parties: [Party], leader: Str) -> Tally fails PartyError {
  claim if succeeds { result.covers(table) and result.is_true_of(table, parties) }
  claim if succeeds {
    any party in parties { party.name == leader and result.is_ranked_by(table, party) }
  }

  leading = parties.first_where(party => party.name == leader) else fail :unknown_leader(leader)

  // This only saves time, since it's cheaper to skip a made-up name than to give it a place. The
  // options have the same turns either way, which is why lead_the_same can do without it.
  prefers = leading.prefers.filter(option => table.declares(option))
  prove every a: Text {
    every b: Text {
      if table.declares(a) and table.declares(b) {
        is_preferred(prefers, a, b) == is_preferred(leading.prefers, a, b)
      }
    }
  } by {
    filter_keeps_preference(table, leading.prefers, a, b)
  }

  scales = scales_of(table, parties, leading)
  Tally {
    ranked: ranking(table, prefers, scales).map(question => standing(parties, question)),
    scales,
    unknown: first_unknown(table, parties)
      .map(option => Unknown { option, insisting: insisting(parties, option) }),
  }
}

// Lists the questions a choice at a time. Within a choice, the options that the leader prefers come
// first, and the rest follow in the table's order. A setting has its steps in their place.
fn ranking(table: Table, prefers: [Text], scales: Map<Text, Scale>) -> List<Question> {
  proved require are_scales_of(scales, table)
  claim every question in result {
    if question is :option(option) { table.declares(option) }
  }

  claim is_ranking(result, table.choices, prefers, scales)

  preferred = Set.of(prefers)
  var ranked = List<Question>()
  for at, choice in table.choices {
    // The earlier choices' questions are all there, once each and in their turn.
    invariant is_ranking(ranked, table.choices[..at], prefers, scales)

    var questions = List<Question>()
    if scales.get(choice.name) is some(scale) {
      questions = scale.steps.map(step => Question.comparison(step))
    } else {
      options = in_turn(choice, preferred)
      proof turns_are_ranked(choice, prefers)
      for option in take options { questions.push(:option(option)) }
    }

    proof one_more_choice(table, prefers, scales, at, ranked, questions)
    ranked.append(questions)
  }

  ranked
}

fn standing(parties: [Party], question: Question) -> Standing {
  :option(option) = question else return Standing { question, lacking: [], insisting: [] }
  Standing { question, lacking: lacking(parties, option), insisting: insisting(parties, option) }
}

fn lacking(parties: [Party], option: Str) -> List<Text> {
  claim result == names_lacking(parties, option)
  claim are_lacking(parties, option, result)

  parties.filter_map(party => if party.supports.has(option) { none } else { party.name })
}

fn insisting(parties: [Party], option: Str) -> List<Text> {
  claim result == names_insisting(parties, option)
  claim are_insisting(parties, option, result)

  parties.filter_map(party => if party.insists.has(option) { party.name } else { none })
}

fn scales_of(table: Table, parties: [Party], leader: Party) -> Map<Text, Scale> {
  proved require not parties.is_empty()
  claim are_scales_of(result, table)
  claim every setting, scale in result {
    scale.is_true_of(setting, table, parties) and scale.target == target_of(table, leader, setting)
  }

  ruled = table.rules.filter_map(rule => rule.comparison()).group_by(each => copy each.setting)
  prove are_grouped(ruled, table)
  prove every setting, numbers in table.settings {
    if scale_of(setting, numbers, ruled, parties, leader) returns scale {
      scale.has_steps_for(setting, table) and scale.is_true_of(setting, table, parties)
    }
  } by {
    scale_is_right(table, setting, numbers, ruled, parties, leader)
  }

  Map.of_pairs(table.settings.map((setting, numbers) => {
    (copy setting, scale_of(setting, numbers, ruled, parties, leader))
  }))
}

// `ruled` has the comparisons that the rules make, for each setting that they name.
fn scale_of(
  setting: Str,
  numbers: Numbers,
  ruled: Map<Text, List<Comparison>>,
  parties: [Party],
  leader: Party,
) -> Scale {
  require not parties.is_empty()
  claim never panics

  target = target_for(leader, setting, numbers)
  limits =
    [below(setting, numbers.lowest), above(setting, numbers.highest)] + (ruled.get(setting) else [])
  Scale(
    setting,
    target,
    limits,
    parties.map(party => party.name),
    ranges(parties, setting, numbers),
  )
}

// What each party accepts.
fn ranges(parties: [Party], setting: Str, numbers: Numbers) -> List<Range> {
  parties.map(party => range_for(party, setting, numbers))
}

// `limits` has the comparisons that the table makes. Each of the parties has the range in the same
// position as its name.
fn Scale.new(
  setting: Str,
  target: Int,
  limits: [Comparison],
  names: [Text],
  ranges: [Range],
) -> Scale {
  require names.size == ranges.size and ranges.size > 0
  claim never panics
  claim result.target == target and result.is_tightest(names, ranges)
  claim if limits.all(limit => limit.setting == setting) {
    are_steps(result.steps, setting, target)
  }

  claim every limit in limits { are_enough_for(result.steps, limit) }
  claim are_enough_for(result.steps, below(setting, result.lower.number))
  claim are_enough_for(result.steps, above(setting, result.upper.number))

  lows = ranges.map(range => range.lowest)
  highs = ranges.map(range => range.highest)
  lower = Bound(lows.max() else panic("the leader is a party"), names, lows)
  upper = Bound(highs.min() else panic("the leader is a party"), names, highs)
  bounds = [below(setting, lower.number), above(setting, upper.number)]
  Scale { target, lower, upper, steps: steps(limits + bounds, target) }
}

fn Bound.new(number: Int, names: [Text], ends: [Int]) -> Bound {
  require names.size == ends.size
  claim result.number == number and if ends.has(number) { result.parties.size > 0 }
  claim every name: Text {
    result.parties.has(name) == any at, end in ends { end == number and names[at] == name }
  }

  var parties = List<Text>()
  for at, end in ends {
    if end == number { parties.push(names[at]) }
  }

  Bound { number, parties }
}

fn first_unknown(table: Table, parties: [Party]) -> Text? {
  claim if result is some(first) { is_unknown(table, parties, first) }
  claim every option: Text {
    if is_unknown(table, parties, option) { result is some(first) and first <= option }
  }

  insisted = parties.flat_map(party => party.insists.keys())
  insisted.filter(option => not table.declares(option)).min()
}
