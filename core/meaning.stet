// What the words in settle's claims mean. They read only the table and the parties' own lists.

import ./comparisons { Range }
import ./outcomes { Agreement, Cause, Clash, Reason }
import ./parties { Party }
import ./tables { Choice, Rule, Table }

// What an agreement could say: a set of options, and a value for each setting.
pub spec data Terms { options: SpecSet<Text>, values: SpecMap<Text, Int> }

pub spec fn Terms.has(self, option: Text) -> Bool { @options.has(option) }

pub spec fn Terms.value(self, setting: Text) -> Int { @values.get(setting) else 0 }

// Something that gets a turn. A setting may have the same name as an option.
pub type Subject = option(Text) | setting(Text)

// What a clash keeps out. If it isn't a reason, that's any agreement at all. `nearer` is for
// a value that ranks higher than the one that was settled.
pub type Wish = anything | option(Text) | nearer(setting: Text, than: Int, target: Int)

// The terms could serve as an agreement. Every party supports all their options and accepts all
// their values, they have all that any party insists on, and they keep to the table.
pub spec fn is_workable(terms: Terms, table: Table, parties: [Party]) -> Bool {
  (every option: Text {
    if terms.has(option) { table.declares(option) }
  })
    and (every party in parties { suits(terms, party) })
    and (every choice in table.choices { fits(terms, choice) })
    and (every rule in table.rules { obeys(terms, rule) })
    and every setting, numbers in table.settings {
      numbers.lowest <= terms.value(setting) <= numbers.highest
        and every party in parties { accepts(table, party, setting, terms.value(setting)) }
    }
}

pub spec fn accepts(table: Table, party: Party, setting: Text, value: Int) -> Bool {
  range = accepted(table, party, setting)
  range.lowest <= value <= range.highest
}

pub spec fn suits(terms: Terms, party: Party) -> Bool {
  every option: Text {
    if terms.has(option) { party.supports.has(option) } else { not party.insists.has(option) }
  }
}

pub spec fn fits(terms: Terms, choice: Choice) -> Bool {
  match choice.kind {
    :exactly_one => count_from(terms, choice) == 1
    :at_most_one => count_from(terms, choice) <= 1
    :any_number => true
  }
}

pub spec fn count_from(terms: Terms, choice: Choice) -> Int {
  choice.options.count(option => terms.has(option))
}

pub spec fn obeys(terms: Terms, rule: Rule) -> Bool {
  match rule {
    :requires(option, any_of) => not terms.has(option) or any other in any_of { terms.has(other) }
    :excludes(first, second) => not terms.has(first) or not terms.has(second)
    :requires_at_least(option, setting, number) =>
      not terms.has(option) or terms.value(setting) >= number
    :requires_at_most(option, setting, number) =>
      not terms.has(option) or terms.value(setting) <= number
    :above_requires(setting, number, any_of) => terms.value(setting) <= number
      or any other in any_of { terms.has(other) }
    :below_requires(setting, number, any_of) => terms.value(setting) >= number
      or any other in any_of { terms.has(other) }
  }
}

// The terms are workable, and the leader likes no other workable terms better: wherever those do
// better, they do worse on something earlier.
pub spec fn is_best(terms: Terms, table: Table, parties: [Party], leader: Party) -> Bool {
  is_workable(terms, table, parties) and every other: Terms {
    if is_workable(other, table, parties) { is_no_worse(terms, other, table, leader) }
  }
}

pub spec fn is_no_worse(terms: Terms, other: Terms, table: Table, leader: Party) -> Bool {
  every subject: Subject {
    if does_better(other, terms, subject, table, leader) {
      any earlier: Subject {
        does_better(terms, other, earlier, table, leader)
          and comes_before(table.choices, leader.prefers, earlier, subject)
      }
    }
  }
}

// `a` has the option and `b` lacks it, or `a` has the value that ranks higher.
pub spec fn does_better(a: Terms, b: Terms, subject: Subject, table: Table, leader: Party) -> Bool {
  match subject {
    :option(option) => a.has(option) and not b.has(option)
    :setting(setting) => table.settings.has(setting)
      and is_nearer(a.value(setting), b.value(setting), target_of(table, leader, setting))
  }
}

pub spec fn can_agree(table: Table, parties: [Party]) -> Bool {
  any terms: Terms { is_workable(terms, table, parties) }
}

pub spec fn is_true_clash(clash: Clash, table: Table, parties: [Party]) -> Bool {
  (every cause in clash.causes { is_fact(cause, table, parties) })
    and are_just_enough(clash.causes, table, :anything)
}

pub spec fn is_true_reason(
  reason: Reason,
  option: Text,
  agreed: Terms,
  table: Table,
  parties: [Party],
  prefers: [Text],
) -> Bool {
  match reason {
    :unknown => not table.declares(option)
    :unsupported(names) => names.size > 0 and are_lacking(parties, option, names)
    :outranked(by) => agreed.has(by)
      and comes_before(table.choices, prefers, :option(by), :option(option))
      and are_rivals(table, by, option)
    :ruled_out(clash) => are_just_enough(clash.causes, table, :option(option))
      and are_true_by_then(clash.causes, :option(option), agreed, table, parties, prefers)
  }
}

// A value has a reason just when it isn't the target, and that rules out all that rank higher.
pub spec fn is_true_value_reason(
  reason: Clash?,
  setting: Text,
  agreed: Terms,
  table: Table,
  parties: [Party],
  leader: Party,
) -> Bool {
  value = agreed.value(setting)
  target = target_of(table, leader, setting)
  clash = reason else return value == target
  value != target
    and are_just_enough(clash.causes, table, :nearer(setting, value, target))
    and are_true_by_then(clash.causes, :setting(setting), agreed, table, parties, leader.prefers)
}

pub spec fn are_true_by_then(
  causes: [Cause],
  subject: Subject,
  agreed: Terms,
  table: Table,
  parties: [Party],
  prefers: [Text],
) -> Bool {
  every cause in causes {
    is_fact(cause, table, parties) or was_settled(cause, subject, agreed, table, prefers)
  }
}

// The cause is a part of the agreement, and had its turn before the subject.
pub spec fn was_settled(
  cause: Cause,
  subject: Subject,
  agreed: Terms,
  table: Table,
  prefers: [Text],
) -> Bool {
  match cause {
    :picked(pick) =>
      agreed.has(pick) and comes_before(table.choices, prefers, :option(pick), subject)
    :settled(setting, value) => agreed.value(setting) == value
      and comes_before(table.choices, prefers, :setting(setting), subject)
    else => false
  }
}

// They belong to a choice that takes only one option.
pub spec fn are_rivals(table: Table, a: Text, b: Text) -> Bool {
  any choice in table.choices {
    choice.kind is not :any_number and choice.options.has(a) and choice.options.has(b)
  }
}

// No terms that grant the wish honor all of the causes, but if any one cause is spared, some such
// terms honor the rest.
pub spec fn are_just_enough(causes: [Cause], table: Table, wish: Wish) -> Bool {
  not can_honor(causes, table, wish, spared: none)
    and every at in 0..causes.size { can_honor(causes, table, wish, spared: at) }
}

pub spec fn can_honor(causes: [Cause], table: Table, wish: Wish, spared: Int?) -> Bool {
  any terms: Terms {
    grants(terms, wish)
      and every at, cause in causes { spared == at or honors(terms, cause, table) }
  }
}

pub spec fn grants(terms: Terms, wish: Wish) -> Bool {
  match wish {
    :anything => true
    :option(option) => terms.has(option)
    :nearer(setting, than, target) => is_nearer(terms.value(setting), than, target)
  }
}

// The cause is true of the table and the lists. A pick or a settled value never is, since it's
// about an agreement.
pub spec fn is_fact(cause: Cause, table: Table, parties: [Party]) -> Bool {
  match cause {
    :unsupported(option, names) => names.size > 0 and are_lacking(parties, option, names)
    :unknown(option) => not table.declares(option)
    :needs_one(name) => any choice in table.choices {
      choice.name == name and choice.kind is :exactly_one
    }
    :only_one(name) => any choice in table.choices {
      choice.name == name and choice.kind is not :any_number
    }
    :accepts_at_least(setting, number, names) =>
      table.settings.has(setting) and is_lower_bound(table, parties, setting, number, names)
    :accepts_at_most(setting, number, names) =>
      table.settings.has(setting) and is_upper_bound(table, parties, setting, number, names)
    :lowest(setting, number) => table.settings.get(setting)?.lowest == number
    :highest(setting, number) => table.settings.get(setting)?.highest == number
    :rule(rule) => table.rules.has(rule)
    :insisted(option, names) => names.size > 0 and are_insisting(parties, option, names)
    :picked(_) | :settled(_, _) => false
  }
}

// The terms do what this one cause asks of them.
pub spec fn honors(terms: Terms, cause: Cause, table: Table) -> Bool {
  match cause {
    :unsupported(option, _) | :unknown(option) => not terms.has(option)
    :needs_one(name) => every choice in table.choices {
      choice.name != name or count_from(terms, choice) >= 1
    }
    :only_one(name) => every choice in table.choices {
      choice.name != name or count_from(terms, choice) <= 1
    }
    :accepts_at_least(setting, number, _) | :lowest(setting, number) =>
      terms.value(setting) >= number
    :accepts_at_most(setting, number, _) | :highest(setting, number) =>
      terms.value(setting) <= number
    :rule(rule) => obeys(terms, rule)
    :insisted(option, _) | :picked(option) => terms.has(option)
    :settled(setting, value) => terms.value(setting) == value
  }
}

// Each of the table's options is either in the agreement or left out, and never both. No other name
// is in either.
pub spec fn accounts_for(agreement: Agreement, table: Table) -> Bool {
  every option: Text {
    Int(agreement.has(option)) + Int(agreement.left_out.has(option)) == Int(table.declares(option))
  }
}

// Each of the table's settings has a value, and no other name does.
pub spec fn answers_each_setting(agreement: Agreement, table: Table) -> Bool {
  every setting: Text {
    (agreement.value(setting) is not none) == table.settings.has(setting)
  }
}

// `chosen` gives an agreed option of the choice that it's asked about, whenever there is one.
pub spec fn answers_each_choice(agreement: Agreement, table: Table) -> Bool {
  every choice in table.choices {
    if agreement.chosen(choice.name) is some(option) {
      agreement.has(option) and choice.options.has(option)
    } else {
      every option in choice.options { not agreement.has(option) }
    }
  }
}

// `names` has each party that doesn't support the option, and no other.
pub spec fn are_lacking(parties: [Party], option: Str, names: [Text]) -> Bool {
  (every party in parties { party.supports.has(option) or names.has(party.name) })
    and every name in names {
      any party in parties { party.name == name and not party.supports.has(option) }
    }
}

// `names` has each party that insists on the option, and no other.
pub spec fn are_insisting(parties: [Party], option: Str, names: [Text]) -> Bool {
  (every party in parties { not party.insists.has(option) or names.has(party.name) })
    and every name in names {
      any party in parties { party.name == name and party.insists.has(option) }
    }
}

// Two entries are copies of one message, which differ only in what never counts.
pub spec fn are_copies(table: Table, a: Party, b: Party, leader: Str) -> Bool {
  a.name == b.name
    and have_same_support(table, a, b)
    and have_same_demands(table, a, b)
    and if a.name == leader { have_same_wishes(table, a, b) }
}

pub spec fn have_same_support(table: Table, a: Party, b: Party) -> Bool {
  every option: Text {
    if table.declares(option) { a.supports.has(option) == b.supports.has(option) }
  }
}

pub spec fn have_same_demands(table: Table, a: Party, b: Party) -> Bool {
  (every option: Text { a.insists.has(option) == b.insists.has(option) })
    and every setting, _ in table.settings {
      accepted(table, a, setting) == accepted(table, b, setting)
    }
}

pub spec fn have_same_wishes(table: Table, a: Party, b: Party) -> Bool {
  (every choice in table.choices { rank_alike(choice, a.prefers, b.prefers) })
    and every setting, _ in table.settings {
      target_of(table, a, setting) == target_of(table, b, setting)
    }
}

// Both lists of preferences put the choice's options in the same order.
pub spec fn rank_alike(choice: Choice, a: [Text], b: [Text]) -> Bool {
  every first in choice.options {
    every second in choice.options {
      ranks_higher(choice, a, first, second) == ranks_higher(choice, b, first, second)
    }
  }
}

// All the entries that have this name are copies of one message.
pub spec fn is_one_message(table: Table, parties: [Party], name: Text, leader: Str) -> Bool {
  every a in parties {
    every b in parties {
      if a.name == name and b.name == name { are_copies(table, a, b, leader) }
    }
  }
}

// Each entry of either list has a copy in the other.
pub spec fn are_same_messages(table: Table, a: [Party], b: [Party], leader: Str) -> Bool {
  (every p in a {
    any q in b { are_copies(table, p, q, leader) }
  })
    and every q in b {
      any p in a { are_copies(table, p, q, leader) }
    }
}

// The values of a setting that a party accepts.
pub spec fn accepted(table: Table, party: Party, setting: Text) -> Range {
  default = default_of(table, setting)
  party.ranges.get(setting) else Range { lowest: default, highest: default }
}

pub spec fn target_of(table: Table, leader: Party, setting: Text) -> Int {
  leader.targets.get(setting) else default_of(table, setting)
}

pub spec fn default_of(table: Table, setting: Text) -> Int {
  if table.settings.get(setting) is some(numbers) { numbers.default } else { 0 }
}

// No party's lower bound is above the number. `names` has each one whose bound it is, and no other.
pub spec fn is_lower_bound(
  table: Table,
  parties: [Party],
  setting: Text,
  number: Int,
  names: [Text],
) -> Bool {
  names.size > 0
    and (every party in parties {
      lowest = accepted(table, party, setting).lowest
      lowest < number or (lowest == number and names.has(party.name))
    })
    and every name in names {
      any party in parties {
        party.name == name and accepted(table, party, setting).lowest == number
      }
    }
}

// No party's upper bound is below the number. `names` has each one whose bound it is, and no other.
pub spec fn is_upper_bound(
  table: Table,
  parties: [Party],
  setting: Text,
  number: Int,
  names: [Text],
) -> Bool {
  names.size > 0
    and (every party in parties {
      highest = accepted(table, party, setting).highest
      highest > number or (highest == number and names.has(party.name))
    })
    and every name in names {
      any party in parties {
        party.name == name and accepted(table, party, setting).highest == number
      }
    }
}

// Value `a` ranks higher than `b`. It's nearer the target, or as near and lower.
pub spec fn is_nearer(a: Int, b: Int, target: Int) -> Bool {
  distance(a, target) < distance(b, target)
    or (distance(a, target) == distance(b, target) and a < b)
}

pub spec fn distance(a: Int, b: Int) -> Int {
  if a < b { b - a } else { a - b }
}

// `a` gets its turn before `b`, under a leader with these preferences.
pub spec fn comes_before(choices: [Choice], prefers: [Text], a: Subject, b: Subject) -> Bool {
  any at, choice in choices {
    settles(choice, b)
      and ((a is :option(first)
          and b is :option(second)
          and ranks_higher(choice, prefers, first, second))
        or any earlier in 0..at { settles(choices[earlier], a) })
  }
}

pub spec fn settles(choice: Choice, subject: Subject) -> Bool {
  match subject {
    :option(option) => choice.options.has(option)
    :setting(setting) => choice.name == setting and choice.numbers is not none
  }
}

// Within a choice, the leader's preferences decide, and otherwise the table's order does.
pub spec fn ranks_higher(choice: Choice, prefers: [Text], a: Text, b: Text) -> Bool {
  choice.options.has(a)
    and (is_preferred(prefers, a, b)
      or (not is_preferred(prefers, b, a) and appears_before(choice.options, a, b)))
}

// The list has `a` before it has `b`, if it has `b` at all.
pub spec fn is_preferred(prefers: [Text], a: Text, b: Text) -> Bool {
  any at, option in prefers {
    option == a and every earlier in 0..=at { prefers[earlier] != b }
  }
}
