// What the words in settle's claims mean. They read only the table and the parties' own lists.

import ./comparisons { Range }
import ./outcomes { Agreement, Cause, Clash, Reason }
import ./parties { Party }
import ./tables { Choice, Rule, Table }

// The set could serve as an agreement. Every party supports all of it, it has all that any party
// insists on, and it keeps to the table.
pub spec fn is_workable(set: SpecSet<Text>, table: Table, parties: [Party]) -> Bool {
  (every option: Text {
    if set.has(option) { table.declares(option) }
  })
    and (every party in parties { suits(set, party) })
    and (every choice in table.choices { fits(set, choice) })
    and every rule in table.rules { obeys(set, rule) }
}

pub spec fn suits(set: SpecSet<Text>, party: Party) -> Bool {
  every option: Text {
    if set.has(option) { party.supports.has(option) } else { not party.insists.has(option) }
  }
}

pub spec fn fits(set: SpecSet<Text>, choice: Choice) -> Bool {
  match choice.kind {
    :exactly_one => count_from(set, choice) == 1
    :at_most_one => count_from(set, choice) <= 1
    :any_number => true
  }
}

pub spec fn count_from(set: SpecSet<Text>, choice: Choice) -> Int {
  choice.options.count(option => set.has(option))
}

pub spec fn obeys(set: SpecSet<Text>, rule: Rule) -> Bool {
  match rule {
    :requires(option, any_of) => not set.has(option) or any other in any_of { set.has(other) }
    :excludes(first, second) => not set.has(first) or not set.has(second)
  }
}

// The set is workable, and the leader likes no other workable set better: if one has an option that
// this lacks, it lacks an earlier one that this has.
pub spec fn is_best(set: SpecSet<Text>, table: Table, parties: [Party], prefers: [Text]) -> Bool {
  is_workable(set, table, parties) and every other: SpecSet<Text> {
    every option: Text {
      if is_workable(other, table, parties) and other.has(option) and not set.has(option) {
        any earlier: Text {
          set.has(earlier)
            and not other.has(earlier)
            and comes_before(table.choices, prefers, earlier, option)
        }
      }
    }
  }
}

pub spec fn can_agree(table: Table, parties: [Party]) -> Bool {
  any set: SpecSet<Text> { is_workable(set, table, parties) }
}

pub spec fn is_true_clash(clash: Clash, table: Table, parties: [Party]) -> Bool {
  (every cause in clash.causes { is_fact(cause, table, parties) })
    and are_just_enough(clash.causes, table, [])
}

pub spec fn is_true_reason(
  reason: Reason,
  option: Text,
  agreed: SpecSet<Text>,
  table: Table,
  parties: [Party],
  prefers: [Text],
) -> Bool {
  match reason {
    :unknown => not table.declares(option)
    :unsupported(names) => names.size > 0 and are_lacking(parties, option, names)
    :outranked(by) => agreed.has(by)
      and comes_before(table.choices, prefers, by, option)
      and are_rivals(table, by, option)
    :ruled_out(clash) => are_just_enough(clash.causes, table, [option])
      and every cause in clash.causes {
        if cause is :picked(pick) {
          agreed.has(pick) and comes_before(table.choices, prefers, pick, option)
        } else {
          is_fact(cause, table, parties)
        }
      }
  }
}

// They belong to a choice that takes only one option.
pub spec fn are_rivals(table: Table, a: Text, b: Text) -> Bool {
  any choice in table.choices {
    choice.kind is not :any_number and choice.options.has(a) and choice.options.has(b)
  }
}

// No set that has the wanted options honors all of the causes, but if any one cause is spared, some
// such set honors the rest.
pub spec fn are_just_enough(causes: [Cause], table: Table, wanted: [Text]) -> Bool {
  not can_honor(causes, table, wanted, spared: none)
    and every at in 0..causes.size { can_honor(causes, table, wanted, spared: at) }
}

pub spec fn can_honor(causes: [Cause], table: Table, wanted: [Text], spared: Int?) -> Bool {
  any set: SpecSet<Text> {
    (every option in wanted { set.has(option) })
      and every at, cause in causes { spared == at or honors(set, cause, table) }
  }
}

// The cause is true of the table and the lists. A pick never is, since it's about an agreement.
pub spec fn is_fact(cause: Cause, table: Table, parties: [Party]) -> Bool {
  match cause {
    :unsupported(option, names) => names.size > 0 and are_lacking(parties, option, names)
    :unknown(option) => not table.declares(option)
    :needs_one(name) => any choice in table.choices {
      choice.name == name and choice.kind is :exactly_one
    }
    :only_one(name) => any choice in table.choices {
      choice.name == name and choice.kind is not :any_number
    }
    :rule(rule) => table.rules.has(rule)
    :insisted(option, names) => names.size > 0 and are_insisting(parties, option, names)
    :picked(_) => false
  }
}

// The set does what this one cause asks of it.
pub spec fn honors(set: SpecSet<Text>, cause: Cause, table: Table) -> Bool {
  match cause {
    :unsupported(option, _) | :unknown(option) => not set.has(option)
    :needs_one(name) => every choice in table.choices {
      choice.name != name or count_from(set, choice) >= 1
    }
    :only_one(name) => every choice in table.choices {
      choice.name != name or count_from(set, choice) <= 1
    }
    :rule(rule) => obeys(set, rule)
    :insisted(option, _) | :picked(option) => set.has(option)
  }
}

// Each of the table's options is either in the agreement or left out, and never both. No other name
// is in either.
pub spec fn accounts_for(agreement: Agreement, table: Table) -> Bool {
  every option: Text {
    Int(agreement.has(option)) + Int(agreement.left_out.has(option)) == Int(table.declares(option))
  }
}

// `chosen` gives an agreed option of the choice that it's asked about, whenever there is one.
pub spec fn answers_each_choice(agreement: Agreement, table: Table) -> Bool {
  every choice in table.choices {
    if agreement.chosen(choice.name) is some(option) {
      agreement.has(option) and choice.options.has(option)
    } else {
      every option in choice.options { not agreement.has(option) }
    }
  }
}

// `names` has each party that doesn't support the option, and no other.
pub spec fn are_lacking(parties: [Party], option: Str, names: [Text]) -> Bool {
  (every party in parties { party.supports.has(option) or names.has(party.name) })
    and every name in names {
      any party in parties { party.name == name and not party.supports.has(option) }
    }
}

// `names` has each party that insists on the option, and no other.
pub spec fn are_insisting(parties: [Party], option: Str, names: [Text]) -> Bool {
  (every party in parties { not party.insists.has(option) or names.has(party.name) })
    and every name in names {
      any party in parties { party.name == name and party.insists.has(option) }
    }
}

// The values of a setting that a party accepts.
pub spec fn accepted(table: Table, party: Party, setting: Text) -> Range {
  default = default_of(table, setting)
  party.ranges.get(setting) else Range { lowest: default, highest: default }
}

pub spec fn default_of(table: Table, setting: Text) -> Int {
  if table.settings.get(setting) is some(numbers) { numbers.default } else { 0 }
}

// No party's lower bound is above the number. `names` has each one whose bound it is, and no other.
pub spec fn is_lower_bound(
  table: Table,
  parties: [Party],
  setting: Text,
  number: Int,
  names: [Text],
) -> Bool {
  names.size > 0
    and (every party in parties {
      lowest = accepted(table, party, setting).lowest
      lowest < number or (lowest == number and names.has(party.name))
    })
    and every name in names {
      any party in parties {
        party.name == name and accepted(table, party, setting).lowest == number
      }
    }
}

// No party's upper bound is below the number. `names` has each one whose bound it is, and no other.
pub spec fn is_upper_bound(
  table: Table,
  parties: [Party],
  setting: Text,
  number: Int,
  names: [Text],
) -> Bool {
  names.size > 0
    and (every party in parties {
      highest = accepted(table, party, setting).highest
      highest > number or (highest == number and names.has(party.name))
    })
    and every name in names {
      any party in parties {
        party.name == name and accepted(table, party, setting).highest == number
      }
    }
}

// Value `a` ranks higher than `b`. It's nearer the target, or as near and lower.
pub spec fn is_nearer(a: Int, b: Int, target: Int) -> Bool {
  distance(a, target) < distance(b, target)
    or (distance(a, target) == distance(b, target) and a < b)
}

pub spec fn distance(a: Int, b: Int) -> Int {
  if a < b { b - a } else { a - b }
}

// Option `a` gets its turn before `b`, under a leader with these preferences.
pub spec fn comes_before(choices: [Choice], prefers: [Text], a: Text, b: Text) -> Bool {
  any at, choice in choices {
    choice.options.has(b)
      and (ranks_higher(choice, prefers, a, b)
        or any earlier in 0..at { choices[earlier].options.has(a) })
  }
}

// Within a choice, the leader's preferences decide, and otherwise the table's order does.
pub spec fn ranks_higher(choice: Choice, prefers: [Text], a: Text, b: Text) -> Bool {
  choice.options.has(a)
    and (is_preferred(prefers, a, b)
      or (not is_preferred(prefers, b, a) and appears_before(choice.options, a, b)))
}

// The list has `a` before it has `b`, if it has `b` at all.
pub spec fn is_preferred(prefers: [Text], a: Text, b: Text) -> Bool {
  any at, option in prefers {
    option == a and every earlier in 0..=at { prefers[earlier] != b }
  }
}
