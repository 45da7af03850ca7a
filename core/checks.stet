// The last check on an agreement. It reads the table and the parties' own lists, and shares nothing
// with the tally or the search. It's proved never to fail, since settle never panics.

import ./meaning { answers_each_setting, is_workable }
import ./outcomes { Agreement }
import ./parties { Party }
import ./tables { Choice, Numbers, Rule, Table }

pub fn is_acceptable(agreement: Agreement, table: Table, parties: [Party]) -> Bool {
  claim never panics
  claim if result { is_workable(agreement.terms(), table, parties) }
  claim if answers_each_setting(agreement, table)
      and is_workable(agreement.terms(), table, parties) {
    result
  }

  options = agreement.options()
  options.all(option => table.declares(option))
    and parties.all(party => {
      options.all(option => party.supports.has(option))
        and party.insists.all(option => agreement.has(option))
    })
    and table.choices.all(choice => fits(agreement, choice))
    and table.rules.all(rule => obeys(agreement, rule))
    and table.settings.all((setting, numbers) => {
      agreement.value(setting) is some(value)
        and numbers.lowest <= value <= numbers.highest
        and parties.all(party => takes(party, setting, numbers, value))
    })
}

fn takes(party: Party, setting: Str, numbers: Numbers, value: Int) -> Bool {
  range = party.ranges.get(setting) else return value == numbers.default
  range.lowest <= value <= range.highest
}

fn fits(agreement: Agreement, choice: Choice) -> Bool {
  count = choice.options.count(option => agreement.has(option))
  match choice.kind {
    :exactly_one => count == 1
    :at_most_one => count <= 1
    :any_number => true
  }
}

fn obeys(agreement: Agreement, rule: Rule) -> Bool {
  match rule {
    :requires(option, any_of) =>
      not agreement.has(option) or any_of.any(each => agreement.has(each))
    :excludes(first, second) => not (agreement.has(first) and agreement.has(second))
    :requires_at_least(option, setting, number) =>
      agreement.value(setting) is some(value) and (value >= number or not agreement.has(option))
    :requires_at_most(option, setting, number) =>
      agreement.value(setting) is some(value) and (value <= number or not agreement.has(option))
    :above_requires(setting, number, any_of) => agreement.value(setting) is some(value)
      and (value <= number or any_of.any(each => agreement.has(each)))
    :below_requires(setting, number, any_of) => agreement.value(setting) is some(value)
      and (value >= number or any_of.any(each => agreement.has(each)))
  }
}
