// Picks one set of versions, features and numbers that several parties all accept, under rules
// about what requires or excludes what. It explains every option that's left out, and every number
// that misses its target.

pub module

import ./core/answers
import ./core/checks
import ./core/comparisons
import ./core/meaning {
  accounts_for, answers_each_choice, answers_each_setting, can_agree, is_best, is_one_message,
  is_true_clash, is_true_reason, is_true_value_reason,
}
import ./core/outcomes
import ./core/parties as lists
import ./core/tables

pub type Table = tables.Table
pub type Choice = tables.Choice
pub type Kind = tables.Kind
pub type Numbers = tables.Numbers
pub type Rule = tables.Rule
pub type TableError = tables.TableError

pub type Party = lists.Party
pub type Range = comparisons.Range
pub type PartyError = lists.PartyError

pub type Outcome = outcomes.Outcome
pub type Agreement = outcomes.Agreement
pub type Reason = outcomes.Reason
pub type Clash = outcomes.Clash
pub type Cause = outcomes.Cause

pub type Terms = meaning.Terms  // Only claims use this.

// Settles the table's choices in the order that they're declared, under the preferences of the
// party named `leader`. An option is passed over only if no agreement could hold it along with
// all that was settled before it, and a setting gets the value nearest the leader's target that one
// could. The parties may be in any order, and copies of one party's message count once.
pub fn settle(table: Table, parties: [Party], leader: Str) -> Outcome fails PartyError {
  claim never panics
  claim terminates
  claim succeeds
    == (parties.all(party => is_one_message(table, parties, party.name, leader))
      and parties.any(party => party.name == leader))

  // The error never names a party that was only repeated.
  claim if fails :duplicate_party(name) { not is_one_message(table, parties, name, leader) }

  // Nobody is given what they don't support, or denied what they insist on.
  claim if succeeds and result is :agreed(agreement) {
    every party in parties {
      every option: Text {
        (if agreement.has(option) { party.supports.has(option) })
          and (if party.insists.has(option) { agreement.has(option) })
      }
    }
  }

  // Nobody is given a value that they don't accept, and one who gave no range gets the default.
  claim if succeeds and result is :agreed(agreement) {
    every party in parties {
      every choice in table.choices {
        if choice.numbers is some(numbers) {
          agreement.value(choice.name) is some(value) and match party.ranges.get(choice.name) {
            some(range) => range.lowest <= value <= range.highest
            none => value == numbers.default
          }
        }
      }
    }
  }

  claim if succeeds and result is :agreed(agreement) { follows(agreement, table) }
  claim if succeeds and result is :agreed(agreement) { accounts_for(agreement, table) }
  claim if succeeds and result is :agreed(agreement) { answers_each_choice(agreement, table) }
  claim if succeeds and result is :agreed(agreement) { answers_each_setting(agreement, table) }

  // There's an agreement whenever one is possible, and it's the leader's best.
  claim if succeeds { (result is :agreed(_)) == can_agree(table, parties) }
  claim every party in parties {
    if succeeds and party.name == leader and result is :agreed(agreement) {
      is_best(agreement.terms(), table, parties, party)
    }
  }

  // Any name that isn't in the agreement has a true reason for that.
  claim every party in parties {
    if succeeds and party.name == leader and result is :agreed(agreement) {
      every option: Text {
        agreement.has(option)
          or (agreement.why_not(option) is some(reason)
            and is_true_reason(reason, option, agreement.terms(), table, parties, party.prefers))
      }
    }
  }

  // So does any value that isn't its target, and no other name has one.
  claim every party in parties {
    if succeeds and party.name == leader and result is :agreed(agreement) {
      every setting: Text {
        reason = agreement.why_not_target(setting)
        if table.settings.has(setting) {
          is_true_value_reason(reason, setting, agreement.terms(), table, parties, party)
        } else {
          reason is none
        }
      }
    }
  }

  // A clash's causes are all true, and none of them could be spared.
  claim if succeeds and result is :clash(clash) { is_true_clash(clash, table, parties) }

  outcome = answers.outcome(table, parties, leader)
  if outcome is :agreed(found) and not checks.is_acceptable(found, table, parties) {
    panic("the search returned an agreement that isn't acceptable")
  }

  outcome
}

// The agreement has as many options of each choice as it should, keeps each setting within the
// table's range, and breaks no rule.
pub spec fn follows(agreement: Agreement, table: Table) -> Bool {
  (every choice in table.choices {
    match choice.kind {
      :exactly_one => choice.options.count(option => agreement.has(option)) == 1
      :at_most_one => choice.options.count(option => agreement.has(option)) <= 1
      :any_number => true
    }
  })
    and (every choice in table.choices {
      if choice.numbers is some(numbers) {
        agreement.value(choice.name) is some(value) and numbers.lowest <= value <= numbers.highest
      }
    })
    and every rule in table.rules {
      match rule {
        :requires(option, any_of) => if agreement.has(option) {
          any other in any_of { agreement.has(other) }
        }
        :excludes(first, second) => not agreement.has(first) or not agreement.has(second)
        :requires_at_least(option, setting, number) => if agreement.has(option) {
          agreement.value(setting) is some(value) and value >= number
        }
        :requires_at_most(option, setting, number) => if agreement.has(option) {
          agreement.value(setting) is some(value) and value <= number
        }
        :above_requires(setting, number, any_of) => agreement.value(setting) is some(value)
          and (value <= number or any other in any_of { agreement.has(other) })
        :below_requires(setting, number, any_of) => agreement.value(setting) is some(value)
          and (value >= number or any other in any_of { agreement.has(other) })
      }
    }
}
