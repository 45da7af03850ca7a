// What the words in settle's claims mean. They read only the table and the parties' own lists.

import ./outcomes { Agreement }
import ./parties { Party }
import ./tables { Choice, Table }

// Each of the table's options is either in the agreement or left out, and never both. No other name
// is in either.
pub spec fn accounts_for(agreement: Agreement, table: Table) -> Bool {
  every option: Text {
    Int(agreement.has(option)) + Int(agreement.left_out.has(option)) == Int(table.declares(option))
  }
}

// `names` has each party that doesn't support the option, and no other.
pub spec fn are_lacking(parties: [Party], option: Str, names: [Text]) -> Bool {
  (every party in parties { party.supports.has(option) or names.has(party.name) })
    and every name in names {
      any party in parties { party.name == name and not party.supports.has(option) }
    }
}

// `names` has each party that insists on the option, and no other.
pub spec fn are_insisting(parties: [Party], option: Str, names: [Text]) -> Bool {
  (every party in parties { not party.insists.has(option) or names.has(party.name) })
    and every name in names {
      any party in parties { party.name == name and party.insists.has(option) }
    }
}

// Option `a` gets its turn before `b`, under a leader with these preferences.
pub spec fn comes_before(choices: [Choice], prefers: [Text], a: Text, b: Text) -> Bool {
  any at, choice in choices {
    choice.options.has(b)
      and (ranks_higher(choice, prefers, a, b)
        or any earlier in 0..at { choices[earlier].options.has(a) })
  }
}

// Within a choice, the leader's preferences decide, and otherwise the table's order does.
pub spec fn ranks_higher(choice: Choice, prefers: [Text], a: Text, b: Text) -> Bool {
  choice.options.has(a)
    and (is_preferred(prefers, a, b)
      or (not is_preferred(prefers, b, a) and appears_before(choice.options, a, b)))
}

// The list has `a` before it has `b`, if it has `b` at all.
pub spec fn is_preferred(prefers: [Text], a: Text, b: Text) -> Bool {
  any at, option in prefers {
    option == a and every earlier in 0..=at { prefers[earlier] != b }
  }
}
