// What each party lists, and the tally of those lists that the rest of the package works from.

import ./tables { Table }

// Any of the lists may have names that the table doesn't declare. Those are ignored, unless the
// party insists on them.
pub data Party { name: Text, supports: Set<Text>, prefers: List<Text>, insists: Set<Text> }

// `prefers` has the favorite first, and only counts if this party leads. Neither preferring an
// option nor insisting on it adds it to what the party supports.
pub fn Party.new(
  take name: Text,
  supports: [Text],
  take prefers: List<Text> = [],
  insists: [Text] = [],
) -> Party {
  Party { name, supports: Set.of(supports), prefers, insists: Set.of(insists) }
}

pub type PartyError = duplicate_party(Text) | unknown_leader(Text)

PartyError is Shown {
  fn text(self) -> Text {
    match self {
      :duplicate_party(name) => "two parties are named {name}"
      :unknown_leader(name) => "the leader, {name}, isn't one of the parties"
    }
  }
}

// Who doesn't support an option, and who insists on it. The names are sorted.
pub data Standing { option: Text, lacking: List<Text>, insisting: List<Text> }

// All that matters about the parties' lists. It keeps no trace of the order that they arrived in,
// or of unknown options that nobody insists on, so nothing that's computed from it can either.
pub data Tally {
  ranked: List<Standing>,  // The declared options, in the order that they're settled.
  unknown: Standing?,      // The first by name of the undeclared options that someone insists on.
}

pub fn tally(table: Table, parties: [Party], leader: Str) -> Tally fails PartyError {
  by_name = parties.sorted_by(party => party.name[..])

  // With two of a name, which one leads or is blamed would depend on which arrived first.
  for at in 1..by_name.size {
    if by_name[at - 1].name == by_name[at].name { fail :duplicate_party(by_name[at].name) }
  }

  leading = by_name.first_where(party => party.name == leader) else fail :unknown_leader(leader)
  Tally {
    ranked: ranking(table, leading.prefers).map(option => standing(by_name, option)),
    unknown: first_unknown(table, by_name).map(option => standing(by_name, option)),
  }
}

// Lists the options a choice at a time. Within a choice, those that the leader prefers come first,
// and the rest follow in the table's order.
fn ranking(table: Table, prefers: [Text]) -> List<Text> {
  preferred = Set.of(prefers.filter(option => table.declares(option)))
  table.choices.flat_map(choice => {
    choice.options.sorted_by(option => preferred.position(option) else preferred.size)
  })
}

fn standing(parties: [Party], option: Str) -> Standing {
  var lacking = List<Text>(), insisting = List<Text>()
  for party in parties {
    if not party.supports.has(option) { lacking.push(party.name) }
    if party.insists.has(option) { insisting.push(party.name) }
  }

  Standing { option, lacking, insisting }
}

fn first_unknown(table: Table, parties: [Party]) -> Text? {
  insisted = parties.flat_map(party => party.insists.keys())
  insisted.filter(option => not table.declares(option)).min()
}
