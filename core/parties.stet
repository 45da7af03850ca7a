// What each party lists, and what its lists mean for a choice or a setting.

part proofs/parties

import ./comparisons { Range }
import ./meaning { is_preferred, rank_alike, ranks_higher }
import ./tables { Choice, Numbers }

// Any of the lists may have names that the table doesn't declare. Those are ignored, unless the
// party insists on them.
pub data Party {
  name: Text,
  supports: Set<Text>,
  prefers: List<Text>,
  insists: Set<Text>,
  ranges: Map<Text, Range> = Map(),
  targets: Map<Text, Int> = Map(),
}

// `prefers` has the favorite first, and only counts if this party leads. Neither preferring an
// option nor insisting on it adds it to what the party supports.
pub fn Party.new(
  take name: Text,
  supports: [Text],
  take prefers: List<Text> = [],
  insists: [Text] = [],
) -> Party {
  claim result.name == old name and result.prefers == old prefers
  claim result.ranges.is_empty() and result.targets.is_empty()
  claim every option: Text { result.supports.has(option) == supports.has(option) }
  claim every option: Text { result.insists.has(option) == insists.has(option) }

  Party { name, supports: Set.of(supports), prefers, insists: Set.of(insists) }
}

// The same party, accepting the values of a setting from `lowest` to `highest`. Without a range, a
// party accepts only the default.
pub fn Party.with_range(take self, setting: Str, lowest: Int, highest: Int) -> Party {
  claim identical(result, Party { ..old self, ranges: result.ranges })
  claim result.ranges.get(setting) == Range { lowest, highest }
  claim every other: Text {
    other == setting or result.ranges.get(other) == (old @ranges).get(other)
  }

  @ranges[setting] = Range { lowest, highest }
  self
}

// The same party, wanting a setting as near the target as it can be. That only counts if this party
// leads, and doesn't widen its range. Without a target, it wants the default.
pub fn Party.with_target(take self, setting: Str, target: Int) -> Party {
  claim identical(result, Party { ..old self, targets: result.targets })
  claim result.targets.get(setting) == target
  claim every other: Text {
    other == setting or result.targets.get(other) == (old @targets).get(other)
  }

  @targets[setting] = target
  self
}

pub type PartyError = duplicate_party(Text) | unknown_leader(Text)

PartyError is Shown {
  fn text(self) -> Text {
    match self {
      :duplicate_party(name) => "two parties are named {name}"
      :unknown_leader(name) => "the leader, {name}, isn't one of the parties"
    }
  }
}

// A choice's options, in the order that they're settled.
pub fn in_turn(choice: Choice, preferred: Set<Text>) -> List<Text> {
  choice.options.sorted_by(option => preferred.position(option) else preferred.size)
}

pub fn range_for(party: Party, setting: Str, numbers: Numbers) -> Range {
  party.ranges.get(setting) else Range { lowest: numbers.default, highest: numbers.default }
}

pub fn target_for(leader: Party, setting: Str, numbers: Numbers) -> Int {
  leader.targets.get(setting) else numbers.default
}
