// A slow model, written from the spec's words. It tries every set of options, and calls none of the
// package's code.

import negotiate { Rule }
import ./worlds { World }

pub fn every_set(options: [Text]) -> List<List<Text>> {
  var sets: List<List<Text>> = [[]]
  for option in options { sets = sets + sets.map(set => set + [option]) }
  sets
}

pub fn obeys(set: [Text], rule: Rule) -> Bool {
  match rule {
    :requires(option, any_of) => not set.has(option) or any_of.any(other => set.has(other))
    :excludes(first, second) => not (set.has(first) and set.has(second))
  }
}

fn is_workable(world: World, set: [Text]) -> Bool {
  for choice in world.choices {
    count = choice.options.count(option => set.has(option))
    if choice.kind == :exactly_one and count != 1 { return false }
    if choice.kind == :at_most_one and count > 1 { return false }
  }

  for party in world.parties {
    if not set.all(option => party.supports.has(option)) { return false }
    if not party.insists.all(option => set.has(option)) { return false }
  }

  world.rules.all(rule => obeys(set, rule))
}

// The options in the order that they get their turn.
pub fn turns(world: World) -> List<Text> {
  leader = world.parties.first_where(party => party.name == world.leader) else panic("no leader")
  var order = List<Text>()
  for choice in world.choices {
    for option in leader.prefers + choice.options {
      if choice.options.has(option) { order.push_unique(option) }
    }
  }

  order
}

// Takes each option in its turn, if some workable set has it along with those already taken.
pub fn best_agreement(world: World) -> List<Text>? {
  var candidates = every_set(world.options()).filter(set => is_workable(world, set))
  if candidates.is_empty() { return none }

  var taken = List<Text>()
  for option in turns(world) {
    if candidates.any(set => set.has(option)) {
      candidates.retain(set => set.has(option))
      taken.push(option)
    }
  }

  taken
}
