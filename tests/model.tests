// A slow model, written from the spec's words. It tries every set of options, and calls none of the
// package's code.

import negotiate { Cause, Rule }
import ./worlds { World }

pub fn every_set(options: [Text]) -> List<List<Text>> {
  var sets: List<List<Text>> = [[]]
  for option in options { sets = sets + sets.map(set => set + [option]) }
  sets
}

pub fn obeys(set: [Text], rule: Rule) -> Bool {
  match rule {
    :requires(option, any_of) => not set.has(option) or any_of.any(other => set.has(other))
    :excludes(first, second) => not (set.has(first) and set.has(second))
    else => panic("no world has a setting yet")
  }
}

fn is_workable(world: World, set: [Text]) -> Bool {
  for choice in world.choices {
    count = choice.options.count(option => set.has(option))
    if choice.kind == :exactly_one and count != 1 { return false }
    if choice.kind == :at_most_one and count > 1 { return false }
  }

  for party in world.parties {
    if not set.all(option => party.supports.has(option)) { return false }
    if not party.insists.all(option => set.has(option)) { return false }
  }

  world.rules.all(rule => obeys(set, rule))
}

// The options in the order that they get their turn.
pub fn turns(world: World) -> List<Text> {
  leader = world.parties.first_where(party => party.name == world.leader) else panic("no leader")
  var order = List<Text>()
  for choice in world.choices {
    for option in leader.prefers + choice.options {
      if choice.options.has(option) { order.push_unique(option) }
    }
  }

  order
}

// Takes each option in its turn, if some workable set has it along with those already taken.
pub fn best_agreement(world: World) -> List<Text>? {
  var candidates = every_set(world.options()).filter(set => is_workable(world, set))
  if candidates.is_empty() { return none }

  var taken = List<Text>()
  for option in turns(world) {
    if candidates.any(set => set.has(option)) {
      candidates.retain(set => set.has(option))
      taken.push(option)
    }
  }

  taken
}

pub fn lacking(world: World, option: Str) -> List<Text> {
  world.parties.filter(party => not party.supports.has(option)).map(party => party.name).sorted()
}

pub fn insisting(world: World, option: Str) -> List<Text> {
  world.parties.filter(party => party.insists.has(option)).map(party => party.name).sorted()
}

// Whether a cause is a fact of this world, given the options that have been picked so far.
pub fn is_true(world: World, cause: Cause, picked: [Text]) -> Bool {
  match cause {
    :unsupported(option, parties) => parties.size > 0 and parties == lacking(world, option)
    :unknown(option) => not world.options().has(option)
    :needs_one(name) => world.choice(name).kind == :exactly_one
    :only_one(name) => world.choice(name).kind != :any_number
    :rule(rule) => world.rules.has(rule)
    :insisted(option, parties) => parties.size > 0 and parties == insisting(world, option)
    :picked(option) => picked.has(option)
    else => panic("no world has a setting yet")
  }
}

// Whether some set has the wanted options, and meets these causes. The world's other facts don't
// count.
pub fn can_meet(world: World, causes: [Cause], wanted: [Text]) -> Bool {
  var names = world.options()
  for cause in causes {
    if cause is :insisted(option, _) { names.push_unique(option) }
  }

  every_set(names).any(set => {
    wanted.all(option => set.has(option)) and causes.all(cause => meets(world, set, cause))
  })
}

pub fn meets(world: World, set: [Text], cause: Cause) -> Bool {
  match cause {
    :unsupported(option, _) | :unknown(option) => not set.has(option)
    :needs_one(name) => world.choice(name).options.any(option => set.has(option))
    :only_one(name) => world.choice(name).options.count(option => set.has(option)) <= 1
    :rule(rule) => obeys(set, rule)
    :insisted(option, _) | :picked(option) => set.has(option)
    else => panic("no world has a setting yet")
  }
}
