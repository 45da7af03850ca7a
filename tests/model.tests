// A slow model, written from the spec's words. It tries every set of options with every value of
// each setting, and calls none of the package's code.

import negotiate { Cause, Party, PartyError, Range, Rule }
import ./worlds { World }

pub fn every_set(options: [Text]) -> List<List<Text>> {
  var sets: List<List<Text>> = [[]]
  for option in options { sets = sets + sets.map(set => set + [option]) }
  sets
}

pub type Values = Map<Text, Int>

// What's agreed, with the options in the order that they were taken.
pub data Terms { options: List<Text>, values: Values }

pub fn every_valuation(world: World) -> List<Values> {
  var all: List<Values> = [Map()]
  for setting in world.settings() {
    all = all.flat_map(values => world.values.map(value => {
      var more = values
      more[setting] = value
      more
    }))
  }

  all
}

pub fn obeys(set: [Text], values: Values, rule: Rule) -> Bool {
  match rule {
    :requires(option, any_of) => not set.has(option) or any_of.any(other => set.has(other))
    :excludes(first, second) => not (set.has(first) and set.has(second))
    :requires_at_least(option, setting, n) => not (set.has(option) and values[setting] < n)
    :requires_at_most(option, setting, n) => not (set.has(option) and values[setting] > n)
    :above_requires(setting, n, any_of) =>
      values[setting] <= n or any_of.any(other => set.has(other))
    :below_requires(setting, n, any_of) =>
      values[setting] >= n or any_of.any(other => set.has(other))
  }
}

fn default_of(world: World, setting: Str) -> Int {
  world.choice(setting).numbers?.default else panic("{setting} isn't a setting")
}

fn range_of(world: World, party: Party, setting: Str) -> Range {
  default = default_of(world, setting)
  party.ranges.get(setting) else Range { lowest: default, highest: default }
}

fn leader_of(world: World) -> Party {
  world.parties.first_where(party => party.name == world.leader) else panic("no leader")
}

// The same world with only the first entry of each name.
pub fn without_repeats(world: World) -> World {
  var firsts = List<Party>()
  for entry in world.parties {
    if not firsts.any(first => first.name == entry.name) { firsts.push(entry) }
  }

  World { ..world, parties: firsts }
}

pub fn refusal(world: World) -> PartyError? {
  by_support =
    first_differing(world, entry => world.options().map(each => entry.supports.has(each)))
  if by_support is some(name) { return :duplicate_party(name) }
  if not world.parties.any(entry => entry.name == world.leader) {
    return :unknown_leader(world.leader)
  }

  :duplicate_party(try first_differing(world, entry => request_of(world, entry)))
}

// The first name, in sorted order, whose entries don't all have the same key.
fn first_differing<K: Equal>(world: World, key: fn(Party) -> K) -> Text? {
  differing =
    world.parties.filter(a => world.parties.any(b => a.name == b.name and key(a) != key(b)))
  differing.map(entry => entry.name).min()
}

// All that counts of an entry, besides what it supports.
data Request { insists: Set<Text>, ranges: List<Range>, turns: List<Text>, targets: List<Int> }

fn request_of(world: World, entry: Party) -> Request {
  ranges = world.settings().map(setting => range_of(world, entry, setting))
  var request = Request { insists: entry.insists, ranges, turns: [], targets: [] }
  if entry.name == world.leader {
    request.turns = turns(World { ..world, parties: [entry] })
    request.targets = world.settings().map(setting => target_of(world, entry, setting))
  }

  request
}

fn target_of(world: World, leader: Party, setting: Str) -> Int {
  leader.targets.get(setting) else default_of(world, setting)
}

// The setting's values, with the one that ranks highest first.
pub fn ranked_values(world: World, setting: Str) -> List<Int> {
  target = target_of(world, leader_of(world), setting)
  world.values.sorted_by(value => (i128(max(value, target)) - i128(min(value, target)), value))
}

fn is_workable(world: World, set: [Text], values: Values) -> Bool {
  for choice in world.choices {
    count = choice.options.count(option => set.has(option))
    if choice.kind == :exactly_one and count != 1 { return false }
    if choice.kind == :at_most_one and count > 1 { return false }
    if choice.numbers is some(numbers) {
      if not (numbers.lowest <= values[choice.name] <= numbers.highest) { return false }
    }
  }

  for party in world.parties {
    if not set.all(option => party.supports.has(option)) { return false }
    if not party.insists.all(option => set.has(option)) { return false }
    for setting, value in values {
      range = range_of(world, party, setting)
      if not (range.lowest <= value <= range.highest) { return false }
    }
  }

  world.rules.all(rule => obeys(set, values, rule))
}

// The options in the order that they get their turn.
pub fn turns(world: World) -> List<Text> {
  leader = leader_of(world)
  var order = List<Text>()
  for choice in world.choices {
    for option in leader.prefers + choice.options {
      if choice.options.has(option) { order.push_unique(option) }
    }
  }

  order
}

// Takes each option in its turn, if some workable terms have it along with all that was taken
// before. A setting takes the first of its values that some do.
pub fn best_agreement(world: World) -> Terms? {
  var candidates = List<Terms>()
  for set in every_set(world.options()) {
    for values in every_valuation(world) {
      if is_workable(world, set, values) { candidates.push(Terms { options: set, values }) }
    }
  }

  if candidates.is_empty() { return none }

  var taken = Terms { options: [], values: Map() }
  for choice in world.choices {
    for option in turns(world).filter(each => choice.options.has(each)) {
      if candidates.any(terms => terms.options.has(option)) {
        candidates.retain(terms => terms.options.has(option))
        taken.options.push(option)
      }
    }

    if choice.numbers is none { continue }
    ranked = ranked_values(world, choice.name)
    best = ranked.first_where(value => candidates.any(terms => terms.values[choice.name] == value))
      else panic("each candidate has a value")
    candidates.retain(terms => terms.values[choice.name] == best)
    taken.values[choice.name] = best
  }

  taken
}

pub fn lacking(world: World, option: Str) -> List<Text> {
  world.parties.filter(party => not party.supports.has(option)).map(party => party.name).sorted()
}

pub fn insisting(world: World, option: Str) -> List<Text> {
  world.parties.filter(party => party.insists.has(option)).map(party => party.name).sorted()
}

// The parties' tightest lower and upper bounds on a setting, and the table's.
pub fn bounds(world: World, setting: Str) -> List<Cause> {
  numbers = world.choice(setting).numbers else panic("{setting} isn't a setting")
  parties = world.parties.sorted_by(party => party.name[..])
  low = parties.map(party => range_of(world, party, setting).lowest).max() else panic("no party")
  high = parties.map(party => range_of(world, party, setting).highest).min() else panic("no party")
  at_low = parties.filter(party => range_of(world, party, setting).lowest == low)
  at_high = parties.filter(party => range_of(world, party, setting).highest == high)
  [
    :accepts_at_least(setting, low, at_low.map(party => party.name)),
    :accepts_at_most(setting, high, at_high.map(party => party.name)),
    :lowest(setting, numbers.lowest),
    :highest(setting, numbers.highest),
  ]
}

// Whether a cause is a fact of this world, given the picks and values that were settled earlier.
pub fn is_true(world: World, cause: Cause, earlier: [Cause]) -> Bool {
  match cause {
    :unsupported(option, parties) => parties.size > 0 and parties == lacking(world, option)
    :unknown(option) => not world.options().has(option)
    :accepts_at_least(setting, _, _) | :accepts_at_most(setting, _, _) =>
      bounds(world, setting).has(cause)
    :needs_one(name) => world.choice(name).kind == :exactly_one
    :only_one(name) => world.choice(name).kind != :any_number
    :lowest(setting, _) | :highest(setting, _) => bounds(world, setting).has(cause)
    :rule(rule) => world.rules.has(rule)
    :insisted(option, parties) => parties.size > 0 and parties == insisting(world, option)
    :picked(_) | :settled(_, _) => earlier.has(cause)
  }
}

// Whether some terms meet these causes. The world's other facts don't count.
pub fn can_meet(world: World, causes: [Cause]) -> Bool {
  var names = world.options()
  for cause in causes {
    if cause is :insisted(option, _) { names.push_unique(option) }
  }

  sets = every_set(names)
  every_valuation(world).any(values => {
    sets.any(set => causes.all(cause => meets(world, set, values, cause)))
  })
}

pub fn meets(world: World, set: [Text], values: Values, cause: Cause) -> Bool {
  match cause {
    :unsupported(option, _) | :unknown(option) => not set.has(option)
    :accepts_at_least(setting, n, _) | :lowest(setting, n) => values[setting] >= n
    :accepts_at_most(setting, n, _) | :highest(setting, n) => values[setting] <= n
    :needs_one(name) => world.choice(name).options.any(option => set.has(option))
    :only_one(name) => world.choice(name).options.count(option => set.has(option)) <= 1
    :rule(rule) => obeys(set, values, rule)
    :insisted(option, _) | :picked(option) => set.has(option)
    :settled(setting, value) => values[setting] == value
  }
}
