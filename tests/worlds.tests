// Random negotiations, both small and tangled.

import negotiate { Choice, Kind, Outcome, Party, Rule, Table, settle }
import random { Rng }

pub data World {
  choices: List<Choice>,
  rules: List<Rule>,
  parties: List<Party>,
  leader: Text,
  values: List<Int> = [],  // Every number that it names, and those on either side.
}

pub fn World.options(self) -> List<Text> { @choices.flat_map(choice => choice.options) }

pub fn World.settings(self) -> List<Text> {
  @choices.filter(choice => choice.numbers is not none).map(choice => choice.name)
}

pub fn World.choice(self, name: Str) -> Choice {
  @choices.first_where(choice => choice.name == name) else panic("no choice is named {name}")
}

pub fn World.table(self) -> Table { Table(@choices, @rules) }

pub fn World.outcome(self) -> Outcome { settle(@table(), @parties, @leader) }

// This many worlds without settings, and then as many with them.
pub fn random_worlds(edit rng: Rng, count: Size = 10) -> List<World> {
  var worlds = List<World>()
  for has_settings in [false, true] {
    for _ in 0..count { worlds.push(random_world(edit rng, has_settings)) }
  }

  worlds
}

// It has at most nine options, or five and some settings, so that the model can try everything.
pub fn random_world(edit rng: Rng, has_settings: Bool = false) -> World {
  if has_settings {
    with_settings(edit rng, small_world(edit rng, 5))
  } else {
    small_world(edit rng, 9)
  }
}

fn small_world(edit rng: Rng, most_options: Size) -> World {
  var choices = List<Choice>(), options = List<Text>()
  while choices.size < 5 and options.size <= most_options - 3 {
    size = if rng.chance(0.02) { 0 } else { rng.between(1, 3) }
    names = List.filled_by(size, at => "o{options.size + at}")
    choices.push(Choice {
      name: "c{choices.size}",
      kind: one_of(edit rng, Kind.all),
      options: names,
    })

    options.extend(names)
  }

  var rules = List<Rule>()
  for _ in 0..rng.below(options.size + 2) { rules.push(random_rule(edit rng, options)) }

  parties = random_parties(edit rng, options, supporting: 0.95, insisting: 0.06)
  World { choices, rules, leader: one_of(edit rng, parties).name, parties }
}

// It has 21 to 40 options in 7 to 10 choices. No rule settles much by itself, so a bad pick often
// only shows several choices later.
pub fn tangled_world(edit rng: Rng) -> World {
  var choices = List<Choice>(), options = List<Text>()
  for number in 0..rng.between(7, 10) {
    names = List.filled_by(rng.between(3, 4), at => "o{options.size + at}")
    kind = if rng.chance(0.8) { Kind.exactly_one } else { one_of(edit rng, Kind.all) }
    choices.push(Choice { name: "c{number}", kind, options: names })
    options.extend(names)
  }

  var rules = List<Rule>()
  for _ in 0..rng.between(3 * options.size, 5 * options.size) {
    names = some_of(edit rng, options, 1.0)
    if rng.chance(0.9) {
      rules.push(:excludes(names[0], names[1]))
    } else {
      rules.push(:requires(names[0], names[1..rng.between(3, 6)]))
    }
  }

  parties = random_parties(edit rng, options, supporting: 0.99, insisting: 0.003)
  World { choices, rules, leader: one_of(edit rng, parties).name, parties }
}

// `supporting` and `insisting` are the chances that a party does so for each option.
fn random_parties(edit rng: Rng, options: [Text], supporting: F64, insisting: F64) -> List<Party> {
  var parties = List<Party>()
  for name in ["cy", "ann", "di", "bo"][..rng.between(1, 4)] {
    supports = some_of(edit rng, options, supporting)
    prefers = some_of(edit rng, options + options, 0.3)
    insists = some_of(edit rng, options, insisting) + some_of(edit rng, ["warp", "weft"], 0.01)
    parties.push(Party(name, supports, prefers, insists))
  }

  parties
}

// The same world after some messages are sent again, with the entries in any order. Each entry that
// is added has the given chance of one change, which may or may not leave it a copy.
pub fn with_repeats(edit rng: Rng, take world: World, changing: F64) -> World {
  for at in 0..rng.between(1, 5) {
    var entry = one_of(edit rng, world.parties)
    made_up = "x-{at}"
    entry.supports = Set.of(some_of(edit rng, entry.supports.keys() + [made_up], 1.0))
    entry.insists = Set.of(some_of(edit rng, entry.insists.keys(), 1.0))
    entry.prefers.insert(rng.below(entry.prefers.size + 1), made_up)
    if rng.chance(changing) { change(edit rng, edit entry, world) }
    world.parties.push(entry.with_range(made_up, 5, 4).with_target(made_up, 3))
  }

  rng.shuffle(edit world.parties)
  world
}

fn change(edit rng: Rng, edit entry: Party, world: World) {
  option = one_of(edit rng, world.options() + ["warp"])
  match rng.below(if world.settings().is_empty() { 3 } else { 5 }) {
    0 => if not entry.supports.add(option) { entry.supports.retain(each => each != option) }
    1 => _ = entry.insists.add(option)
    2 => entry.prefers.insert(rng.below(entry.prefers.size + 1), option)
    3 => {
      (low, high) = wide_range(edit rng, world.values)
      entry = entry.with_range(one_of(edit rng, world.settings()), low, high)
    }
    else => {
      target = one_of(edit rng, world.values)
      entry = entry.with_target(one_of(edit rng, world.settings()), target)
    }
  }
}

const least = Int.min_value()
const most = Int.max_value()

// The same world with one or two settings, anywhere among its choices, and some rules about them.
// The numbers are either close together, so that ties are common, or as far apart as they can be.
pub fn with_settings(edit rng: Rng, take world: World) -> World {
  numbers = if rng.chance(0.7) {
    [0, 1, 2, 3, 4, 5, 6]
  } else {
    [least, least + 1, -1, 0, 1, most - 1, most]
  }

  world.values = Set.of(
    numbers.flat_map(number => [-1, 0, 1].filter_map(step => number.checked_add(step)))
  ).keys()

  // The second has an option's name.
  for setting in ["n0", "o0"][..rng.between(1, 2)] {
    (lowest, highest) = wide_range(edit rng, numbers)
    default = one_of(edit rng, numbers.filter(number => lowest <= number <= highest))
    world.choices.insert(
      rng.below(world.choices.size + 1),
      Choice.setting(setting, lowest, highest, default),
    )

    for edit party in world.parties {
      if rng.chance(0.8) {
        party = party.with_target(setting, one_of(edit rng, numbers))
      }

      if rng.chance(0.05) { continue }
      (low, high) = wide_range(edit rng, numbers)
      party = if rng.chance(0.02) {
        party.with_range(setting, high, low)
      } else {
        party.with_range(setting, low, high)
      }
    }

    for _ in 0..rng.below(6) {
      rule = number_rule(edit rng, setting, one_of(edit rng, numbers), world.options())
      world.rules.insert(rng.below(world.rules.size + 1), rule)
    }
  }

  world
}

// It spans eight draws, since narrow ranges would nearly always clash.
fn wide_range(edit rng: Rng, numbers: [Int]) -> (Int, Int) {
  drawn = List.filled_by(8, _ => one_of(edit rng, numbers)).sorted()
  (drawn[0], drawn[7])
}

fn number_rule(edit rng: Rng, setting: Text, number: Int, options: [Text]) -> Rule {
  any_of =
    List.filled_by(one_of(edit rng, [0, 1, 1, 1, 1, 2, 2, 2]), _ => one_of(edit rng, options))
  match rng.below(4) {
    0 => :requires_at_least(one_of(edit rng, options), setting, number)
    1 => :requires_at_most(one_of(edit rng, options), setting, number)
    2 => :above_requires(setting, number, any_of)
    else => :below_requires(setting, number, any_of)
  }
}

pub const extensions: List<Text> = ["x0", "x1", "x2"]

// The same world under a newer table, which adds the extensions and some rules about them. Each is
// lacked by at least one party, and may join any choice, at any place.
pub fn with_extensions(edit rng: Rng, older: World) -> World {
  var world = older
  kind = one_of(edit rng, [Kind.any_number, :at_most_one])
  world.choices.insert(rng.below(world.choices.size + 1), Choice {
    name: "newer",
    kind,
    options: [],
  })

  for extension in extensions {
    name = one_of(edit rng, world.choices.filter(choice => choice.numbers is none)).name
    edit choice = world.choices.first_where(each => each.name == name) else panic("it's there")
    choice.options.insert(rng.below(choice.options.size + 1), extension)

    unaware = rng.below(world.parties.size)
    for at, edit party in world.parties {
      if at == unaware or rng.chance(0.2) { continue }
      party.supports.add(extension)
      party.prefers.insert(rng.below(party.prefers.size + 1), extension)
    }

    // An older rule may gain it as one more alternative.
    for edit rule in world.rules {
      if edit rule is :requires(_, any_of)
            | :above_requires(_, _, any_of)
            | :below_requires(_, _, any_of)
          and rng.chance(0.2) {
        any_of.push(extension)
      }
    }

    for _ in 0..rng.below(3) {
      rule = rule_about(edit rng, extension, world.options())
      world.rules.insert(rng.below(world.rules.size + 1), rule)
    }

    for setting in world.settings() {
      number = world.choice(setting).numbers?.default else panic("it's a setting")
      rule = number_rule(edit rng, setting, number, [extension, one_of(edit rng, world.options())])
      if rng.chance(0.5) and names(rule, extension) { world.rules.push(rule) }
    }
  }

  world
}

fn names(rule: Rule, option: Text) -> Bool {
  match rule {
    :requires_at_least(named, _, _) | :requires_at_most(named, _, _) => named == option
    :above_requires(_, _, any_of) | :below_requires(_, _, any_of) => any_of.has(option)
    else => panic("the rule is about a setting")
  }
}

// The extension may be in any of a rule's places.
fn rule_about(edit rng: Rng, extension: Text, options: [Text]) -> Rule {
  other = one_of(edit rng, options)
  match rng.below(6) {
    0 => :excludes(extension, other)
    1 => :excludes(other, extension)
    2 => :requires(extension, [other])
    3 => :requires(other, [one_of(edit rng, options), extension])
    else => :requires(other, [extension])
  }
}

// A rule may name one option twice.
fn random_rule(edit rng: Rng, options: [Text]) -> Rule {
  first = one_of(edit rng, options)
  if rng.chance(0.4) { return :excludes(first, one_of(edit rng, options)) }
  var any_of = List<Text>()
  for _ in 0..one_of(edit rng, [0, 1, 1, 1, 2, 2, 2, 2, 2, 3]) {
    any_of.push(one_of(edit rng, options))
  }

  :requires(first, any_of)
}

pub fn one_of<T: Copy>(edit rng: Rng, items: [T]) -> T {
  rng.choice(items) else panic("there's something to choose from")
}

// Keeps each name with the given chance, and shuffles them.
pub fn some_of(edit rng: Rng, names: [Text], chance: F64) -> List<Text> {
  var kept = names.filter(_ => rng.chance(chance))
  rng.shuffle(edit kept)
  kept
}
