// The rules in NOTES.md, tried on random negotiations.

import negotiate { Agreement, Cause, Choice, Clash, Outcome, PartyError, Rule, settle }
import random
import /core/newer_tables { only_adds_extensions }
import ./backtracking_model
import ./model { Terms }
import ./worlds {
  World, extensions, random_world, random_worlds, some_of, tangled_world, with_extensions,
  with_repeats, with_settings,
}

fn terms_of(world: World) -> Terms? {
  :agreed(agreement) = world.outcome() else return none
  values = Map.of(
    world.settings(),
    name => (copy name, agreement.value(name) else panic("{name} has no value")),
  )
  Terms { options: agreement.options(), values }
}

test "there's an agreement whenever one is possible, and it's the leader's best" (seed: u64) {
  var rng = random.new(seed)
  for world in random_worlds(edit rng) { expect terms_of(world) == model.best_agreement(world) }
}

test "every clash and reason is true, is enough, and blames nothing needlessly" (seed: u64) {
  var rng = random.new(seed)
  for world in random_worlds(edit rng) { check_explanations(world, model.can_meet) }
}

test "the two models find the same agreements" (seed: u64) {
  var rng = random.new(seed)
  for world in random_worlds(edit rng, count: 1) {
    expect backtracking_model.best_agreement(world) == model.best_agreement(world)
  }
}

test "a tangled table gets the leader's best agreement, if it has any" (seed: u64) {
  var rng = random.new(seed)
  world = tangled_world(edit rng)
  expect terms_of(world) == backtracking_model.best_agreement(world)
}

test "a tangled table's clashes and reasons are true, enough and needed" (seed: u64) {
  var rng = random.new(seed)
  check_explanations(tangled_world(edit rng), backtracking_model.can_meet)
}

test "a tangled table with settings gets the best agreement, and true explanations" (seed: u64) {
  var rng = random.new(seed)
  world = with_settings(edit rng, tangled_world(edit rng))
  expect terms_of(world) == backtracking_model.best_agreement(world)
  check_explanations(world, backtracking_model.can_meet)
}

fn check_explanations(world: World, can_meet: fn(World, [Cause]) -> Bool) {
  match world.outcome() {
    :clash(clash) => check_clash(world, clash, [], causes => can_meet(world, causes))
    :agreed(agreement) => check_reasons(world, agreement, can_meet)
  }
}

fn check_reasons(world: World, agreement: Agreement, can_meet: fn(World, [Cause]) -> Bool) {
  turns = model.turns(world)
  expect agreement.left_out.keys() == turns.filter(option => not agreement.has(option))

  var earlier = List<Cause>(), words = List<Text>()
  for choice in world.choices {
    var first: Text? = none
    for option in turns.filter(each => choice.options.has(each)) {
      reason = agreement.why_not(option) else {
        first = first else option
        earlier.push(:picked(option))
        words.push(option)
        continue
      }

      lacking = model.lacking(world, option)
      if lacking.size > 0 {
        expect reason == :unsupported(lacking)
      } else if choice.kind != :any_number and first is some(winner) {
        expect reason == :outranked(winner)
      } else {
        :ruled_out(clash) = reason else panic("{option} was left out because {reason}")
        check_clash(world, clash, earlier, causes => can_meet(world, causes + [:picked(option)]))
      }
    }

    expect agreement.chosen(choice.name) == first
    expect (agreement.value(choice.name) is none) == (choice.numbers is none)
    value = agreement.value(choice.name) else continue
    ranked = model.ranked_values(world, choice.name)
    higher =
      ranked[..ranked.find(value) else panic("{value} isn't near any of the world's numbers")]
    expect (agreement.why_not_target(choice.name) is none) == higher.is_empty()
    if agreement.why_not_target(choice.name) is some(clash) {
      check_clash(world, clash, earlier, causes => {
        higher.any(other => can_meet(world, causes + [:settled(choice.name, other)]))
      })
    }

    earlier.push(:settled(choice.name, value))
    words.push("{choice.name} {value}")
  }

  expect "{agreement}" == if words.is_empty() { "nothing" } else { words.join(", ") }
}

// `allows` says whether some causes leave room for what the clash keeps out.
fn check_clash(world: World, clash: Clash, earlier: [Cause], allows: fn([Cause]) -> Bool) {
  expect clash.causes.all(cause => model.is_true(world, cause, earlier))
  expect not allows(clash.causes)
  expect clash.causes.map(group_of).is_sorted() and clash.parties().is_sorted()
  expect are_in_order(clash.rules(), world.rules)
  for spared in clash.causes { expect allows(clash.causes.filter(cause => cause != spared)) }
  expect Set.of(clash.causes).size == clash.causes.size
}

// A clash lists its causes in the order of these groups.
fn group_of(cause: Cause) -> Int {
  match cause {
    :unsupported(_, _) | :unknown(_) => 0
    :accepts_at_least(_, _, _) | :accepts_at_most(_, _, _) => 1
    :needs_one(_) | :only_one(_) | :lowest(_, _) | :highest(_, _) => 2
    :rule(_) => 3
    :insisted(_, _) => 4
    :picked(_) | :settled(_, _) => 5
  }
}

// Whether the table's rules have these among them, in this order.
fn are_in_order(rules: [Rule], all: [Rule]) -> Bool {
  first = rules.first() else return true
  all.find(first) is some(at) and are_in_order(rules[1..], all[at + 1..])
}

test "the order that the lists arrived in changes nothing" (seed: u64) {
  var rng = random.new(seed)
  var worlds = random_worlds(edit rng)
  for edit world in worlds {
    before = world.outcome()
    rng.shuffle(edit world.parties)
    for edit party in world.parties {
      party.supports = Set.of(some_of(edit rng, party.supports.keys(), 1.0))
      party.insists = Set.of(some_of(edit rng, party.insists.keys(), 1.0))
      party.ranges =
        Map.of(some_of(edit rng, party.ranges.keys(), 1.0), name => (copy name, party.ranges[name]))
      party.targets = Map.of(
        some_of(edit rng, party.targets.keys(), 1.0),
        name => (copy name, party.targets[name]),
      )
    }

    expect world.outcome() == before
    expect "{world.outcome()}" == "{before}"
  }
}

test "the order that the lists arrived in doesn't change an error either" (seed: u64) {
  var rng = random.new(seed)
  var world = random_world(edit rng)
  var repeated = copy world.parties[rng.below(world.parties.size)..]
  world.choices.push(Choice.any_number("newer", ["extra"]))
  for edit party in repeated { party.supports.add("extra") }

  first = repeated.map(party => party.name).min() else panic("some party is repeated")
  world.parties.append(repeated)
  rng.shuffle(edit world.parties)
  expect world.outcome() fails PartyError.duplicate_party(first)
}

test "messages that arrive several times give the outcome of arriving once" (seed: u64) {
  var rng = random.new(seed)
  for once in random_worlds(edit rng) {
    outcome = with_repeats(edit rng, once, changing: 0.0).outcome()
    expect outcome == once.outcome()
    expect "{outcome}" == "{once.outcome()}"
  }
}

test "the first entry of each name counts, unless the model refuses them" (seed: u64) {
  var rng = random.new(seed)
  for once in random_worlds(edit rng) {
    world = with_repeats(edit rng, once, changing: 0.5)
    if model.refusal(world) is some(error) {
      expect ending_of(world) == :refused(error)
    } else {
      expect world.outcome() == model.without_repeats(world).outcome()
    }

    leaderless = World { ..world, leader: "nobody" }
    expect ending_of(leaderless) == :refused(try model.refusal(leaderless))
  }
}

test "however a party's entries differ, the order that they arrived in changes nothing" (
  seed: u64,
) {
  var rng = random.new(seed)
  for once in random_worlds(edit rng) {
    var world = with_repeats(edit rng, once, changing: 0.5)
    before = ending_of(world)
    world.parties.reverse()
    expect ending_of(world) == before
    rng.shuffle(edit world.parties)
    expect ending_of(world) == before
  }
}

type Ending = settled(Outcome) | refused(PartyError)

fn ending_of(world: World) -> Ending {
  table = world.table()
  :settled(settle(table, world.parties, world.leader) catch e { return :refused(e) })
}

test "changed entries are often refused, and often aren't" {
  var rng = random.new(1), refused = 0
  for _ in 0..200 {
    once = random_world(edit rng, has_settings: true)
    refused += Int(ending_of(with_repeats(edit rng, once, changing: 0.5)) is :refused(_))
  }

  expect 50 <= refused <= 150
}

test "optional names that the table doesn't declare change nothing" (seed: u64) {
  var rng = random.new(seed)
  var worlds = random_worlds(edit rng)
  for edit world in worlds {
    before = world.outcome()
    for edit party in world.parties {
      for name in some_of(edit rng, ["warp", "", "c0", "O1"], 0.7) {
        party.supports.add(name)
        party.prefers.insert(rng.below(party.prefers.size + 1), name)
        party = party.with_range(name, 5, 4).with_target(name, 3)
      }
    }

    expect world.outcome() == before
  }
}

// Whether a rule makes one of the agreed options or values require one of the added options, and
// gives it no agreed option as an alternative.
fn depends_on_added(agreed: Terms, added: [Text], rules: [Rule]) -> Bool {
  rules.any(rule => {
    required: List<Text> = match rule {
      :requires(option, any_of) if agreed.options.has(option) => any_of
      :above_requires(setting, number, any_of) if agreed.values[setting] > number => any_of
      :below_requires(setting, number, any_of) if agreed.values[setting] < number => any_of
      else => []
    }

    required.any(other => added.has(other)) and not required.any(other => agreed.options.has(other))
  })
}

test "new extensions that a party lacks matter just when what's agreed needs one" (seed: u64) {
  var rng = random.new(seed)
  for small in random_worlds(edit rng) {
    is_tangled = small.settings().is_empty() and rng.chance(0.2)
    older = if is_tangled { tangled_world(edit rng) } else { small }
    newer = with_extensions(edit rng, older)
    before = terms_of(older)
    after = terms_of(newer)
    if before is some(agreed) and depends_on_added(agreed, extensions, newer.rules) {
      expect after != before
      expect after == backtracking_model.best_agreement(newer)
    } else {
      expect after == before
    }
  }
}

test "the law about newer tables covers all of those" (seed: u64) {
  var rng = random.new(seed)
  for older in random_worlds(edit rng, count: 1) {
    newer = with_extensions(edit rng, older)
    expect only_adds_extensions(older.table(), newer.table(), newer.parties)
  }
}

test "the new extensions often change an agreement, and often don't" {
  var rng = random.new(1), changed = 0, kept = 0
  for _ in 0..200 {
    older = random_world(edit rng)
    before = terms_of(older) else continue
    after = terms_of(with_extensions(edit rng, older))
    if after == before { kept += 1 } else { changed += 1 }
  }

  expect changed >= 20 and kept >= 20
}

test "the random worlds have plenty of both outcomes" {
  var rng = random.new(1), agreed = 0
  for _ in 0..200 {
    agreed += Int(random_world(edit rng).outcome() is :agreed(_))
  }

  expect 60 <= agreed <= 140
}

test "the worlds with settings have plenty of clashes, missed targets and values as causes" {
  var rng = random.new(1), clashes = 0, missed = 0, settled = 0
  for _ in 0..500 {
    world = random_world(edit rng, has_settings: true)
    :agreed(agreement) = world.outcome() else {
      clashes += 1
      continue
    }

    missed += world.settings().count(name => agreement.why_not_target(name) is not none)
    settled += agreement.left_out.count((_, reason) => {
      reason is :ruled_out(clash) and clash.causes.any(cause => cause is :settled(_, _))
    })
  }

  expect 100 <= clashes <= 350 and missed >= 100 and settled >= 20
}

// It can only be found by trying the options of three choices or more.
fn spans_several_choices(clash: Clash) -> Bool {
  clash.causes.count(cause => cause is :needs_one(_)) >= 3
}

test "the tangled worlds have plenty of clashes and reasons that span several choices" {
  var rng = random.new(1), clashes = 0, reasons = 0
  for _ in 0..100 {
    match tangled_world(edit rng).outcome() {
      :clash(clash) => clashes += Int(spans_several_choices(clash))
      :agreed(agreement) => for _, reason in agreement.left_out {
        reasons += Int(reason is :ruled_out(clash) and spans_several_choices(clash))
      }
    }
  }

  expect clashes >= 20 and reasons >= 50
}
