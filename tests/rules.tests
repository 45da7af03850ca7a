// The rules in NOTES.md, tried on random negotiations.

import negotiate { Agreement, Cause, Choice, Clash, Outcome, PartyError, Rule }
import random
import /core/newer_tables { only_adds_extensions }
import ./mending
import ./model
import ./worlds {
  World, batch_size, extensions, one_of, random_world, some_of, tangled_world, with_extensions,
}

fn options_of(outcome: Outcome) -> List<Text>? {
  if outcome is :agreed(agreement) { agreement.options() } else { none }
}

test "there's an agreement whenever one is possible, and it's the leader's best" (seed: u64) {
  var rng = random.new(seed)
  for _ in 0..batch_size {
    world = random_world(edit rng)
    expect options_of(world.outcome()) == model.best_agreement(world)
  }
}

test "every clash and reason is true, is enough, and blames nothing needlessly" (seed: u64) {
  var rng = random.new(seed)
  for _ in 0..batch_size { check_explanations(random_world(edit rng), model.can_meet) }
}

test "the two models find the same agreements" (seed: u64) {
  var rng = random.new(seed)
  world = random_world(edit rng)
  expect mending.best_agreement(world) == model.best_agreement(world)
}

test "a tangled table gets the leader's best agreement, if it has any" (seed: u64) {
  var rng = random.new(seed)
  world = tangled_world(edit rng)
  expect options_of(world.outcome()) == mending.best_agreement(world)
}

test "a tangled table's clashes and reasons are true, enough and needed" (seed: u64) {
  var rng = random.new(seed)
  check_explanations(tangled_world(edit rng), mending.can_meet)
}

fn check_explanations(world: World, can_meet: fn(World, [Cause], [Text]) -> Bool) {
  match world.outcome() {
    :clash(clash) => check_clash(world, clash, [], [], can_meet)
    :agreed(agreement) => check_reasons(world, agreement, can_meet)
  }
}

fn check_reasons(world: World, agreement: Agreement, can_meet: fn(World, [Cause], [Text]) -> Bool) {
  turns = model.turns(world)
  expect agreement.left_out.keys() == turns.filter(option => not agreement.has(option))
  for choice in world.choices {
    first = turns.first_where(option => choice.options.has(option) and agreement.has(option))
    expect agreement.chosen(choice.name) == first
  }

  for at, option in turns {
    reason = agreement.why_not(option) else continue
    picked = turns[..at].filter(earlier => agreement.has(earlier))
    lacking = model.lacking(world, option)
    choice = world.choices.first_where(each => each.options.has(option)) else panic("no choice")
    rival = picked.first_where(earlier => choice.options.has(earlier))
    if lacking.size > 0 {
      expect reason == :unsupported(lacking)
    } else if choice.kind != :any_number and rival is some(winner) {
      expect reason == :outranked(winner)
    } else {
      :ruled_out(clash) = reason else panic("{option} was left out because {reason}")
      check_clash(world, clash, picked, [option], can_meet)
    }
  }
}

fn check_clash(
  world: World,
  clash: Clash,
  picked: [Text],
  wanted: [Text],
  can_meet: fn(World, [Cause], [Text]) -> Bool,
) {
  expect clash.causes.all(cause => model.is_true(world, cause, picked))
  expect not can_meet(world, clash.causes, wanted)
  expect clash.causes.map(group_of).is_sorted() and clash.parties().is_sorted()
  expect are_in_order(clash.rules(), world.rules)
  for spared in clash.causes {
    expect can_meet(world, clash.causes.filter(cause => cause != spared), wanted)
  }
}

// A clash lists its causes in the order of these groups.
fn group_of(cause: Cause) -> Int {
  match cause {
    :unsupported(_, _) | :unknown(_) => 0
    :accepts_at_least(_, _, _) | :accepts_at_most(_, _, _) => 1
    :needs_one(_) | :only_one(_) | :lowest(_, _) | :highest(_, _) => 2
    :rule(_) => 3
    :insisted(_, _) => 4
    :picked(_) | :settled(_, _) => 5
  }
}

// Whether the table's rules have these among them, in this order.
fn are_in_order(rules: [Rule], all: [Rule]) -> Bool {
  first = rules.first() else return true
  all.find(first) is some(at) and are_in_order(rules[1..], all[at + 1..])
}

test "the order that the lists arrived in changes nothing" (seed: u64) {
  var rng = random.new(seed)
  for _ in 0..batch_size {
    var world = random_world(edit rng)
    before = world.outcome()
    rng.shuffle(edit world.parties)
    for edit party in world.parties {
      party.supports = Set.of(some_of(edit rng, party.supports.keys(), 1.0))
      party.insists = Set.of(some_of(edit rng, party.insists.keys(), 1.0))
    }

    expect world.outcome() == before
    expect "{world.outcome()}" == "{before}"
  }
}

test "the order that the lists arrived in doesn't change an error either" (seed: u64) {
  var rng = random.new(seed)
  var world = random_world(edit rng)
  repeated = copy world.parties[rng.below(world.parties.size)..]
  first = repeated.map(party => party.name).min() else panic("some party is repeated")
  world.parties.append(repeated)
  rng.shuffle(edit world.parties)
  expect world.outcome() fails PartyError.duplicate_party(first)
}

test "optional names that the table doesn't declare change nothing" (seed: u64) {
  var rng = random.new(seed)
  for _ in 0..batch_size {
    var world = random_world(edit rng)
    before = world.outcome()
    for edit party in world.parties {
      for name in some_of(edit rng, ["warp", "", "c0", "O1"], 0.7) {
        party.supports.add(name)
        party.prefers.insert(rng.below(party.prefers.size + 1), name)
      }
    }

    expect world.outcome() == before
  }
}

test "a new extension that one party lacks, and nothing requires, changes no option" (seed: u64) {
  var rng = random.new(seed)
  for _ in 0..batch_size {
    var world = random_world(edit rng)
    before = options_of(world.outcome())
    older = world.options()
    world.choices.insert(rng.below(world.choices.size + 1), Choice.any_number("newer", ["extra"]))
    world.rules.push(:requires("extra", [one_of(edit rng, older)]))
    world.rules.push(:excludes(one_of(edit rng, older), "extra"))
    for edit party in world.parties[1..] {
      party.supports.add("extra")
      party.prefers.insert(0, "extra")
    }

    expect options_of(world.outcome()) == before
  }
}

// Whether a rule makes one of the agreed options require one of the added ones, and gives it no
// agreed option as an alternative.
fn depends_on_added(agreed: [Text], added: [Text], rules: [Rule]) -> Bool {
  rules.any(rule => {
    rule is :requires(option, any_of)
      and agreed.has(option)
      and any_of.any(other => added.has(other))
      and not any_of.any(other => agreed.has(other))
  })
}

test "new extensions that a party lacks matter just when an agreed option needs one" (seed: u64) {
  var rng = random.new(seed)
  for _ in 0..batch_size {
    older = if rng.chance(0.8) { random_world(edit rng) } else { tangled_world(edit rng) }
    newer = with_extensions(edit rng, older)
    before = options_of(older.outcome())
    after = options_of(newer.outcome())
    if before is some(agreed) and depends_on_added(agreed, extensions, newer.rules) {
      expect after != before
      expect after == mending.best_agreement(newer)
    } else {
      expect after == before
    }
  }
}

test "the law about newer tables covers all of those" (seed: u64) {
  var rng = random.new(seed)
  older = random_world(edit rng)
  newer = with_extensions(edit rng, older)
  expect only_adds_extensions(older.table(), newer.table(), newer.parties)
}

test "the new extensions often change an agreement, and often don't" {
  var rng = random.new(1), changed = 0, kept = 0
  for _ in 0..200 {
    older = random_world(edit rng)
    before = options_of(older.outcome()) else continue
    after = options_of(with_extensions(edit rng, older).outcome())
    if after == before { kept += 1 } else { changed += 1 }
  }

  expect changed >= 20 and kept >= 20
}

test "the random worlds have plenty of both outcomes" {
  var rng = random.new(1), agreed = 0
  for _ in 0..200 {
    agreed += Int(random_world(edit rng).outcome() is :agreed(_))
  }

  expect 60 <= agreed <= 140
}

// It can only be found by trying the options of three choices or more.
fn spans_several_choices(clash: Clash) -> Bool {
  clash.causes.count(cause => cause is :needs_one(_)) >= 3
}

test "the tangled worlds have plenty of clashes and reasons that span several choices" {
  var rng = random.new(1), clashes = 0, reasons = 0
  for _ in 0..100 {
    match tangled_world(edit rng).outcome() {
      :clash(clash) => clashes += Int(spans_several_choices(clash))
      :agreed(agreement) => for _, reason in agreement.left_out {
        reasons += Int(reason is :ruled_out(clash) and spans_several_choices(clash))
      }
    }
  }

  expect clashes >= 20 and reasons >= 50
}
