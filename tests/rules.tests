// The rules in NOTES.md, tried on random negotiations.

import negotiate { Agreement, Choice, Clash, Outcome }
import random
import ./model
import ./worlds { World, batch_size, one_of, random_world, some_of }

fn options_of(outcome: Outcome) -> List<Text>? {
  if outcome is :agreed(agreement) { agreement.options() } else { none }
}

test "there's an agreement whenever one is possible, and it's the leader's best" (seed: u64) {
  var rng = random.new(seed)
  for _ in 0..batch_size {
    world = random_world(edit rng)
    expect options_of(world.outcome()) == model.best_agreement(world)
  }
}

test "every clash and reason is true, is enough, and blames nothing needlessly" (seed: u64) {
  var rng = random.new(seed)
  for _ in 0..batch_size {
    world = random_world(edit rng)
    match world.outcome() {
      :clash(clash) => check_clash(world, clash, [], [])
      :agreed(agreement) => check_reasons(world, agreement)
    }
  }
}

fn check_reasons(world: World, agreement: Agreement) {
  turns = model.turns(world)
  expect agreement.left_out.keys() == turns.filter(option => not agreement.has(option))
  for at, option in turns {
    reason = agreement.why_not(option) else continue
    picked = turns[..at].filter(earlier => agreement.has(earlier))
    lacking = model.lacking(world, option)
    choice = world.choices.first_where(each => each.options.has(option)) else panic("no choice")
    rival = picked.first_where(earlier => choice.options.has(earlier))
    if lacking.size > 0 {
      expect reason == :unsupported(lacking)
    } else if choice.kind != :any_number and rival is some(winner) {
      expect reason == :outranked(winner)
    } else {
      :ruled_out(clash) = reason else panic("{option} was left out because {reason}")
      check_clash(world, clash, picked, [option])
    }
  }
}

fn check_clash(world: World, clash: Clash, picked: [Text], wanted: [Text]) {
  expect clash.causes.all(cause => model.is_true(world, cause, picked))
  expect not model.can_meet(world, clash.causes, wanted)
  for spared in clash.causes {
    expect model.can_meet(world, clash.causes.filter(cause => cause != spared), wanted)
  }
}

test "the order that the lists arrived in changes nothing" (seed: u64) {
  var rng = random.new(seed)
  for _ in 0..batch_size {
    var world = random_world(edit rng)
    before = world.outcome()
    rng.shuffle(edit world.parties)
    for edit party in world.parties {
      party.supports = Set.of(some_of(edit rng, party.supports.keys(), 1.0))
      party.insists = Set.of(some_of(edit rng, party.insists.keys(), 1.0))
    }

    expect world.outcome() == before
    expect "{world.outcome()}" == "{before}"
  }
}

test "optional names that the table doesn't declare change nothing" (seed: u64) {
  var rng = random.new(seed)
  for _ in 0..batch_size {
    var world = random_world(edit rng)
    before = world.outcome()
    for edit party in world.parties {
      for name in some_of(edit rng, ["warp", "", "c0", "O1"], 0.7) {
        party.supports.add(name)
        party.prefers.insert(rng.below(party.prefers.size + 1), name)
      }
    }

    expect world.outcome() == before
  }
}

test "a newer table's extension that one party lacks changes no option" (seed: u64) {
  var rng = random.new(seed)
  for _ in 0..batch_size {
    var world = random_world(edit rng)
    before = options_of(world.outcome())
    older = world.options()
    world.choices.insert(rng.below(world.choices.size + 1), Choice.any_number("newer", ["extra"]))
    world.rules.push(:requires("extra", [one_of(edit rng, older)]))
    world.rules.push(:excludes(one_of(edit rng, older), "extra"))
    for edit party in world.parties[1..] {
      party.supports.add("extra")
      party.prefers.insert(0, "extra")
    }

    expect options_of(world.outcome()) == before
  }
}

test "the random worlds have plenty of both outcomes" {
  var rng = random.new(1), agreed = 0
  for _ in 0..200 {
    agreed += Int(random_world(edit rng).outcome() is :agreed(_))
  }

  expect 60 <= agreed <= 140
}
