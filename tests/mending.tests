// A second model, for worlds with too many options to try every set. It grows a set by trying each
// way to mend a cause that the set doesn't meet. It learns nothing from a dead end, and calls none
// of the package's code.

import negotiate { Cause }
import ./model
import ./worlds { World }

// Whether some set has the wanted options, and meets these causes.
pub fn can_meet(world: World, causes: [Cause], wanted: [Text]) -> Bool {
  unmet = causes.filter(cause => not model.meets(world, wanted, cause))
  ways = unmet.map(cause => mends(world, cause))
  fewest = ways.min_by(options => options.size) else return true
  fewest.any(option => can_meet(world, causes, wanted + [option]))
}

// If a set doesn't meet the cause, a larger one only can by adding one of these.
fn mends(world: World, cause: Cause) -> List<Text> {
  match cause {
    :unsupported(_, _) | :unknown(_) | :only_one(_) | :rule(:excludes(_, _)) => []
    :needs_one(name) => world.choice(name).options
    :rule(:requires(_, any_of)) => any_of
    :insisted(option, _) | :picked(option) => [option]
    else => panic("no world has a setting yet")
  }
}

// Takes each option in its turn, if some workable set has it along with those already taken.
pub fn best_agreement(world: World) -> List<Text>? {
  causes = every_cause(world)
  if not can_meet(world, causes, []) { return none }

  var taken = List<Text>()
  for option in model.turns(world) {
    if can_meet(world, causes, taken + [option]) { taken.push(option) }
  }

  taken
}

fn every_cause(world: World) -> List<Cause> {
  var causes = world.rules.map(rule => Cause.rule(rule))
  for choice in world.choices {
    causes.extend([:needs_one(choice.name), :only_one(choice.name)])
  }

  for option in world.options() + world.parties.flat_map(party => party.insists.keys()) {
    causes.push(:unknown(option))
    causes.push(:unsupported(option, model.lacking(world, option)))
    causes.push(:insisted(option, model.insisting(world, option)))
  }

  causes.filter(cause => model.is_true(world, cause, []))
}
