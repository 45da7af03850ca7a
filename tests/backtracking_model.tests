// A second model, for worlds with too many options to try every set. It grows a set by trying each
// way to mend a cause that the set doesn't meet. It learns nothing from a dead end, and calls none
// of the package's code.

import negotiate { Cause }
import ./model { Terms, Values }
import ./worlds { World }

// Whether some terms meet these causes.
pub fn can_meet(world: World, causes: [Cause]) -> Bool {
  model.every_valuation(world).any(values => can_grow(world, causes, [], values))
}

fn can_grow(world: World, causes: [Cause], set: [Text], values: Values) -> Bool {
  unmet = causes.filter(cause => not model.meets(world, set, values, cause))
  ways = unmet.map(cause => mends(world, cause))
  fewest = ways.min_by(options => options.size) else return true
  fewest.any(option => can_grow(world, causes, set + [option], values))
}

// If a set doesn't meet the cause, a larger one only can by adding one of these.
fn mends(world: World, cause: Cause) -> List<Text> {
  match cause {
    :needs_one(name) => world.choice(name).options
    :rule(:requires(_, any_of)) => any_of
    :rule(:above_requires(_, _, any_of) | :below_requires(_, _, any_of)) => any_of
    :insisted(option, _) | :picked(option) => [option]
    else => []
  }
}

// Takes each option in its turn, if some workable terms have it along with all that was taken
// before. A setting takes the first of its values that some do.
pub fn best_agreement(world: World) -> Terms? {
  var causes = every_cause(world)
  if not can_meet(world, causes) { return none }

  var taken = Terms { options: [], values: Map() }
  for choice in world.choices {
    for option in model.turns(world).filter(each => choice.options.has(each)) {
      if can_meet(world, causes + [:picked(option)]) {
        causes.push(:picked(option))
        taken.options.push(option)
      }
    }

    if choice.numbers is none { continue }
    ranked = model.ranked_values(world, choice.name)
    best = ranked.first_where(value => can_meet(world, causes + [:settled(choice.name, value)]))
      else panic("some terms are workable")
    causes.push(:settled(choice.name, best))
    taken.values[choice.name] = best
  }

  taken
}

fn every_cause(world: World) -> List<Cause> {
  var causes = world.rules.map(rule => Cause.rule(rule))
  for choice in world.choices {
    causes.extend([:needs_one(choice.name), :only_one(choice.name)])
  }

  for setting in world.settings() { causes.append(model.bounds(world, setting)) }

  for option in world.options() + world.parties.flat_map(party => party.insists.keys()) {
    causes.push(:unknown(option))
    causes.push(:unsupported(option, model.lacking(world, option)))
    causes.push(:insisted(option, model.insisting(world, option)))
  }

  causes.filter(cause => model.is_true(world, cause, []))
}
