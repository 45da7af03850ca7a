// Times tables that are easy to settle, but have many reasons or long ones. Cutting those down
// should cost about as much as writing them out.

import negotiate { Agreement, Choice, Kind, Party, Rule, Table }
import random { Rng }
import ./support/timing {
  agreed, aiming_party, check, names, party, random_tables, reorder, timed, within_limits,
}

// How one option of a choice comes to keep out the rest.
type Route = insisted | required_by_a_demand | required_by_a_pick | required_by_a_value | picked

fn main() { within_limits(() => time_tables()) }

fn time_tables() {
  lacking_layer(3, 400)  // Its reasons fill 2.6 GB.
  lacking_layer(10, 100)
  lacking_layer(600, 2)
  capped_tiers()
  insisting_on_the_last(2_000)
  insisting_on_the_last(100_000)
  random_tables("600 layers of requirements", 8, unusable_layer)

  var rng = random.new(1)
  for _ in 0..8 { random_tiers(edit rng) }
  for _ in 0..8 { wide_layers(edit rng) }
  for route in Route.all { decided_choice(edit rng, route) }
}

// Each option requires any one of the next layer's.
fn layer_rules(layers: [Choice]) -> List<Rule> {
  var rules = List<Rule>()
  for at in 1..layers.size {
    rules.append(layers[at - 1].options.map(option => Rule.requires(option, layers[at].options)))
  }

  rules
}

// Each layer is an optional choice of either kind, with a width of its own.
fn random_layers(edit rng: Rng, depth: Size, draw_width: fn(edit Rng) -> Size) -> List<Choice> {
  var layers = List<Choice>()
  for name in names("c", depth) {
    kind = if rng.chance(0.5) { Kind.at_most_one } else { :any_number }
    layers.push(Choice { name, kind, options: names("{name}_", draw_width(edit rng)) })
  }

  layers
}

// The layers are all alike, and the party lacks the last.
fn lacking_layer(depth: Size, width: Size) {
  layers = names("c", depth).map(name => Choice.at_most_one(name, names("{name}_", width)))
  rules = layer_rules(layers)
  supports = layers[..depth - 1].flat_map(layer => layer.options)
  title = "{depth} layers of {width} options"
  agreement = agreed(timed(title, Table(layers, rules), [Party("p", supports)]))
  check(agreement.options().is_empty(), "nothing should be agreed")
  check(
    agreement.why_not("c0_{width - 1}") is some(:ruled_out(clash))
      and clash.rules() == rules[width - 1..],
    "c0_{width - 1}'s reason should have its own rule, and all the later ones",
  )
  for at, layer in layers[..depth - 1] {
    for option in layer.options {
      check(
        cause_count(agreement, option) == 1 + (depth - 1 - at) * width,
        "{option}'s reason should have its rule, and a cause for each later option",
      )
    }
  }
}

// There are many narrow layers, and the options of the last can't be used. So every option has a
// long reason. The layers and the rules may each be listed in any order.
fn unusable_layer(edit rng: Rng) -> Table {
  var layers = random_layers(edit rng, 600, (edit source) => source.between(1, 3))
  var rules = layer_rules(layers) + layers[599].options.map(option => Rule.requires(option, []))
  reorder(edit rng, edit layers)
  reorder(edit rng, edit rules)
  Table(layers, rules)
}

// There are a few wide layers, and anything may be listed in any order. The last layer is either
// lacked, or excluded by an extension that the party insists on.
fn wide_layers(edit rng: Rng) {
  depth = rng.between(3, 5)
  layers = random_layers(edit rng, depth, (edit source) => source.between(600, 800) / depth)
  var rules = layer_rules(layers)
  for edit rule in rules {
    if edit rule is :requires(_, any_of) { reorder(edit rng, edit any_of) }
  }

  var supports = layers[..depth - 1].flat_map(layer => layer.options) + ["x"]
  is_excluded = rng.chance(0.5)
  if is_excluded {
    supports.extend(layers[depth - 1].options)
    rules.append(layers[depth - 1].options.map(option => Rule.excludes("x", option)))
  }

  var choices = layers + [Choice.any_number("extensions", ["x"])]
  reorder(edit rng, edit choices)
  reorder(edit rng, edit rules)
  parties = [Party("p", supports, insists: ["x"])]
  agreement = agreed(timed("{depth} layers, in some order", Table(choices, rules), parties))
  check(agreement.options() == ["x"], "only x should be agreed")

  // A reason has the option's rule, a cause for each later option, and maybe the party's demand.
  later_count = layers[1..].sum(layer => layer.options.size)
  check(
    cause_count(agreement, "c0_0") == 1 + later_count + Int(is_excluded),
    "c0_0's reason has too many causes or too few",
  )
}

fn cause_count(agreement: Agreement, option: Str) -> Size? {
  if agreement.left_out.get(option) is some(:ruled_out(clash)) { clash.causes.size } else { none }
}

// Each setting is held to at most the next, and the party caps the last.
fn capped_tiers() {
  table = Table(tier_choices(20, 100), tier_rules(20, 100))
  parties = [aiming_party(table, 100).with_range("s19", 0, 10)]
  agreement = agreed(timed("20 settings tied by 100 tiers", table, parties))
  check(are_all_at(agreement, table, 10), "every setting and tier should be at 10")
  check(
    agreement.why_not_target("s19") is some(clash) and "{clash}" == "p accepts s19 at most 10",
    "s19's reason should be just the party's cap",
  )
}

// The bound may be at either end of the chain, and the settings, the tiers' choices and the rules
// may each be listed in any order.
fn random_tiers(edit rng: Rng) {
  count = rng.between(10, 25)
  tier_count = rng.between(50, 100)
  var choices = tier_choices(count, tier_count), rules = tier_rules(count, tier_count)
  reorder(edit rng, edit choices[..count])
  reorder(edit rng, edit choices[count..])
  reorder(edit rng, edit rules)
  table = Table(choices, rules)

  bound = rng.between(5, 15)
  bounded = if rng.chance(0.5) {
    aiming_party(table, tier_count).with_range("s{count - 1}", 0, bound)
  } else {
    aiming_party(table, 0).with_range("s0", bound, tier_count)
  }

  outcome = timed("{count} settings tied by {tier_count} tiers, in some order", table, [bounded])
  check(are_all_at(agreed(outcome), table, bound), "every setting and tier should be at {bound}")
}

fn tier_choices(setting_count: Size, tier_count: Size) -> List<Choice> {
  names("s", setting_count).map(name => Choice.setting(name, 0, tier_count, default: 0))
    + names("t", setting_count - 1).map(name => {
      Choice.exactly_one(name, List.filled_by(tier_count, at => "{name}_{at + 1}"))
    })
}

fn tier_rules(setting_count: Size, tier_count: Size) -> List<Rule> {
  var rules = List<Rule>()
  for at in 0..setting_count - 1 {
    for tier in 1..=tier_count {
      rules.push(:requires_at_most("t{at}_{tier}", "s{at}", tier))
      rules.push(:requires_at_least("t{at}_{tier}", "s{at + 1}", tier))
    }
  }

  rules
}

// Every setting has this value and a reason for it, and every choice has this tier.
fn are_all_at(agreement: Agreement, table: Table, tier: Int) -> Bool {
  table.choices.all(choice => {
    if choice.numbers is none {
      agreement.chosen(choice.name) == "{choice.name}_{tier}"
    } else {
      agreement.value(choice.name) == tier and agreement.why_not_target(choice.name) is not none
    }
  })
}

fn insisting_on_the_last(count: Size) {
  table = Table([Choice.exactly_one("suite", names("s", count))])
  last = "s{count - 1}"
  outcome = timed("insisting on the last of {count}", table, [party(table, insists: [last])])
  agreement = agreed(outcome)
  check(agreement.options() == [last], "only {last} should be agreed")
  check(
    agreement.why_not("s0") is some(reason)
      and "{reason}" == "suite takes only one option; p insists on {last}",
    "s0's reason should be just the choice and the demand",
  )
}

// However a wide choice is decided, a reason that names it is short, and so should be quick. That
// goes for its other options, and for the extensions that each require one of them.
fn decided_choice(edit rng: Rng, route: Route) {
  suites = names("s", rng.between(60_000, 100_000))
  winner = if route is :picked {
    suites[0]
  } else {
    suites[rng.between(suites.size / 2, suites.size - 1)]
  }

  var rules = suites.map(suite => Rule.requires("with_{suite}", [suite])), insists = List<Text>()
  match route {
    :insisted => insists.push(winner)
    :required_by_a_demand => {
      rules.push(:requires("v1", [winner]))
      insists.push("v1")
    }
    :required_by_a_pick => rules.push(:requires("v0", [winner]))
    :required_by_a_value => rules.push(:above_requires("frame", 0, [winner]))
    :picked => {}
  }

  kind = if rng.chance(0.5) { Kind.exactly_one } else { :at_most_one }
  table = Table(
    [
      Choice.exactly_one("version", ["v0", "v1"]),
      Choice.setting("frame", 0, 1, default: 1),
      Choice { name: "suite", kind, options: suites },
      Choice.any_number("extensions", suites.map(suite => "with_{suite}")),
    ],
    rules,
  )

  var lone = party(table, insists).with_range("frame", 0, 1)
  lone.prefers = [suites[0], suites[suites.size / 4]]
  agreement = agreed(timed("one of {suites.size}, {route}", table, [lone]))
  check(
    agreement.options()[1..] == [winner, "with_{winner}"],
    "{winner} and its extension should be agreed",
  )
  check(
    agreement.left_out.all((option, _) => (cause_count(agreement, option) else 0) <= 4),
    "no reason should have over 4 causes",
  )
}
