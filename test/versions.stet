// Times tables in which many choices depend on one version, and on nothing else. They aren't
// puzzles, since it's enough to try each version in turn.

import negotiate { Choice, Outcome, Rule, Table }
import random { Rng }
import ./support/timing { agreed, check, clashed, names, party, timed, within_limits }

fn main() { within_limits(() => time_tables()) }

fn time_tables() {
  known_tables()
  var rng = random.new(1)
  for _ in 0..40 { random_table(edit rng) }
}

fn known_tables() {
  for place in [40, 0, 20] {
    for seed in 1..=19 { _ = clashed(settle_versions(seed, place)) }
    check(
      agreed(settle_versions(20, place)).chosen("version") == "v3",
      "table 20 should agree on v3",
    )

    agreement = agreed(settle_versions(61, place))
    check(agreement.chosen("version") == "v29", "table 61 should agree on v29")
    options = agreement.options().filter(option => option != "v29")
    check(options.first_items(4) == ["o2", "o5", "o7", "o10"], "table 61's first options are wrong")
    check(options.last_items(3) == ["o111", "o114", "o117"], "table 61's last options are wrong")
  }

  works_with = [0, 1, 3, 7, 8, 11, 14, 18, 19, 24, 31, 32, 33, 35, 38].map(at => "v{at}")
  check(
    version_table(61, 40).rules[0] == :requires("o0", works_with),
    "table 61 was drawn differently",
  )
}

fn settle_versions(seed: Int, place: Size) -> Outcome {
  table = version_table(seed, place)
  timed("version table {seed}, with the version in place {place}", table, [party(table)])
}

// Each option of 40 choices works with about half of 40 versions.
fn version_table(seed: Int, place: Size) -> Table {
  options = names("o", 120)
  versions = names("v", 40)
  var choices = List.filled_by(40, at => Choice.exactly_one("c{at}", options[3 * at..3 * at + 3]))
  choices.insert(place, Choice.exactly_one("version", versions))

  var rules = List<Rule>(), x = seed
  for option in options {
    var works_with = List<Text>()
    for version in versions {
      x = 48_271 * x % 2_147_483_647
      if x % 2 == 1 { works_with.push(version) }
    }

    rules.push(:requires(option, works_with))
  }

  Table(choices, rules)
}

// Whatever the sizes and the version's place, the outcome is that of trying each version in turn.
fn random_table(edit rng: Rng) {
  versions = names("v", rng.between(20, 60))
  width = rng.between(2, 4)
  var choices =
    names("c", rng.between(30, 50)).map(name => Choice.exactly_one(name, names("{name}o", width)))

  // A version leaves a choice no option about one time in ten, so few versions are workable.
  chance = 1.0 - (0.05 + 0.1 * rng.float()).pow(1.0 / F64(width))
  var works_with = Map<Text, List<Text>>()
  for option in choices.flat_map(choice => choice.options) {
    works_with[option] = versions.filter(_ => rng.chance(chance))
  }

  choices.insert(rng.below(choices.size + 1), Choice.exactly_one("version", versions))
  table = Table(choices, works_with.map((option, any_of) => Rule.requires(option, any_of)))
  outcome = timed("{choices.size - 1} choices on {versions.size} versions", table, [party(table)])
  match versions.filter_map(version => first_places(choices, works_with, version)).min() {
    some(best) => check(
      agreed(outcome).options() == List.filled_by(best.size, at => choices[at].options[best[at]]),
      "the agreement should be the best of each version's best",
    )
    none => _ = clashed(outcome)
  }
}

// The place of each choice's first option that goes with the version, if they all have one.
fn first_places(choices: [Choice], works_with: Map<Text, List<Text>>, version: Text) -> List<Int>? {
  var places = List<Int>()
  for choice in choices {
    places.push(try choice.options.find_where(option => {
      option == version or works_with.get(option)?.has(version) == true
    }))
  }

  places
}
