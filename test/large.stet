// Settles large and awkward tables, checks the outcomes, and prints how long each one took.

import negotiate { Choice, Party, Rule, Table }
import random { Rng }
import ./support/timing {
  agreed, aiming_party, check, clashed, names, party, random_tables, timed, within_limits,
}

fn main() { within_limits(() => time_tables()) }

fn time_tables() {
  many_parties(1_000, 1_000)
  many_copies(1_000, times: 20)
  many_copies(2, times: 10_000)
  many_extensions(10_000)
  none_in_common(2_000)
  wide_requirement(500)
  long_chain(1_000)
  late_dead_end(1_000)
  too_few_channels(7)
  many_settings(10_000)
  many_thresholds(2_000)
  many_gaps(300)
  linked_settings(1_000)
  random_tables("30 components with version ranges", 200, components)
}

fn many_parties(party_count: Size, option_count: Size) {
  options = names("x", option_count)
  parties = List.filled_by(party_count, at => {
    Party("p{at}", options.filter(option => option != "x{2 * at}"))
  })

  table = Table([Choice.any_number("extensions", options)])
  outcome = timed("{party_count} parties with {option_count} options", table, parties)
  check(agreed(outcome).options().size == option_count / 2, "half of the options should be agreed")
}

// Each party lacks the last option, and adds a made-up one to each message.
fn many_copies(party_count: Size, times: Size) {
  entries = List.filled_by(party_count * times, at => {
    Party("p{at % party_count}", names("x", 99) + ["made-up{at}"])
  })

  table = Table([Choice.any_number("extensions", names("x", 100))])
  outcome = timed("{party_count} parties with 100 options, {times} times over", table, entries)
  check(agreed(outcome).options() == names("x", 99), "all but x99 should be agreed")
  check(
    agreed(outcome).why_not("x99") == :unsupported(names("p", party_count).sorted()),
    "x99's reason should name each party once",
  )
}

fn many_extensions(count: Size) {
  rules = List.filled_by(count - 1, at => Rule.excludes("x{at}", "x{at + 1}"))
  table = Table([Choice.any_number("extensions", names("x", count))], rules)
  outcome = timed("{count} extensions that exclude their neighbors", table, [party(table)])
  check(
    agreed(outcome).options() == List.filled_by(count / 2, at => "x{2 * at}"),
    "every other extension should be agreed",
  )
}

fn none_in_common(count: Size) {
  table = Table([Choice.exactly_one("suite", names("s", count))])
  outcome = timed("none of {count} in common", table, [party(table), Party("p1", [])])
  check(
    clashed(outcome).causes.size == count + 1,
    "the clash should name each option, and the choice",
  )
}

fn wide_requirement(count: Size) {
  suites = names("s", count)
  extensions = names("x", count)
  table = Table(
    [Choice.at_most_one("suite", suites), Choice.any_number("extensions", extensions)],
    extensions.map(extension => Rule.requires(extension, suites)),
  )

  outcome = timed("{count} that each require one of {count}", table, [Party("p0", extensions)])
  check(agreed(outcome).left_out.size == 2 * count, "every option should be left out")
}

fn long_chain(count: Size) {
  rules = List.filled_by(count - 1, at => Rule.requires("x{at}", ["x{at + 1}"]))
  table = Table([Choice.any_number("extensions", names("x", count))], rules)
  outcome = timed("a broken chain of {count}", table, [Party("p0", names("x", count - 1))])
  check(
    agreed(outcome).why_not("x0") is some(:ruled_out(clash)) and clash.rules() == rules,
    "x0's reason should have every rule",
  )
}

// Every version but the last needs two things that don't go together, after many free choices.
fn late_dead_end(count: Size) {
  var choices: List<Choice> = [Choice.exactly_one("version", names("v", 100))]
  for at in 0..count {
    choices.push(Choice.exactly_one("c{at}", ["on{at}", "off{at}"]))
  }

  choices.push(Choice.any_number("late", ["a", "b", "c", "d"]))

  var rules = List<Rule>()
  for version in names("v", 99) {
    rules.extend([:requires(version, ["a", "b"]), :requires(version, ["c", "d"])])
  }

  rules.extend([:excludes("a", "c"), :excludes("a", "d"), :excludes("b", "c"), :excludes("b", "d")])
  table = Table(choices, rules)
  outcome = timed("99 dead ends behind {count} choices", table, [party(table)])
  check(agreed(outcome).chosen("version") == "v99", "the version should be v99")
}

// Each radio needs a channel of its own, and there's one too few. No search of this kind does well
// on that, and its time grows severalfold with each radio.
fn too_few_channels(radios: Size) {
  channels = radios - 1
  var choices = List<Choice>(), rules = List<Rule>()
  for radio in 0..radios {
    choices.push(Choice.exactly_one("r{radio}", names("r{radio}c", channels)))
    for other in 0..radio {
      for at in 0..channels { rules.push(:excludes("r{other}c{at}", "r{radio}c{at}")) }
    }
  }

  table = Table(choices, rules)
  outcome = timed("{radios} radios on {channels} channels", table, [party(table)])
  check(clashed(outcome).rules() == rules, "the clash should have every rule")
}

const least = Int.min_value()
const most = Int.max_value()

fn wide_setting(name: Text) -> Choice { Choice.setting(name, least, most, default: 0) }

fn many_settings(count: Size) {
  table = Table(names("n", count).map(wide_setting))
  parties = [aiming_party(table, most), Party("p1", [])]
  agreement = agreed(timed("{count} settings that miss their targets", table, parties))
  check(
    table.settings.all(
      (name, _) => agreement.value(name) == 0 and agreement.why_not_target(name) is not none
    ),
    "each setting should be 0, and have a reason",
  )
}

// Each extension needs a larger frame than the last, and one party's bound stops half of them.
fn many_thresholds(count: Size) {
  rules = List.filled_by(count, at => Rule.requires_at_least("x{at}", "frame", at << 40))
  table = Table([wide_setting("frame"), Choice.any_number("extensions", names("x", count))], rules)
  bound = ((count / 2) << 40) - 1
  capped = Party("p1", names("x", count)).with_range("frame", 0, bound)
  agreement =
    agreed(timed("{count} thresholds on one setting", table, [aiming_party(table, most), capped]))
  check(
    agreement.value("frame") == bound and agreement.options() == names("x", count / 2),
    "frame should be {bound}, with the extensions that fit",
  )
}

// Each mode fits one narrow band, and all but the furthest from the target need what's lacking.
fn many_gaps(count: Size) {
  var rules = List<Rule>()
  for at, mode in names("m", count) {
    center = if at % 2 == 0 { at << 40 } else { -(at << 40) }
    rules.extend([
      :requires_at_least(mode, "n", center - 1),
      :requires_at_most(mode, "n", center + 1),
    ])
    if at < count - 1 { rules.push(:requires(mode, [])) }
  }

  table = Table([wide_setting("n"), Choice.exactly_one("mode", names("m", count))], rules)
  agreement = agreed(timed("a value behind {count} gaps", table, [aiming_party(table, 0)]))
  check(agreement.value("n") == 1 - ((count - 1) << 40), "n should be in the last mode's band")
  check(
    agreement.why_not_target("n") is some(clash) and clash.causes.size == count + 1,
    "n's reason should have {count + 1} causes",
  )
}

// A positive value needs an option, which needs the next setting to be positive. The last can't be.
fn linked_settings(count: Size) {
  var choices = names("n", count).map(wide_setting), rules = List<Rule>()
  choices.push(Choice.any_number("links", names("x", count - 1)))
  for at in 0..count - 1 {
    rules.extend([
      :above_requires("n{at}", 0, ["x{at}"]),
      :requires_at_least("x{at}", "n{at + 1}", 1),
    ])
  }

  rules.push(:above_requires("n{count - 1}", 0, []))
  table = Table(choices, rules)
  agreement =
    agreed(timed("a broken chain of {count} settings", table, [aiming_party(table, most)]))
  check(
    agreement.why_not_target("n0") is some(clash) and clash.rules() == rules,
    "n0's reason should have every rule",
  )
}

// Each component depends on two of the next six, and each of its five versions accepts a range of
// theirs. So very many combinations of picks lead to the same dead end.
fn components(edit rng: Rng) -> Table {
  choices = List.filled_by(30, at => Choice.at_most_one("c{at}", names("c{at}v", 5)))
  last = choices.size - 1
  var rules = List<Rule>()
  for at, component in choices[..last] {
    for _ in 0..2 {
      dependency = choices[rng.between(at + 1, min(at + 6, last))]
      for version in component.options {
        first = rng.below(3)
        rules.push(:requires(version, dependency.options[first..first + rng.between(2, 3)]))
      }
    }
  }

  Table(choices, rules)
}
