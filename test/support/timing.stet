// What the scripts share, to build large tables and settle them against the clock.

import negotiate { Agreement, Clash, Outcome, Party, Table, TableError, settle }
import random { Rng }
import tasks

// Tables that use this limit take two seconds or so at most.
const cpu_limit = 10s

pub type WrongOutcome { complaint: Text }

WrongOutcome is Shown {
  fn text(self) -> Text { @complaint }
}

pub fn reorder<T>(edit rng: Rng, edit items: [T]) {
  match rng.below(3) {
    0 => items.reverse()
    1 => rng.shuffle(edit items)
    else => {}
  }
}

pub fn names(prefix: Str, count: Size) -> List<Text> { List.filled_by(count, at => "{prefix}{at}") }

// A party that supports the whole table.
pub fn party(table: Table, insists: [Text] = []) -> Party {
  Party("p", table.choices.flat_map(choice => choice.options), insists: insists)
}

// A party that supports the whole table, accepts what it allows, and has one target for everything.
pub fn aiming_party(table: Table, target: Int) -> Party {
  var aiming = party(table)
  for setting, numbers in table.settings {
    aiming =
      aiming.with_range(setting, numbers.lowest, numbers.highest).with_target(setting, target)
  }

  aiming
}

pub fn timed(title: Str, table: Table, parties: [Party], limit: Duration = cpu_limit) -> Outcome {
  start = Clock.monotonic()
  outcome = settle_in_time(table, parties, limit)
  Console.print("{title}: {(Clock.monotonic() - start).ms()} ms")
  outcome
}

// Times the slowest of some tables in which all options are optional, so that each has an
// agreement.
pub fn random_tables(title: Str, count: Size, draw: fn(edit Rng) -> Table fails TableError) {
  var rng = random.new(1), slowest = 0s
  for _ in 0..count {
    table = draw(edit rng)
    start = Clock.monotonic()
    check(
      settle_in_time(table, [party(table)]) is :agreed(_),
      "each table of {title} should have an agreement",
    )
    slowest = max(slowest, Clock.monotonic() - start)
  }

  Console.print("the slowest of {count} tables of {title}: {slowest.ms()} ms")
}

// The first party leads. Fails if settle uses up the limit.
fn settle_in_time(table: Table, parties: [Party], limit: Duration = cpu_limit) -> Outcome {
  tasks.isolated(
    limits: tasks.Limits { cpu: :total(limit) },
    () => settle(table, parties, parties[0].name),
  )
}

pub fn agreed(outcome: Outcome) -> Agreement {
  :agreed(agreement) = outcome else panic("they should agree")
  agreement
}

pub fn clashed(outcome: Outcome) -> Clash {
  :clash(clash) = outcome else panic("they should clash")
  clash
}

// A table's title is printed before its outcome is checked, so the complaint needn't repeat it.
pub fn check(is_right: Bool, complaint: Str) {
  if not is_right { fail WrongOutcome { complaint } }
}
