// What the scripts share, to build large tables and settle them against the clock.

import negotiate { Agreement, Clash, Outcome, Party, Table, TableError, settle }
import random { Rng }
import tasks
import unix { Process }

// Each table takes two seconds or so at most. This leaves out the kernel's time, which depends on
// the machine: a virtual one may take 0.1 s or 20 s to supply the same 2.6 GB.
const user_time_limit = 10s

pub type WrongOutcome { complaint: Text }

WrongOutcome is Shown {
  fn text(self) -> Text { @complaint }
}

// Stops a script that runs away. This `cpu` does count the kernel's time. It goes around the whole
// script, and not each call, since an outcome would be copied on its way out.
pub fn within_limits<E: Copy>(script: concurrent fn() fails E) {
  tasks.isolated(tasks.Limits { cpu: :total(120s), memory: 3 << 30 }, () => script())
}

pub fn reorder<T>(edit rng: Rng, edit items: [T]) {
  match rng.below(3) {
    0 => items.reverse()
    1 => rng.shuffle(edit items)
    else => {}
  }
}

pub fn names(prefix: Str, count: Size) -> List<Text> { List.filled_by(count, at => "{prefix}{at}") }

// A party that supports the whole table.
pub fn party(table: Table, insists: [Text] = []) -> Party {
  Party("p", table.choices.flat_map(choice => choice.options), insists: insists)
}

// A party that supports the whole table, accepts what it allows, and has one target for everything.
pub fn aiming_party(table: Table, target: Int) -> Party {
  var aiming = party(table)
  for setting, numbers in table.settings {
    aiming =
      aiming.with_range(setting, numbers.lowest, numbers.highest).with_target(setting, target)
  }

  aiming
}

pub fn timed(title: Str, table: Table, parties: [Party]) -> Outcome {
  start = Clock.monotonic()
  outcome = settle_in_time(table, parties)
  Console.print("{title}: {(Clock.monotonic() - start).ms()} ms")
  outcome
}

// Times the slowest of some tables in which all options are optional, so that each has an
// agreement.
pub fn random_tables(title: Str, count: Size, draw: fn(edit Rng) -> Table fails TableError) {
  var rng = random.new(1), slowest = 0s
  for _ in 0..count {
    table = draw(edit rng)
    start = Clock.monotonic()
    check(
      settle_in_time(table, [party(table)]) is :agreed(_),
      "each table of {title} should have an agreement",
    )
    slowest = max(slowest, Clock.monotonic() - start)
  }

  Console.print("the slowest of {count} tables of {title}: {slowest.ms()} ms")
}

// The first party leads. Fails if settle goes over its time.
fn settle_in_time(table: Table, parties: [Party]) -> Outcome {
  start = user_time()
  outcome = settle(table, parties, parties[0].name)
  spent = user_time() - start
  check(spent <= user_time_limit, "the next table took {spent} of user time")
  outcome
}

// The CPU time that this script has spent outside the kernel.
fn user_time() -> Duration {
  :ok(micros, _, _) = Process.resource_usage() else panic("the CPU time can't be read")
  1ms * (micros / 1_000)
}

pub fn agreed(take outcome: Outcome) -> Agreement {
  :agreed(agreement) = take outcome else panic("they should agree")
  agreement
}

pub fn clashed(outcome: Outcome) -> Clash {
  :clash(clash) = outcome else panic("they should clash")
  clash
}

// A table's title is printed before its outcome is checked, so the complaint needn't repeat it.
pub fn check(is_right: Bool, complaint: Str) {
  if not is_right { fail WrongOutcome { complaint } }
}
