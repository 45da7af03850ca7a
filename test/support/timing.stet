// What the scripts share, to build large tables and settle them against the clock.

import negotiate { Agreement, Clash, Outcome, Party, Table, settle }
import random { Rng }
import tasks

// Tables that use this limit take two seconds or so at most.
const cpu_limit = 10s

pub fn reorder<T>(edit rng: Rng, edit items: [T]) {
  match rng.below(3) {
    0 => items.reverse()
    1 => rng.shuffle(edit items)
    else => {}
  }
}

pub fn names(prefix: Str, count: Size) -> List<Text> { List.filled_by(count, at => "{prefix}{at}") }

// A party that supports the whole table.
pub fn party(table: Table, insists: [Text] = []) -> Party {
  Party("p", table.choices.flat_map(choice => choice.options), insists: insists)
}

pub fn timed(title: Str, table: Table, parties: [Party], limit: Duration = cpu_limit) -> Outcome {
  start = Clock.monotonic()
  outcome = settle_in_time(table, parties, limit)
  Console.print("{title}: {(Clock.monotonic() - start).ms()} ms")
  outcome
}

// The first party leads. Fails if settle uses up the limit.
pub fn settle_in_time(table: Table, parties: [Party], limit: Duration = cpu_limit) -> Outcome {
  tasks.isolated(
    limits: tasks.Limits { cpu: :total(limit) },
    () => settle(table, parties, parties[0].name),
  )
}

pub fn agreed(outcome: Outcome) -> Agreement {
  :agreed(agreement) = outcome else panic("they should agree")
  agreement
}

pub fn clashed(outcome: Outcome) -> Clash {
  :clash(clash) = outcome else panic("they should clash")
  clash
}

pub fn check(is_right: Bool) {
  if not is_right { panic("the last outcome is wrong") }
}
