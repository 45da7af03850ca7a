# negotiate
A Stet package that picks one set of versions and features that several parties all support, under rules about what requires or excludes what. It explains every option that's left out, and if no agreement is possible, it names the parties and rules that clash.

It sends nothing. The parties exchange their lists however they like, and then each one calls `settle` with the same table and the same leader, and gets the same outcome.

## Using it
Add it with `stet add DIR local/negotiate`, where DIR is this folder.

```stet
import local/negotiate { Choice, Party, Table, settle }

fn main() {
  table = Table(
    [
      Choice.exactly_one("version", ["v3", "v2"]),
      Choice.exactly_one("encoding", ["cbor", "json"]),
      Choice.any_number("extensions", ["push", "batch"]),
    ],
    [:requires("v3", ["cbor"]), :excludes("push", "batch")],
  )

  client = Party("client", supports: ["v3", "v2", "json", "push", "batch"], insists: ["json"])
  server = Party("server", supports: ["v3", "v2", "cbor", "json", "push", "batch"], prefers: ["batch"])

  match settle(table, [client, server], leader: "server") {
    :agreed(agreement) => {
      Console.print("using {agreement}")
      for option, reason in agreement.left_out { Console.print("no {option}: {reason}") }
    }
    :clash(clash) => Console.print("no agreement: {clash}")
  }
}
```
```text
using v2, json, batch
no v3: client doesn't support cbor; v3 requires cbor
no cbor: client doesn't support it
no push: push excludes batch; batch was picked first
```
demo/main.stet has three parties, and a clash.

| To | Write |
|-|-|
| Declare a choice | `Choice.exactly_one`, `Choice.at_most_one` or `Choice.any_number`. No two options in a table may have the same name. |
| Require one of several options | `:requires("zstd", ["v2", "v3"])`. To require two together, write two rules. |
| Keep two options apart | `:excludes("push", "batch")` |
| Insist on any one of several | Declare an extension such as `encrypted` that requires one of them, and insist on that. |
| Read an agreement | `has(option)`, `chosen(choice)`, `options()` |
| Ask why an option is missing | `why_not(option)`, or `left_out` for all of the table's. A reason is `:unknown`, `:unsupported(parties)`, `:outranked(by)` or `:ruled_out(clash)`. |
| Read a clash | `parties()`, `rules()`, or `causes` for each fact in it |

`Table` fails if a name is declared twice, or a rule names an option that isn't declared. `settle` fails if two parties have the same name, or the leader isn't one of them.

## How it chooses
Choices are settled in the order that they're declared. Within one, the options that the leader prefers come first, and the rest follow in the table's order. Each option is taken in its turn, unless no agreement could hold it along with those already taken. So an earlier choice always counts for more than a later one, and what any party insists on counts for more than any preference.

A name that the table doesn't declare is ignored, unless a party insists on it, which is a clash. A clash is cut down until every cause in it is needed.

Say that a newer table only adds extensions and rules that name them, that each of those is lacked by some party, and that nobody insists on one. A clash then stays a clash. An agreement keeps exactly the same options, unless a new rule makes one of them require a new extension, with no agreed option as an alternative. In that case it always changes, or becomes a clash: if tls13 now requires ech, which one party lacks, they fall back to tls12.

## What's proved, checked and tested
**Proved,** for every call that returns:
- The outcome, with its explanations, is the same in whatever order the parties are given, and in whatever order each lists what it supports and insists on.
- Supporting or preferring a name that the table doesn't declare never changes the outcome.
- `settle` fails exactly when two parties have the same name or the leader isn't one of them.

**Checked on every call.** An agreement holds only options that every party supports, holds everything that any party insists on, has the right number of options from each choice, and breaks no rule. `settle` would panic sooner than return one that didn't, and it's proved that the check ensures all of that.

**Only tested,** on random small tables, mostly against a model that tries every set of options:
- That check never fails, an agreement is found whenever one exists, and it's the leader's best.
- Every reason and clash is true, is enough to explain the outcome, and has no cause to spare.
- The rule above about a newer table's extensions.

## Speed
A table of 140 options and 150 rules settles in about 0.1 ms. 10,000 extensions take about 10 ms, and 1,000 parties with 1,000 options each take about 0.2 s. test/large.stet times large and awkward tables.

Rules of this kind can express puzzles that take exponential time, and `settle` has no time limit. Showing that 8 choices can't each have a different one of 7 values takes 2 s, and with 9 it takes over three minutes. The worst of 20 random tables with 50 choices and 800 rules took 18 s. Parties can't add rules, but if your table is that tangled, or comes from someone you don't trust, call `settle` inside `tasks.isolated` with a CPU limit.
