# negotiate
negotiate is a Stet package for programs that have to settle on a version, an encoding, extensions or a frame size before they can work together. It picks one set of those that all of the programs accept, and explains everything that it leaves out. If no agreement is possible, it names the programs and rules that clash.

Its main function, `settle`, takes three things:
- **The table** says what there is to agree on, and all the programs share it. It has *choices*, such as the version, each with its *options*, such as v3 and v2. It also has *rules*, which say that an option requires or excludes others.
- **The parties** are the programs. Each has a name, and lists the options that it supports, those that it prefers, and those that it insists on.
- **The leader** is the name of one party. When several agreements are possible, its preferences decide.

The package sends nothing. The parties exchange their lists however they like. Then each one calls `settle` with the same table, lists and leader, and gets the same outcome, which is an *agreement* or a *clash*.

## Running an example
To see three parties agree and then clash, run `stet run demo/main.stet` in this folder.

To use the package yourself, make a program and add the package to it. In these commands, DIR is the full path of this folder.
```sh
stet new hello tool empty
cd hello
stet add DIR local/negotiate
```
Put this in src/main.stet:
```stet
import local/negotiate { Choice, Party, Table, settle }

fn main() {
  table = Table(
    [
      Choice.exactly_one("version", ["v3", "v2"]),
      Choice.exactly_one("encoding", ["cbor", "json"]),
      Choice.any_number("extensions", ["push", "batch"]),
    ],
    [:requires("v3", ["cbor"]), :excludes("push", "batch")],
  )

  client = Party("client", supports: ["v3", "v2", "json", "push", "batch"], insists: ["json"])
  server = Party("server", supports: ["v3", "v2", "cbor", "json", "push", "batch"], prefers: ["batch"])

  match settle(table, [client, server], leader: "server") {
    :agreed(agreement) => {
      Console.print("using {agreement}")
      for option, reason in agreement.left_out { Console.print("no {option}: {reason}") }
    }
    :clash(clash) => Console.print("no agreement: {clash}")
  }
}
```
Then `stet run src/main.stet` prints:
```text
using v2, json, batch
no v3: client doesn't support cbor; v3 requires cbor
no cbor: client doesn't support it
no push: push excludes batch; batch was picked first
```

## How it chooses
Choices are settled in the order that the table declares them. Within a choice, the options that the leader prefers have their turns first, and the rest follow in the table's order. Each option is taken in its turn, unless no agreement could hold it along with those already taken. So an extension that everyone supports is on if the rules allow it, even if nobody asks for it. An earlier choice always counts for more than a later one, and what any party insists on counts for more than any preference.

In the example, v3 has the first turn, but it needs cbor, which the client lacks, so they use v2. The server leads and prefers batch, so batch is taken before push, and keeps it out.

A name that the table doesn't declare is ignored, unless a party insists on it, which is a clash.

Each option that's left out has a *reason*. A clash is a list of *causes*, such as a rule or an option that some party lacks, and so is the reason for an option that the rules keep out. That list is cut down until every cause in it is needed.

## Writing a table and reading the outcome
| To | Write |
|-|-|
| Declare a choice | `Choice.exactly_one`, `Choice.at_most_one` or `Choice.any_number`. No two options in a table may have the same name. |
| Require one of several options | `:requires("zstd", ["v2", "v3"])`. To require two together, write two rules. |
| Keep two options apart | `:excludes("push", "batch")` |
| Insist on any one of several | Declare an extension such as `encrypted` that requires one of them, and insist on that. Every party has to list it as supported. |
| Read an agreement | `has(option)`, `chosen(choice)`, `options()` |
| Ask why an option is missing | `why_not(option)`, or `left_out` for all of the table's. A reason is `:unknown`, `:unsupported(parties)`, `:outranked(by)` or `:ruled_out(clash)`. |
| Read a clash | `parties()`, `rules()`, or `causes` for each fact in it |

`Table` fails if a name is declared twice, or a rule names an option that isn't declared. `settle` fails if the leader isn't one of the parties, or if two parties have the same name and aren't copies of one message (see "Repeated messages").

## Settings
A setting is a number to agree on, such as a frame size. Declare it anywhere among the choices, with its lowest value, its highest and its default. Each party gives the range of values that it accepts, and the leader may give a target, which is the value that it would like. Numbers are `Int`s, and ranges include their ends.

In its turn, a setting gets the value nearest the target that some agreement could hold, along with all that was settled before. Of two that are equally near, it gets the lower. So an earlier choice counts for more than a setting, and a setting for more than a later choice.

This example runs in the same way as the first.

```stet
import local/negotiate { Choice, Party, Table, settle }

fn main() {
  table = Table(
    [
      Choice.exactly_one("version", ["v3", "v2"]),
      Choice.setting("frame", 512, 16_777_215, default: 16_384),
      Choice.any_number("extensions", ["scaling"]),
    ],
    [:requires_at_least("v3", "frame", 4_096), :above_requires("frame", 65_535, ["scaling"])],
  )

  client = Party("client", supports: ["v3", "v2", "scaling"]).with_range("frame", 512, 1_400)
  server = Party("server", supports: ["v3", "v2", "scaling"])
    .with_range("frame", 512, 1_000_000)
    .with_target("frame", 1_000_000)

  match settle(table, [client, server], leader: "server") {
    :agreed(agreement) => {
      Console.print("using {agreement}")
      if agreement.value("frame") is some(size) { Console.print("frames of {size} bytes") }
      if agreement.why_not_target("frame") is some(reason) { Console.print("no larger: {reason}") }
      for option, reason in agreement.left_out { Console.print("no {option}: {reason}") }
    }
    :clash(clash) => Console.print("no agreement: {clash}")
  }
}
```
It prints:
```text
using v2, frame 1400, scaling
frames of 1400 bytes
no larger: client accepts frame at most 1400
no v3: client accepts frame at most 1400; v3 requires frame at least 4096
```

| To | Write |
|-|-|
| Accept a range | `party.with_range("frame", 512, 1_400)`. **A party that gives none accepts only the default.** Only the overlap with the table's range counts, and a range whose lowest is above its highest is a clash. |
| Aim for a value | `party.with_target("frame", 9_000)`. Only the leader's counts, and it doesn't widen a range. Without one, the target is the default. |
| Make an option need a value | `:requires_at_least("v3", "frame", 4_096)` or `:requires_at_most("v1", "frame", 1_500)` |
| Make a value need one of several options | `:above_requires("frame", 65_535, ["scaling"])` or `:below_requires("frame", 1_024, ["v1", "tiny"])` |
| Read a value | `value(setting)`, which is none for an undeclared one. Settings aren't in `options()` or `left_out`. |
| Ask why a value isn't the target | `why_not_target(setting)`, which is none if it is. Its `causes` together rule out every number that ranks higher. |

The causes about settings are `:accepts_at_least` and `:accepts_at_most` for the parties' tightest bounds, `:lowest` and `:highest` for the table's, `:rule`, and in a reason, `:settled` for a value that had an earlier turn.

`Table` fails if a setting has the name of another setting or a choice, if its default is outside its range, or if a rule names an undeclared setting. A setting may have an option's name.

## Repeated messages
Each `Party` that you pass to `settle` is an entry, which stands for one message from that party. A message may arrive more than once, so just pass them all as they came in. The first copy of each counts, and the later ones are dropped, however many there are, wherever they are, and even if they're the leader's. You get the outcome that you'd get had each arrived once, so a reason or a clash names a party once.

Entries are copies when they have the same name and:
- support the same options of the table. Their order doesn't matter, nor does listing one twice, and names that the table doesn't declare aren't compared.
- insist on the same names. Undeclared ones do count here, since insisting on one is a clash.
- have the same range for each of the table's settings. Giving none is the same as giving just the default.
- if they're the leader's, put each choice's options in the same order, and have the same target for each of the table's settings. Other parties' preferences and targets aren't compared.

Other entries of one name are refused, with "two parties are named client", since the outcome could depend on which arrived first. That goes by the entries themselves, even where the other parties' lists would make the difference harmless. It also goes by the table in use, so entries that differ in an undeclared name may be refused under a newer table that declares it.

## Newer tables
Say that a newer table only adds extensions that some party lacks, and rules that name them. They may join an older choice or a new optional one, and may be added to an older rule's alternatives. For the same parties, a clash then stays a clash. An agreement keeps exactly the same options and values, unless a rule now makes one of them require a new extension, with no agreed option as an alternative. In that case it always changes, or becomes a clash: if tls13 now requires ech, which one party lacks, they fall back to tls12.

## What's proved and tested
What's proved holds for every input, and `stet prove` checks it. What's only tested has been tried on some inputs, by `stet test --scripts`.

The claims are on `settle` in negotiate.stet, and core/meaning.stet defines their words. Those that compare two calls are in proved.stet.

**Proved,** for every table and every group of parties:

*Errors*
- `settle` always ends, and never panics. It fails exactly when two entries have the same name and aren't copies, or the leader isn't one of the parties.
- "Two parties are named" never names a party whose entries are all copies.
- `Table` fails exactly when a choice, a setting or an option is declared twice, a setting is also a choice, a default is outside its range, or a rule names an undeclared option or setting.

*Agreements*
- An agreement holds only options that every party supports, holds everything that any party insists on, has the right number of options from each choice, and breaks no rule.
- Each setting has a value that's in the table's range and that every party accepts. No other name has a value.
- There's an agreement whenever one is possible, and it's the leader's best, in the order given under "How it chooses" and "Settings".
- Each of the table's options is either in the agreement or in `left_out`, and never in both. No other name is in either.
- `chosen` gives an agreed option of the choice that it's asked about, and gives none only if that choice has none.

*Explanations*
- `why_not` gives a true reason for every name that isn't in the agreement. `why_not_target` gives a true reason exactly when a setting's value isn't its target.
- Every cause is true. If it says that something was picked or settled first, that's in the agreement, and had an earlier turn.
- A cause about parties names exactly those that lack its option, that insist on it, or that have the tightest bound.
- A clash's causes together rule out any agreement. A `:ruled_out` reason's causes rule out its option, and those from `why_not_target` rule out every value that ranks higher. Each cause is needed: the others alone wouldn't be enough.
- `parties()` and `rules()` give just those that the causes name.

*What makes no difference*
- The outcome, with its explanations, is the same in whatever order the parties are given, and in whatever order each lists what it supports, insists on, accepts and targets.
- Extra copies of a message change neither the outcome, with its explanations, nor whether `settle` fails. The promises above hold for every entry, including those that are dropped.
- Supporting or preferring a name that the table doesn't declare, or giving it a range or a target, never changes the outcome.
- If a newer table only adds extensions that some party lacks, and rules that name them, a clash stays a clash. The agreed options and values change exactly when one of them now requires a new extension, with no agreed option as an alternative.

**Where the proofs stop:**
- They set no limit on time or memory. See "Speed".
- Parties are only sure to get the same outcome if they pass the same table, lists and leader. `settle` can't check that they did.
- A clash or a reason is one obstacle, and there may be others, so mending one of its causes may not be enough. For example, a party with a looser bound isn't named, even if that bound is in the way too.
- They don't say which of several true clashes or reasons is given, so that may differ between versions of this package.
- Under a newer table, the explanations may differ. Nothing is promised if that table also adds a setting, or reorders, removes or changes anything, or declares a name that makes two entries stop being copies.

**Only tested:**
- The order of `options()`, of `left_out`, and of a clash's causes, parties and rules.
- Which option `chosen` gives for a choice that took several.
- That `:unsupported` is the reason if it applies, and otherwise `:outranked` if that does.
- The wording of outcomes and errors, and where an agreement's text shows each value.
- That the time doesn't grow with a range's width.
- The time taken when many choices depend on one version, a party lacks a layer of requirements, tiers tie settings together, or one option keeps out 100,000. Random tables of each kind have to settle in under 10 s of CPU time, not counting the kernel's, and in about 3 GB. "Speed" says which tables are still slow.
- That no cause lists a party twice.
- Which error is reported, and that it's the same in whatever order the parties are given.

The tests also try the proved rules, in case a claim says the wrong thing. Random tables of up to 9 options, or 5 and two settings, are compared with a model that tries every set, with every value at or beside a number that's named. Tangled ones of 21 to 40 options, with and without settings, where a bad pick may only show several choices later, are compared with a plain backtracking model. Repeated messages, some of them changed on the way, are shuffled, and compared with a model that looks at every pair.

## Speed
These times were all measured on one machine, and another may take half or twice as long. The scripts in test/ time large and awkward tables.

| Table | Time |
|-|-|
| 140 options and 150 rules | 0.1 ms |
| 10,000 extensions | 20 ms |
| 10,000 settings that each cover every 64-bit number | 70 ms |
| 1,000 parties with 1,000 options each, or 20 copies each of 1,000 messages with 100 options | 0.2 s |
| Insisting on the last of 100,000 options | 0.3 s |
| 40 choices of 3 options that each work with about half of 40 versions, wherever the version is declared | 60 ms on average, and 0.9 s for the worst of 4,800 |

`settle` has no limit on time or memory. These kinds of table can be costly, and the figures are the worst that were measured, not bounds.

**The search can be slow.**
- **Puzzles take exponential time.** Showing that 9 choices can't each have a different one of 8 values takes 0.1 s, 11 take 5 s, and 12 take 53 s. A party can bring that about: 12 choices with 12 values settle in under 1 ms, until one party leaves out a value.
- **Components that need ranges of each other's versions can amount to a puzzle.** Of 200 random tables with 120 components, half took under 20 ms, but eight took over 10 s, and the worst 31 s. With 30 components, the worst of 2,000 took 0.4 s.
- **Each dead end in a wide choice costs time for all of its options.** Insisting on an extension that requires either of the last two options takes 1.6 s if the choice has 10,000, and 3 minutes if it has 100,000.

**Every reason is worked out in full,** whether or not it's read.
- **Each cause has its own copy of its rule.** Take three choices of 400 options, where each option requires any one of the next choice's. A party that lacks the last costs 2 to 4 s and 2.6 GB, and with 500 options, 7 s and 5 GB. A virtual machine that was slow to supply memory took over 20 s for the 2.6 GB. A broken chain of 2,000 requirements takes 0.6 s and 250 MB.
- **Each cause has its own copy of the parties' names.** If 100 extensions each require one of 100 options, 1,000 parties that lack those and have ordinary names of 36 bytes cost 730 MB. One party with a name of 100 KB costs 1 GB.
- **Cutting down a long reason can take many searches.** With 20 settings that are each held to at most the next by 100 tiers, capping the last at 10 takes 0.6 s. A cap of 50 leaves more tiers to explain, and takes 3 s. The worst was 22 s, for a cap of 90 with the rules listed in reverse. 8,000 options that each need a different value of one setting can take 2.5 s.

So if the lists or the table come from someone you don't trust, call `settle` inside `tasks.isolated`, with limits on both `cpu` and `memory`. One party may then be stopped while another gets an outcome.
