# Reviews
The three bugs below have since been mended, as has the wide choice in gap 6. README.md's "Speed" has today's times.

## 2027-01-08, at 9781124
One bug was found, which is about speed on a large table. No wrong outcome or panic was found.

### What was tried
All through callers that aren't committed, one of which took the package by `stet add`.
- The ticket's eight cases.
- 30,000 random negotiations, each in two orders, against a new brute-force model in Python. They had up to 6 options and 2 settings, empty choices, rules that name an option twice, tied values, the ends of the 64-bit range, reversed ranges, look-alike names, and repeated or changed messages. All 19,051 agreements, 8,236 clashes and 2,713 errors matched, in their wording too. Every reason and clash was true, and had no cause to spare.
- Wide choices, layers of requirements, full matrices of exclusions, thresholds and random version ranges, changing one party's list to compare times.
- README.md's advice on `tasks.isolated`. Both limits stop `settle`, and the caller carries on.

### Bug: a party that lacks one choice turns 30 ms into minutes
**Input,** with `names` as in test/large.stet:
```stet
a = names("a", 400)
b = names("b", 400)
c = names("c", 400)
table = Table(
  [Choice.at_most_one("a", a), Choice.at_most_one("b", b), Choice.at_most_one("c", c)],
  a.map(option => Rule.requires(option, b)) + b.map(option => Rule.requires(option, c)),
)
outcome = settle(table, [Party("p", a + b)], "p")
```
**Right answer:** an agreement on nothing, with its reasons, in a few seconds. This isn't a puzzle: p has no c, so there's no b, and so no a. README.md warns that reasons are worked out in full, but their size doesn't account for this time. A scratch copy that didn't look for causes to spare gave all 480,800 causes, and no more, in 2.8 s.

**What it did:** it agreed on nothing after 80 to 102 s in three runs, using 2.8 GB. If p supports c too, it takes 30 ms. `any_number` choices are as slow. Small tables aren't hurt:

| Options in each choice | 100 | 200 | 300 | 400 | 500 |
|-|-|-|-|-|-|
| Time | 0.6 s | 6.5 s | 36 s | 101 s | 239 s |

Ten such choices of 100 options take 20 s.

### For the owner to decide
README.md or NOTES.md names each of these gaps, and each could hurt a user. The first five were seen with the ticket's table and parties.
1. **Some entries that the ticket calls copies are refused.** A client that accepts frames up to 1,400 in one entry and 9,000 in another gives "two parties are named client". That's the open question in NOTES.md. So does a difference that can't change the agreed options or values with any parties: upper bounds of 2^31 - 1 and 2^32 - 1, which are both beyond the table's. The leader is refused too, if one of its entries also prefers an option that it doesn't support.
2. **Parties with an older and a newer table can reach different agreements, with no warning.** Let client accept frames up to 9,000. A newer table adds ech, which neither party supports, and "v3 requires ech". A party with the older table gets v3, and one with the newer gets v2.
3. **A newer table can stop a negotiation that the older one settles.** It's a clash if it adds a setting whose default server's range leaves out, and client gives no range. It's refused if it declares x-1a, and only one of client's entries supports that.
4. **A misspelled setting loses a party's bound, with no warning.** A client that accepts "Frame" up to 1,400 is given frame 16384, and the reason is "client accepts frame at most 16384".
5. **A clash doesn't name everyone who'd have to change.** If client insists on v3 and accepts frames up to 1,400, and a proxy accepts up to 2,000, only client is named, though v3 needs 4,096.
6. **There's no limit on time or memory, and no way to ask for an agreement without its reasons.**
   - test/large.stet's `components`, with 120 in place of 30, was drawn from `random.new(seed)` for seeds 0 to 59. Half took under 20 ms, but six took over 15 s, and seed 32 took 69 s. README.md says "over 3 s".
   - README.md's puzzle of 12 choices took 49 s when a party left out one value.
   - Insisting on the last option of an `exactly_one` choice, with no rules, took 4 s for 20,000 options. For 100,000, it was stopped at 15 s.
   - With 100 extensions that each require one of 100 options, 1,000 parties that lack those and have names of 36 bytes cost 750 MB.

## 2027-01-08, second review, at ce9eeb9
Two more bugs were found, both about speed. No wrong outcome or panic was found. The code hasn't changed, so the bug and the six gaps above still stand.

### What was tried
All through callers that aren't committed, which took the package by `stet add`.
- Tables in which many choices depend on one that's declared last, modes that each fit a range of several settings, settings tied together by tiers, and chains of minimum versions, changing the order of the choices to compare times.
- 5,000 random negotiations of up to 237 options, with names that are empty, look alike, or hold a newline or NUL. Each had the same outcome and reasons as at c34f627, before the ticket, in about the same total time. So did each with its messages repeated up to 30 times, shuffled, and given made-up names. The order of `left_out` and of an agreement's text, and which kind of reason is given, were as README.md says.
- A million made-up names in one message, 200,000 parties, and one rule 100,000 times, each under 1 s. 10,000 copies of the leader's message took 5 s with 10,000 options. A rule that lists one alternative 100,000 times was stopped at 60 s, but no real table would have one.
- README.md's two examples, 200 tasks that share a table, and the tests under `--js` and `--wasm`. All were right. Changing a checked table, forging an agreement and dropping the result of `with_range` don't compile.

### Bug 1: a table of 160 options and 120 rules has no outcome after 14 minutes
**Input,** with `names` as in test/large.stet. Each option works with about half of the versions, and there are no other rules.
```stet
var rng = random.new(6)
versions = names("v", 40)
choices = names("c", 40).map(name => Choice.exactly_one(name, names("{name}o", 3)))
options = choices.flat_map(choice => choice.options)
rules = options.map(option => Rule.requires(option, versions.filter(_ => rng.chance(0.5))))
table = Table(choices + [Choice.exactly_one("version", versions)], rules)
outcome = settle(table, [Party("p", options + versions)], "p")
```
**Right answer:** a clash, in a few seconds at most, since each version leaves some choice with no option. This isn't one of README.md's puzzles: the choices don't compete, so it's enough to try each version in turn. Calling `settle` 40 times, with p supporting one version each time, gave 40 clashes in 10 ms altogether. Nor is it the size of the explanation, as such clashes have about 50 causes. README.md gives 0.1 ms for a table of about this size.

**What it did:** it was still running when it was stopped at 890 s. Of the seeds 0 to 19, four took over 25 s, and six more over 8 s. It happens where there's an agreement too:

| In place of both 40s | Seed | Outcome | Time |
|-|-|-|-|
| 30 | 5 | A clash of 45 causes | 41 s |
| 40 | 5 | A clash of 53 causes | 128 s |
| 45 | 54 | An agreement on v20, with 1,198 causes in all | 154 s |

Declaring the version first changes what counts for most, and isn't a sure way out: seed 7 then takes 33 s. This isn't the first review's bug, since a scratch copy that didn't look for causes to spare still took 39 s and 114 s on the first two rows.

### Bug 2: settings that are tied together by tiers take 100 s to explain
**Input.** Each setting has to be at most the next, and the party caps the last.
```stet
var choices = names("s", 20).map(name => Choice.setting(name, 0, 100, default: 0))
var rules = List<Rule>()
for at in 0..19 {
  tiers = names("t{at}_", 100)
  choices.push(Choice.exactly_one("t{at}", tiers))
  for k, tier in tiers {
    rules.push(:requires_at_most(tier, "s{at}", k + 1))
    rules.push(:requires_at_least(tier, "s{at + 1}", k + 1))
  }
}

var p = Party("p", choices.flat_map(choice => choice.options))
for name in names("s", 20) { p = p.with_range(name, 0, 100).with_target(name, 100) }
outcome = settle(Table(choices, rules), [p.with_range("s19", 0, 10)], "p")
```
**Right answer:** an agreement with every setting at 10, and its reasons, in a few seconds. Their size doesn't account for the time: they have 174,991 causes, and the scratch copy gave 333,103 in 0.15 s.

**What it did:** it gave that agreement after 103 s and 130 s in two runs. It needs a large table, and may share a cause with the first review's bug.
