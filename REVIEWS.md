# Reviews

## 2027-01-08, at 9781124
One bug was found, which is about speed on a large table. No wrong outcome or panic was found.

### What was tried
All through callers that aren't committed, one of which took the package by `stet add`.
- The ticket's eight cases.
- 30,000 random negotiations, each in two orders, against a new brute-force model in Python. They had up to 6 options and 2 settings, empty choices, rules that name an option twice, tied values, the ends of the 64-bit range, reversed ranges, look-alike names, and repeated or changed messages. All 19,051 agreements, 8,236 clashes and 2,713 errors matched, in their wording too. Every reason and clash was true, and had no cause to spare.
- Wide choices, layers of requirements, full matrices of exclusions, thresholds and random version ranges, changing one party's list to compare times.
- README.md's advice on `tasks.isolated`. Both limits stop `settle`, and the caller carries on.

### Bug: a party that lacks one choice turns 30 ms into minutes
**Input,** with `names` as in test/large.stet:
```stet
a = names("a", 400)
b = names("b", 400)
c = names("c", 400)
table = Table(
  [Choice.at_most_one("a", a), Choice.at_most_one("b", b), Choice.at_most_one("c", c)],
  a.map(option => Rule.requires(option, b)) + b.map(option => Rule.requires(option, c)),
)
outcome = settle(table, [Party("p", a + b)], "p")
```
**Right answer:** an agreement on nothing, with its reasons, in a few seconds. This isn't a puzzle: p has no c, so there's no b, and so no a. README.md warns that reasons are worked out in full, but their size doesn't account for this time. A scratch copy that didn't look for causes to spare gave all 480,800 causes, and no more, in 2.8 s.

**What it did:** it agreed on nothing after 80 to 102 s in three runs, using 2.8 GB. If p supports c too, it takes 30 ms. `any_number` choices are as slow. Small tables aren't hurt:

| Options in each choice | 100 | 200 | 300 | 400 | 500 |
|-|-|-|-|-|-|
| Time | 0.6 s | 6.5 s | 36 s | 101 s | 239 s |

Ten such choices of 100 options take 20 s.

### For the owner to decide
README.md or NOTES.md names each of these gaps, and each could hurt a user. The first five were seen with the ticket's table and parties.
1. **Some entries that the ticket calls copies are refused.** A client that accepts frames up to 1,400 in one entry and 9,000 in another gives "two parties are named client". That's the open question in NOTES.md. So does a difference that can't change the agreed options or values with any parties: upper bounds of 2^31 - 1 and 2^32 - 1, which are both beyond the table's. The leader is refused too, if one of its entries also prefers an option that it doesn't support.
2. **Parties with an older and a newer table can reach different agreements, with no warning.** Let client accept frames up to 9,000. A newer table adds ech, which neither party supports, and "v3 requires ech". A party with the older table gets v3, and one with the newer gets v2.
3. **A newer table can stop a negotiation that the older one settles.** It's a clash if it adds a setting whose default server's range leaves out, and client gives no range. It's refused if it declares x-1a, and only one of client's entries supports that.
4. **A misspelled setting loses a party's bound, with no warning.** A client that accepts "Frame" up to 1,400 is given frame 16384, and the reason is "client accepts frame at most 16384".
5. **A clash doesn't name everyone who'd have to change.** If client insists on v3 and accepts frames up to 1,400, and a proxy accepts up to 2,000, only client is named, though v3 needs 4,096.
6. **There's no limit on time or memory, and no way to ask for an agreement without its reasons.**
   - test/large.stet's `components`, with 120 in place of 30, was drawn from `random.new(seed)` for seeds 0 to 59. Half took under 20 ms, but six took over 15 s, and seed 32 took 69 s. README.md says "over 3 s".
   - README.md's puzzle of 12 choices took 49 s when a party left out one value.
   - Insisting on the last option of an `exactly_one` choice, with no rules, took 4 s for 20,000 options. For 100,000, it was stopped at 15 s.
   - With 100 extensions that each require one of 100 options, 1,000 parties that lack those and have names of 36 bytes cost 750 MB.
