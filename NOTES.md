# Notes

## Open questions about the spec
None.

## Rules that must always hold
1. I'm never given an option that I don't support or a value that I don't accept, and never denied an option that I insist on.
2. The agreement breaks no rule of the table.
3. If some agreement is possible, we get one, and it's the one that the leader likes best, with earlier choices and settings counting for more than later ones.
4. We all compute the same outcome from the same lists, in whatever order they arrived.
5. An optional extension that's unknown never changes the agreement. It's optional if nobody insists on it, and no rule makes an agreed option or value require it without an agreed option as an alternative. So if a newer table only adds extensions that some party lacks, and rules that name them, the agreed options and values change exactly when it adds such a rule, and a clash stays a clash.
6. Every option that's left out, and every value that isn't its target, has a true reason. No reason or clash has a cause to spare.
7. If my message arrives several times, we get just the outcome, with its reasons, that we'd get had it arrived once. No error names me for that.

## Other rules
- Insisting on an option doesn't imply supporting it, so a party that does only the first clashes with itself.
- An extension that everyone supports is on if the rules allow it, even if nobody asks for it.
- An extension is unknown if the table doesn't declare it, or some party has never heard of it. Insisting on either kind is a clash.
- Names are compared byte for byte, so `V1` and `v1` are different options.
- If the leader lists an option twice among its preferences, the first place counts. Preferring an option that the leader doesn't support has no effect.
- Copies are judged by the table in use, so two entries that differ in an undeclared name may be refused under a newer table that declares it.
- If there are several errors, entries of one name that support different options are reported first, then a missing leader, and then entries that differ in another way. Of several such names, it's the first in sorted order.
- If there are several clashes, one is reported, and it needn't be the shortest. Insisting on an undeclared option is reported before any other, and of several such options, the first by name.
- `==` on agreements ignores the order that their options were settled in, so under different leaders two can be equal and still differ in `options()` and `chosen`.
- A cause names every party that lacks its option, or every party that insists on it.
- A clash lists its causes in this order: what's unsupported or unknown, the parties' bounds, the limits of choices and settings, rules, what's insisted on, and earlier picks and values.
- A table may have a choice with no options, an option that excludes itself, or one that requires one of none. Each means what it says: the first is a clash if the choice needs an option, and the other two rule the option out.
- A rule that a setting above or below N requires one of none keeps the setting from going there.
- A party's bound is reported as it gave it, even if that's outside the table's range. Where it and the table's limit would each do as a cause, either may be given.
- A second range or target that a party gives for a setting replaces the first.
- Settings and options have separate names, so `has`, `why_not` and a party's lists of options treat a setting's name as any other that isn't an option. `chosen` gives nothing for a setting.
- A `Choice` that's built by hand with a setting, and also with options or a kind other than `any_number`, is refused as a choice and a setting of one name.
