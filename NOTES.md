# Notes

## Rules that must always hold
1. I'm never given an option that I don't support or a value that I don't accept, and never denied an option that I insist on.
2. The agreement breaks no rule of the table.
3. If some agreement is possible, we get one, and it's the one that the leader likes best, with earlier choices and settings counting for more than later ones.
4. We all compute the same outcome, with the same reasons, from the same messages, in whatever order and however many times each arrived. No error names me just because my message was repeated.
5. An unknown extension never changes the agreement, so long as it's optional.
   - It's unknown if the table doesn't declare it, or some party has never heard of it. Insisting on either kind is a clash.
   - It's optional if nobody insists on it, and no rule makes an agreed option or value require it without an agreed option as an alternative.
   - So if a newer table only adds extensions that some party lacks, and rules that name them, the agreed options and values change exactly when it adds such a rule, and a clash stays a clash.
6. Every option that's left out, and every value that isn't its target, has a true reason. No reason or clash has a cause to spare.

## Other rules

### Tables
- Names are compared byte for byte, so `V1` and `v1` are different options, and `Frame` and `frame` are different settings.
- A table may have a choice with no options, an option that excludes itself, or a rule that requires one of none. Each means what it says. The first is a clash if the choice needs an option, and the other two rule out the option, or the values above or below the rule's number.
- `has`, `why_not` and a party's lists of options treat a setting's name as any other that isn't an option. `chosen` gives nothing for a setting.
- A `Choice` that's built by hand with a setting, and also with options or a kind other than `any_number`, is refused as a choice and a setting of one name.

### Parties
- Neither insisting on an option nor preferring it implies supporting it. A party that insists on one that it doesn't support clashes with itself, and preferring such an option has no effect.
- If the leader lists an option twice among its preferences, the first place counts.
- A second range or target that a party gives for a setting replaces the first.
- If there are several errors, entries of one name that support different options are reported first, then a missing leader, and then entries that differ in another way. Of several such names, it's the first in sorted order.

### Outcomes
- `==` on agreements ignores the order that their options were settled in, so under different leaders two can be equal and still differ in `options()` and `chosen`.
- If there are several clashes, the one that's reported needn't be the shortest. Insisting on an undeclared option is reported before any other, and of several such options, the first by name.
- A clash lists its causes in this order: what's unsupported or unknown, the parties' bounds, the limits of choices and settings, rules, what's insisted on, and earlier picks and values.
- A party's bound is reported as it gave it, even if that's outside the table's range. Where it and the table's limit would each do as a cause, either may be given.
