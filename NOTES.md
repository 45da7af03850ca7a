# Notes

## Open questions about the spec
- **Does insisting on an option imply supporting it?** Taken as no. A party that insists on an option and doesn't list it as supported clashes with itself, since that's the only reading that keeps both halves of rule 1.
- **Is an extension on when everyone supports it and nobody asks for it?** Taken as yes, if the rules allow it. A party that doesn't want an extension leaves it out of what it supports.
- **What makes an extension "unknown"?** Taken both ways: a name that the table doesn't declare, and an extension that a newer table declares and some party has never heard of. Insisting on either one is a clash, since it's then no longer optional. Nor is it optional for an option that requires it: if a newer table says that tls13 requires ech, which one party lacks, they fall back to tls12, since keeping tls13 would break rule 2.
- **Should `settle` limit what a party can make it spend?** Taken as no, since the spec gives no limit and any would refuse some negotiation that could succeed. So a party's lists can cost exponential time, and a long name gigabytes (README.md, "Speed"). The alternative is a budget of steps, which every party would run out of alike, and a limit on names.
- **Must every reason be ready when `settle` returns?** Taken as yes. On large tables the reasons take most of the time and memory. The alternative is for `why_not` to work one out when it's asked, and for `left_out` to become a method.

## Rules that must always hold
1. I'm never given an option that I don't support, and never denied one that I insist on.
2. The agreement breaks no rule of the table.
3. If some agreement is possible, we get one, and it's the one that the leader likes best, with earlier choices counting for more than later ones.
4. We all compute the same outcome from the same lists, in whatever order they arrived.
5. An optional extension that's unknown never changes the agreement. It's optional if nobody insists on it, and no rule makes an agreed option require it without an agreed option as an alternative. So if a newer table only adds extensions that some party lacks, and rules that name them, the agreed options change exactly when it adds such a rule, and a clash stays a clash.
6. Every option that's left out has a true reason, and a clash names only parties and rules that have a part in it.

## Other rules
- Names are compared byte for byte, so `V1` and `v1` are different options.
- If the leader lists an option twice among its preferences, the first place counts. Preferring an option that the leader doesn't support has no effect.
- A second party with the same name is refused even if its lists are the same, so a caller has to drop repeated messages.
- If there are several clashes, one is reported, and it needn't be the shortest. Insisting on an undeclared option is reported before any other, and of several such options, the first by name.
- `==` on agreements ignores the order that their options were settled in, so under different leaders two can be equal and still differ in `options()` and `chosen`.
- A cause names every party that lacks its option, or every party that insists on it.
- A clash lists its causes in this order: what's unsupported or unknown, the limits of choices, rules, what's insisted on, and earlier picks.
- A table may have a choice with no options, an option that excludes itself, or one that requires one of none. Each means what it says: the first is a clash if the choice needs an option, and the other two rule the option out.
