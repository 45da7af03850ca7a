# Notes

## Open questions about the spec
- **Does insisting on an option imply supporting it?** Taken as no. A party that insists on an option and doesn't list it as supported clashes with itself, since that's the only reading that keeps both halves of rule 1.
- **Is an extension on when everyone supports it and nobody asks for it?** Taken as yes, if the rules allow it. A party that doesn't want an extension leaves it out of what it supports.
- **What makes an extension "unknown"?** Taken both ways: a name that the table doesn't declare, and an extension that a newer table declares and some party has never heard of. Insisting on either one is a clash, since it's then no longer optional.

## Rules that must always hold
1. I'm never given an option that I don't support, and never denied one that I insist on.
2. The agreement breaks no rule of the table.
3. If some agreement is possible, we get one, and it's the one that the leader likes best, with earlier choices counting for more than later ones.
4. We all compute the same outcome from the same lists, in whatever order they arrived.
5. An optional extension that's unknown never changes the agreement.
6. Every option that's left out has a true reason, and a clash names only parties and rules that have a part in it.
