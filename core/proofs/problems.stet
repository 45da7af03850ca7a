// How a problem's numbers and constraints stand for the table's names and rules.

part of problems

spec fn numbers(options: Set<Text>, tally: Tally) -> Bool {
  options.size == tally.ranked.size
    and every rank, standing in tally.ranked { options.key_at(rank) == standing.option }
}

// No set meets the blamed constraints, and has both the blamed picks and the wanted options.
spec fn Problem.rules_out(self, blame: Blame, wanted: [Size]) -> Bool {
  (every at in blame.constraints { at < @constraints.size }) and every set: SpecSet<Int> {
    not (meets_those(set, @constraints, blame.constraints)
      and blame.picks.all(pick => set.has(pick))
      and wanted.all(rank => set.has(rank)))
  }
}
