// How a problem's numbers and constraints stand for the table's names and rules.

part of problems

spec fn numbers(options: Set<Text>, tally: Tally) -> Bool {
  options.size == tally.ranked.size
    and every rank, standing in tally.ranked { options.key_at(rank) == standing.option }
}
