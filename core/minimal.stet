// Cuts a clash down, so that no party or rule is blamed that could be spared.

import ./constraints { Constraint, Literal, at_most_one }
import ./search { solve }

// Takes constraints that can't be met along with the `fixed` ones. Returns the positions of some
// that still can't, but could if any one of them were dropped. Later ones are dropped first.
pub fn needed(blamed: [Constraint], fixed: [Constraint]) -> List<Size> {
  var constraints = blamed + fixed
  option_count = compact(edit constraints)
  var is_needed = List.filled(constraints.size, false)
  for at in reverse 0..blamed.size {
    invariant every constraint in constraints { constraint.is_within(option_count) }

    if is_needed[at] { continue }

    // Its place is kept by one that's always met, so that the positions stay the same.
    dropped = replace(edit constraints[at], at_most_one([]))
    if solve(option_count, constraints) is :found(search) {
      constraints[at] = dropped
      var trial = Trial(constraints, List.filled_by(option_count, option => search.has(option)))
      trial.mark_needed(constraints, edit is_needed)
    }
  }

  List.filled_by(blamed.size, at => Size(at)).filter(at => is_needed[at])
}

// Renumbers the options from 0, so that the work depends on the size of the clash, and not of the
// table. An option that no constraint could want in is simply left out. Returns how many remain.
fn compact(edit constraints: [Constraint]) -> Size {
  claim result <= 1 << 48 and every constraint in constraints { constraint.is_within(result) }

  var wanted = Set<Size>()
  for constraint in constraints {
    for literal in constraint.literals {
      if not literal.is_in { wanted.add(literal.option) }
    }
  }

  for edit constraint in constraints { constraint = constraint.over(wanted) }
  wanted.size
}

// A set of options, and which constraints it breaks.
type Trial {
  is_in: List<Bool>,
  constraints_with: List<List<Size>>,  // For each literal's slot, the constraints that have it.
  room: List<Int>,                     // How many more of each constraint's literals could hold.
  broken: Set<Size>,
}

fn Trial.new(constraints: [Constraint], take is_in: List<Bool>) -> Trial {
  var constraints_with = List.filled(2 * is_in.size, List<Size>())
  var room = List<Int>(), broken = Set<Size>()
  for at, constraint in constraints {
    for literal in constraint.literals { constraints_with[literal.slot()].push(at) }
    room.push(
      constraint.limit - constraint.literals.count(each => is_in[each.option] == each.is_in)
    )
    if room[at] < 0 { broken.add(at) }
  }

  Trial { is_in, constraints_with, room, broken }
}

fn Trial.flip(edit self, option: Size) {
  for at in @constraints_with[Literal { option, is_in: @is_in[option] }.slot()] {
    @room[at] += 1
    if @room[at] == 0 { @broken.swap_remove(at) }
  }

  @is_in[option] = not @is_in[option]
  for at in @constraints_with[Literal { option, is_in: @is_in[option] }.slot()] {
    @room[at] -= 1
    if @room[at] == -1 { @broken.add(at) }
  }
}

// A set that breaks only one constraint shows that the clash needs that one. Flipping one of its
// options often gives a set that breaks only another, which saves a search for that one too. This
// is known as model rotation.
fn Trial.mark_needed(edit self, constraints: [Constraint], edit is_needed: [Bool]) {
  // It may pass through constraints that were marked before, since they can lead to others.
  var flips = List<Size>(), visited = Set<Size>()
  loop {
    if @broken.size == 1 and visited.add(@broken.key_at(0)) {
      at = @broken.key_at(0)
      is_needed[at] = true

      // Each option is listed twice, to be flipped back once all that it leads to has been tried.
      for literal in constraints[at].literals { flips.extend([literal.option, literal.option]) }
    }

    @flip(flips.pop() else return)
  }
}
