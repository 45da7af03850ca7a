// Cuts a clash down, so that no party or rule is blamed that could be spared.

part proofs/minimal

import ./chains { is_chain }
import ./constraints {
  Constraint, Literal, empty, matches, meets, meets_all, meets_those, options_outside_choices,
  renumbered, slot_of, uses_of,
}
import ./indexes { Index }
import ./search { short_patience, size_is_bounded, solve }

// Takes constraints that can't be met along with the `fixed` ones. Returns the positions of some
// that still can't, but could if any one of them were dropped. It tries dropping later ones first.
internal fn needed(blamed: [Constraint], fixed: [Constraint]) -> List<Size> {
  proved require every set: SpecSet<Int> { not (meets_all(set, blamed) and meets_all(set, fixed)) }
  claim never panics
  claim result.strictly_sorted((a, b) => a < b) and every at in result { at < blamed.size }
  claim every set: SpecSet<Int> {
    not (meets_those(set, blamed, result) and meets_all(set, fixed))
  }

  claim every spared in result { are_met_without(blamed, fixed, result, spared) }

  var constraints = blamed + fixed
  positions = List.filled_by(blamed.size, at => Size(at))
  if is_chain(constraints) { return positions }

  spec original = constraints
  option_count = compact(edit constraints)
  spec compacted = constraints
  prove every set: SpecSet<Int> { not meets_all(set, original) }

  var is_needed = List.filled(constraints.size, false)
  for at in reverse 0..blamed.size {
    // What's left still clashes, and wouldn't without any one of those that are marked.
    invariant constraints.size == compacted.size and are_needed(constraints, is_needed)
    invariant every set: SpecSet<Int> { not meets_all(set, constraints) }
    invariant every other, constraint in constraints {
      if other >= blamed.size or is_needed[other] {
        constraint == compacted[other]
      } else {
        constraint.is_empty() or (other < at and constraint == compacted[other])
      }
    }

    if is_needed[at] or constraints[at].is_empty() { continue }

    // Its place is kept by an empty one, so that the positions stay the same.
    dropped = replace(edit constraints[at], empty())
    match solve(option_count, constraints, short_patience) {
      :impossible(enough) => drop_others(edit constraints, Set.of(enough), before: at)
      :found(solution) => {
        constraints[at] = dropped
        var trial = Trial(constraints, List.filled_by(option_count, option => solution.has(option)))
        prove every constraint in constraints {
          meets(set_of(trial.is_in), constraint) == meets(solution.options(), constraint)
        }

        prove breaks_only(set_of(trial.is_in), constraints, at)
        trial.mark_needed(constraints, edit is_needed)
      }
    }
  }

  kept = positions.filter(at => is_needed[at])
  prove every at in 0..blamed.size { kept.has(at) == is_needed[at] }
  prove every spared in kept { are_met_without(blamed, fixed, kept, spared) } by {
    prove every small: SpecSet<Int> { not breaks_only(small, constraints, spared) } by {
      prove every set: SpecSet<Int> { not does_as_well(set, original, small, compacted) } by {
        prove meets_all(set, fixed)
        prove every at in kept { at == spared or meets(set, blamed[at]) }
      }
    }
  }

  kept
}

// A search that fails says which constraints it took, which saves a search for each of the others.
fn drop_others(edit constraints: [Constraint], enough: Set<Size>, before: Size) {
  proved require before <= constraints.size
  claim never panics
  claim every at, constraint in constraints {
    if at < before and not enough.has(at) {
      constraint.is_empty()
    } else {
      constraint == (old constraints)[at]
    }
  }

  for at in 0..before {
    if not enough.has(at) { constraints[at] = empty() }
  }
}

// Some set meets the fixed constraints, and all the kept ones but this.
pub spec fn are_met_without(
  blamed: [Constraint],
  fixed: [Constraint],
  kept: [Size],
  spared: Size,
) -> Bool {
  any set: SpecSet<Int> {
    meets_all(set, fixed) and every at in kept {
      at == spared or (at < blamed.size and meets(set, blamed[at]))
    }
  }
}

// Renumbers the options from 0, so that the work depends on the size of the clash, and not of the
// table. An option that no constraint could want in is simply left out. Returns how many remain.
//
// The new numbers stand for the options' absences, so that the search finds sets with few options.
// Spare ones bring requirements of their own, which would stop mark_needed after a step or two.
fn compact(edit constraints: [Constraint]) -> Size {
  claim never panics
  claim are_equivalent(old constraints, constraints)
  claim result <= 1 << 48 and every constraint in constraints { constraint.is_within(result) }

  wanted = options_outside_choices(constraints, literal => not literal.is_in)
  for edit constraint in constraints { constraint = constraint.over_absences(wanted) }
  proof renumbering_is_equivalent(old constraints, constraints, wanted)
  wanted.size
}

// A set of options, and which constraints it breaks.
type Trial {
  is_in: List<Bool>,
  index: Index,
  room: List<Int>,  // How many more of each constraint's literals could hold.
  broken: Set<Size>,
}

fn Trial.new(constraints: [Constraint], take is_in: List<Bool>) -> Trial {
  proved require every constraint in constraints { constraint.is_within(is_in.size) }
  claim never panics
  claim result.tracks(constraints) and result.is_in == is_in

  var index = Index(is_in.size), room = List<Int>(), broken = Set<Size>()
  for at, constraint in constraints {
    index.add(at, constraint)
    room.push(
      constraint.limit - constraint.literals().count(each => is_in[each.option] == each.is_in)
    )
    if room[at] < 0 { broken.add(at) }
  }

  Trial { is_in, index, room, broken }
}

fn Trial.flip(edit self, option: Size, constraints: ProofOnly<List<Constraint>>) {
  proved require @tracks(constraints) and option < @is_in.size
  claim never panics
  claim @tracks(constraints) and @is_in.size == old @is_in.size

  losing = @index.having(Literal { option, is_in: @is_in[option] })
  for place, at in losing {
    invariant @room.size == constraints.size and are_negative(@broken, @room)
    invariant every other, room in @room {
      room == (old @room)[other] + losing[..place].count_of(other)
    }

    prove losing.count_of(at) > 0
    @room[at] += 1
    if @room[at] == 0 { @broken.swap_remove(at) }
  }

  @is_in[option] = not @is_in[option]
  gaining = @index.having(Literal { option, is_in: @is_in[option] })
  spec midway = @room
  for place, at in gaining {
    invariant every other, room in @room {
      room == midway[other] - gaining[..place].count_of(other)
    }

    @room[at] -= 1
    if @room[at] == -1 { @broken.add(at) }
  }

  prove every at, constraint in constraints { @room[at] == room_in(constraint, @is_in) } by {
    room_after_flip(constraint, old @is_in, option)
  }
}

// An option that's flipped to see where that leads is flipped back once all of that has been tried.
type Step = flip(Size) | flip_back(Size)

// A set that breaks only one constraint shows that the clash needs that one. Flipping one of its
// options often gives a set that breaks only another, which saves a search for that one too. This
// is known as model rotation.
fn Trial.mark_needed(edit self, constraints: [Constraint], edit is_needed: [Bool]) {
  proved require @tracks(constraints) and are_needed(constraints, is_needed)
  claim never panics
  claim are_needed(constraints, is_needed)
  claim every at in 0..constraints.size {
    if (old is_needed)[at] or breaks_only(set_of(old @is_in), constraints, at) { is_needed[at] }
  }

  // It may pass through constraints that were marked before, since they can lead to others.
  var steps = List<Step>(), visited = Set<Size>()
  loop {
    // The counts stay true, so the trial's set is the evidence for each constraint that's marked.
    invariant @tracks(constraints) and are_needed(constraints, is_needed)
    invariant every step in steps { step.option() < @is_in.size }
    invariant every at in 0..constraints.size {
      if (old is_needed)[at] { is_needed[at] }
    }

    invariant (visited.is_empty() and @is_in == old @is_in) or every at in 0..constraints.size {
      if breaks_only(set_of(old @is_in), constraints, at) { is_needed[at] }
    }

    decreases (constraints.size - visited.size, flips_left(steps))

    proof size_is_bounded(visited, constraints.size)
    proof one_is_broken(self, constraints)
    if @broken.size == 1 and visited.add(@broken.key_at(0)) {
      at = @broken.key_at(0)
      is_needed[at] = true
      for literal in constraints[at].literals() { steps.push(:flip(literal.option)) }
    }

    step = steps.pop() else return
    match step {
      :flip(option) => if not @leads_back(option, visited) {
        @flip(option, proof_only(constraints))
        steps.push(:flip_back(option))
      }
      :flip_back(option) => @flip(option, proof_only(constraints))
    }
  }
}

// Whether flipping the option would break a constraint that's been visited. That's far cheaper to
// tell than to try, for an option that many constraints name as an alternative.
fn Trial.leads_back(self, option: Size, visited: Set<Size>) -> Bool {
  gaining = @index.having(Literal { option, is_in: not @is_in[option] })
  gaining.any(at => @room[at] <= 0 and visited.has(at))
}
