// The search only answers yes or no, so it settles a number by comparing it with the few numbers
// that the rules and bounds name. Its work never depends on how wide a range is.

import ./meaning { is_nearer }

// The numbers from `lowest` to `highest`, with both included.
pub data Range { lowest: Int, highest: Int }

pub type Side = below | above

// Says that a setting's value is below a number, or above it.
pub data Comparison { setting: Text, side: Side, number: Int }

pub fn below(setting: Str, number: Int) -> Comparison {
  claim never panics
  claim terminates

  Comparison { setting, side: :below, number }
}

pub fn above(setting: Str, number: Int) -> Comparison {
  claim never panics
  claim terminates

  Comparison { setting, side: :above, number }
}

pub spec fn Comparison.holds_for(self, value: Int) -> Bool {
  if @side is :below { value < @number } else { value > @number }
}

// The comparison that holds just when this one doesn't. There's none if this one holds for no
// 64-bit number.
pub fn Comparison.opposite(self) -> Comparison? {
  match @side {
    :below => above(@setting, try @number.checked_sub(1))
    :above => below(@setting, try @number.checked_add(1))
  }
}

// Turns one setting's comparisons into steps, which are comparisons that hold for its target. A
// value that fails a step is the step's number, or is further out on that side. The furthest step
// comes first, so each one that's met gives up only the worst values that are left. The best value
// is then the number of the first step that can't be met, or the target if all of them can.
pub fn steps(comparisons: [Comparison], target: Int) -> List<Comparison> {
  claim every comparison in comparisons { are_enough_for(result, comparison) }
  claim every setting: Text {
    if comparisons.all(comparison => comparison.setting == setting) {
      are_steps(result, setting, target)
    }
  }

  turned = comparisons.filter_map(comparison => comparison.facing(target))
  Set.of(turned).keys().sorted_by(step => -remoteness(step.number, target))
}

pub spec fn are_steps(steps: [Comparison], setting: Text, target: Int) -> Bool {
  (every step in steps { step.setting == setting and step.holds_for(target) })
    and steps.strictly_sorted((a, b) => is_nearer(b.number, a.number, target))
}

// Whether the comparison holds can be told from whether the steps do.
pub spec fn are_enough_for(steps: [Comparison], comparison: Comparison) -> Bool {
  steps.has(comparison) or if comparison.opposite() is some(opposite) { steps.has(opposite) }
}

// This comparison or its opposite, whichever holds for the target.
fn Comparison.facing(self, target: Int) -> Comparison? {
  holds = if @side is :below { target < @number } else { target > @number }
  if holds { self } else { @opposite() }
}

// Ranks a value by its distance from the target, and the lower of two equally near ones first.
fn remoteness(value: Int, target: Int) -> i128 {
  distance = i128(value) - i128(target)
  if distance > 0 { 2 * distance + 1 } else { -2 * distance }
}

// The numbers that rank higher than a value that isn't the target.
pub fn nearer_than(value: Int, target: Int) -> Range {
  require value != target
  claim every other: Int {
    (result.lowest <= other <= result.highest) == is_nearer(other, value, target)
  }

  // The value's mirror image needn't fit in 64 bits, and then the range stops where they do.
  mirror = 2 * i128(target) - i128(value)
  if value > target {
    Range { lowest: Int(max(mirror, i128(Int.min_value()))), highest: value - 1 }
  } else {
    Range { lowest: value + 1, highest: Int(min(mirror - 1, i128(Int.max_value()))) }
  }
}
