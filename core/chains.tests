import ./constraints { at_most_one, is_in, not_all }

fn demands(any_of: [Size]) -> Constraint { not_all(any_of.map(is_out)) }

fn requires(option: Size, any_of: [Size]) -> Constraint {
  not_all([is_in(option)] + any_of.map(is_out))
}

fn chain() -> List<Constraint> {
  [requires(3, []), requires(0, [1, 2]), requires(2, [3]), requires(1, [2, 3]), demands([0])]
}

test "requirements that a demand leads to are a chain, in any order" {
  expect is_chain(chain()) and is_chain(chain().reversed())
}

test "one more of anything could be spared, so that's no chain" {
  extra = each(requires(9, []), requires(2, []), demands([1]), at_most_one([1, 2, 3]))
  expect not is_chain(chain() + [extra])
}
