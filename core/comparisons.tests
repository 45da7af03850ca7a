const least = Int.min_value()
const most = Int.max_value()

test "steps face the target, and the furthest comes first" {
  found = steps([above("n", 12), below("n", 8), below("n", 13), above("n", 3), above("n", 10)], 10)
  expect found == [above("n", 3), below("n", 13), above("n", 7), below("n", 11)]
}

test "a comparison that no number meets needs no step" {
  expect steps([below("n", least), above("n", most)], each(least, 0, most)) == []
}

test "steps can be as far from the target as 64 bits allow" {
  expect steps([above("n", 0), above("n", least)], most) == [above("n", least), above("n", 0)]
  expect steps([below("n", 0), below("n", most)], least) == [below("n", most), below("n", 0)]
}

test nearer_than {
  60, 50      => Range { lowest: 40, highest: 59 }
  40, 50      => Range { lowest: 41, highest: 59 }
  -1, 0       => Range { lowest: 0, highest: 0 }
  least, most => Range { lowest: least + 1, highest: most }
  most, least => Range { lowest: least, highest: most - 1 }
}
