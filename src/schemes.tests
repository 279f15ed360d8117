import ./groups { Group }

const keep: Trade = [0, 1, 2, 3]
const swap_two: Trade = [1, 0, 2, 3]

test "two slides can swap two colors in three ways" {
  expect find(Group.p1.pattern(), 2) == [[keep, swap_two], [swap_two, keep], [swap_two, swap_two]]
}

test "third turns can't swap two colors, and quarter turns can't trade three" {
  expect find(Group.p3.pattern(), 2).is_empty()
  expect find(each(Group.p4, :p4m, :p4g).pattern(), 3).is_empty()
}

test "a scheme that leaves a color out is refused" {
  expect not uses_every_color([swap_two, keep], 3)
  expect not uses_every_color([swap_two, [0, 1, 3, 2]], 4)
  expect uses_every_color([[0, 1, 3, 2], [0, 2, 1, 3], swap_two], 4)
}

test "a renaming has to work for all the moves at once" {
  forward: Trade = [1, 2, 0, 3]
  backward: Trade = [2, 0, 1, 3]
  expect is_renaming([forward, forward], [backward, backward], trades.all(3))
  expect not is_renaming([forward, forward], [forward, backward], trades.all(3))
}
