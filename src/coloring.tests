import ./groups { Group }
import ./schemes
import ./trades { ColorCount }

test "every scheme colors the whole plane without a conflict, in all of its colors" {
  pattern = each(Group.all).pattern()
  count = each(2..=4)
  for scheme in schemes.find(pattern, count) {
    for start in 0..count {
      coloring = spread(pattern, scheme, start) else panic("two sequences disagree")
      expect coloring.color_at(anchor) == start
      expect Set.of(coloring.colors.values()) == Set.of(List.filled_by(count, i => Color(i)))
    }
  }
}

test "an assignment that breaks a rule has no coloring" {
  // These slides reach the same copy in either order, but their trades don't.
  expect spread(Group.p1.pattern(), [[1, 0, 2, 3], [0, 2, 1, 3]], 0) is none

  // Three third turns bring a copy back, but three swaps don't.
  expect spread(Group.p3.pattern(), [[1, 0, 2, 3], [1, 0, 2, 3]], 0) is none
}

test "two slides that both swap the colors" {
  coloring = spread(Group.p1.pattern(), [[1, 0, 2, 3], [1, 0, 2, 3]], 0) else panic("no coloring")
  expect coloring.color_at(point(10, 1)) == 1
  expect coloring.color_at(point(13, 7)) == 0
  expect coloring.color_at(point(4 - 6 * 1001, 1)) == 1
  expect coloring.color_at(point(5, 1)) is none
}

test "a copy has the color that the moves on the way to it give" (
  group: Group,
  count: ColorCount,
  choice: u8,
  route: List<(u8, u8)>,
) {
  pattern = group.pattern()
  found = schemes.find(pattern, count)
  if found.is_empty() { return }

  coloring = spread(pattern, found[choice % found.size], 0) else panic("two sequences disagree")
  var place = anchor, color: Color = 0
  for (pick, times) in route {
    step = coloring.steps[pick % coloring.steps.size]
    for _ in 0..times {
      place = step.motion.apply(place)
      color = step.trade[color]
      expect coloring.color_at(place) == color
    }
  }
}

test "rows that are offset by half a tile repeat only once their colors line up too" {
  coloring = spread(Group.p1.pattern(), [[1, 0, 2, 3], [0, 1, 2, 3]], 0) else panic("no coloring")
  expect coloring.strides_to_repeat(point(1, 0)) == 12
  expect coloring.strides_to_repeat(point(0, 1)) == 24
}

// An anchor doesn't show which way its copy faces, but a slide of the group keeps that.
test "every coloring repeats by slides of its own group" {
  pattern = each(Group.all).pattern()
  count = each(2..=4)
  var reached = Set<Motion>(), pending: List<Motion> = [motion.stay]
  while pending.pop() is some(tile) {
    if reached.has(tile) or max(tile.shift.x.abs(), tile.shift.y.abs()) > 120 { continue }
    reached.add(tile)
    for step in pattern.motions_both_ways() { pending.push(step.then(tile)) }
  }

  for scheme in schemes.find(pattern, count) {
    for start in 0..count {
      coloring = spread(pattern, scheme, start) else panic("two sequences disagree")
      for stride in [pattern.grid.right, pattern.grid.down] {
        strides = coloring.strides_to_repeat(stride)
        expect reached.has(motion.slide(strides * stride.x, strides * stride.y))
      }
    }
  }
}
