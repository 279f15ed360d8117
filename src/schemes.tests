import ./groups { Group, effect }
import ./motion { Motion }

const keep: Trade = [0, 1, 2, 3]
const swap_two: Trade = [1, 0, 2, 3]

test "two slides can swap two colors in three ways" {
  expect find(Group.p1.pattern(), 2) == [[keep, swap_two], [swap_two, keep], [swap_two, swap_two]]
}

test "third turns can't swap two colors, and quarter turns can't trade three" {
  expect find(Group.p3.pattern(), 2).is_empty()
  expect find(each(Group.p4, :p4m, :p4g).pattern(), 3).is_empty()
}

test "a scheme that leaves a color out is refused" {
  expect not uses_every_color([swap_two, keep], 3)
  expect not uses_every_color([swap_two, [0, 1, 3, 2]], 4)
  expect uses_every_color([[0, 1, 3, 2], [0, 2, 1, 3], swap_two], 4)
}

test "a renaming has to work for all the moves at once" {
  forward: Trade = [1, 2, 0, 3]
  backward: Trade = [2, 0, 1, 3]
  expect is_renaming([forward, forward], [backward, backward], trades.all(3))
  expect not is_renaming([forward, forward], [forward, backward], trades.all(3))
}

// The textbooks count two schemes as one if sliding, turning, flipping or stretching the pattern
// makes one into the other. These are the counts for two, three and four colors, as in Wieting's
// "The Mathematical Theory of Chromatic Plane Ornaments".
table textbook_counts(group: Group) -> [Int; 3] {
  :p1   => [1, 1, 2]
  :p2   => [2, 1, 3]
  :pm   => [5, 2, 10]
  :pg   => [2, 2, 4]
  :cm   => [3, 2, 7]
  :pmm  => [5, 1, 13]
  :pmg  => [5, 2, 11]
  :pgg  => [2, 1, 4]
  :cmm  => [5, 1, 11]
  :p4   => [2, 0, 5]
  :p4m  => [5, 0, 13]
  :p4g  => [3, 0, 7]
  :p3   => [0, 2, 1]
  :p3m1 => [1, 2, 1]
  :p31m => [1, 2, 1]
  :p6   => [1, 2, 1]
  :p6m  => [3, 2, 2]
}

expect [0, 1, 2].map(i => Group.all.sum(group => textbook_counts(group)[i])) == [46, 23, 96]

// A motion, and the steps that make it. Steps count through the moves, and then their inverses.
data Route { motion: Motion, steps: List<Size> }

// Returns a route to each motion that takes at most three of these moves.
fn short_routes(moves: [Motion]) -> List<Route> {
  both_ways = moves + moves.map(m => m.inverse())
  var routes: List<Route> = [Route { motion: motion.stay, steps: [] }]
  for _ in 0..3 {
    for route in copy routes {
      for index, step in both_ways {
        reached = route.motion.then(step)
        if routes.all(known => known.motion != reached) {
          routes.push(Route { motion: reached, steps: route.steps + [index] })
        }
      }
    }
  }

  routes
}

fn kind(m: Motion) -> (Int, Int, Bool) {
  (m.xx + m.yy, m.xx * m.yy - m.xy * m.yx, m.then(m) == motion.stay)
}

// Returns other choices of basic moves that obey the same rules and make the same group. Each is
// what the basic moves become when the pattern is moved or stretched.
fn other_basic_moves(pattern: Pattern) -> List<List<Route>> {
  basic = pattern.moves.map(move => move.motion)
  routes = short_routes(basic)
  var choices: List<List<Route>> = [[]]
  for original in basic {
    alike = routes.filter(route => kind(route.motion) == kind(original))
    choices = choices.flat_map(first => alike.map(last => first + [last]))
  }

  choices.filter(choice => {
    moves = choice.map(route => route.motion)
    if pattern.rules.any(rule => effect(moves, rule.left) != effect(moves, rule.right)) {
      return false
    }

    reached = short_routes(moves).map(route => route.motion)
    basic.all(original => reached.has(original))
  })
}

fn trade_along(scheme: [Trade], steps: [Size]) -> Trade {
  var trade = keep
  for edit color in trade { color = color_after(scheme, steps, color) }
  trade
}

fn count_textbook_classes(schemes: [Scheme], others: [List<Route>], count: ColorCount) -> Int {
  renamings = trades.all(count)
  var classes = List.filled_by(schemes.size, i => i)
  for i, scheme in schemes {
    both_ways = scheme + scheme.map(trades.inverse)
    for other in others {
      moved: Scheme = other.map(route => trade_along(both_ways, route.steps))
      j = schemes.find_where(known => is_renaming(known, moved, renamings))
        else panic("a scheme is missing")
      (from, to) = (classes[i], classes[j])
      classes = classes.map(class => if class == from { to } else { class })
    }
  }

  Set.of(classes).size
}

test "the schemes fall into the textbooks' 46, 23 and 96 kinds" {
  group = each(Group.all)
  pattern = group.pattern()
  others = other_basic_moves(pattern)
  for count in 2..=4 {
    expect count_textbook_classes(find(pattern, count), others, count)
      == textbook_counts(group)[count - 2]
  }
}
