import ./motion { stay }

fn effect(pattern: Pattern, sequence: [Size]) -> Motion {
  var total = stay
  for index in sequence { total = total.then(pattern.moves[index].motion) }
  total
}

test "every rule is true of the moves themselves" {
  pattern = each(Group.all).pattern()
  for rule in pattern.rules {
    expect effect(pattern, rule.left) == effect(pattern, rule.right)
  }
}

// Returns every motion that takes at most eight moves.
fn nearby_motions(pattern: Pattern) -> List<Motion> {
  var found = Set.of([stay])
  for _ in 0..8 {
    for known in found.keys() {
      for step in pattern.motions_both_ways() { found.add(known.then(step)) }
    }
  }

  found.keys()
}

fn is_flipped(m: Motion) -> Bool { m.xx * m.yy - m.xy * m.yx < 0 }

fn is_mirror(m: Motion) -> Bool { is_flipped(m) and m.then(m) == stay }

// Returns how many times a turn goes into a full circle, or 1 if the motion isn't a turn.
fn turn_order(m: Motion) -> Int {
  if is_flipped(m) { return 1 }
  match m.xx + m.yy {
    -2 => 2
    -1 => 3
    0 => 4
    1 => 6
    else => 1
  }
}

// Names a group by the usual flow chart, which asks only about its turns, mirrors and glides.
fn identify(motions: [Motion]) -> Group {
  order = motions.map(turn_order).max() else panic("there are no motions")
  mirrors = motions.filter(is_mirror)
  directions = Set.of(mirrors.map(m => (m.xx, m.xy, m.yx, m.yy))).size
  has_glide = motions.any(is_flipped)

  // A center is on two mirrors if its turn is one of them followed by the other.
  products = Set.of(mirrors.flat_map(a => mirrors.map(b => a.then(b))))
  are_centers_on_mirrors = motions.all(m => turn_order(m) == 1 or not is_near(m) or products.has(m))

  // A glide is off the mirrors if its square is that of no mirror followed by a slide along it.
  slides = motions.filter(m => m.xx + m.yy == 2)
  slide_squares = Set.of(slides.map(m => m.then(m)))
  has_glide_off_mirrors =
    motions.any(m => is_flipped(m) and is_near(m) and not slide_squares.has(m.then(m)))

  match (order, directions) {
    (1, 0) => if has_glide { :pg } else { :p1 }
    (1, _) => if has_glide_off_mirrors { :cm } else { :pm }
    (2, 0) => if has_glide { :pgg } else { :p2 }
    (2, 1) => :pmg
    (2, _) => if are_centers_on_mirrors { :pmm } else { :cmm }
    (3, 0) => :p3
    (3, _) => if are_centers_on_mirrors { :p3m1 } else { :p31m }
    (4, 0) => :p4
    (4, _) => if directions == 4 { :p4m } else { :p4g }
    (_, 0) => :p6
    else => :p6m
  }
}

// The mirrors and slides that explain a motion from farther away may take more than eight moves.
fn is_near(m: Motion) -> Bool { m.shift.x.abs() <= 12 and m.shift.y.abs() <= 12 }

test "each group's moves make the group of that name" {
  group = each(Group.all)
  expect identify(nearby_motions(group.pattern())) == group
}

expect Group.all.size == 17
