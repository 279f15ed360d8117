import server/scenarios { run_command }
import ./testing/command { expect_list, expect_refused, refusal, run_tool, saved, with_motif }
import ./testing/picture
import ./testing/shapes

const triangle: List<Spot> = [vec2(-1.0, -0.5), vec2(1.0, -0.5), vec2(-1.0, 0.5)]

test "any layout, size and position give the same motif" {
  text = each(
    "0,0 4,0 0,2",
    "# a ramp\r\n0 0\r\n4, 0  # its tip\r\n\r\n\t0 2\r\n",
    "\u{feff}-7,10.5 -3,10.5 -7,12.5",
    "-1.6e308,-0.8e308 1.6e308,-0.8e308 -1.6e308,0.8e308",
    "0,0 4e-300,0 0,2e-300",
  )
  expect parse(text).corners == triangle
}

test "a comment ends at a carriage return" {
  expect parse("0,0 4,0 4,3  # the body\r2,5 0,3  # the tail\r") == parse("0,0 4,0 4,3 2,5 0,3")
}

// These are all that Unicode says must end a line.
table LineEnd         | text: Str {
  line_feed           | "\n"
  carriage_return     | "\r"
  both                | "\r\n"
  vertical_tab        | "\u{b}"
  form_feed           | "\u{c}"
  next_line           | "\u{85}"
  line_separator      | "\u{2028}"
  paragraph_separator | "\u{2029}"
}

data Line { x: i8, y: i8, has_comment: Bool, end: LineEnd }

test "every line is read and counted, however it ends" (lines: List<Line>) {
  var text = "", numbers = List<F64>()
  for line in lines {
    comment = if line.has_comment { " # was 7,7" } else { "" }
    text.add("{line.x},{line.y}{comment}{line.end.text}")
    numbers.extend([F64(line.x), F64(line.y)])
  }

  expect read_numbers(text) == numbers
  expect read_numbers("{text}oops") fails :not_a_number(lines.size + 1, "oops")
}

// The spellings of a number, and of the gap between two, in SVG 1.1's grammar for a list of points.
table Spelling      | digits: Str | value: F64 {
  whole             | "12"        | 12.0
  decimal           | "1.5"       | 1.5
  bare_fraction     | ".5"        | 0.5
  bare_point        | "3."        | 3.0
  exponent          | "2e1"       | 20.0
  positive_exponent | "2e+2"      | 200.0
  negative_exponent | "25e-2"     | 0.25
  capital_exponent  | "7.5E-1"    | 0.75
}

table Sign | text: Str | factor: F64 {
  unsigned | ""        | 1.0
  plus     | "+"       | 1.0
  minus    | "-"       | -1.0
}

table Gap      | text: Str {
  comma        | ","
  space        | " "
  tab          | "\t"
  spaced_comma | " , "
  new_line     | ",\r\n"
}

test "numbers are read as in an SVG polygon" (written: List<(Gap, Sign, Spelling)>) {
  is_compact = each(false, true)
  var text = ""
  for (gap, sign, spelling) in written {
    if not text.is_empty() and not (is_compact and sign == :minus) { text.add(gap.text) }
    text.add("{sign.text}{spelling.digits}")
  }

  expect read_numbers(text) == written.map(((_, sign, spelling)) => sign.factor * spelling.value)
}

expect parse("0,0 4-1 1-3") == parse("0,0 4,-1 1,-3")
expect parse("0,0 1,1 1,0 0,1").corners.size == 4  // The outline may cross itself.
expect parse("") fails :too_few_points
expect parse("0,0 1,1") fails :too_few_points
expect parse("0,0 1,1 2,0 3") fails :missing_y
expect parse("0,0\n1,nan 2,0") fails :not_a_number(2, "nan")
expect parse("0,0 1,1e999 2,0") fails :not_a_number(1, "1e999")
expect parse("0,0 4--1 1,3") fails :not_a_number(1, "4--1")
expect parse("0,0 4- 1 1,3") fails :not_a_number(1, "4-")
expect parse("0,0 é-1 1,3") fails :not_a_number(1, "é-1")
expect parse("0,0 4.5.3 1,3") fails :not_a_number(1, "4.5.3")  // This may be a slip for 4.5,3.
expect parse("5,5 5,5 5,5") fails :flat
expect parse("0.1,0.3 0.2,0.6 0.7,2.1") fails :flat
expect parse("0,0 3,1 0,0 0,2 0,0 0.9,0.3") fails :empty

test "a little fill is enough, down to the limit" {
  (points, is_accepted) = each(
    ("0,0 4,0 0,2 0,0 -9,-9", true),         // It has a whisker.
    ("0,0 4,0 0,2 0,0 4,0 0,2", true),       // It's traced twice.
    ("0,0 9,0 0,1.01 0,1000 0,1.01", true),  // Its body is a thousandth of its height.
    ("0,0 9,0 0,0.5 0,1000 0,0.5", false),
    ("0,0 1,0 0,0 0,1 1.1e-9,0", true),  // The way back misses by a billionth.
    ("0,0 1,0 0,0 0,1 0.9e-9,0", false),
  )
  if is_accepted { _ = parse(points) } else { expect parse(points) fails :empty }
}

test "any numbers are refused, or give corners of a usable size" (points: List<(F64, F64)>) {
  motif = parse(points.map(((x, y)) => "{x},{y}").join(" ")) catch _ { return }
  expect motif.corners.size == points.size
  expect motif.corners.all(corner => corner.is_finite() and corner.max_abs_component() <= 2.0)
  expect motif.corners.any(corner => corner.max_abs_component() >= 0.5)
}

type FewPlaces = Int where -3 <= it <= 3
type Place = (Int, Int)

// An outline on a grid has nothing to fill just when it takes each shortest step between two of the
// grid's places as often one way as the other.
fn goes_back_over_itself(places: [Place]) -> Bool {
  var taken = Map<(Place, Place), Int>()
  for i, (x, y) in places {
    (next_x, next_y) = places[(i + 1) % places.size]
    steps = (next_x - x).gcd(next_y - y)
    for step in 0..steps {
      (right, down) = ((next_x - x) / steps, (next_y - y) / steps)
      from = (x + step * right, y + step * down)
      to = (from.0 + right, from.1 + down)
      taken.get_or_insert((from, to), 0) += 1
      taken.get_or_insert((to, from), 0) -= 1
    }
  }

  taken.all((_, count) => count == 0)
}

// Leads from the last place to the first, and also stops halfway along each stretch.
fn way_back(places: [Place]) -> List<Place> {
  var back = List<Place>()
  for i in reverse 1..places.size {
    (from, to) = (places[i], places[i - 1])
    back.extend([((from.0 + to.0) / 2, (from.1 + to.1) / 2), to])
  }

  back
}

test "an outline is refused just when it has nothing to fill" (
  drawn: List<(FewPlaces, FewPlaces)>,
  other: List<(FewPlaces, FewPlaces)>,
) {
  path: List<Place> = drawn.map(((x, y)) => (2 * x, 2 * y))
  extra: List<Place> = other.map(((x, y)) => (2 * x, 2 * y))
  closed = path + path.first_items(1)
  places: List<Place> = each(
    path,
    path + path,
    path + way_back(path),
    closed + way_back(closed),
    closed + extra + way_back(extra) + way_back(closed),
    path + extra + way_back(path),
    closed + path.map(((x, y)) => (-x, y)),  // The two loops' areas cancel.
  )

  // Tenths and turns both leave rounding errors.
  corners = places.map(((x, y)) => vec2(F64(x + 70) / 10.0, F64(y) / 10.0))
  refusal: Text = {
    _ = parse(shapes.text(shapes.turned(corners, each(0.0, 33.3, 90.0))))
    ""
  } catch e {
    e.message()
  }

  expect refusal.is_empty() == not goes_back_over_itself(places)
}

test "a saved swatch shows the polygon in the motif's file" with scenarios {
  with_motif("# An arrow\n0,1 5,1 5,0\n8,2  # its tip\n5,4 0,2.5\n", () => {
    expect run_tool("pg red gold").exit_code == 0

    arrow = [(0.0, 1.0), (5.0, 1.0), (5.0, 0.0), (8.0, 2.0), (5.0, 4.0), (0.0, 2.5)]
    shown = picture.parse(saved("out/pg-2-colors-01.svg"))
    expect shown.expect_shape(arrow.map(((x, y)) => vec2(x, y))) == 0.0
  })
}

test "refuses a missing or damaged motif" with scenarios {
  with_motif("0,0\n4,l 1,3", () => {
    expect run_command("bird p1 red gold -o out") == refusal("bird: no such file or folder")
    expect_refused("p1 red gold", "motif.txt: line 2: expected a number, but got l")
  })
}

test "refuses points that don't make a polygon" with scenarios {
  (points, message) = each(
    ("0,0 4,1 1", "the last point has an x but no y"),
    ("0,0 4,1", "a motif needs at least three points"),
    ("0,0 4,1 8,2", "the points are all on one line"),
  )
  with_motif(points, () => expect_refused("p1 red gold", "motif.txt: {message}"))
}

test "refuses an outline that encloses nothing, even when no scheme exists" with scenarios {
  points = each("0,0 1,0 0,0 0,1", "0,0 6,2 1,4 0,0 1,4 6,2")
  arguments = "{each("p6", "p3")} red teal {each("", "--print 1 --size 40")}"
  with_motif(points, () => expect_refused(arguments, "motif.txt: the outline encloses nothing"))
}

test "accepts a figure eight, whose two loops run opposite ways" with scenarios {
  expected = """
    p6 has 1 scheme with 2 colors.
    The motif is symmetric, so it's set askew in its tile.

    p6-2-colors-01.svg
      sixth turn: red <-> teal
      lower third turn: no change

    """
  with_motif("0,0 4,4 4,0 0,4\n", () => expect_list("p6 red teal", expected))
}

test "the command reads minus signs as commas, and carriage returns as line ends" with scenarios {
  expected = """
    pgg has 3 schemes with 2 colors.

    pgg-2-colors-01.svg
      bottom right half turn: no change
      glide down: red <-> teal

    pgg-2-colors-02.svg
      bottom right half turn: red <-> teal
      glide down: no change

    pgg-2-colors-03.svg
      bottom right half turn: red <-> teal
      glide down: red <-> teal

    """
  with_motif("0,0 4-1  # its tip\r1-3\r", () => expect_list("pgg red teal", expected))
}

test "refuses a second decimal point, and says which line has it" with scenarios {
  message = "motif.txt: line 2: expected a number, but got 1.9.0"
  with_motif("0,0 6,2\r\n1,4 1.9.0 9\r\n", () => expect_refused("p6 red teal", message))
}
