// Reads a finished SVG back, so that tests can judge it only by what's drawn.
import vectors { vec2 }
import ../geometry { Spot, Transform }

// One copy of the motif.
pub data Drawn { transform: Transform, fill: Text, stroke: Text }

// A key's small drawing of a move. Its tiles and copies are in the swatch's coordinates.
pub data Sketch {
  placement: Transform,  // This takes them to their place in the whole picture.
  first_tile: List<Spot>,
  moved_tile: List<Spot>,
  copies: List<Drawn>,
}

pub data Panel {
  name: Text,
  // Each leads from the color of a dot on the left to one on the right.
  arrows: List<(Text, Text)>,
  sketch: Sketch,
}

pub data Picture {
  title: Text,
  paper: Text,
  pen: Text,  // This is the color of the key's lettering.
  motif: List<Spot>,
  copies: List<Drawn>,
  heading: Text,
  panels: List<Panel>,
}

pub fn parse(svg: Str) -> Picture {
  key = after(svg, `<g id="key" transform="translate(`)

  // A group for each panel is followed by one for its sketch.
  groups = key.split_text(`<g transform="translate(`)
  panels = List.filled_by(groups.size / 2, i => {
    read_panel(groups[2 * i + 1], groups[2 * i + 2], read_shift(key))
  })

  Picture {
    title: between(svg, "<title>", "</title>"),
    paper: between(after(svg, "</defs>"), `fill="`, `"`),
    pen: between(key, `fill="`, `"`),
    motif: read_corners(after(svg, `<polygon id="motif"`)),
    copies: read_copies(between(svg, `<g id="swatch"`, "</g>")),
    heading: read_label(key),
    panels,
  }
}

// A repeat or a sheet. Its lengths are in millimeters.
pub data Print {
  size: Spot,
  paper: Text,
  motif: List<Spot>,
  stroke_width: F64,
  copies: List<Drawn>,
}

// Expects a page whose unit is a millimeter, with paper all over it and copies cut at its edges,
// and nothing else.
pub fn parse_print(svg: Str) -> Print {
  lines = svg.lines()
  (width, height) = (between(svg, ` width="`, `mm"`), between(svg, ` height="`, `mm"`))
  page = "<rect width=\"{width}\" height=\"{height}\""
  expect lines[0].ends_with(" viewBox=\"0 0 {width} {height}\">")
  expect lines[4] == "<clipPath id=\"edge\">{page}/></clipPath>"
  expect lines[6].starts_with("{page} fill=") and lines[7] == `<g clip-path="url(#edge)">`
  expect lines[8..lines.size - 2].all(line => line.starts_with(`<use xlink:href="#motif" `))
  expect svg.ends_with("\n</g>\n</svg>\n")

  polygon = after(svg, `<polygon id="motif"`)
  Print {
    size: vec2(read_number(width), read_number(height)),
    paper: between(lines[6], `fill="`, `"`),
    motif: read_corners(polygon),
    stroke_width: read_attribute(polygon, "stroke-width"),
    copies: read_copies(svg),
  }
}

pub fn Print.motif_length(self) -> F64 { longest_distance(@motif) }

fn longest_distance(spots: [Spot]) -> F64 {
  spots.flat_map(a => spots.map(b => (a - b).length())).max() else panic("no corners")
}

// Expects the print to be a swatch, scaled about its middle, as far as they both reach.
pub fn Print.expect_swatch(self, swatch: Picture) {
  scale = @motif_length() / longest_distance(swatch.motif)
  expect @paper == swatch.paper and (@stroke_width / scale - 1.0).abs() < 1e-5
  expect @motif.size == swatch.motif.size
  for i, corner in swatch.motif {
    expect (@motif[i].scale(1.0 / scale) - corner).length() < 1e-3
  }

  var compared = 0
  for drawn in swatch.copies {
    spot = drawn.transform.apply(swatch.middle()).scale(scale)
    if not (0.0 < spot.x < @size.x and 0.0 < spot.y < @size.y) { continue }

    twin = @copies.first_where(other => {
      (other.transform.apply(swatch.middle().scale(scale)) - spot).length() < 0.01 * scale
    }) else panic("a copy is missing")

    expect twin.fill == drawn.fill and twin.stroke == drawn.stroke
    expect are_alike(Transform { ..twin.transform, shift: drawn.transform.shift }, drawn.transform)
    compared += 1
  }

  expect compared > 0
}

// Returns a spot inside the first copy.
pub fn Picture.middle(self) -> Spot { (@motif[0] + @motif[1] + @motif[2]).scale(1.0 / 3.0) }

// Expects the motif to be this polygon, corner for corner, after a slide, a turn and a change of
// size. Returns that turn, in degrees.
pub fn Picture.expect_shape(self, polygon: [Spot]) -> F64 {
  expect @motif.size == polygon.size

  // The first corner and the one that's farthest from it settle where all the others belong.
  far = polygon.find_max_by(corner => (corner - polygon[0]).length()) else panic("no corners")
  (given, drawn) = (polygon[far] - polygon[0], @motif[far] - @motif[0])
  turn = vec2(given.dot(drawn), given.cross(drawn)).scale(1.0 / given.length_squared())
  for i, corner in polygon {
    expect (@motif[0] + (corner - polygon[0]).rotate(turn) - @motif[i]).length() < 1e-3
  }

  turn.y.atan2(turn.x).to_degrees()
}

// Returns the color of the copy that this transform draws.
pub fn Picture.color_of(self, transform: Transform) -> Text {
  found = @copies.first_where(drawn => are_alike(drawn.transform, transform))
    else panic("a copy is missing")
  found.fill
}

// Moves the picture onto itself, and pairs each copy's color with that of the copy that it lands
// on. A copy that's moved off the swatch is left out.
pub fn Picture.color_pairs(self, move: Transform) -> List<(Text, Text)> {
  places = @copies.map(drawn => drawn.transform.apply(@middle()))
  var pairs = List<(Text, Text)>()
  for i, place in places {
    moved = move.apply(place)
    if moved.max_abs_component() > 470.0 { continue }
    j = places.find_where(other => (other - moved).length() < 0.1) else panic("a copy is missing")
    pairs.push((@copies[i].fill, @copies[j].fill))
  }

  pairs
}

pub fn Picture.outlines(self) -> List<List<Spot>> {
  @copies.map(drawn => @motif.map(corner => drawn.transform.apply(corner)))
}

// Whether some slide lays this picture on another, to within a pixel, if colors may be renamed.
pub fn Picture.repeats(self, other: Picture) -> Bool {
  (mine, theirs) = (@outlines(), other.outlines())
  (from, to) = (mine.map(box_center), theirs.map(box_center))

  // A longer slide is one of these followed by a slide of the group.
  slides = to.map(spot => spot - from[0]).filter(slide => slide.length() < 200.0)
  slides.any(slide => {
    var pairs = List<(Text, Text)>()
    for i, outline in mine {
      if (from[i] + slide).max_abs_component() > 440.0 { continue }
      j = to.find_where(spot => (spot - slide - from[i]).length() < 1.0) else return false
      if outline.any(corner => distance_to(theirs[j], corner + slide) > 1.0) { return false }
      pairs.push((@copies[i].fill, other.copies[j].fill))
    }

    is_one_to_one(pairs)
  })
}

// Whether the pairs never match one color with two others, in either direction.
pub fn is_one_to_one(pairs: [(Text, Text)]) -> Bool {
  distinct = Set.of(pairs).keys()
  distinct.all(a => distinct.all(b => (a.0 == b.0) == (a.1 == b.1)))
}

pub fn box_center(outline: [Spot]) -> Spot {
  (low, high) = geometry.bounds(outline)
  low.mix(high, 0.5)
}

pub fn distance_to(outline: [Spot], spot: Spot) -> F64 {
  var least = F64.infinity(), from = outline[outline.size - 1]
  for to in outline {
    edge = to - from
    along = if to == from { 0.0 } else { (spot - from).dot(edge) / edge.length_squared() }
    least = min(least, (from + edge.scale(along.clamp(0.0, 1.0)) - spot).length_squared())
    from = to
  }

  least.sqrt()
}

// The SVG's numbers have four decimal places.
pub fn are_close(a: [Spot], b: [Spot]) -> Bool {
  a.size == b.size and List.filled_by(a.size, i => (a[i] - b[i]).length()).all(gap => gap < 1e-4)
}

pub fn are_alike(a: Transform, b: Transform) -> Bool {
  are_close([a.x_axis, a.y_axis, a.shift], [b.x_axis, b.y_axis, b.shift])
}

fn read_panel(panel: Str, sketch: Str, key_shift: Spot) -> Panel {
  tiles = sketch.lines().filter(line => line.starts_with("<polygon"))
  scale = read_number(between(sketch, "scale(", ")"))
  placement = Transform {
    x_axis: vec2(scale, 0.0),
    y_axis: vec2(0.0, scale),
    shift: key_shift + read_shift(panel) + read_shift(sketch),
  }

  [solid, dashed] = tiles else panic("a sketch has two tiles")
  expect not solid.contains("stroke-dasharray") and dashed.contains("stroke-dasharray")
  (first_tile, moved_tile) = (read_corners(solid), read_corners(dashed))
  Panel {
    name: read_label(panel),
    arrows: read_arrows(panel),
    sketch: Sketch { placement, first_tile, moved_tile, copies: read_copies(sketch) },
  }
}

// Expects a row for each arrow, so that no dot hides another.
fn read_arrows(panel: Str) -> List<(Text, Text)> {
  var arrows = List<(Text, Text)>(), previous_bottom = 0.0
  for row in panel.lines().filter(line => line.starts_with("<circle")) {
    [_, from, to] = row.split_text("<circle") else panic("a row has two dots")
    (y, radius) = (read_attribute(from, "cy"), read_attribute(from, "r"))
    expect radius > 5.0 and y - radius > previous_bottom and read_attribute(to, "cy") == y
    expect read_attribute(from, "cx") + 2.0 * radius < read_attribute(to, "cx")
    previous_bottom = y + radius
    arrows.push((between(from, `fill="`, `"`), between(to, `fill="`, `"`)))
  }

  arrows
}

fn read_attribute(element: Str, name: Str) -> F64 {
  read_number(between(element, " {name}=\"", `"`))
}

fn read_corners(polygon: Str) -> List<Spot> { read_spots(between(polygon, `points="`, `"`)) }

fn read_copies(group: Str) -> List<Drawn> {
  group.split_text("<use")[1..].map(element => {
    columns = read_spots(between(element, "matrix(", ")"))
    transform = Transform { x_axis: columns[0], y_axis: columns[1], shift: columns[2] }
    Drawn {
      transform,
      fill: between(element, `fill="`, `"`),
      stroke: between(element, `stroke="`, `"`),
    }
  })
}

fn read_label(group: Str) -> Str { between(after(group, "<text"), ">", "<") }

// The text begins just inside a `translate(`.
fn read_shift(text: Str) -> Spot { read_spots(text.cut(')').0.replace(" ", ","))[0] }

fn read_spots(text: Str) -> List<Spot> {
  text.split(' ').map(pair => {
    numbers = pair.split(',').map(read_number)
    vec2(numbers[0], numbers[1])
  })
}

fn read_number(word: Str) -> F64 { word.to_float() else panic("{word} isn't a number") }

fn after(text: Str, start: Str) -> Str { text.cut_text(start).1 else panic("there's no {start}") }

fn between(text: Str, start: Str, end: Str) -> Str { after(text, start).cut_text(end).0 }
