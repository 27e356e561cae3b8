// Reads a sheet's SVG back, and measures what a viewer would put on the paper. It shares no code
// or constant with the program.

// An element, with the fill and the transforms that it inherits, and the text that it begins with.
pub data Shape {
  tag: Text = "",
  attributes: Map<Text, Text> = Map(),
  fill: Text = "",
  transform: Text = "",
  words: Text = "",
}

// A place on the paper, in hundredths of a unit from the left edge and above the floor.
pub data Point { x: Int, height: Int }

pub fn Point.distance_to(self, other: Point) -> F64 {
  F64(other.x - @x).hypot(F64(other.height - @height))
}

const floor = 860.0

// The elements are in the order in which they're painted.
pub fn shapes_of(svg: Str) -> List<Shape> {
  var shapes = List<Shape>(), parents: List<Shape> = [Shape {}]
  for element in svg.split('<') {
    (opening, some(words)) = element.cut('>') else continue
    if opening.starts_with("/") {
      _ = parents.pop()
      continue
    }

    parent = parents[parents.size - 1]
    (tag, rest) = opening.cut(' ')
    attributes = attributes_of(rest else "")
    fill = attributes.get("fill") else parent.fill
    transform = parent.transform + (attributes.get("transform") else "")
    shape = Shape { tag, attributes, fill, transform, words }
    shapes.push(shape)
    if not opening.ends_with("/") { parents.push(shape) }
  }

  shapes
}

fn attributes_of(text: Str) -> Map<Text, Text> {
  var attributes = Map<Text, Text>(), rest = text
  while rest.cut('=') is (name, some(quoted)) {
    (value, some(after)) = quoted[1..].cut_text(quoted[..1]) else panic("a quote isn't closed")
    attributes[name.trim()] = value
    rest = after
  }

  attributes
}

pub fn find(shapes: [Shape], id: Str) -> Size {
  shapes.find_where(shape => shape.get("id") == id) else panic("there's no such id")
}

pub fn Shape.get(self, name: Str) -> Str {
  if @attributes.get(name) is some(value) { value } else { "" }
}

pub fn Shape.number(self, name: Str) -> F64 { numbers_in(@get(name))[0] }

pub fn numbers_in(text: Str) -> List<F64> {
  text.replace(",", "").words().map(word => word.to_float() else panic("not a number"))
}

// Where the element's own coordinates are on the paper.
pub fn Shape.point(self, own_x: F64, own_y: F64) -> Point {
  var x = own_x, y = own_y
  for step in @transform.split(')').list().reversed() {
    (name, some(arguments)) = step.cut('(') else continue
    by = numbers_in(arguments)
    (x, y) = match name.trim() {
      "translate" => (x + by[0], y + by[1])
      "scale" => (x * by[0], y * by[by.size - 1])
      "rotate" => {
        angle = by[0].to_radians()
        (pivot_x, pivot_y) = if by.size == 3 { (by[1], by[2]) } else { (0.0, 0.0) }
        (across, down) = (x - pivot_x, y - pivot_y)
        (
          pivot_x + across * angle.cos() - down * angle.sin(),
          pivot_y + across * angle.sin() + down * angle.cos(),
        )
      }
      else => panic("the ruler doesn't know this transform")
    }
  }

  Point { x: hundredths(x), height: hundredths(floor - y) }
}

fn hundredths(units: F64) -> Int { (units * 100.0).round().to_int() else panic("too far") }

// The corners of a rectangle, or of a path as far as its first curve.
pub fn Shape.corners(self) -> List<Point> {
  if @tag == "rect" {
    (left, top) = (@number("x"), @number("y"))
    (right, bottom) = (left + @number("width"), top + @number("height"))
    return [@point(left, top), @point(right, top), @point(right, bottom), @point(left, bottom)]
  }

  var points = List<Point>(), x = 0.0, y = 0.0, rest = @get("d")
  while rest.get(0) is some(command) and "MLlHhVv".has(command) {
    end = 1 + (rest.bytes[1..].find_where(byte => byte.is_letter()) else rest.size - 1)
    for step in numbers_in(rest[1..end]).chunks(if "MLl".has(command) { 2 } else { 1 }) {
      (x, y) = match command {
        'M' | 'L' => (step[0], step[1])
        'l' => (x + step[0], y + step[1])
        'H' => (step[0], y)
        'h' => (x + step[0], y)
        'V' => (x, step[0])
        else => (x, y + step[0])
      }

      points.push(@point(x, y))
    }

    rest = rest[end..]
  }

  points
}

// In square units, by the shoelace formula.
pub fn Shape.area(self) -> F64 {
  points = @corners()
  var twice = 0
  for at, point in points {
    next = points[(at + 1) % points.size]
    twice += next.x * point.height - point.x * next.height
  }

  F64(twice.abs()) / 20_000.0
}

// The heights of a shape's lower and upper edges.
pub data Span { low: Int, high: Int }

// The shape's span at each whole unit across the paper that it reaches.
pub fn Shape.spans(self) -> Map<Int, Span> {
  points = @corners()
  var spans = Map<Int, Span>()
  for at in 1..points.size {
    (from, to) = (points[at - 1], points[at])
    if from.x == to.x { continue }
    for column in min(from.x, to.x).ceil_div(100)..=max(from.x, to.x).floor_div(100) {
      height = from.height + (to.height - from.height) * (column * 100 - from.x) / (to.x - from.x)
      edit span = spans.get_or_insert(column, Span { low: height, high: height })
      span = Span { low: min(span.low, height), high: max(span.high, height) }
    }
  }

  spans
}

// An upright rectangle, measured as a Point is.
pub data Bounds { left: Int, low: Int, right: Int, high: Int }

pub fn Shape.bounds(self) -> Bounds {
  points = @corners()
  (xs, heights) =
    (points.map(point => point.x).sorted(), points.map(point => point.height).sorted())
  Bounds { left: xs[0], low: heights[0], right: xs[xs.size - 1], high: heights[heights.size - 1] }
}

pub fn Bounds.overlaps(self, other: Bounds) -> Bool {
  max(@left, other.left) < min(@right, other.right)
    and max(@low, other.low) < min(@high, other.high)
}

// A flag's full title, its cloth, the band round its toothpick and its lines of lettering.
pub data Flag { title: Text, cloth: Shape, band: Shape, lines: List<Shape> }

pub fn flags_of(shapes: [Shape]) -> List<Flag> {
  var flags = List<Flag>()
  for at, shape in shapes {
    if shape.tag != "title" { continue }
    count = shapes[at + 3..].find_where(next => next.tag != "text") else panic("a heading follows")
    lines = copy shapes[at + 3..at + 3 + count]
    flags.push(Flag { title: shape.words, cloth: shapes[at + 1], band: shapes[at + 2], lines })
  }

  flags
}

// How many flags have one that's stuck on later over some part of them.
pub fn covered_flags(shapes: [Shape]) -> Int {
  cloths = flags_of(shapes).map(flag => flag.cloth.bounds())
  var count = 0
  for at, cloth in cloths {
    if cloths[at + 1..].any(later => later.overlaps(cloth)) { count += 1 }
  }

  count
}

test "the ruler follows fills and transforms" {
  shapes = shapes_of(
    `<g fill='red' transform='translate(1 860) scale(1 -.5)'><path d="M0 0l2 8 2 -8z"/></g><path/>`
  )
  expect shapes.map(shape => shape.fill) == ["red", "red", ""]
  expect shapes[1].area() == 8.0
  expect shapes[1].spans().get(2) == Span { low: 200, high: 200 }
}

test "the ruler follows an even scale, and a turn about a point" {
  shape = shapes_of("<g transform='rotate(90 10 860) scale(2)'/>")[0]
  expect shape.point(6.0, 430.0) == Point { x: 1000, height: -200 }
}
