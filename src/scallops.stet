// Cuts the foam's scalloped edges. This only decides how a tongue looks: whatever it proposes, the
// heap gives the tongue its exact area. Lengths here are in units, and heights go upward.
import random { Rng }
import ./foam { Area, Bed, Outline, Weight }
import ./paper

data Bubble { x: F64, y: F64, radius: F64 }

// Shapes a tongue that will lie on `levels`, which begin at its start.
pub fn outline(levels: [Int], area: Area, edit rng: Rng) -> Outline {
  require levels.size > paper.width

  wanted = units(area)
  length = tongue_length(wanted, units(levels[0]), edit rng)
  ground = levels[..length + 1].map(level => units(level))
  mean = wanted / F64(length)
  radius = (7.0 + mean * 0.36).clamp(7.0, 26.0)

  // The top follows a smoothed ground, so that it fills the scallops below and has its own.
  swell = List.filled_by(length + 1, at => swell_at(F64(at) / F64(length)))
  smooth = smoothed(ground, (radius * 1.8).to_int_clamped())
  top = scalloped(List.filled_by(length + 1, at => smooth[at] + mean * swell[at]), radius, edit rng)
  depths = fitted(List.filled_by(length + 1, at => top[at] - ground[at]), swell, wanted)

  deepest = depths.max_by(depth => depth) else panic("a tongue has columns")
  depths[1..length].map(depth => Weight((depth / deepest * 1e6).to_int_clamped(1, 1_000_000)))
}

fn units(hundredths: Int) -> F64 { F64(hundredths) / F64(foam.per_unit) }

// A tongue that lands high on the heap runs further, as it slides down the front.
fn tongue_length(area: F64, height: F64, edit rng: Rng) -> Int {
  length = ((area * 4.5).sqrt() + height * 0.5) * (0.8 + 0.4 * rng.float())
  length.to_int_clamped(24, paper.width)
}

// A tongue's thickness, over its mean, at a fraction of its length: a thin tail and a plump nose.
fn swell_at(along: F64) -> F64 { 1.9 * along.pow(0.6) * (1.0 - along.powi(4)).pow(0.85) }

// A moving average, which narrows toward the ends so as to leave them where they are.
fn smoothed(heights: [F64], reach: Int) -> List<F64> {
  var sums: List<F64> = [0.0]
  for at, height in heights { sums.push(sums[at] + height) }
  List.filled_by(heights.size, at => {
    side = min(reach, min(at, heights.size - 1 - at))
    (sums[at + side + 1] - sums[at - side]) / F64(2 * side + 1)
  })
}

// The top edge of a string of bubbles that's laid along a curve.
fn scalloped(curve: [F64], radius: F64, edit rng: Rng) -> List<F64> {
  var top = curve.map(height => height - radius * 0.8)
  for bubble in bubbles_along(curve, radius, edit rng) {
    left = (bubble.x - bubble.radius).ceil().to_int_clamped(0, curve.size)
    right = (bubble.x + bubble.radius + 1.0).to_int_clamped(0, curve.size)
    for at in left..right {
      rise = max(bubble.radius.powi(2) - (F64(at) - bubble.x).powi(2), 0.0).sqrt()
      top[at] = max(top[at], bubble.y + rise)
    }
  }

  top
}

// Starts from the nose, so that a tongue always ends in a round bubble.
fn bubbles_along(curve: [F64], usual_radius: F64, edit rng: Rng) -> List<Bubble> {
  end = F64(curve.size - 1)
  var bubbles = List<Bubble>(), to_next = usual_radius * 0.7
  for at in reverse 1..curve.size - 1 {
    slope = (curve[at + 1] - curve[at - 1]) / 2.0
    stride = (1.0 + slope * slope).sqrt()
    to_next -= stride
    if to_next > 0.0 { continue }

    // Each is sunk at right angles to the curve, so that the scallops stay round on a slope.
    radius = usual_radius * (0.72 + 0.55 * rng.float())
    x = F64(at) + radius * 0.7 * slope / stride
    y = curve[at] - radius * 0.7 / stride
    bubbles.push(Bubble { x, y, radius: min(radius, min(x, end - x)) })
    to_next = (radius + usual_radius) * 0.8
  }

  bubbles
}

// Raises or lowers the top until it holds about the right area, so that sharing out the exact area
// hardly stretches the scallops. A tongue keeps some thickness all along, and so stays one piece.
fn fitted(depths: [F64], swell: [F64], area: F64) -> List<F64> {
  least = area / F64(depths.size) * 0.2 + 0.001
  var lifted = copy depths
  for _ in 0..4 {
    missing = area - lifted.sum(depth => depth)
    for at, edit depth in lifted {
      depth = max(depth + missing / F64(depths.size) * swell[at], least * swell[at])
    }
  }

  lifted
}

// The dribble is a string of beads that repeats on every sheet, and so meets itself at each join.
pub fn dribble() -> Bed {
  var rng = random.new(1)
  beads = scalloped(List.filled(paper.width + 1, 10.0), 9.0, edit rng)
  bed_of(beads)
}

// The first sheet's plain foam runs from the crater, down the cone and off the table, into the
// dribble.
pub fn spill() -> Bed {
  var rng = random.new(2)
  course = List.filled_by(paper.width + 1, column => spill_height(F64(column - paper.crater)))
  fall = bed_of(scalloped(smoothed(course, 14), 10.0, edit rng))
  beads = dribble()
  List.filled_by(paper.width, column => max(fall[column], beads[column]))
}

// Heights at distances from the crater.
const spill_course: List<(F64, F64)> = [
  (-40.0, 312.0),
  (0.0, 330.0),
  (32.0, 322.0),
  (125.0, 200.0),
  (170.0, 180.0),
  (250.0, 55.0),
  (370.0, 0.0),
]

fn spill_height(distance: F64) -> F64 {
  next = spill_course.find_where(point => point.0 > distance) else return 0.0
  (x1, y1) = spill_course[next]
  if next == 0 { return y1 }
  (x0, y0) = spill_course[next - 1]
  y0 + (y1 - y0) * (distance - x0) / (x1 - x0)
}

// The clefts between the beads stop at a trickle.
fn bed_of(heights: [F64]) -> Bed {
  heights[..paper.width].map(height => (height * F64(foam.per_unit)).to_int_clamped(550))
}
