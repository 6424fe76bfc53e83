// Outlines on the dome's flat sheet. All of them run clockwise, so those that share a path merge.
import math { tau }
import ./point { Point }

// A tile's corners, from its middle. These fit together with no gaps.
const corners = [
  Point { x: 0.0, y: -0.62 },
  Point { x: 0.5, y: -0.38 },
  Point { x: 0.5, y: 0.38 },
  Point { x: 0.0, y: 0.62 },
  Point { x: -0.5, y: 0.38 },
  Point { x: -0.5, y: -0.38 },
]

pub fn hexagon(center: Point, scale: F64) -> List<Point> {
  smoothed(cut_corners(cut_corners(corners.map(corner => center + corner * scale), 0.14), 0.2))
}

pub fn circle(center: Point, radius: F64) -> List<Point> {
  angles = List.filled_by(40, i => tau * F64(i) / 40.0)
  angles.map(angle => center + Point { x: angle.cos(), y: angle.sin() } * radius)
}

pub fn smoothed(outline: [Point]) -> List<Point> { cut_corners(outline, 0.25) }

// Cuts this fraction off both ends of each edge.
fn cut_corners(outline: [Point], fraction: F64) -> List<Point> {
  var cut = List<Point>()
  for i, from in outline {
    to = outline[(i + 1) % outline.size]
    cut.extend([from.toward(to, fraction), to.toward(from, fraction)])
  }

  cut
}

// The glaze on a tile. It overlaps its neighbors' a little, so that they run together.
pub fn blob(center: Point) -> List<Point> {
  smoothed(smoothed(cut_corners(corners.map(corner => center + corner * 1.13), 0.2))).map(ripple)
}

// A run of glaze that hangs from a point, and ends in a bead.
pub fn drip(top: Point, length: F64) -> List<Point> {
  right = [
    (0.25, -0.1),
    (0.05, length * 0.45),
    (0.035, length * 0.75),
    (0.085, length),
    (0.03, length + 0.13),
  ]
  side = right.map(((x, y)) => Point { x, y })
  left = side.reversed().map(at => Point { x: -at.x, y: at.y })
  smoothed(smoothed(side + left)).map(at => top + at)
}

// A thin line of glaze from one point to another, which swells in the middle.
pub fn strand(from: Point, to: Point) -> List<Point> {
  along = to - from
  side = Point { x: along.y, y: -along.x } / max(along.length(), 0.001)
  outline = List.filled_by(40, i => {
    angle = tau * F64(i) / 40.0
    fraction = 0.5 - 0.58 * angle.cos()
    from + along * fraction + side * (angle.sin() * 0.085 + 0.07 * (fraction * tau).sin())
  })

  outline.map(ripple)
}

// An arrowhead that points from one tile into the next, on the border between them.
pub fn arrow(from: Point, to: Point) -> List<Point> {
  along = (to - from) / (to - from).length()
  side = Point { x: along.y, y: -along.x }
  middle = from.toward(to, 0.5)
  tail = middle - along * 0.13
  [middle + along * 0.16, tail - side * 0.11, middle - along * 0.04, tail + side * 0.11]
}

// Nudges a point, so that the edge of the glaze wanders.
pub fn ripple(at: Point) -> Point {
  at + Point {
    x: 0.05 * (at.y * 6.3 + at.x * 1.7).sin(),
    y: 0.055 * (at.x * 7.1 - at.y * 2.3).sin(),
  }
}

// A number from 0 to 1 that looks random, but is the same each time that a point is painted.
pub fn scatter(at: Point) -> F64 {
  ((at.x * 12.9898 + at.y * 78.233).sin() * 437.5).floor_mod(1.0)
}
