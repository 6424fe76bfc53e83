// Outlines on the dome's flat sheet. All of them run clockwise, so those that share a path merge.
import ./point { Point }

// A tile's corners, from its middle. These fit together with no gaps.
const corners = [
  Point { x: 0.0, y: -0.62 },
  Point { x: 0.5, y: -0.38 },
  Point { x: 0.5, y: 0.38 },
  Point { x: 0.0, y: 0.62 },
  Point { x: -0.5, y: 0.38 },
  Point { x: -0.5, y: -0.38 },
]

pub fn hexagon(center: Point, scale: F64) -> List<Point> {
  smoothed(cut_corners(cut_corners(corners.map(corner => center + corner * scale), 0.14), 0.2))
}

pub fn smoothed(outline: [Point]) -> List<Point> { cut_corners(outline, 0.25) }

// Cuts this fraction off both ends of each edge.
fn cut_corners(outline: [Point], fraction: F64) -> List<Point> {
  var cut = List<Point>()
  for i, from in outline {
    to = outline[(i + 1) % outline.size]
    cut.extend([from.toward(to, fraction), to.toward(from, fraction)])
  }

  cut
}
