// The veins in the glaze. Each starts as a straight streak, and then the whole sheet is stirred,
// so veins of different pours curl round each other as they would on a real cake.
import browser
import math { tau }
import ../flavors { Color }
import ./brush { Brush }
import ./layer { Layer, Patch }
import ./point { Point }
import ./shapes { scatter }

// The first two shade a pour's own glaze, and the others trail into the glaze round it.
pub table Vein | per_tile: Int | length: F64 | width: F64 {
  shadow       | 2             | 1.2         | 0.24
  tint         | 2             | 1.2         | 0.16
  wisp         | 3             | 1.05        | 0.085
  cream        | 1             | 1.3         | 0.03
}

fn Vein.color(self, glaze: Color) -> Text {
  match self {
    :shadow => glaze.lighter(-9).css(opacity: 0.55)
    :wisp => glaze.css()
    :tint => glaze.lighter(15).css(opacity: 0.55)
    :cream => "rgb(255 246 232 / 0.6)"
  }
}

pub fn paint(brush: Brush, veins: [Vein], layer: Layer) {
  for vein in veins {
    outlines =
      layer.patches.flat_map(patch => List.filled_by(vein.per_tile, i => streak(vein, patch, i)))
    brush.fill(brush.path(outlines), vein.color(layer.color))
  }
}

// A vein passes near the middle of its tile, and draws out as the glaze there settles.
fn streak(vein: Vein, patch: Patch, index: Int) -> List<Point> {
  seed = patch.center + Point { x: F64(index) * 0.31, y: F64(Int(vein)) * 0.47 }
  offset = Point { x: scatter(seed) - 0.5, y: scatter(seed * 2.0) - 0.5 }
  middle = unstir(patch.center + offset * 0.9)
  width = vein.width * (0.5 + scatter(seed * 3.0))
  List.filled_by(56, i => {
    angle = tau * F64(i) / 56.0
    stir(
      middle
        + Point { x: angle.sin().powi(3) * width / 2.0, y: -angle.cos() * vein.length * patch.sag }
    )
  })
}

// Stirring is a series of shears, each of which slides one axis by a wave along the other.
fn stir(at: Point) -> Point {
  x = at.x + broad_wave(at.y)
  y = at.y + cross_wave(x)
  Point { x: x + fine_wave(y), y }
}

fn unstir(at: Point) -> Point {
  x = at.x - fine_wave(at.y)
  y = at.y - cross_wave(x)
  Point { x: x - broad_wave(y), y }
}

fn broad_wave(y: F64) -> F64 { 0.62 * (1.9 * y + 0.6).sin() }
fn cross_wave(x: F64) -> F64 { 0.42 * (2.1 * x + 1.0).sin() }
fn fine_wave(y: F64) -> F64 { 0.1 * (4.7 * y).sin() }

expect (stir(unstir(Point { x: 1.5, y: 2.0 })) - Point { x: 1.5, y: 2.0 }).length() < 0.000001
