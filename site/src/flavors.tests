import colors
import ./baker { Order, Tin }
import ./helpers { difference, parse_color }
import ./picture/sugar

// Each pour covers a tile, so there can't be more pours than the largest cake has tiles.
test "every pour has its own color, and none is black" {
  most_pours = Tin.all.map(tin => baker.bake(Order { tin, number: 1 }).cake().size).max()
  expect most_pours == 45
  colors = List.filled_by(45, number => of_pour(number))
  expect Set.of(colors.map(color => (color.hue % 360, color.lightness))).size == 45
  expect colors.all(color => color.lightness >= 12)
}

// That's five times the smallest difference that people can see.
const plain_difference = 0.1

fn look_different(a: Str, b: Str) -> Bool {
  difference(parse_color(a), parse_color(b)) >= plain_difference
}

test "no two pours look alike" {
  for later in 0..45 {
    alike = List
      .filled_by(later, earlier => earlier)
      .filter(earlier => not look_different(of_pour(earlier).css(), of_pour(later).css()))

    expect (later, alike) == (later, [])
  }
}

test "a previewed tile looks neither bare nor glazed by its pour" {
  glaze = of_pour(each(0..45))
  expect look_different(glaze.css(), sugar.bare_color)
  expect look_different(glaze.pale().css(), glaze.css())
  expect difference(parse_color(glaze.pale().css()), parse_color(sugar.bare_color)) >= 0.09
}

type Blindness = protanopia | deuteranopia

// The full form of each, in linear RGB, from Machado, Oliveira and Fernandes (2009).
fn Blindness.matrix(self) -> List<List<F64>> {
  match self {
    :protanopia => [
      [0.152286, 1.052583, -0.204868],
      [0.114503, 0.786281, 0.099216],
      [-0.003882, -0.048116, 1.051998],
    ]
    :deuteranopia => [
      [0.367322, 0.860646, -0.227968],
      [0.280085, 0.672501, 0.047413],
      [-0.011820, 0.042940, 0.968881],
    ]
  }
}

// The two steps from linear RGB to Oklab. A `colors.Color` would round what's seen to 8 bits.
const to_cones: List<List<F64>> = [
  [0.4122214708, 0.5363325363, 0.0514459929],
  [0.2119034982, 0.6806995451, 0.1073969566],
  [0.0883024619, 0.2817188376, 0.6299787005],
]

const to_oklab: List<List<F64>> = [
  [0.2104542553, 0.7936177850, -0.0040720468],
  [1.9779984951, -2.4285922050, 0.4505937099],
  [0.0259040371, 0.7827717662, -0.8086757660],
]

fn times(matrix: [List<F64>], v: [F64]) -> List<F64> {
  matrix.map(row => row[0] * v[0] + row[1] * v[1] + row[2] * v[2])
}

fn Blindness.oklab(self, css_color: Str) -> List<F64> {
  color = parse_color(css_color)
  light = [color.red(), color.green(), color.blue()].map(c => colors.srgb_to_linear(F64(c) / 255.0))
  seen = times(@matrix(), light).map(channel => channel.clamp(0.0, 1.0))
  times(to_oklab, times(to_cones, seen).map(cone => cone.cbrt()))
}

fn Blindness.difference(self, a: Str, b: Str) -> F64 {
  (x, y) = (@oklab(a), @oklab(b))
  (x[0] - y[0]).hypot((x[1] - y[1]).hypot(x[2] - y[2]))
}

// These figures come from another implementation.
test "the simulation confuses an orange with a green, and a violet with a blue" {
  expect Blindness.protanopia.difference("hsl(36 96% 52%)", "hsl(88 52% 46%)").to_fixed(3)
    == "0.011"
  expect Blindness.deuteranopia.difference("hsl(266 62% 60%)", "hsl(212 76% 53%)").to_fixed(3)
    == "0.018"
}

test "a color-blind player can tell pour 2 from 5, and 4 from 6" {
  expect Blindness.protanopia.difference(of_pour(1).css(), of_pour(4).css()) >= 0.06
  expect Blindness.deuteranopia.difference(of_pour(3).css(), of_pour(5).css()) >= 0.06
}

test "a color-blind player can tell any two of the first ten pours apart" {
  eyes = each(Blindness.all)
  for later in 0..10 {
    alike = List
      .filled_by(later, earlier => earlier)
      .filter(earlier => eyes.difference(of_pour(earlier).css(), of_pour(later).css()) < 0.06)

    expect (later, alike) == (later, [])
  }
}
