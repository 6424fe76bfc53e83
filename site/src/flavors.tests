import ./baker { Order, Tin }
import ./helpers { difference, parse_color }
import ./picture/sugar

// Each pour covers a tile, so there can't be more pours than the largest cake has tiles.
test "every pour has its own color, and none is black" {
  most_pours = Tin.all.map(tin => baker.bake(Order { tin, number: 1 }).solution.cake.size).max()
  expect most_pours == 45
  colors = List.filled_by(45, number => of_pour(number))
  expect Set.of(colors.map(color => (color.hue % 360, color.lightness))).size == 45
  expect colors.all(color => color.lightness >= 12)
}

// That's five times the smallest difference that people can see.
const plain_difference = 0.1

fn look_different(a: Str, b: Str) -> Bool {
  difference(parse_color(a), parse_color(b)) >= plain_difference
}

test "no two pours look alike" {
  for later in 0..45 {
    alike = List
      .filled_by(later, earlier => earlier)
      .filter(earlier => not look_different(of_pour(earlier).css(), of_pour(later).css()))

    expect (later, alike) == (later, [])
  }
}

test "a previewed tile looks neither bare nor glazed by its pour" {
  glaze = of_pour(each(0..45))
  expect look_different(glaze.css(), sugar.bare_color)
  expect look_different(glaze.pale().css(), glaze.css())
  expect difference(parse_color(glaze.pale().css()), parse_color(sugar.bare_color)) >= 0.09
}
