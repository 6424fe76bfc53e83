import ./baker { Order, Tin }

// Each pour covers a tile, so there can't be more pours than the largest cake has tiles.
test "every pour has its own color, and none is black" {
  most_pours = Tin.all.map(tin => baker.bake(Order { tin, number: 1 }).solution.cake.size).max()
  expect most_pours == 45
  colors = List.filled_by(45, number => of_pour(number))
  expect Set.of(colors.map(color => (color.hue % 360, color.lightness))).size == 45
  expect colors.all(color => color.lightness >= 12)
}
