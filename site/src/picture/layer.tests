import ../game { Game }

test "glaze advances one tile for each letter" {
  cake = tiles.from_rows(["jx", "aax", "mmmm"])
  pour = Game(cake).preview("jam")
  for (time, reached) in [(0.0, 0), (0.9, 1), (1.9, 3), (2.9, 6), (duration(pour), 6)] {
    layer = Layer.at(Dome.of(cake), pour, flavors.of_pour(0), time)
    expect layer.patches.size == reached and cake.count(tile => layer.covers(tile)) == reached
  }
}

test "a settled pour has filled its own tiles, and leaves a trail over older ones" {
  cake = tiles.from_rows(["ja", "tam"])
  pour = game.replay(cake, ["jam"]).preview("mat")
  layer = Layer.at(Dome.of(cake), pour, flavors.of_pour(1), duration(pour))
  expect layer.patches.map(patch => (patch.tile, patch.spread, patch.sag)) == [(cake[2], 1.0, 1.0)]
  expect layer.trails.size == 2
}
