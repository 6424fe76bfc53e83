import ../baker { Order, Tin }

test "each letter is on its own tile, and the top and the stand are on none" (tin: Tin) {
  cake = baker.bake(Order { tin, number: 1 }).cake()
  dome = Dome.of(cake)
  for tile in cake {
    expect tile_at(cake, dome.project(dome.center(tile)), 0.7) == tile
  }

  expect tile_at(cake, Point { x: 400.0, y: 110.0 }, 1.0) is none
  expect tile_at(cake, Point { x: 400.0, y: 680.0 }, 1.0) is none
}
