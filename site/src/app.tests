import test_tabs { open_tab, wait }
import ./helpers { canvas, first_cake, is_sugar, tile_color }

test "every tile is drawn in white sugar, on a clear background" with test_tabs {
  tab = open_tab("/")
  wait(100ms)
  expect tab.color_at(canvas(), 5.0, 5.0).a == 0
  for tile in first_cake { expect is_sugar(tile_color(tab, tile)) }
}
