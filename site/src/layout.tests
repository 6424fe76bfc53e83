// Checks that the page fits a phone, and that a whole move can be made there without scrolling.
import test_tabs { BrowserTab, css, open_tab }
import ./baker { Order, Tin }
import ./helpers { canvas, canvas_scale, hint_line, open_cake, pour_words, start_over }
import ./picture/dome { Dome }
import ./picture/point { Point }
import ./picture/shapes

with test_tabs

// The corners of the smallest box round all the tiles, on the screen.
fn tile_corners(tab: BrowserTab, order: Order) -> (Point, Point) {
  cake = baker.bake(order).cake()
  (shape, box, scale) = (Dome.of(cake), tab.bounding_box(canvas()), canvas_scale(tab))
  points = cake
    .flat_map(tile => shapes.hexagon(shape.center(tile), 1.0))
    .map(at => shape.project(at) * scale + Point { x: box.x, y: box.y })

  var low = points[0], high = points[0]
  for at in points {
    low = Point { x: min(low.x, at.x), y: min(low.y, at.y) }
    high = Point { x: max(high.x, at.x), y: max(high.y, at.y) }
  }

  (low, high)
}

fn corners(tab: BrowserTab, target: Str) -> (Point, Point) {
  box = tab.bounding_box(target)
  (Point { x: box.x, y: box.y }, Point { x: box.x + box.width, y: box.y + box.height })
}

// The page is at its fullest: Show best is offered, and the hint's line has both its sentences.
test "every tile, the field, Pour, Hint and the hint's line are in view together on a phone" {
  set_time_limit(120s)
  (width, height) = each((800, 360), (390, 800))
  (tin, wasted) = each((Tin.petite, "he"), (Tin.classic, "me"), (Tin.grand, "let lit end"))
  order = Order { tin, number: 1 }
  earlier = open_cake(tin, 1)
  pour_words(earlier, baker.bake(order).solution.words().join(" "))
  start_over(earlier)
  pour_words(earlier, wasted)
  earlier.click("Hint")
  tab = open_cake(tin, 1, window: (width, height))
  expect tab.is_visible("Show best") and hint_line(tab).contains(" Undo ")

  boxes = [css("header"), "Word", "Pour", "Hint", css(".hint")].map(it => corners(tab, it))
    + [tile_corners(tab, order)]

  for i, (low, high) in boxes {
    expect 0.0 <= low.x and high.x <= F64(width) and 0.0 <= low.y and high.y <= F64(height)
    for (other_low, other_high) in boxes[..i] {
      is_beside = high.x <= other_low.x or other_high.x <= low.x
      expect is_beside or high.y <= other_low.y or other_high.y <= low.y
    }
  }

  expect not tab.overflows_horizontally(css("html"))
}

test "the page fits a small phone" {
  tab = open_tab("/?tin=grand&cake=123456")
  tab.resize(340, 700)
  expect not tab.overflows_horizontally(css("html"))
  button = tab.bounding_box("Pour")
  expect button.x + button.width <= 340.0 and button.y + button.height <= 700.0
}
