// A finger spells on the tiles, and scrolls the page from anywhere else.
import random
import test_tabs { BrowserTab, css, wait }
import ./baker { Tin }
import ./helpers { canvas, canvas_scale, first_cake, open_cake, position }
import ./picture/point { Point }

with test_tabs

fn scrolled(tab: BrowserTab) -> F64 { -tab.bounding_box(css("html")).y }

// The points are measured from the window's top left corner.
fn swipe(tab: BrowserTab, points: [Point]) {
  for i, at in points {
    y = at.y + scrolled(tab)
    if i == 0 {
      tab.finger_down(css("html"), at.x, y)
    } else {
      tab.finger_move(css("html"), at.x, y)
    }
  }

  tab.finger_up()
  wait(500ms)
}

fn in_window(tab: BrowserTab, in_picture: Point) -> Point {
  box = tab.bounding_box(canvas())
  in_picture * canvas_scale(tab) + Point { x: box.x, y: box.y }
}

fn is_in_view(tab: BrowserTab, target: Str, height: Int) -> Bool {
  box = tab.bounding_box(target)
  box.y >= 0.0 and box.y + box.height <= F64(height)
}

test "in a short window, swipes at either edge scroll to Pour and back, and a drag still spells" {
  set_time_limit(120s)
  (width, height) = each((412, 400), (533, 320))
  x = each(3.0, F64(width) - 3.0)
  (low, high) = (Point { x, y: F64(height) - 40.0 }, Point { x, y: F64(height) - 200.0 })
  tab = open_cake(:classic, 1, window: (width, height), has_touch_screen: true)
  expect not is_in_view(tab, "Pour", height)
  for _ in 0..5 {
    if not is_in_view(tab, "Pour", height) { swipe(tab, [low, high]) }
  }

  expect is_in_view(tab, "Word", height) and is_in_view(tab, "Pour", height)
  for _ in 0..5 { swipe(tab, [high, low]) }
  expect scrolled(tab) == 0.0 and tab.value("Word") == ""

  // The shorter window ends at the middle of the top row, so this goes a little above that.
  swipe(tab, first_cake[..4].map(tile => in_window(tab, position(tile)) - Point { x: 0.0, y: 8.0 }))
  expect scrolled(tab) == 0.0 and tab.value("Word") == "stem"
}

// Each of these windows leaves the page room to scroll. The last has the controls beside the cake.
test "wherever a swipe starts on the picture, it either spells or scrolls, and never both" {
  set_time_limit(120s)
  (width, height, tin) =
    each((412, 400, Tin.petite), (533, 320, Tin.grand), (640, 280, Tin.classic))
  tab = open_cake(tin, 1, window: (width, height), has_touch_screen: true)
  var rng = random.new(width), spelled = 0
  box = tab.bounding_box(canvas())
  (left, right) = (max(box.x, 0.0), min(box.x + box.width, F64(width)))
  for _ in 0..16 {
    start = Point { x: left + (right - left) * rng.float(), y: F64(height) - 170.0 * rng.float() }
    swipe(tab, [start, start + Point { x: 0.0, y: -80.0 }])
    has_spelled = tab.value("Word") != ""
    expect (start, scrolled(tab) > 0.0) == (start, not has_spelled)
    spelled += Int(has_spelled)
    tab.type("Word", "")
    tab.scroll_by(css("html"), 0.0, -1000.0)
    wait(500ms)
    expect scrolled(tab) == 0.0
  }

  expect 0 < spelled < 16
}

test "a second finger that comes and goes doesn't turn a drag into a scroll" {
  tab = open_cake(:classic, 1, window: (412, 400), has_touch_screen: true)
  (s, m) = (in_window(tab, position(first_cake[0])), in_window(tab, position(first_cake[3])))
  tab.finger_down(css("html"), s.x, s.y)
  tab.finger_down(css("html"), each(3.0, m.x), m.y, finger: 2)
  tab.finger_up(finger: 2)
  tab.finger_move(css("html"), s.x, s.y - 100.0)
  tab.finger_up()
  expect scrolled(tab) == 0.0
  swipe(tab, [Point { x: 3.0, y: 380.0 }, Point { x: 3.0, y: 280.0 }])
  expect scrolled(tab) > 0.0
}
