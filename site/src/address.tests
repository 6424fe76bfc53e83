// Moves between cakes while the days go by, and compares the page with a list of the cakes visited.
import random
import test_tabs { css, open_tab, wait }

with test_tabs

// A test's clock starts at 09:00 on day 60.
test "only the day's cake is called Today, and Back and Forward return to the same cakes" {
  set_time_limit(120s)
  (start, first) = each(("/", 60), ("/?tin=classic&cake=61", 61))
  var rng = random.new(first), visited: List<Int> = [first], at = 0, hours = 9
  tab = open_tab(start)
  wait(30m)
  for _ in 0..40 {
    day = 60 + hours / 24
    match rng.below(6) {
      0 | 1 if at > 0 => {
        tab.back()
        at -= 1
      }
      2 if at + 1 < visited.size => {
        tab.forward()
        at += 1
      }
      3 => {
        (item, number) = if visited[at] == day {
          ("Next cake", day + 1)
        } else {
          ("Today's cake", day)
        }

        tab.click(css("#cakes"))
        tab.click(item)
        at += 1
        visited.truncate(at)
        visited.push(number)
      }
      else => {
        wait(5h)
        hours += 5
      }
    }

    label = if visited[at] == 60 + hours / 24 { "Today" } else { "No. {visited[at]}" }
    theme = Order { tin: :classic, number: CakeNumber(visited[at]) }.theme()
    expect tab.texts(css("#cakes, h2")) == [label, theme.clue]
  }

  expect hours > 48
}
