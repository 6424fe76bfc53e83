// Which cake an address gives, and what becomes of it as the days go by. A test's clock starts at
// 09:00 UTC on 1 March 2027, which is day 60.
import random
import test_tabs { css, open_blank_tab, open_tab, wait }
import ./baker { Tin }
import ./helpers { score }

with test_tabs

// The other tests of the baker run as native code, and these cakes are baked by the page's script.
test "a link gives the same cake in the browser" {
  set_time_limit(120s)
  linked = Order { tin: each(Tin.all), number: each(39, 999_999) }
  tab = open_tab("/?tin={linked.tin.name}&cake={linked.number}")
  shown = tab.texts(css("#rows li")).join(", ")
  expect shown == baker.bake(linked).cake().map(tile => tile.capital()).join(", ")
}

test "an address that makes no sense gives today's classic cake" {
  tab = open_tab("/?tin=bucket&cake=0")
  expect tab.is_visible("Today") and score(tab) == "0 5 30"
}

test "midnight doesn't take away the cake that's being played" {
  tab = open_tab("/")
  expect tab.texts(css("h2")) == ["Making music"]
  wait(24h)
  expect tab.texts(css("h2")) == ["Making music"]
  tab.click("No. 60")
  tab.click("Today's cake")
  expect tab.address() == "/?tin=classic&cake=61" and tab.texts(css("h2")) == ["In the garden"]
}

test "a tab that's left open overnight stops calling its cake today's, and Back returns to it" {
  tab = open_tab("/")
  tab.hide()
  wait(24h)
  tab.show()
  expect tab.texts(css("#cakes, h2")) == ["No. 60", "Making music"]
  tab.click("No. 60")
  tab.click("Today's cake")
  expect tab.texts(css("#cakes, h2")) == ["Today", "In the garden"]
  tab.back()
  expect tab.texts(css("#cakes, h2")) == ["No. 60", "Making music"]
}

// When the clock starts, it's still the day before in Honolulu.
test "the day's cake follows the player's own calendar" {
  tab = open_blank_tab()
  tab.set_time_zone("Pacific/Honolulu")
  tab.visit("/")
  tab.click("Petite")
  expect tab.address() == "/?tin=petite&cake=59"
}

// This compares the page with a list of the cakes visited.
test "only the day's cake is called Today, and Back and Forward return to the same cakes" {
  set_time_limit(120s)
  (start, first) = each(("/", 60), ("/?tin=classic&cake=61", 61))
  var rng = random.new(first), visited: List<Int> = [first], at = 0, hours = 9
  tab = open_tab(start)
  wait(30m)
  for _ in 0..40 {
    day = 60 + hours / 24
    match rng.below(6) {
      0 | 1 if at > 0 => {
        tab.back()
        at -= 1
      }
      2 if at + 1 < visited.size => {
        tab.forward()
        at += 1
      }
      3 => {
        (item, number) = if visited[at] == day {
          ("Next cake", day + 1)
        } else {
          ("Today's cake", day)
        }

        tab.click(css("#cakes"))
        tab.click(item)
        at += 1
        visited.truncate(at)
        visited.push(number)
      }
      else => {
        wait(5h)
        hours += 5
      }
    }

    label = if visited[at] == 60 + hours / 24 { "Today" } else { "No. {visited[at]}" }
    theme = Order { tin: :classic, number: CakeNumber(visited[at]) }.theme()
    expect tab.texts(css("#cakes, h2")) == [label, theme.clue]
  }

  expect hours > 48
}
