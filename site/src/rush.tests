import test_tabs { BrowserTab, css, role, wait }
import ./helpers { middle_in_picture, start_watch }
import ./moments
import ./rules/map { Place }
import ./rules/watch

with test_tabs

test "an order appears at its mark, and is an ordinary traveler once it has spoiled" {
  tab = start_watch(7)
  wait(4s)  // It's a second until the first order is announced.
  expect tab.count(css(".rush")) == 0
  wait(2s)
  expect tab.is_visible(role(:img, "A rush order will appear at the clock tower above"))
  expect (tab.attribute(css(".mark > g"), "style") else "").contains("550px")

  wait(4.25s)  // It set out a frame ago.
  expect tab.count(css(".mark")) == 0 and tab.texts(css(".order text")) == ["3.0 s"]

  wait(6.25s)  // It has stood in the round pool for 2.9 s.
  expect tab.texts(css(".order.low text")) == ["0.1 s"]
  wait(250ms)
  expect tab.count(css(".order")) == 0 and tab.count(css(".above .boat.waiting .lemons")) == 1
}

test "what an order has left is the same after a pause, and after a drop each way" {
  tab = start_watch(7, frame_rate: 10)
  wait(moments.first_order_stands + 2s)
  expect tab.is_visible(role(:img, "A rush order above, with 1.0 s left"))
  tab.press("p")
  wait(1m)
  tab.press("p")
  expect tab.texts(css(".order text")) == ["1.0 s"]

  tab.press("2")
  expect tab.is_visible(role(:img, "A rush order below, with 1.0 s left"))
  expect tab.has_text(css(".caption"), "A boat of lemons in Anelos, bound for the windmill.")
  tab.press("x")
  expect tab.is_visible(role(:img, "A rush order above, with 1.0 s left"))
}

fn drawn_at(tab: BrowserTab, selector: Str) -> Point {
  middle_in_picture(tab, tab.bounding_box(css(selector)))
}

fn is_on_the_stage(tab: BrowserTab, selector: Str) -> Bool {
  (stage, box) = (tab.bounding_box(css(".stage")), tab.bounding_box(css(selector)))
  stage.x <= box.x
    and box.x + box.width <= stage.x + stage.width
    and stage.y <= box.y
    and box.y + box.height <= stage.y + stage.height
}

// The first watch whose first order sets out from there.
fn watch_from(origin: Place) -> Int {
  var number = 1
  while watch.timetable(number).first_where(it => it.is_rush)?.errand.origin != origin {
    number += 1
  }

  number
}

test "the mark and then the order show at its origin, or at the board's edge if that's beyond it" {
  set_time_limit(3m)
  origin = each(Place.orchards, Place.east_sea, Place.windmill)
  place = layout.center(origin.tile)
  tab = start_watch(watch_from(origin))

  // The order is first drawn 4.25 s later, a frame after it sets out, so it has gone a little way.
  for (delay, part, slack) in [
    (moments.first_order_announced, ".mark", 1.0),
    (4.25s, ".order", 20.0),
  ] {
    wait(delay)
    for (width, edge) in [(1280, 50.0), (390, 138.0)] {
      tab.resize(width, 800)
      expected = Point { x: place.x.clamp(edge, layout.width - edge), y: place.y }
      expect is_on_the_stage(tab, part)
      expect drawn_at(tab, "{part} .diamond").distance_to(expected) < slack
    }
  }
}

test "an order's diamond goes with it into the lower city" {
  tab = start_watch(7)
  wait(14s)  // The first order stands in the round pool.
  tab.press("2")
  wait(1s)
  expect drawn_at(tab, ".order .diamond").distance_to(drawn_at(tab, ".below .followed .reach"))
    < 1.0
}

fn follow_urgent(tab: BrowserTab, by_key: Bool) {
  if by_key { tab.press("r") } else { tab.click("Follow the most urgent rush order") }
}

test "R or its button follows the fresh order with the least left, even in a pause" {
  set_time_limit(2m)
  by_key = each(true, false)
  tab = start_watch(5)
  wait(20.25s)  // The first order is standing, and the second has just set out.
  expect tab.texts(css(".order text")) == ["2.3 s", "3.0 s"]
  tab.press("p")
  follow_urgent(tab, by_key)
  expect tab.count(css(".above .followed")) == 1 and tab.has_text(css(".caption"), "Rush order. A ")

  // The first spoils, and is followed as an ordinary traveler until R is pressed again.
  tab.press("p")
  wait(2.5s)
  expect tab.count(css(".above .followed")) == 1 and not tab.has_text(css(".caption"), "Rush")
  follow_urgent(tab, by_key)
  expect tab.count(css(".below .followed")) == 1 and tab.has_text(css(".caption"), "Rush order. A ")
}

test "with no fresh order on the way, R changes nothing" {
  tab = start_watch(7)
  wait(8s)  // The first order has yet to set out.
  tab.press("n")
  before = tab.texts(css(".caption"))
  tab.press("r")
  expect tab.count(css(".followed")) == 1 and tab.texts(css(".caption")) == before
  expect tab.is_disabled("Follow the most urgent rush order")
}
