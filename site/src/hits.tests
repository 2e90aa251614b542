import random
import test_tabs { BoundingBox, BrowserTab, css, wait }
import ./helpers { Lockstep, board, click_at, levers, middle_in_picture, shift_at, start }
import ./moments
import ./picture/pose { pose_of, pulled_over }
import ./words

with test_tabs

test "a right click on a boat in still water follows it, and drops nothing" {
  set_time_limit(2m)
  tab = shift_at(:first_light, moments.tulips_in_west_pool)
  tab.right_click(css(".above .boat:has(.droppable)"))
  expect tab.texts(css(".caption")) == ["A boat of tulips in Solena, bound for the windmill."]
  expect tab.count(css(".splash")) == 0
}

test "in a crowd, a tap goes to the traveler that it's nearest to" {
  set_time_limit(3m)
  var both = Lockstep(:shift(:spring_tide), 4), taps = 0
  both.run(moments.spring_tide_jam)
  (tab, everyone) = (both.tab, both.model.town.travelers)
  tab.press("p")

  in_sight = everyone.filter(it => it.has_set_out())
  middles =
    in_sight.map(it => (pose_of(it, 0.0).position + pulled_over(it, everyone)).seen_in(it.city))
  for index, mover in in_sight {
    for (x, y) in [(-13.0, 0.0), (13.0, 0.0), (0.0, -13.0), (0.0, 13.0)] {
      point = middles[index] + Point { x, y }
      is_a_toss_up = middles.count(middle => middle.distance_to(point) < 16.0) > 1
      is_on_a_bridge =
        Bridge.all.any(it => layout.center(it.tile).seen_in(mover.city).distance_to(point) < 56.0)
      is_under_the_banner = (point.x - 550.0).abs() < 230.0 and (point.y - 428.0).abs() < 34.0
      if is_a_toss_up or is_on_a_bridge or is_under_the_banner { continue }
      if not (0.0 < point.x < layout.width) { continue }

      click_at(tab, point)
      ahead = layout.center(mover.ahead())
      expect tab.texts(css(".caption")) == [words.errand(mover)]
      expect (tab.attribute(css(".route polyline"), "points") else "").starts_with(
        "{ahead.x},{ahead.y}"
      )
      taps += 1
    }
  }

  expect taps > 50
}

test "a tap on a queued boat's stern drops that boat, and not the one behind it" {
  set_time_limit(2m)
  tab = shift_at(:spring_tide, moments.spring_tide_jam, frame_rate: 4)

  // A boat of tulips heads the round pool's queue, with its middle at (533, 270).
  click_at(tab, Point { x: 533.0, y: 257.0 })
  expect tab.texts(css(".caption")) == ["A boat of tulips in Anelos, bound for the western sea."]
}

test "on a phone, a finger on a boat that's waiting at a bridge isn't drawn to the bridge" {
  set_time_limit(2m)
  tab = start()
  tab.set_frame_rate(4)
  tab.resize(390, 800)
  wait(moments.three_queues)
  tab.tap(css(".below .boat.waiting:not(:has(.droppable))"))
  expect tab.has_text(css(".caption"), "A boat of") and tab.count(css(".asked")) == 0
}

test "a click on a waiting boat's bow drops it, and one on the deck beyond swings the bridge" {
  set_time_limit(2m)
  tab = shift_at(:spring_tide, moments.tulips_held_in_round_pool, frame_rate: 4)
  y = each(287.0, 293.0, 324.0)
  click_at(tab, Point { x: 533.0, y }, held: 100ms)
  if y == 324.0 {
    expect levers(tab)[4] == "Changing" and tab.count(css(".splash")) == 0
  } else {
    expect tab.texts(css(".caption")) == ["A boat of tulips in Anelos, bound for the western sea."]
    expect levers(tab)[4] == "Anelos's boats"
  }
}

// A point of the picture that's just inside a ring as it's drawn now, on the side of the nearest
// bridge, and turned from there by `radians`.
fn inside_edge(tab: BrowserTab, ring: BoundingBox, radians: F64) -> Point {
  middle = middle_in_picture(tab, ring)
  bridges = Bridge.all.flat_map(it => City.all.map(city => layout.center(it.tile).seen_in(city)))
  toward = (bridges.min_by(it => it.distance_to(middle)) else panic("there are bridges")) - middle
  angle = toward.y.atan2(toward.x) + radians
  middle + Point { x: angle.cos(), y: angle.sin() } * 23.0
}

test "no click or touch inside a white ring swings a bridge, whether the boat waits or sails" {
  set_time_limit(5m)
  is_phone = each(false, true)
  var rng = random.new(if is_phone { 1 } else { 2 }), taps = 0
  tab = shift_at(:spring_tide, 0s, frame_rate: 4)
  if is_phone { tab.resize(390, 800) }
  for _ in 0..60 {
    wait(1s)
    if tab.count(css(".droppable")) == 0 { continue }

    rings = tab.bounding_boxes(css(".droppable"))
    point = inside_edge(tab, rings[rng.below(rings.size)], 2.0 * rng.float() - 1.0)
    if is_phone {
      tab.finger_down(board, point.x, point.y)
      tab.finger_up()
    } else {
      click_at(tab, point)
    }

    expect tab.count(css(".asked")) == 0 and tab.count(css(".followed")) == 1
    taps += 1
  }

  expect taps > 30
}
