// The times and places here are worked out by hand from the first shift's timetable.
import test_tabs { css, role, wait }
import ./helpers { Lockstep, click_at, start, states }
import ./moments
import ./words

with test_tabs

test "a badge counts those who stand at each bridge, in their own city" {
  tab = start()
  wait(9s)  // The first cart has yet to reach Eel Bridge.
  expect tab.count(css(".queue")) == 0

  wait(moments.three_queues - 9s)
  expect tab.texts(css(".queue text")) == ["2", "1", "1"]
  expect tab.is_visible(role(:img, "1 waiting at Glass Bridge below"))
  expect tab.attribute(role(:img, "2 waiting at Eel Bridge above"), "transform")
    == "translate(362.0 268.0)"
  expect tab.attribute(role(:img, "1 waiting at Clock Bridge below"), "transform")
    == "translate(626.0 732.0)"

  tab.click("Clock Bridge below")
  wait(1s)
  expect tab.texts(css(".queue text")) == ["3", "1"]  // A third cart has reached Eel Bridge.
  expect not tab.is_visible(role(:img, "1 waiting at Clock Bridge below"))
}

test "a cart is drawn with its cargo, on the right of the street and short of the raised bridge" {
  tab = start()
  wait(10s)  // The first cart has just stopped at Eel Bridge.
  expect tab.attribute(css(".above .cart.waiting"), "transform") == "translate(352.0 316.0)"
  expect tab.count(css(".above .cart.waiting .tulips")) == 1
}

test "a bridge that's tapped with a barge under it stays up until the barge is through" {
  tab = start()
  wait(moments.tulips_under_eel)
  tab.click("Eel Bridge below")
  wait(1s)
  expect states(tab, "Eel") == ["clearing", "clearing"]
  wait(1.5s)  // The barge is through, and the pair has swung.
  expect states(tab, "Eel") == ["open to carts", "open to boats"]
}

test "only a long queue's badge turns red" {
  tab = start()
  tab.set_frame_rate(5)
  wait(40s)  // There are four queues, and just one has more than three in it.
  expect tab.texts(css(".queue.long text")) == ["5"] and tab.count(css(".queue")) == 4
}

test "in a crowd, a tap goes to the traveler that it's nearest to" {
  set_time_limit(3m)
  var both = Lockstep(:shift(:spring_tide), 4), taps = 0
  both.run(moments.spring_tide_jam)
  (tab, everyone) = (both.tab, both.model.town.travelers)
  tab.press("p")

  in_sight = everyone.filter(it => it.has_set_out())
  middles =
    in_sight.map(it => (pose_of(it, 0.0).position + pulled_over(it, everyone)).seen_in(it.city))
  for index, mover in in_sight {
    for (x, y) in [(-13.0, 0.0), (13.0, 0.0), (0.0, -13.0), (0.0, 13.0)] {
      point = middles[index] + Point { x, y }
      is_a_toss_up = middles.count(middle => middle.distance_to(point) < 16.0) > 1
      is_on_a_bridge =
        Bridge.all.any(it => layout.center(it.tile).seen_in(mover.city).distance_to(point) < 56.0)
      is_under_the_banner = (point.x - 550.0).abs() < 230.0 and (point.y - 428.0).abs() < 34.0
      if is_a_toss_up or is_on_a_bridge or is_under_the_banner { continue }
      if not (0.0 < point.x < layout.width) { continue }

      click_at(tab, point)
      ahead = layout.center(mover.ahead())
      expect tab.texts(css(".caption")) == [words.errand(mover)]
      expect (tab.attribute(css(".route polyline"), "points") else "").starts_with(
        "{ahead.x},{ahead.y}"
      )
      taps += 1
    }
  }

  expect taps > 50
}
