// The times and places here are worked out by hand from the first shift's timetable.
import test_tabs { css, role, wait }
import ./helpers { start, states }
import ./moments

with test_tabs

test "a badge counts those who stand at each bridge, in their own city" {
  set_time_limit(2m)
  tab = start()
  wait(9s)  // The first cart has yet to reach Eel Bridge.
  expect tab.count(css(".queue")) == 0

  wait(moments.three_queues - 9s)
  expect tab.texts(css(".queue text")) == ["2", "1", "1"]
  expect tab.is_visible(role(:img, "1 waiting at Glass Bridge below"))
  expect tab.attribute(role(:img, "2 waiting at Eel Bridge above"), "transform")
    == "translate(362.0 268.0)"
  expect tab.attribute(role(:img, "1 waiting at Clock Bridge below"), "transform")
    == "translate(626.0 732.0)"

  tab.click("Clock Bridge below")
  wait(1s)
  expect tab.texts(css(".queue text")) == ["3", "1"]  // A third cart has reached Eel Bridge.
  expect not tab.is_visible(role(:img, "1 waiting at Clock Bridge below"))
}

test "a cart is drawn with its cargo, on the right of the street and short of the raised bridge" {
  tab = start()
  wait(10s)  // The first cart has just stopped at Eel Bridge.
  expect tab.attribute(css(".above .cart.waiting"), "transform") == "translate(352.0 316.0)"
  expect tab.count(css(".above .cart.waiting .tulips")) == 1
}

test "a bridge that's tapped with a barge under it stays up until the barge is through" {
  tab = start()
  wait(moments.tulips_under_eel)
  tab.click("Eel Bridge below")
  wait(1s)
  expect states(tab, "Eel") == ["clearing", "clearing"]
  wait(1.5s)  // The barge is through, and the pair has swung.
  expect states(tab, "Eel") == ["open to carts", "open to boats"]
}

test "only a long queue's badge turns red" {
  tab = start()
  tab.set_frame_rate(5)
  wait(40s)  // There are four queues, and just one has more than three in it.
  expect tab.texts(css(".queue.long text")) == ["5"] and tab.count(css(".queue")) == 4
}
