import test_tabs { BrowserTab, css, wait }
import ./helpers { start }

with test_tabs

// Lowers Eel Bridge in front of the first boat, which then has to wait in the west pool.
fn start_with_a_boat_held() -> BrowserTab {
  tab = start()
  tab.click("Eel Bridge above")
  wait(7s)
  tab
}

test "a tap on a boat in still water, or on its pool, drops it with its cargo and destination" {
  tab = start_with_a_boat_held()
  expect tab.count(css(".above .boat .tulips")) == 1

  tab.click(css(each(".above .boat", "[aria-label='West pool above']")))
  expect tab.count(css(".above .boat")) == 0 and tab.count(css(".below .boat .tulips")) == 1
  expect tab.is_visible("A boat of tulips in Anelos, bound for the windmill.")
  expect tab.attribute(css(".below .route polyline"), "points")
    == "286,360 286,324 286,288 286,252 286,216 286,180 286,144 286,108 286,72"
  expect tab.count(css(".splash")) == 4

  wait(1s)
  expect tab.count(css(".splash")) == 0 and tab.count(css(".boat.waiting")) == 0
}

test "a boat can be dropped straight back" {
  tab = start_with_a_boat_held()
  tab.click("West pool above")
  tab.click("West pool below")
  expect tab.is_visible("A boat of tulips in Solena, bound for the windmill.")
}

test "a tap on an empty pool drops nothing" {
  tab = start_with_a_boat_held()
  tab.click(each("West pool below", "East pool above"))
  expect tab.count(css(".above .boat .tulips")) == 1 and tab.count(css(".splash")) == 0
}

test "a boat in open water is only followed, and only until it arrives" {
  tab = start()
  wait(2s)
  tab.click(css(".above .boat"))
  expect tab.is_visible("A boat of tulips in Solena, bound for the windmill.")
  expect tab.count(css(".above .route")) == 1 and tab.count(css(".below .route")) == 0

  wait(9s)
  expect tab.count(css(".route")) == 0
}

test "a followed cart's route changes when the bridges do" {
  tab = start()
  wait(2s)
  tab.click(css(".above .cart"))
  expect (tab.attribute(css(".route polyline"), "points") else "").contains("550,324")

  tab.click("Crown Bridge above")
  tab.click("Clock Bridge above")
  wait(1s)
  expect (tab.attribute(css(".route polyline"), "points") else "").contains("550,180")
}

test "a finger on one of two boats in a pool drops only that one" {
  set_time_limit(2m)
  tab = start_with_a_boat_held()
  tab.set_frame_rate(5)
  wait(21s)
  expect tab.count(css(".above .droppable")) == 2

  tab.tap(css(".above .boat:has(.lemons)"))
  expect tab.count(css(".above .boat .tulips")) == 1 and tab.count(css(".below .boat .lemons")) == 1
}
