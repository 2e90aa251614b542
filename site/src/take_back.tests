import test_tabs { BrowserTab, css, open_tab, role, wait }
import ./helpers { one_tick, shift_at, start_watch, states, tap_button }
import ./moments

with test_tabs

const button = "Take back the latest drop"

// Drops the boat of lemons that's crossing Solena's west pool.
fn drop_the_lemons() -> BrowserTab {
  tab = shift_at(:market_day, moments.lemons_in_west_pool)
  expect tab.is_disabled(button)
  tab.press("1")
  expect follows_lemons_in(tab, "Anelos")
  tab
}

fn follows_lemons_in(tab: BrowserTab, city: Str) -> Bool {
  tab.texts(css(".caption")) == ["A boat of lemons in {city}, bound for the glasshouse."]
}

// All the words on the page, who's followed, and how many boats and splashes are drawn.
fn scene(tab: BrowserTab) -> (Text, List<Int>) {
  parts = [".above .boat", ".below .boat", ".followed", ".splash"]
  (tab.screen(), parts.map(part => tab.count(css(part))))
}

fn expect_nothing_to_take_back(tab: BrowserTab) {
  expect tab.is_disabled(button)
  before = scene(tab)
  tab.press("u")
  expect scene(tab) == before
}

test "U or its button returns a boat from open water to the same spot, with a splash, and once" {
  set_time_limit(2m)
  tab = drop_the_lemons()
  wait(2s)
  spot = tab.attribute(css(".below .followed"), "transform")
  expect tab.count(css(".followed .droppable")) == 0 and tab.count(css(".splash")) == 0
  tab.press("n")
  expect not follows_lemons_in(tab, "Anelos") and not tab.is_disabled(button)

  if each(true, false) { tab.press("u") } else { tab.click(button) }
  expect follows_lemons_in(tab, "Solena") and tab.count(css(".below .boat .lemons")) == 0
  expect tab.attribute(css(".above .surfacing .followed:has(.lemons)"), "transform") == spot
  expect tab.count(css(".splash")) == 4
  expect tab.attribute(css(".above > g:has(> .splash)"), "transform") == spot
  expect_nothing_to_take_back(tab)

  wait(1s)
  expect tab.attribute(css(".above .followed"), "transform") != spot
}

test "the button shows its key" {
  tab = shift_at(:market_day, 0s)
  expect tab.has_text(button, "Take back")
  expect tab.texts(css(".follow .shortcut")) == ["B", "N", "F", "U"]
}

test "exactly 3 s is in time" {
  set_time_limit(2m)
  tab = drop_the_lemons()
  wait(3s)
  tab.press("u")
  expect follows_lemons_in(tab, "Solena")
}

test "a twentieth of a second more is too late" {
  set_time_limit(2m)
  tab = drop_the_lemons()
  wait(3s + one_tick)
  expect_nothing_to_take_back(tab)
  expect follows_lemons_in(tab, "Anelos")
}

test "a pause, a tap on a bridge and a refused drop all leave the chance" {
  set_time_limit(2m)
  tab = drop_the_lemons()
  wait(2s)
  tab.press("p")
  expect_nothing_to_take_back(tab)
  wait(1m)
  expect_nothing_to_take_back(tab)
  tab.press("p")
  tab.click("Mill Bridge above")
  tab.press("f")
  wait(500ms)
  expect follows_lemons_in(tab, "Anelos")

  tab.press("u")
  expect follows_lemons_in(tab, "Solena") and states(tab, "Mill") == ["swinging", "swinging"]
  wait(500ms)
  expect states(tab, "Mill") == ["open to carts", "open to boats"]
}

test "only the latest of two drops is taken back" {
  set_time_limit(2m)
  tab = shift_at(:market_day, moments.pearls_in_two_pools - 2s)  // The lemons are in the west pool.
  tab.press("1")
  wait(2s)
  tab.press("c")
  expect tab.has_text(css(".caption"), "A boat of pearls in Solena")
  wait(500ms)
  tab.press("u")
  expect tab.has_text(css(".caption"), "A boat of pearls in Anelos")
  expect_nothing_to_take_back(tab)
  expect tab.count(css(".above .boat .pearls")) == 0 and tab.count(css(".below .boat .lemons")) == 1
}

test "a drop can be taken back however it was made" {
  set_time_limit(2m)
  tab = drop_the_lemons()
  tab.press("u")
  tab.click(
    each(
      css(".boat.followed"),
      "West pool above",
      "Drop a boat from the West pool above",
      "Drop the followed boat",
    )
  )
  expect follows_lemons_in(tab, "Anelos")
  tab.press("u")
  expect follows_lemons_in(tab, "Solena")
}

test "a rush order is taken back with just what it has left, and its waiting stays where it stood" {
  set_time_limit(2m)
  tab = start_watch(7, frame_rate: 20)
  tab.click("Crown Bridge above")
  wait(moments.first_order_in_round_pool)
  tab.press("2")
  expect tab.is_visible(role(:img, "A rush order below, with 3.0 s left"))
  wait(1.35s)  // It has sailed up to Crown Bridge in Anelos, and stood there for 1 s.
  totals = tab.texts(css(".total strong"))
  tab.press("u")
  expect tab.is_visible(role(:img, "A rush order above, with 2.0 s left"))
  expect tab.texts(css(".total strong")) == totals
}

test "a boat isn't taken back from under a bridge, but is once it's clear" {
  set_time_limit(2m)
  tab = shift_at(:market_day, moments.pearls_in_two_pools)
  tab.press("x")
  wait(1s)
  expect tab.count(css(".above .followed.crossing .pearls")) == 1
  expect_nothing_to_take_back(tab)

  wait(1s)
  tab.click(button)
  expect tab.texts(css(".caption")) == ["A boat of pearls in Anelos, bound for the clock tower."]
}

test "a boat that's home stays home" {
  tab = shift_at(:market_day, moments.pearls_in_two_pools)
  tab.press("x")
  wait(2.4s)  // It's a tick from the clock tower.
  expect not tab.is_disabled(button) and tab.texts(css(".progress dd"))[1] == "1 of 56"
  wait(100ms)
  expect_nothing_to_take_back(tab)
  expect tab.texts(css(".progress dd"))[1] == "2 of 56"
}

test "starting over, or starting again from the menu, forgets the drop" {
  set_time_limit(2m)
  tab = drop_the_lemons()
  wait(1s)
  tab.press("p")
  for step in each<List<Text>>(["Start over"], ["All shifts", "Market Day"]) { tab.click(step) }

  expect tab.is_disabled(button)
  wait(moments.lemons_in_west_pool + 1.5s)  // The old drop would still be in time.
  expect_nothing_to_take_back(tab)
}

test "a drop can't be taken back after the bell, though its 3 s haven't run out" {
  set_time_limit(2m)
  tab = shift_at(:first_light, 0s, frame_rate: 4)
  tab.press("a")
  wait(moments.first_light_bell - 2.5s)
  tab.press("1")
  wait(2s)
  caption = "A boat of tulips in Anelos, bound for the windmill."
  expect tab.is_enabled(button) and tab.texts(css(".caption")) == [caption]

  wait(750ms)  // The bell has rung, and the result has yet to open.
  expect tab.texts(css(".progress dd"))[0] == "0:00" and tab.count(css(".verdict")) == 0
  expect_nothing_to_take_back(tab)
  expect tab.count(css(".splash")) == 0 and tab.texts(css(".caption")) == [caption]
}

test "Take back that's held past the 3 s is in time for a mouse, and too late for a finger" {
  set_time_limit(2m)
  tab = drop_the_lemons()
  wait(2.9s)
  is_mouse = each(true, false)
  tap_button(tab, button, is_mouse, held: 200ms)
  expect follows_lemons_in(tab, if is_mouse { "Solena" } else { "Anelos" })
}

test "behind the menu, U doesn't take back a drop" {
  tab = open_tab("/")
  tab.set_frame_rate(20)
  while tab.count(css(".above .droppable")) == 0 { wait(one_tick) }

  tab.click(css(".above .pool.ready"))
  expect tab.count(css(".below .followed")) == 1
  before = scene(tab)
  tab.press("u")
  expect scene(tab) == before
}
