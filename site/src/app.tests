import test_tabs { BrowserTab, css, open_tab, wait }
import ./helpers { levers, start, start_watch, states }
import ./moments

with test_tabs

test "the lower city is the upper one, flipped about the waterline" {
  tab = open_tab("/")
  expect tab.count(css(".above .house")) == tab.count(css(".below .house"))
  expect tab.count(css(".above .house")) > 0
  expect tab.attribute(css(".scenery .below"), "transform") == "matrix(1 0 0 -1 0 856)"
}

test "the example in README.md goes as shown, for a quick player or a slow one" {
  set_time_limit(2m)
  delay = each(0s, 3s)
  tab = start()
  wait(delay)
  tab.press("a")
  expect levers(tab)[3] == "Changing"
  wait(1s)
  expect levers(tab)[3] == "Anelos's boats"
  expect states(tab, "Eel") == ["open to carts", "open to boats"]

  wait(6s)
  expect tab.count(css(".above .boat.waiting:has(.droppable) .tulips")) == 1
  expect tab.texts(css(".caption"))
    == ["A boat is waiting in still water. Tap it to drop it into the other city."]

  wait(delay)
  tab.press("1")
  expect tab.texts(css(".caption")) == ["A boat of tulips in Anelos, bound for the windmill."]
  wait(3s + delay)
  expect tab.count(css(".below .followed.waiting")) == 1
  expect tab.texts(css(".held.below"))[0] == "1 below"

  tab.press("q")
  wait(1s)
  expect levers(tab)[0] == "Anelos's boats"
  wait(3s)
  expect tab.count(css(".boat .tulips")) == 0
}

test "on a phone, the page fits and a bridge is large enough for a finger" {
  set_time_limit(2m)
  tab = start()
  tab.resize(390, 800)
  expect not tab.overflows_horizontally(css("html"))
  expect tab.bounding_box("Salt Bridge below").width >= 40.0

  tab.tap("Salt Bridge below")
  wait(1s)
  expect states(tab, "Salt") == ["open to boats", "open to carts"]
}

fn is_in_view(tab: BrowserTab, target: Str, window_height: Int) -> Bool {
  box = tab.bounding_box(target)
  box.y >= 0.0 and box.y + box.height <= F64(window_height)
}

test "on a phone that's on its side, the result opens at its comparison of the cities" {
  set_time_limit(2m)
  tab = start()
  tab.resize(800, 360)
  tab.set_frame_rate(4)
  wait(moments.first_light_result)
  expect is_in_view(tab, css(".verdict h2"), 360)
}

test "on a small phone that's on its side, the lower city's bridges are in view" {
  tab = start()
  tab.resize(640, 360)
  expect is_in_view(tab, "Mill Bridge below", 360)
}

test "in a window of any shape, both cities are in view, and so are the result and its buttons" {
  set_time_limit(3m)
  windows = [(1280, 520), (700, 720), (844, 340), (568, 320), (320, 480)]
  tab = start()
  tab.set_frame_rate(4)
  tab.press("p")
  for (width, height) in windows {
    tab.resize(width, height)
    expect is_in_view(tab, css(".stage"), height) and not tab.overflows_horizontally(css("html"))
    expect tab.bounding_box(css(".banner")).width <= tab.bounding_box(css(".stage")).width
  }

  tab.press("p")
  wait(moments.first_light_result)
  expect tab.is_focused("Try again")
  for (width, height) in windows.reversed() {
    tab.resize(width, height)
    expect is_in_view(tab, css(".verdict hgroup"), height) and is_in_view(tab, "Try again", height)
  }
}

test "at 390 by 800, all that's needed in a shift or a watch shows without scrolling" {
  set_time_limit(2m)
  is_watch = each(false, true)
  tab = if is_watch { start_watch(7) } else { start() }
  tab.set_frame_rate(4)
  tab.resize(390, 800)
  wait(16s)  // In the watch, the second order has been announced.

  var parts: List<Text> = [".stage", ".levers", ".total.above", ".total.below", ".desk > header"]
  parts += if is_watch { [".counts", ".announcement.due"] } else { [".goals", ".progress"] }
  for part in parts { expect is_in_view(tab, css(part), 800) }

  expect not tab.overflows_horizontally(css("html"))
}

test "on the narrowest phone, the pool buttons keep clear of each other" {
  tab = start()
  tab.resize(320, 568)
  west = tab.bounding_box("Drop a boat from the West pool below")
  expect west.x + west.width <= tab.bounding_box("Drop a boat from the Round pool above").x
}

test "in a watch, Take back is beside Drop, and the row of buttons is no taller or wider for it" {
  set_time_limit(2m)
  tab = start_watch(7)
  for (width, height) in [(1280, 800), (390, 800), (320, 568)] {
    tab.resize(width, height)
    drop = tab.bounding_box("Drop the followed boat")
    take_back = tab.bounding_box("Take back the latest drop")
    expect take_back.y == drop.y and 0.0 < take_back.x - drop.x - drop.width < 8.0
    expect tab.bounding_box(css(".follows")).height < 36.0
    expect not tab.overflows_horizontally(css(".follows"))
  }
}

test "on a phone that's on its side, a watch's result and its buttons are in view" {
  set_time_limit(2m)
  tab = start_watch(7)
  tab.resize(568, 320)
  wait(moments.watch_7_result)
  expect is_in_view(tab, css(".verdict hgroup"), 320) and is_in_view(tab, "Watch 8", 320)
}

test "the page survives someone who presses things at random" {
  set_time_limit(2m)
  tab = start()
  for _ in 0..4 {
    wait(3s)
    tab.run_random_steps(15)
  }
}
