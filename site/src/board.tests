import test_tabs { BrowserTab, css, wait }
import ./helpers { click_at, start, states }

with test_tabs

const flat = "M0 -17 l30 0 v34 L0 17 Z"
const raised = "M0 -17 l9.3 -28.5 v34 L0 17 Z"

fn deck(tab: BrowserTab, label: Str) -> Text? {
  tab.attribute(css("[aria-label='{label}'] > g:first-of-type .deck"), "d")
}

test "a tap on a bridge, or on its reflection, swings both" {
  tab = start()
  expect states(tab, "Salt") == ["open to carts", "open to boats"]
  expect deck(tab, "Salt Bridge above") == flat and deck(tab, "Salt Bridge below") == raised

  tab.click(each("Salt Bridge above", "Salt Bridge below"))
  expect states(tab, "Salt") == ["swinging", "swinging"]
  wait(1s)
  expect states(tab, "Salt") == ["open to boats", "open to carts"]
  expect deck(tab, "Salt Bridge above") == raised and deck(tab, "Salt Bridge below") == flat
  expect states(tab, "Glass") == ["open to carts", "open to boats"]
}

test "a second tap takes the first one back" {
  tab = start()
  tab.click("Salt Bridge above")
  wait(400ms)
  tab.click("Salt Bridge below")
  wait(500ms)
  expect states(tab, "Salt") == ["open to carts", "open to boats"]
}

test "a click on a bridge's buoys counts, though they're taken away before it ends" {
  tab = start()
  tab.click("Salt Bridge above")
  wait(700ms)
  click_at(tab, Point { x: 814.0, y: 351.0 }, held: 150ms)
  expect states(tab, "Salt") == ["swinging", "swinging"]
}

test "a click on any part of a bridge counts, though a swing either way ends during it" {
  set_time_limit(3m)
  tab = start()
  bridge = each(Bridge.eel, Bridge.salt)
  for x in [-40.0, -20.0, 0.0, 40.0] {
    for y in [-23.0, 0.0, 27.0] {
      tab.press(keyboard.bridge_key(bridge))
      wait(700ms)
      click_at(tab, layout.center(bridge.tile) + Point { x, y }, held: 150ms)
      expect states(tab, bridge.title) == ["swinging", "swinging"]
      tab.press("p")
      tab.click("Start over")
    }
  }
}

test "the tower's clock shows how much of the shift has gone" {
  tab = start()
  wait(9s)
  expect tab.attribute(css(".above .hand"), "transform") == "translate(550.0 46.0) rotate(36)"
}

test "Enter swings a bridge that has the focus" {
  tab = start()
  tab.press_in("Salt Bridge above", "enter")
  expect states(tab, "Salt") == ["swinging", "swinging"]
}

test "Enter that's held on a bridge doesn't take its own tap back" {
  tab = start()
  tab.focus("Salt Bridge above")
  tab.key_down("enter")
  tab.key_repeat("enter")
  tab.key_up("enter")
  expect states(tab, "Salt") == ["swinging", "swinging"]
}

test "gates stop the carts at a raised bridge, and buoys stop the boats at a lowered one" {
  tab = start()
  expect tab.count(css("[aria-label='Salt Bridge below'] .gate.red")) == 2
  expect tab.count(css("[aria-label='Salt Bridge below'] .buoys")) == 0
  expect tab.count(css("[aria-label='Salt Bridge above'] .buoys.red")) == 1
  expect tab.count(css("[aria-label='Salt Bridge above'] .gate")) == 0
}

test "each bridge shows its key, and so does a pool that has a boat in it" {
  tab = start()
  wait(5s)
  expect tab.texts(css(".key-hint text")).join("") == "QWEASD1QWEASD"
}
