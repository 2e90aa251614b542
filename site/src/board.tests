import test_tabs { BrowserTab, css, wait }
import ./helpers { start, states }
import ./moments

with test_tabs

const flat = "M0 -17 l30 0 v34 L0 17 Z"
const raised = "M0 -17 l9.3 -28.5 v34 L0 17 Z"

fn deck(tab: BrowserTab, label: Str) -> Text? {
  tab.attribute(css("[aria-label='{label}'] > g:first-of-type .deck"), "d")
}

test "a tap on a bridge, or on its reflection, swings both" {
  tab = start()
  expect states(tab, "Salt") == ["open to carts", "open to boats"]
  expect deck(tab, "Salt Bridge above") == flat and deck(tab, "Salt Bridge below") == raised

  tab.click(each("Salt Bridge above", "Salt Bridge below"))
  expect states(tab, "Salt") == ["swinging", "swinging"]
  wait(1s)
  expect states(tab, "Salt") == ["open to boats", "open to carts"]
  expect deck(tab, "Salt Bridge above") == raised and deck(tab, "Salt Bridge below") == flat
  expect states(tab, "Glass") == ["open to carts", "open to boats"]
}

test "a second tap calls the swing off" {
  tab = start()
  tab.click("Salt Bridge above")
  wait(400ms)  // That's half of a swing.
  tab.click("Salt Bridge below")
  wait(500ms)
  expect states(tab, "Salt") == ["open to carts", "open to boats"]
}

test "the tower's clock shows how much of the shift has gone" {
  tab = start()
  wait(moments.first_light_bell / 10)
  expect tab.attribute(css(".above .hand"), "transform") == "translate(550.0 46.0) rotate(36)"
}

test "gates stop the carts at a raised bridge, and buoys stop the boats at a lowered one" {
  tab = start()
  expect tab.count(css("[aria-label='Salt Bridge below'] .gate.red")) == 2
  expect tab.count(css("[aria-label='Salt Bridge below'] .buoys")) == 0
  expect tab.count(css("[aria-label='Salt Bridge above'] .buoys.red")) == 1
  expect tab.count(css("[aria-label='Salt Bridge above'] .gate")) == 0
}

test "each bridge shows its key, and so does a pool that has a boat in it" {
  tab = start()
  wait(moments.tulips_in_west_pool)
  expect tab.texts(css(".key-hint text")).join("") == "QWEASD1QWEASD"
}
