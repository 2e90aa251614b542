import test_tabs { css, wait }
import ./helpers { start }

with test_tabs

// Left alone, carts stand above from ticks 188, 353 and 390. Below, a boat stands from tick 251,
// and a cart from 306. Two boats and a cart get home.
test "the desk shows the clock, who's home, and each city's waiting" {
  tab = start()
  wait(22.15s)
  expect tab.texts(css(".progress dd")) == ["1:08", "3 of 21"]
  expect tab.texts(css(".total b")) == ["Solena", "Anelos"]
  expect tab.texts(css(".total strong")) == ["19 s", "16 s"]
  expect tab.attribute(css(".chart"), "viewBox") == "0 -6 90 12"
  expect tab.attribute(css(".chart .above"), "d")
    == "M0 0" + "V0h1".repeat(9) + "V-1h1".repeat(8) + "V-2h1".repeat(2) + "V-3h1".repeat(4) + "V0Z"
  expect tab.attribute(css(".chart .below"), "d")
    == "M0 0" + "V0h1".repeat(12) + "V1h1".repeat(3) + "V2h1".repeat(8) + "V0Z"
}

test "the advice follows what's happening" {
  tab = start()
  tab.click("Eel Bridge above")
  expect tab.has_text(css(".caption"), "Tap a bridge")
  wait(9s)
  expect tab.has_text(css(".caption"), "A boat is waiting in still water.")
  tab.click("Salt Bridge above")
  expect tab.has_text(css(".caption"), "That pair is in use.")
}
