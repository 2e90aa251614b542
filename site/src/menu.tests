import test_tabs { css, open_tab, wait }
import ./helpers { start, states }
import ./moments

with test_tabs

test "the cities are busy behind the menu, and a chosen shift starts afresh" {
  tab = open_tab("/")
  expect tab.count(css(".vehicle")) > 5

  tab.click("Market Day")
  expect tab.texts(css("h2")) == ["Market Day"]
  expect tab.texts(css(".progress dd")) == ["2:00", "0 of 56"]
  expect tab.texts(css(".total strong")) == ["0 s", "0 s"]
  expect tab.texts(css(".goals li"))
    == ["Everyone home by the bell", "…and neither city over 160 s", "…and neither city over 60 s"]
  expect tab.count(css(".vehicle")) == 0
}

test "a bridge can be tried from the menu, as its words invite" {
  tab = open_tab("/")
  before = states(tab, "Mill")
  tab.click("Mill Bridge above")
  expect states(tab, "Mill") != before
}

test "a pause stops the clock, and takes no taps" {
  tab = start()
  wait(moments.tulips_in_west_pool + 200ms)  // That's clear of the second at which the clock turns.
  tab.click("Pause")
  expect tab.count(css(".above .droppable")) == 1
  tab.click("Glass Bridge above")
  tab.click(css(".above .boat"))
  wait(30s)
  expect tab.texts(css(".progress dd")) == ["1:25", "0 of 21"]
  expect tab.count(css(".above .droppable")) == 1

  tab.click("Resume")
  wait(1s)
  expect tab.texts(css(".progress dd")) == ["1:24", "0 of 21"]
  expect states(tab, "Glass") == ["open to carts", "open to boats"]
}

test "nobody waits while the tab is hidden" {
  tab = start()
  tab.hide()
  wait(1m)
  tab.show()
  wait(200ms)
  expect tab.texts(css(".progress dd")) == ["1:30", "0 of 21"]
}

test "starting over puts the bridges back, and forgets who was followed" {
  tab = start()
  tab.click("Glass Bridge above")
  wait(2s)
  tab.click(css(".above .boat"))
  tab.click("Pause")
  tab.click("Start over")
  wait(2s)
  expect states(tab, "Glass") == ["open to carts", "open to boats"]
  expect tab.count(css(".above .boat")) == 1 and tab.count(css(".route")) == 0
}

test "starting over keeps to the same shift" {
  tab = open_tab("/")
  tab.click("Spring Tide")
  tab.click("Pause")
  tab.click("Start over")
  expect tab.texts(css("h2")) == ["Spring Tide"]
}

test "a shift can be left for the menu" {
  tab = start()
  tab.click("Pause")
  tab.click("All shifts")
  expect tab.is_visible("Choose a shift")
}

test "the Long Watch is offered at number 1, and then at the number last played" {
  tab = open_tab("/")
  expect tab.value("Watch number") == "1"
  tab.type("Watch number", "9999")
  tab.press_in("Watch number", "enter")
  expect tab.texts(css("h2")) == ["Long Watch 9999"]
  expect tab.texts(css(".progress dd")) == ["5:45", "0 of 280"]
  expect tab.count(css(".stars")) == 0

  tab.press("p")
  tab.click("Start over")
  expect tab.texts(css("h2")) == ["Long Watch 9999"]
  tab.press("p")
  tab.click("All shifts")
  expect tab.value("Watch number") == "9999"
}

test "anything but a number from 1 to 9999 starts nothing, and the page says what's allowed" {
  tab = open_tab("/")
  tab.type("Watch number", each("0", "10000", "2.5", "abc", ""))
  tab.click("Start the watch")
  expect tab.is_visible("Choose a shift")
  expect tab.texts(css(".watch [role=alert]")) == ["Choose a whole number from 1 to 9999."]

  tab.type("Watch number", "2")
  expect tab.count(css(".watch [role=alert]")) == 0
}

test "typing a watch's number works no pool and no bridge" {
  tab = open_tab("/")
  before = states(tab, "Mill")
  tab.type("Watch number", "")
  for key in ["1", "2", "3", "q"] { tab.press_in("Watch number", key) }

  expect tab.value("Watch number") == "123q"
  expect tab.count(css(".splash")) == 0 and states(tab, "Mill") == before

  // The same keys do work outside the field.
  for key in ["1", "q"] { tab.press_in("Start the watch", key) }

  expect tab.count(css(".splash")) > 0 and states(tab, "Mill") != before
}
