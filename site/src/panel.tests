import test_tabs { css, wait }
import ./helpers { Lockstep, one_tick, start, start_watch }

with test_tabs

// Left alone, carts stand above from ticks 188, 353 and 390. Below, a boat stands from tick 251,
// and a cart from 306. Two boats and a cart get home.
test "the desk shows the clock, who's home, and each city's waiting" {
  tab = start()
  wait(one_tick * 443)
  expect tab.texts(css(".progress dd")) == ["1:08", "3 of 21"]
  expect tab.texts(css(".total b")) == ["Solena", "Anelos"]
  expect tab.texts(css(".total strong")) == ["19 s", "16 s"]
  expect tab.attribute(css(".chart"), "viewBox") == "0 -6 90 12"
  expect tab.attribute(css(".chart .above"), "d")
    == "M0 0" + "V0h1".repeat(9) + "V-1h1".repeat(8) + "V-2h1".repeat(2) + "V-3h1".repeat(4) + "V0Z"
  expect tab.attribute(css(".chart .below"), "d")
    == "M0 0" + "V0h1".repeat(12) + "V1h1".repeat(3) + "V2h1".repeat(8) + "V0Z"
}

test "the advice follows what's happening" {
  tab = start()
  tab.click("Eel Bridge above")
  expect tab.has_text(css(".caption"), "Tap a bridge")
  wait(9s)  // The tulips wait in the west pool, and someone is using Salt Bridge.
  expect tab.has_text(css(".caption"), "A boat is waiting in still water.")
  tab.click("Salt Bridge above")
  expect tab.has_text(css(".caption"), "That pair is in use.")
}

test "an order is announced in words five seconds ahead, and a pause leaves that as it is" {
  tab = start_watch(7)
  wait(4s)  // The first order sets out at 10 s, and the second at 20 s.
  expect tab.texts(css(".announcement")) == [""]
  wait(2s)
  first = "Rush order in Solena: a boat of lemons, from the clock tower to the windmill."
  expect tab.texts(css(".announcement")) == [first]

  tab.press("p")
  wait(1m)
  expect tab.texts(css(".announcement")) == [first]
  tab.press("p")
  wait(5s)
  expect tab.texts(css(".announcement")) == [""]
  wait(5s)
  expect tab.texts(css(".announcement"))
    == ["Rush order in Anelos: a cart of lanterns, from the east quay to the orchards."]
}

test "a watch's desk counts the fresh and the spoiled, and how near each city is to twelve" {
  set_time_limit(2m)
  tab = start_watch(1)
  expect tab.texts(css(".counts dt"))
    == ["Home fresh", "Spoiled", "Solena waiting", "Anelos waiting"]
  wait(18s)  // The first order has spoiled.
  expect tab.texts(css(".counts dd")) == ["0", "1 of 3", "4 of 12", "2 of 12"]
  expect tab.count(css(".counts .near")) == 0
  wait(42s)  // In 2.55 s more, a twelfth will wait in Anelos.
  expect tab.texts(css(".counts dd")) == ["3", "2 of 3", "9 of 12", "11 of 12"]
  expect tab.count(css(".counts .near")) == 3
}

test "a star looks lost as soon as either city has waited too long for it" {
  set_time_limit(2m)
  var both = Lockstep(:shift(:market_day), 20)
  tab = both.tab

  // With Clock Bridge down above, it's Solena that waits longer.
  both.ask_to_swing(:clock)
  goals: List<Text> = ["…and neither city over 160 s", "…and neither city over 60 s"]
  for (seconds, lost) in [(60, 0), (61, 1), (160, 1), (161, 2)] {
    while both.model.outcome().above < seconds { both.run(one_tick) }

    expect both.model.outcome().below < seconds
    expect tab.texts(css(".total strong"))[0] == "{seconds} s"
    expect tab.texts(css(".goals .lost s")) == goals[2 - lost..]
    expect tab.count(css(".goals .gone")) == lost
  }
}
