import test_tabs { css, wait }
import ./helpers { Lockstep, levers, start, states }
import ./moments
import ./picture/pose { pose_of }

with test_tabs

test "each key and each lever swings its own pair" {
  tab = start()
  for index, name in ["Mill", "Clock", "Glass", "Eel", "Crown", "Salt"] {
    tab.press("qweasd"[index..index + 1])
    expect states(tab, name) == ["swinging", "swinging"]
    expect tab.texts(css(".lever.asked b")) == [name]
    tab.click("Swing {name} Bridge")
    expect tab.count(css(".asked")) == 0
  }
}

test "a boat is dropped by its pool's key or button" {
  tab = start()
  expect tab.is_disabled("Drop a boat from the West pool above")
  wait(moments.tulips_in_west_pool)
  tab.press("1")
  expect tab.count(css(".below .boat .tulips")) == 1
  tab.press("z")
  expect tab.count(css(".below .boat .tulips")) == 0
  tab.click("Drop a boat from the West pool above")
  expect tab.count(css(".below .boat .tulips")) == 1
}

test "the keys can follow the second boat of a queue, and drop just that one" {
  set_time_limit(2m)
  tab = start()
  tab.set_frame_rate(4)
  tab.press("a")
  wait(moments.two_boats_held_in_west_pool)

  wanted = "A boat of lemons in Solena, bound for the windmill."
  for _ in 0..tab.count(css(".vehicle")) {
    if not tab.is_visible(wanted) { tab.press("n") }
  }

  expect tab.is_visible(wanted) and tab.count(css(".above .route")) == 1
  tab.press("f")
  expect tab.count(css(".above .boat .tulips")) == 1 and tab.count(css(".below .boat .lemons")) == 1
}

test "whoever is drawn can be followed by a key or a button, either way round, even in a pause" {
  set_time_limit(2m)
  var both = Lockstep(:shift(:spring_tide), 4)
  both.run(moments.spring_tide_jam)
  (tab, everyone) = (both.tab, both.model.town.travelers)
  tab.press("p")

  drawn = everyone.filter(it => it.has_set_out())
  expect tab.count(css(".vehicle")) == drawn.size and drawn.size < everyone.size

  control = each("n", "b", "Follow the next traveler", "Follow the previous traveler")
  for mover in if control == "n" or control.contains("next") { drawn } else { drawn.reversed() } {
    if control.size == 1 { tab.press(control) } else { tab.click(control) }
    expect tab.texts(css(".caption")) == [words.errand(mover)]
    expect tab.attribute(css(".{mover.city.name} .followed"), "transform")
      == pose_of(mover, 0.0).position.translation()
  }

  if control.size == 1 { tab.press(control) } else { tab.click(control) }
  expect tab.count(css(".followed")) == 0 and tab.count(css(".route")) == 0
}

test "a followed boat can be dropped only in still water, and not in a pause" {
  tab = start()
  tab.press("f")
  wait(2s)  // The tulips are in open water.
  for _ in 0..tab.count(css(".vehicle")) {
    if not tab.has_text(css(".caption"), "A boat of tulips") { tab.press("n") }
  }

  tab.press("f")
  expect tab.is_disabled("Drop the followed boat")
  wait(moments.tulips_in_west_pool - 2s)
  for key in ["p", "f", "p"] { tab.press(key) }

  expect tab.count(css(".above .boat .tulips")) == 1
  tab.click("Drop the followed boat")
  expect tab.count(css(".below .boat .tulips")) == 1
}

test "the levers show each bridge's queues" {
  tab = start()
  wait(moments.three_queues)
  expect tab.texts(css(".held.above")) == [0, 0, 0, 2, 0, 0].map(count => "{count} above")
  expect tab.texts(css(".held.below")) == [0, 1, 1, 0, 0, 0].map(count => "{count} below")
}

test "each lever shows whose boats it lets through, or that it's changing" {
  (solena, anelos) = ("Solena's boats", "Anelos's boats")
  tab = start()
  expect levers(tab) == [solena, solena, anelos, solena, anelos, anelos]
  tab.press("e")
  expect levers(tab)[2] == "Changing"

  // A barge is under Eel Bridge, which lets nobody else through while it clears.
  wait(moments.tulips_under_eel)
  tab.press("a")
  wait(1s)
  expect levers(tab) == [solena, solena, solena, "Changing", anelos, anelos]
  wait(1.5s)  // The barge is through, and the pair has swung.
  expect levers(tab)[3] == anelos
}

test "each pool's buttons show its name and their city" {
  tab = start()
  for city in City.all {
    expect tab.texts(css(".drops .{city.name} .name")) == ["West pool", "Round pool", "East pool"]
    expect tab.texts(css(".drops .{city.name} small")) == List<Text>.filled(3, city.title)
  }
}
