import test_tabs { becomes_true, css, open_tab, wait }
import ./helpers { neglected, shift_at, start, start_watch, win_first_light }
import ./moments
import ./rules/game { Game }
import ./rules/map { Mode }

with test_tabs

// Times a neglected shift by watching who doesn't move, without the ledgers.
fn seconds_stood(city: City, modes: [Mode]) -> Int {
  var watched = Game(:shift(:first_light)), ticks = 0
  while not watched.is_over() {
    watched.tick()
    ticks += watched.town.travelers.count(
      it => it.city == city and modes.has(it.mode()) and it.ticks_left == 0
    )
  }

  ticks / 20
}

test "the bell ends a neglected shift, and the result compares the cities" {
  set_time_limit(2m)
  tab = start()
  tab.set_frame_rate(5)
  wait(moments.first_light_bell + 500ms)
  expect not tab.is_visible("Try again")
  wait(1s)

  // Eight of the nine carts above are stuck. Below, so are two carts and three boats.
  (above, below) = (seconds_stood(:above, Mode.all), seconds_stood(:below, Mode.all))
  carts = seconds_stood(:below, [:cart])
  expect tab.texts(css(".verdict h2")) == ["Solena waited {above - below} s longer than Anelos"]
  expect tab.texts(css(".verdict .total strong")) == ["{above} s", "{below} s"]
  expect tab.texts(css(".verdict tbody tr > *"))
    == ["Solena", "{above} s", "0 s", "8", "Anelos", "{carts} s", "{below - carts} s", "5"]
  expect tab.has_text(css(".next-goal"), "with 13 still on the way")
  expect tab.count(css(".verdict .won")) == 0 and not tab.is_visible("Next shift")
  expect tab.count(css(".goals .lost")) == 3

  tab.click("Try again")
  expect tab.texts(css(".progress dd")) == ["1:30", "0 of 21"]
}

test "getting everyone home wins a star, and leads to the next shift" {
  set_time_limit(2m)
  tab = start()
  win_first_light(tab)
  expect tab.count(css(".verdict .won")) == 1
  expect tab.is_visible("Everyone got home. Keep both cities to 90 s for a second star.")

  tab.click("Next shift")
  wait(2.5s)
  expect tab.texts(css(".progress dd")) == ["1:58", "0 of 56"]
}

test "a win in the last shift offers no next one, and Try again has the focus" {
  set_time_limit(3m)
  tab = shift_at(:lantern_feast, 0s, frame_rate: 4)
  for key in ["e", "s", "d"] { tab.press(key) }

  wait(5s)
  while tab.is_enabled("Swing Mill Bridge") {
    for key in ["q", "w", "e", "a", "s", "d"] { tab.press(key) }

    wait(5s)
  }

  wait(1s)
  expect tab.texts(css(".verdict .total strong")) == ["261 s", "298 s"]
  expect tab.count(css(".verdict .won")) == 2
  expect tab.texts(css(".verdict footer button")) == ["All shifts", "Try again"]
  expect tab.is_focused("Try again")
}

test "a neglected watch ends at its third spoiled order, and in the same way at a second try" {
  set_time_limit(2m)
  tab = start_watch(7)
  wait(moments.watch_7_result)
  expect tab.texts(css(".verdict hgroup p"))
    == ["Long Watch 7", "Score 0 with 3 spoiled", "A third rush order spoiled."]
  expect tab.count(css(".stars")) == 0
  result = tab.texts(css(".verdict"))

  tab.click("Try again")
  expect tab.texts(css(".counts dd")) == ["0", "0 of 3", "0 of 12", "0 of 12"]
  wait(moments.watch_7_result)
  expect tab.texts(css(".verdict")) == result

  tab.click("Watch 8")
  expect tab.texts(css("h2")) == ["Long Watch 8"]
}

test "a watch that ends in a jam names the city, and compares the two as a shift does" {
  set_time_limit(2m)
  outcome = neglected(:watch(1)).outcome()
  tab = start_watch(1)
  wait(moments.watch_1_result)
  (above, below) = (outcome.above, outcome.below)
  expect tab.texts(css(".verdict hgroup > *")) == [
    "Long Watch 1",
    "Score 3 with 2 spoiled",
    "Solena waited {above - below} s longer than Anelos",
    "Twelve were waiting at once in Anelos.",
  ]
  expect tab.texts(css(".verdict .total strong")) == ["{above} s", "{below} s"]
  expect tab.texts(css(".verdict tbody tr > :last-child")) == ["9", "12"]
}

test "two orders that spoil in a watch's last moment both count, and its number is shown plainly" {
  set_time_limit(2m)
  tab = open_tab("/")
  tab.set_frame_rate(4)
  tab.type("Watch number", " 0197 ")
  tab.click("Start the watch")
  wait(65s)  // It's a tick from its end.
  expect tab.texts(css(".counts dd"))[1] == "2 of 3"

  wait(1.5s)
  expect tab.texts(css(".verdict hgroup > *")) == [
    "Long Watch 197",
    "Score 2 with 4 spoiled",
    "Anelos waited 13 s longer than Solena",
    "A third rush order spoiled.",
  ]

  tab.click("All shifts")
  expect tab.value("Watch number") == "197"
  expect tab.texts(css(".best-watch")) == ["Best score 2, in watch 197"]
}

test "watch 1 comes after watch 9999" {
  set_time_limit(2m)
  tab = start_watch(9999)
  expect becomes_true(2m, () => tab.is_visible("Watch 1"))
  tab.click("Watch 1")
  expect tab.texts(css("h2")) == ["Long Watch 1"]
}
