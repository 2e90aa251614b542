import test_tabs { css, wait }
import ./helpers { start, win_first_light }
import ./rules/game { Game }
import ./rules/map { Mode }

with test_tabs

// Times a neglected shift by watching who doesn't move, without the ledgers.
fn seconds_stood(city: City, modes: [Mode]) -> Int {
  var watched = Game(:shift(:first_light)), ticks = 0
  while not watched.is_over() {
    watched.tick()
    ticks += watched.town.travelers.count(
      it => it.city == city and modes.has(it.mode()) and it.ticks_left == 0
    )
  }

  ticks / 20
}

test "the bell ends a neglected shift, and the result compares the cities" {
  set_time_limit(2m)
  tab = start()
  tab.set_frame_rate(5)
  wait(90.5s)
  expect not tab.is_visible("Try again")
  wait(1s)

  // Eight of the nine carts above are stuck. Below, so are two carts and three boats.
  (above, below) = (seconds_stood(:above, Mode.all), seconds_stood(:below, Mode.all))
  carts = seconds_stood(:below, [:cart])
  expect tab.texts(css(".verdict h2")) == ["Solena waited {above - below} s longer than Anelos"]
  expect tab.texts(css(".verdict .total strong")) == ["{above} s", "{below} s"]
  expect tab.texts(css(".verdict tbody tr > *"))
    == ["Solena", "{above} s", "0 s", "8", "Anelos", "{carts} s", "{below - carts} s", "5"]
  expect tab.has_text(css(".next-goal"), "with 13 still on the way")
  expect tab.count(css(".verdict .won")) == 0 and not tab.is_visible("Next shift")

  tab.click("Try again")
  expect tab.texts(css(".progress dd")) == ["1:30", "0 of 21"]
}

test "getting everyone home wins a star, and leads to the next shift" {
  set_time_limit(2m)
  tab = start()
  win_first_light(tab)
  expect tab.count(css(".verdict .won")) == 1
  expect tab.is_visible("Everyone got home. Keep both cities to 90 s for a second star.")

  tab.click("Next shift")
  wait(2.5s)
  expect tab.texts(css(".progress dd")) == ["1:58", "0 of 56"]
}
