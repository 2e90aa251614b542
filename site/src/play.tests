import test_tabs { BrowserTab, css, open_tab, wait }
import ./keyboard

with test_tabs

// Makes the automatic keeper's next move, on the page by its key and in the model by the rules. A
// pool's key drops the boat at the head of its queue, which may not be the one that the keeper
// meant.
fn make_move(tab: BrowserTab, edit model: Game) {
  move = keeper.next_move(model.town) else return
  match move {
    :tap(bridge) => {
      tab.press(keyboard.bridge_key(bridge))
      model.tap(bridge)
    }
    :drop_boat(id) => {
      boat = model.town.travelers.first_where(it => it.id == id) else panic("it's on the way")
      pool = Pool.all.first_where(it => it.covers(boat.tile)) else panic("it's in a pool")
      tab.press(keyboard.pool_key(pool, boat.city))
      expect model.town.first_in_pool(pool, boat.city) is some(first) and model.drop_boat(first)
    }
  }
}

// Plays a shift on the page, and returns the game that the rules alone make of the same moves.
fn play_through(tab: BrowserTab, chosen: Shift) -> Game {
  var model = Game(chosen)
  tab.set_frame_rate(4)
  tab.click(chosen.title)
  while not model.is_over() {
    make_move(tab, edit model)
    wait(1.5s)
    for _ in 0..30 { model.tick() }
  }

  wait(1s)
  model
}

test "each shift ends on the page as it does by the rules, and is saved as its own record" {
  set_time_limit(5m)
  chosen = each(Shift.all)
  tab = open_tab("/")
  outcome = play_through(tab, chosen).outcome()
  expect outcome.stranded == 0
  expect tab.texts(css(".verdict .total strong")) == ["{outcome.above} s", "{outcome.below} s"]
  expect tab.count(css(".verdict .won")) == outcome.stars(chosen)

  tab.click("Try again")
  expect tab.texts(css("h2")) == [chosen.title]

  tab.reload()
  expect tab.texts(css(".best")) == Shift.all.map(it => if it == chosen {
    "Best {max(outcome.above, outcome.below)} s"
  } else {
    ""
  })

  expect tab.count(css(".best .won")) == outcome.stars(chosen)
}

test "the game behind the menu starts again, with no record saved and nobody followed" {
  set_time_limit(5m)
  var model = demonstration(), ticks = 0
  while not model.is_over() {
    keeper.play_tick(edit model)
    ticks += 1
  }

  tab = open_tab("/")
  tab.set_frame_rate(4)
  tab.click(css(".above .boat:has(.lemons)"))
  expect tab.count(css(".route")) == 1

  wait(50ms * ticks + 250ms)
  always(() => tab.count(css(".route")) == 0, () => wait(13s))
  expect tab.count(css(".vehicle")) > 5 and tab.is_visible("Choose a shift")
  expect tab.stored(:local, "records") is none
}
