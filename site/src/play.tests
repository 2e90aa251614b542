import test_tabs { css, open_tab, wait }
import ./helpers { Lockstep, one_tick }
import ./rules/shift { Shift }

with test_tabs

// Makes one of the keeper's moves, on the page by its keys and in the model by the rules.
fn make_move(edit both: Lockstep, move: keeper.Move) {
  tab = both.tab
  match move {
    :swing(bridge) => both.ask_to_swing(bridge)
    :drop_boat(id) => {
      in_sight = both.model.town.travelers.filter(it => it.has_set_out())
      for _ in in_sight {
        if tab.count(css(".route")) > 0 { tab.press("b") }
      }

      for _ in 0..in_sight.count(it => it.id <= id) { tab.press("n") }

      tab.press("f")
      expect both.model.drop_boat(id)
    }
  }
}

// Lets a keeper move every second and a half, until the result has opened.
fn play_through(played: Duty, next_move: fn(Game) -> keeper.Move?) -> Lockstep {
  var both = Lockstep(played, 4)
  while not both.model.is_over() {
    if next_move(both.model) is some(move) { make_move(edit both, move) }
    both.run(1.5s)
  }

  wait(1s)
  both
}

test "keys alone win three stars in each shift, as the rules say, and its own record is saved" {
  set_time_limit(5m)
  chosen = each(Shift.all)
  both = play_through(:shift(chosen), it => keeper.next_move(it.town))
  (tab, outcome) = (both.tab, both.model.outcome())
  expect outcome.stars(chosen) == 3
  expect tab.texts(css(".verdict .total strong")) == ["{outcome.above} s", "{outcome.below} s"]
  expect tab.count(css(".verdict .won")) == outcome.stars(chosen)

  tab.click("Try again")
  expect tab.texts(css("h2")) == [chosen.title]

  tab.reload()
  expect tab.texts(css(".best")) == Shift.all.map(it => if it == chosen {
    "Best {max(outcome.above, outcome.below)} s"
  } else {
    ""
  })

  expect tab.count(css(".best .won")) == outcome.stars(chosen)
}

test "the game behind the menu starts again, with no record saved and nobody followed" {
  set_time_limit(5m)
  var model = demonstration(), ticks = 0
  while not model.is_over() {
    keeper.play_tick(edit model)
    ticks += 1
  }

  tab = open_tab("/")
  tab.set_frame_rate(4)
  tab.click(css(".above .boat:has(.lemons)"))
  expect tab.count(css(".route")) == 1

  wait(one_tick * ticks + 250ms)
  always(() => tab.count(css(".route")) == 0, () => wait(13s))
  expect tab.count(css(".vehicle")) > 5 and tab.is_visible("Choose a shift")
  expect tab.stored(:local, "records") is none
}

test "keys alone get everyone home in a whole watch, with the result that the rules give" {
  set_time_limit(5m)
  both = play_through(:watch(4), keeper.next_watch_move)
  (tab, outcome) = (both.tab, both.model.outcome())
  expect tab.texts(css(".verdict hgroup p"))
    == ["Long Watch 4", "Score 30 with 0 spoiled", "Everyone got home."]
  expect tab.texts(css(".verdict .total strong")) == ["{outcome.above} s", "{outcome.below} s"]
  expect tab.texts(css(".progress dd"))[1] == "280 of 280"
}
