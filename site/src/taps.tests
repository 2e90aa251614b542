import random
import test_tabs { BrowserTab, css, wait }
import ./helpers {
  Lockstep, board, click_at, levers, one_tick, shift_at, start, start_watch, states, tap_button,
}
import ./moments
import ./hits { nearest_to }
import ./keyboard
import ./picture/layout { Point }
import ./picture/pose { pose_of }
import ./rules/game { Game }
import ./rules/map { Bridge, City, Pool }
import ./rules/traveler { Traveler }
import ./words

with test_tabs

const solena = "Solena's boats"
const anelos = "Anelos's boats"

// A swing takes 0.8 s, so it ends during a click that starts this far into it.
const end_of_a_swing = 700ms

test "a click on a pool drops its boat, though that sails under the pointer during it" {
  set_time_limit(2m)
  middle = layout.center(Pool.west.middle)
  further_on = Point { x: 316.0, y: 407.0 }

  // Each click starts just as the boat comes to that point.
  (delay, point) = each((150ms, middle), (200ms, middle), (500ms, further_on))
  tab = shift_at(:market_day, moments.lemons_in_west_pool + delay)
  click_at(tab, point, held: 100ms)
  expect tab.texts(css(".caption")) == ["A boat of lemons in Anelos, bound for the glasshouse."]
}

test "a click at the last moment of a boat's ring drops it" {
  set_time_limit(2m)
  tab = shift_at(:market_day, moments.lemons_last_ring)
  expect tab.count(css(".above .droppable")) == 1
  tab.hover(each(css(".above .droppable ~ g .hull"), "Drop a boat from the West pool above"))
  tab.pointer_down()
  wait(100ms)
  tab.pointer_up()
  expect tab.texts(css(".caption")) == ["A boat of lemons in Anelos, bound for the glasshouse."]
  expect tab.count(css(".followed .droppable")) == 0
}

test "a finger drops a boat that still has its ring as it lifts, and otherwise only follows it" {
  set_time_limit(2m)
  (held, city, splashes) = each((100ms, "Anelos", 4), (300ms, "Solena", 0))
  tab = shift_at(:market_day, moments.lemons_last_ring - 150ms)
  tab.finger_down(board, 338.0, 407.0)
  wait(held)
  tab.finger_up()
  expect tab.texts(css(".caption")) == ["A boat of lemons in {city}, bound for the glasshouse."]
  expect tab.count(css(".splash")) == splashes
}

test "a click on a lever's word counts, though the word changes during it" {
  set_time_limit(2m)
  tab = start()
  tab.press("e")
  wait(end_of_a_swing)
  tab.hover(css(".lets", text: "Changing"))
  tab.pointer_down()
  wait(100ms)
  tab.pointer_up()
  wait(2.2s)  // That's ample time to swing back.
  expect levers(tab)[2] == anelos
}

test "a click on any part of a bridge counts, though a swing either way ends during it" {
  set_time_limit(3m)
  tab = start()
  bridge = each(Bridge.eel, Bridge.salt)
  for x in [-40.0, -20.0, 0.0, 40.0] {
    for y in [-23.0, 0.0, 27.0] {
      tab.press(keyboard.bridge_key(bridge))
      wait(end_of_a_swing)
      click_at(tab, layout.center(bridge.tile) + Point { x, y }, held: 150ms)
      expect states(tab, bridge.title) == ["swinging", "swinging"]
      tab.press("p")
      tab.click("Start over")
    }
  }
}

// Whether a cart is rounding a corner that it has to itself. It's then drawn afresh, and may be
// moved in front of others. Neither ever happens to a boat.
fn is_turning_alone(cart: Traveler, everyone: [Traveler]) -> Bool {
  cart.mode() == :cart
    and cart.ticks_left > 2
    and cart.behind != cart.tile
    and cart.tile - cart.behind != cart.ahead() - cart.tile
    and everyone.count(it => it.city == cart.city and it.tile == cart.tile) == 1
}

test "a click on a cart counts, though it turns or passes another during it" {
  set_time_limit(3m)
  var both = Lockstep(:shift(:market_day), 10), clicks = 0, caption = ""
  tab = both.tab

  // With Eel Bridge down, the carts above go round by the quay.
  both.ask_to_swing(:eel)
  while both.model.ticks < 400 {
    everyone = both.model.town.travelers
    turning =
      everyone.first_where(it => is_turning_alone(it, everyone) and words.errand(it) != caption)
    if turning is some(cart) {
      caption = words.errand(cart)
      point = pose_of(cart, 1.0).position.seen_in(cart.city)
      tab.point_at(board, point.x, point.y)
      tab.pointer_down()
      both.run(200ms)
      tab.pointer_up()
      expect tab.texts(css(".caption")) == [caption]
      clicks += 1
    } else {
      both.run(200ms)
    }
  }

  expect clicks > 5
}

test "two thumbs whose touches overlap swing both bridges, by their levers or on the board" {
  set_time_limit(2m)
  tab = start()
  tab.resize(390, 800)
  is_on_the_board = each(false, true)
  for index, bridge in [Bridge.mill, :glass] {
    if is_on_the_board {
      middle = layout.center(bridge.tile)
      tab.finger_down(board, middle.x, middle.y, finger: index + 1)
    } else {
      tab.finger_down("Swing {bridge.title} Bridge", 40.0, 20.0, finger: index + 1)
    }

    wait(if index == 0 { 50ms } else { 20ms })
  }

  tab.finger_up(finger: 1)
  wait(50ms)
  tab.finger_up(finger: 2)
  wait(1s)
  expect levers(tab) == [anelos, solena, solena, solena, anelos, anelos]
}

test "a finger that comes down on a bridge and scrolls the page swings nothing" {
  set_time_limit(2m)
  tab = start_watch(7)
  tab.resize(390, 800)
  top = tab.bounding_box(board).y
  crown = layout.center(Bridge.crown.tile)
  tab.finger_down(board, crown.x, crown.y)
  tab.finger_move(board, crown.x, 0.0)
  tab.finger_up()
  expect tab.bounding_box(board).y < top and tab.count(css(".asked")) == 0
}

test "a mouse that's dragged off a bridge or a lever before it's let go swings nothing" {
  set_time_limit(2m)
  tab = start()
  tab.hover(each("Mill Bridge above", "Swing Mill Bridge"))
  tab.pointer_down()
  tab.point_at(board, 550.0, 180.0)
  tab.pointer_up()
  expect tab.count(css(".asked")) == 0
}

test "a mouse can move anywhere within a lever before it's let go, and a finger only a little" {
  set_time_limit(2m)
  (is_mouse, slide, word) = each((true, 60.0, anelos), (false, 10.0, anelos), (false, 60.0, solena))
  tab = start()
  tap_button(tab, "Swing Mill Bridge", is_mouse, slide: slide)
  wait(1s)
  expect levers(tab)[0] == word
}

test "a thumb's tap counts, though the other one slides about meanwhile" {
  set_time_limit(2m)
  tab = start_watch(7)
  tab.resize(390, 800)
  crown = layout.center(Bridge.crown.tile)
  tab.finger_down("Swing Mill Bridge", 40.0, 20.0, finger: 1)
  tab.finger_down(board, crown.x, crown.y, finger: 2)
  tab.finger_move(board, crown.x, 0.0, finger: 2)
  for finger in each([1, 2], [2, 1]) { tab.finger_up(finger: finger) }

  expect tab.texts(css(".lever.asked b")) == ["Mill"]
}

test "Drop takes the boat that was followed when it was pressed, whatever the other thumb follows" {
  set_time_limit(2m)
  tab = shift_at(:market_day, moments.lemons_in_west_pool)
  tab.resize(390, 800)
  for key in ["1", "u"] { tab.press(key) }

  tab.finger_down("Drop the followed boat", 20.0, 15.0, finger: 1)
  tab.finger_down("Follow the next traveler", 20.0, 15.0, finger: 2)
  tab.finger_up(finger: 2)
  expect not tab.has_text(css(".caption"), "A boat of lemons")
  tab.finger_up(finger: 1)
  expect tab.texts(css(".caption")) == ["A boat of lemons in Anelos, bound for the glasshouse."]
}

test "a touch that's interrupted, or that outlasts its game, makes no move" {
  set_time_limit(2m)
  tab = start()
  tab.finger_down("Swing Mill Bridge", 40.0, 20.0)
  if each(true, false) {
    tab.cancel_touch()
  } else {
    tab.press("p")
    tab.press_in("Start over", "enter")
    tab.finger_up()
  }

  tab.tap("Swing Clock Bridge")
  expect tab.texts(css(".lever.asked b")) == ["Clock"]
}

test "a right click swings nothing, and Enter or Space on a lever swings it once" {
  tab = start()
  tab.right_click("Mill Bridge above")
  tab.right_click("Swing Clock Bridge")
  tab.press_in("Swing Glass Bridge", "enter")
  tab.press_in("Swing Salt Bridge", "space")
  wait(1s)
  expect levers(tab) == [solena, solena, solena, solena, anelos, solena]
}

test "Enter swings a bridge that has the focus" {
  tab = start()
  tab.press_in("Salt Bridge above", "enter")
  expect states(tab, "Salt") == ["swinging", "swinging"]
}

test "Enter that's held on a bridge doesn't call its own swing off" {
  tab = start()
  tab.focus("Salt Bridge above")
  tab.key_down("enter")
  tab.key_repeat("enter")
  tab.key_up("enter")
  expect states(tab, "Salt") == ["swinging", "swinging"]
}

test "Enter that's held on any kind of control counts once" {
  set_time_limit(2m)
  tab = start()
  tab.set_frame_rate(4)
  tab.click("Eel Bridge above")
  wait(moments.two_boats_held_in_west_pool)

  tab.focus(
    each(
      "Salt Bridge below",
      "West pool above",
      "Swing Salt Bridge",
      "Drop a boat from the West pool above",
    )
  )
  tab.key_down("enter")
  tab.key_repeat("enter")
  tab.key_up("enter")
  expect tab.count(css(".lever.asked")) + tab.count(css(".surfacing")) == 1
}

type Aim = bridge(Bridge) | pool(pool: Pool, city: City) | boat(id: Int)

// `x` and `y` are a point of `target`, as for `point_at`.
data Tap { aim: Aim, target: Text, x: F64, y: F64 }

// A tap anywhere on a button.
fn on_button(tab: BrowserTab, edit rng: random.Rng, aim: Aim, label: Str) -> Tap {
  box = tab.bounding_box(label)
  x = box.width * (0.1 + 0.8 * rng.float())
  Tap { aim, target: label, x, y: box.height * (0.1 + 0.8 * rng.float()) }
}

// A tap on the board, up to `spread` each way from `middle`.
fn on_board(edit rng: random.Rng, aim: Aim, middle: Point, spread: F64) -> Tap {
  x = middle.x + spread * (2.0 * rng.float() - 1.0)
  Tap { aim, target: board, x, y: middle.y + spread * (2.0 * rng.float() - 1.0) }
}

fn draw_tap(tab: BrowserTab, edit rng: random.Rng, model: Game) -> Tap {
  everyone = model.town.travelers
  boats = everyone.filter(it => it.can_drop() and it.is_moving())
  if rng.below(2) == 0 and rng.sample(boats, min(boats.size, 1)).first() is some(boat) {
    pool = Pool.all.first_where(it => it.covers(boat.tile)) else panic("it's in still water")
    if rng.below(2) == 0 {
      label = "Drop a boat from the {pool.title} {boat.city.name}"
      return on_button(tab, edit rng, :pool(pool, boat.city), label)
    }

    middle = pose_of(boat, 0.0).position.seen_in(boat.city)
    id = nearest_to(middle, everyone, 0.0) else panic("a boat is there")
    return on_board(edit rng, :boat(id), middle, 0.0)
  }

  (bridge, city) = (Bridge.all[rng.below(6)], City.all[rng.below(2)])
  if rng.below(2) == 0 {
    on_button(tab, edit rng, :bridge(bridge), "Swing {bridge.title} Bridge")
  } else {
    on_board(edit rng, :bridge(bridge), layout.center(bridge.tile).seen_in(city), 12.0)
  }
}

fn act(edit model: Game, aim: Aim) {
  match aim {
    :bridge(bridge) => model.ask_to_swing(bridge)
    :pool(pool, city) => if model.town.first_in_pool(pool, city) is some(id) {
      expect model.drop_boat(id)
    }
    :boat(id) => _ = model.drop_boat(id)
  }
}

// The rules run beside the page, and get each tap's move once.
test "any tap acts once on what it pressed, however long it's held and whichever others overlap" {
  set_time_limit(5m)
  var rng = random.new(each(1, 2)), both = Lockstep(:shift(:spring_tide), 20)
  tab = both.tab
  both.run(5s)  // The first boats have reached the pools.
  for _ in 0..30 {
    if rng.below(3) == 0 {
      click = draw_tap(tab, edit rng, both.model)
      tab.point_at(click.target, click.x, click.y)
      tab.pointer_down()
      if click.aim is not :bridge(_) { act(edit both.model, click.aim) }
      both.run(one_tick * rng.below(12))
      tab.pointer_up()
      if click.aim is :bridge(_) { act(edit both.model, click.aim) }
    } else {
      var fingers = List<(Int, Aim)>()
      for finger in 1..=1 + rng.below(3) {
        touch = draw_tap(tab, edit rng, both.model)
        tab.finger_down(touch.target, touch.x, touch.y, finger: finger)
        fingers.push((finger, touch.aim))
        both.run(one_tick * rng.below(4))
      }

      rng.shuffle(edit fingers)
      for (finger, aim) in fingers {
        tab.finger_up(finger: finger)
        act(edit both.model, aim)
        both.run(one_tick * rng.below(4))
      }
    }

    expect levers(tab)
      == Bridge.all
        .map(it => both.model.town.pair(it))
        .map(it => if it.is_settled() { "{it.wanted.title}'s boats" } else { "Changing" })
    for city in City.all {
      expect tab.count(css(".{city.name} .vehicle"))
        == both.model.town.travelers.count(it => it.city == city and it.has_set_out())
    }

    // A boat that has been dropped takes this long to turn over.
    both.run(one_tick * 10)
  }
}
