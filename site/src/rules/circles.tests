import random
import ./arrival { draw_errand }
import ./game { Game }
import ./map { Bridge, City, Place }
import ./pair
import ./town { Town }
import ./traveler { Cargo }

// Lantern Feast at 30 s, after swings are asked for at these ticks.
fn feast_after(swings: [(Int, Bridge)]) -> Game {
  var game = Game(:shift(:lantern_feast))
  while game.ticks < 30 * 20 {
    for (tick, bridge) in swings {
      if tick == game.ticks { game.ask_to_swing(bridge) }
    }

    game.tick()
  }

  game
}

// Solena's first cart with this errand.
fn cart_of(game: Game, cargo: Cargo, destination: Place) -> Traveler {
  game.town.travelers.first_where(
    it => (it.city, it.errand.cargo, it.errand.destination) == (City.above, cargo, destination)
  ) else panic("it's on the way")
}

// Whether it's waiting for this bridge, with someone in every place between.
fn is_queued_at(game: Game, cart: Traveler, bridge: Bridge) -> Bool {
  rest = cart.route.rest()
  for i in 1..(rest.find(bridge.tile) else return false) {
    place = (cart.city, rest[i - 1], rest[i])
    if not game.town.travelers.any(it => (it.city, it.tile, it.ahead()) == place) { return false }
  }

  cart.is_waiting() and cart.route.barrier() == bridge
}

test "two carts that have to turn round side by side each get to their queue" {
  game = feast_after([(150, :eel), (200, :crown), (350, :clock), (400, :clock), (410, :eel)])
  expect is_queued_at(game, cart_of(game, :timber, :east_quay), :crown)
  expect is_queued_at(game, cart_of(game, :lemons, :orchards), :mill)
}

test "a cart that turns round beside another goes on over an open bridge" {
  game = feast_after([
    (50, :salt),
    (60, :clock),
    (180, :crown),
    (190, :glass),
    (200, :eel),
    (250, :crown),
    (260, :eel),
  ])
  expect is_queued_at(game, cart_of(game, :timber, :east_quay), :salt)
  expect is_queued_at(game, cart_of(game, :lemons, :orchards), :mill)
}

// Whether `other` is in the traveler's next place, or beyond the bridge that that leads onto.
fn is_just_ahead(other: Traveler, traveler: Traveler) -> Bool {
  rest = traveler.route.rest()
  places = if Bridge.all.any(it => it.tile == rest[1]) { rest.size - 1 } else { 1 }
  for i in 0..places {
    if (other.tile, other.ahead()) == (rest[i], rest[i + 1]) { return true }
  }

  false
}

// The ids of those who don't lead up to a shut bridge, once all that can move has.
fn left_stranded(take town: Town) -> List<Int> {
  var still_ticks = 0
  while still_ticks <= pair.swing_ticks {
    town.tick()
    still_ticks = if town.travelers.any(it => it.is_moving()) { 0 } else { still_ticks + 1 }
  }

  var queued = town.travelers.filter(it => it.route.steps_to_barrier() == 1)
  var others = town.travelers.filter(it => it.route.steps_to_barrier() != 1)
  while others.find_where(it => queued.any(other => is_just_ahead(other, it))) is some(index) {
    queued.push(others.remove(index))
  }

  others.map(it => it.id)
}

// Crowded streets and restless bridges keep sending carts back the way that they came.
test "however the bridges are worked, whoever is left standing leads up to a shut one" (seed: u32) {
  set_time_limit(2m)
  var rng = random.new(seed), town = Town(Bridge.all)
  for _ in 0..60 {
    town.admit(draw_errand(edit rng, :above, if rng.below(6) == 0 { :boat } else { :cart }), :above)
    town.ask_to_swing(Bridge.all[rng.below(6)])
    for _ in 0..rng.below(24) { town.tick() }

    if rng.below(4) == 0 { expect left_stranded(town).is_empty() }
  }
}
