import ./game { Game }
import ./map { City, Place }
import ./traveler { Cargo }

// Lantern Feast at 30 s, after taps at these ticks.
fn feast_after(taps: [(Int, Bridge)]) -> Game {
  var game = Game(:shift(:lantern_feast))
  while game.ticks < 30 * 20 {
    for (tick, bridge) in taps {
      if tick == game.ticks { game.tap(bridge) }
    }

    game.tick()
  }

  game
}

// Solena's first cart with this errand.
fn cart_of(game: Game, cargo: Cargo, destination: Place) -> Traveler {
  game.town.travelers.first_where(
    it => (it.city, it.errand.cargo, it.errand.destination) == (City.above, cargo, destination)
  ) else panic("it's on the way")
}

// Whether it's waiting for this bridge, with someone in every place between.
fn is_queued_at(game: Game, cart: Traveler, bridge: Bridge) -> Bool {
  rest = cart.route.rest()
  for i in 1..(rest.find(bridge.tile) else return false) {
    place = (cart.city, rest[i - 1], rest[i])
    if not game.town.travelers.any(it => (it.city, it.tile, it.ahead()) == place) { return false }
  }

  cart.is_waiting() and cart.route.barrier() == bridge
}

test "two carts that have to turn round side by side each get to their queue" {
  game = feast_after([(150, :eel), (200, :crown), (350, :clock), (400, :clock), (410, :eel)])
  expect is_queued_at(game, cart_of(game, :timber, :east_quay), :crown)
  expect is_queued_at(game, cart_of(game, :lemons, :orchards), :mill)
}

test "a cart that turns round beside another goes on over an open bridge" {
  game = feast_after([
    (50, :salt),
    (60, :clock),
    (180, :crown),
    (190, :glass),
    (200, :eel),
    (250, :crown),
    (260, :eel),
  ])
  expect is_queued_at(game, cart_of(game, :timber, :east_quay), :salt)
  expect is_queued_at(game, cart_of(game, :lemons, :orchards), :mill)
}
