fn market_cart() -> Traveler {
  Traveler(0, Errand { cargo: :lemons, origin: :market, destination: :guildhall }, :above, [])
}

test "a cart is on a bridge from when its nose starts onto it until its tail is off" {
  var cart = market_cart(), ticks = 0, ticks_on_bridge = 0
  while not cart.has_arrived() {
    if not cart.is_moving() { cart.step() }
    if cart.is_using(:clock) { ticks_on_bridge += 1 }
    cart.roll()
    ticks += 1
  }

  expect ticks == 8 * pace(:cart)
  expect ticks_on_bridge == 3 * pace(:cart)
}

test "a cart finds another way from where it is when its bridge shuts" {
  var cart = market_cart()
  cart.step()
  cart.step()
  cart.replan([:clock])
  expect cart.route.rest()[..3] == [map.tile_at(11, 3), map.tile_at(10, 3), map.tile_at(10, 4)]
}
