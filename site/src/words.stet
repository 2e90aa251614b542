// What the page says about the game.
import ./rules/map { Bridge, City }
import ./rules/town { Town }
import ./rules/traveler { Traveler }

pub fn bridge_state(scene: Town, bridge: Bridge, city: City) -> Str {
  linked = scene.pair(bridge)
  if linked.admits(:boat, city) { return "open to boats" }
  if linked.admits(:cart, city) { return "open to carts" }
  if scene.is_in_use(bridge) { "clearing" } else { "swinging" }
}

pub fn errand(mover: Traveler) -> Text {
  "A {mover.mode().name} of {mover.errand.cargo.name} in {mover.city.title}, "
    + "bound for {mover.errand.destination.title}."
}
