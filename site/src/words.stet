// What the page says about the game.
import ./rules/arrival { Arrival }
import ./rules/game { Ending, Game }
import ./rules/map { Bridge, City }
import ./rules/outcome { Outcome }
import ./rules/shift { Shift }
import ./rules/timing { ticks_per_second }
import ./rules/town { Town }
import ./rules/traveler { Traveler }
import ./rules/watch { waiting_limit }

pub fn bridge_state(scene: Town, bridge: Bridge, city: City) -> Str {
  linked = scene.pair(bridge)
  if linked.admits(:boat, city) { return "open to boats" }
  if linked.admits(:cart, city) { return "open to carts" }
  if scene.is_in_use(bridge) { "clearing" } else { "swinging" }
}

pub fn errand(mover: Traveler) -> Text {
  "A {mover.mode().name} of {mover.errand.cargo.name} in {mover.city.title}, "
    + "bound for {mover.errand.destination.title}."
}

pub fn announcement(order: Arrival) -> Text {
  (origin, destination) = (order.errand.origin, order.errand.destination)
  "Rush order in {order.city.title}: a {origin.mode.name} of {order.errand.cargo.name}, "
    + "from {origin.title} to {destination.title}."
}

// A hint that suits what's happening now.
pub fn advice(scene: Town) -> Str {
  if Bridge.all.any(bridge => scene.is_in_use(bridge) and not scene.pair(bridge).is_settled()) {
    "That pair is in use. It will swing as soon as both bridges are clear."
  } else if scene.travelers.any(it => it.is_waiting() and it.can_drop()) {
    "A boat is waiting in still water. Tap it to drop it into the other city."
  } else {
    "Tap a bridge to swing it and its reflection. Tap a cart to see its route."
  }
}

pub fn clock(seconds: Int) -> Text { "{seconds / 60}:{(seconds % 60).zero_pad(2)}" }

// It's rounded down, so that an order never has less left than it shows.
pub fn tenths(ticks: Int) -> Text {
  "{ticks / ticks_per_second}.{ticks % ticks_per_second * 10 / ticks_per_second} s"
}

pub fn comparison(outcome: Outcome) -> Text {
  if outcome.above == outcome.below { return "The two cities waited just as long" }
  slower = if outcome.above > outcome.below { City.above } else { City.below }
  gap = (outcome.above - outcome.below).abs()
  "{slower.title} waited {gap.with_commas()} s longer than {slower.twin().title}"
}

pub fn ending(reason: Ending, played: Game) -> Text {
  match reason {
    :spoiled => "A third rush order spoiled."
    :jammed => {
      cities = City.all.filter(city => played.ledger(city).standing >= waiting_limit)
      "Twelve were waiting at once in {cities.map(city => city.title).join(" and in ")}."
    }
    :everyone_home => "Everyone got home."
    :bell => "The bell rang with {played.outcome().stranded} still on the way."
  }
}

pub fn next_goal(outcome: Outcome, played: Shift) -> Text {
  match outcome.stars(played) {
    0 => "The bell rang with {outcome.stranded} still on the way. Get everyone home for a star."
    1 => "Everyone got home. Keep both cities to {played.good} s for a second star."
    2 => "Well kept. Hold both cities to {played.perfect} s for the third star."
    else => "Each city is sure that it's your favorite."
  }
}
