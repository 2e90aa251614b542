// Who has to stand still. Nobody with an open route waits for a traveler that's standing, since a
// queue pulls over to let them by. That's why the traffic can't lock up.
import ./map { Bridge, Tile }
import ./route { is_barred }
import ./traveler { Traveler }

// Whether a traveler that has reached the edge of a tile may start across the next.
pub fn may_step(traveler: Traveler, everyone: [Traveler]) -> Bool {
  require not traveler.route.is_finished()
  claim if result { not is_barred(traveler.route.shut, traveler.route.rest()[1]) }
  claim result or is_held_up(traveler, everyone)

  rest = traveler.route.rest()
  if is_barred(traveler.route.shut, rest[1]) { return false }

  // Whoever stopped on a bridge would jam it in both cities.
  if traveler.is_at_a_bridge() { return true }

  steps = traveler.route.steps_to_barrier() else return not everyone.any(
    other => other.is_moving() and is_in_lane(other, traveler, rest[..2])
  )

  if Bridge.all.any(bridge => bridge.tile == rest[1]) {
    // The queue is beyond this bridge, which takes up two of the places before the barrier.
    return everyone.count(other => is_in_lane(other, traveler, rest[..steps])) < steps - 3
  }

  not everyone.any(other => is_in_lane(other, traveler, rest[..2]))
}

// The only reasons to stand. One is a shut bridge just ahead. The other, for someone who's clear of
// the bridges, is a traveler of the same city who's further along the same way.
pub spec fn is_held_up(traveler: Traveler, everyone: [Traveler]) -> Bool {
  rest = traveler.route.rest()
  is_barred(traveler.route.shut, rest[1])
    or (not traveler.is_at_a_bridge() and any other in everyone {
      other.city == traveler.city
        and any i in 1..rest.size { other.tile == rest[i - 1] and other.ahead() == rest[i] }
    })
}

// Whether `other` is on this stretch of the traveler's route, and going the same way.
fn is_in_lane(other: Traveler, traveler: Traveler, stretch: [Tile]) -> Bool {
  if other.city != traveler.city { return false }
  index = stretch.find(other.tile) else return false
  stretch.get(index + 1) == other.ahead()
}
