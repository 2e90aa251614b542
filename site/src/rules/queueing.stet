// Who has to stand still. Nobody with an open route waits for a traveler that's standing, since a
// queue pulls over to let them by, and circles.stet sees that nobody waits in a circle. So the
// traffic can't lock up. All the functions here run, and queueing_spec.stet has those that only
// check.
import ./map { Tile, is_a_bridge }
import ./queueing_spec { has_to_queue, is_behind, is_held_up, would_wait_for }
import ./route { is_barred }
import ./traveler { Traveler }

// Whether a traveler that has reached the edge of a tile may start across the next.
pub fn may_step(traveler: Traveler, everyone: [Traveler]) -> Bool {
  require not traveler.route.is_finished()
  claim if result { not is_barred(traveler.route.shut, traveler.route.rest()[1]) }
  claim result or is_held_up(traveler, everyone)

  next = traveler.route.rest()[1]
  if is_barred(traveler.route.shut, next) { return false }

  // Whoever stopped on a bridge would jam it in both cities.
  if traveler.is_at_a_bridge() { return true }

  stretch = just_ahead(traveler)
  prove every other in everyone {
    if is_in_lane(other, traveler, stretch) { is_behind(traveler, other) }
  }

  if traveler.route.steps_to_barrier() is none {
    return not everyone.any(other => other.is_moving() and is_in_lane(other, traveler, stretch))
  }

  prove has_to_queue(traveler)
  if is_a_bridge(next) {
    // The queue is beyond this bridge, which takes up two of the places before the barrier.
    return everyone.count(other => is_in_lane(other, traveler, stretch)) < stretch.size - 3
  }

  not everyone.any(other => is_in_lane(other, traveler, stretch))
}

// Whether a traveler, if it stood, would be in a queue with `other` just ahead of it.
pub fn would_queue_behind(traveler: Traveler, other: Traveler) -> Bool {
  claim result == would_wait_for(traveler, other)

  other.city == traveler.city
    and not traveler.route.is_finished()
    and is_in_lane(other, traveler, just_ahead(traveler))
    and traveler.route.steps_to_barrier() is not none
}

// The stretch of a traveler's route that counts as just ahead of it, which is its next place.
// Nobody may stop on a bridge, so before one, it's all the way to the first that's shut, if any is.
fn just_ahead(traveler: Traveler) -> [Tile] {
  rest = traveler.route.rest()
  if is_a_bridge(rest[1]) and traveler.route.steps_to_barrier() is some(steps) {
    rest[..steps]
  } else {
    rest[..2]
  }
}

// Whether `other` is on this stretch of the traveler's route, and going the same way.
fn is_in_lane(other: Traveler, traveler: Traveler, stretch: [Tile]) -> Bool {
  claim result
    == (other.city == traveler.city
      and any i in 1..stretch.size { stretch[i - 1] == other.tile and stretch[i] == other.ahead() })

  if other.city != traveler.city { return false }
  for i in 1..stretch.size {
    if stretch[i - 1] == other.tile and stretch[i] == other.ahead() { return true }
  }

  false
}
