// Who has to stand still. Nobody with an open route waits for a traveler that's standing, since a
// queue pulls over to let them by, and circles.stet sees that nobody waits in a circle. So the
// traffic can't lock up. All the functions here run, and queueing_spec.stet has those that only
// check.
import ./map { Bridge, Tile }
import ./queueing_spec { has_to_queue, is_behind, is_held_up, waits_for }
import ./route { is_barred }
import ./traveler { Traveler }

// Whether a traveler that has reached the edge of a tile may start across the next.
pub fn may_step(traveler: Traveler, everyone: [Traveler]) -> Bool {
  require not traveler.route.is_finished()
  claim if result { not is_barred(traveler.route.shut, traveler.route.rest()[1]) }
  claim result or is_held_up(traveler, everyone)

  rest = traveler.route.rest()
  if is_barred(traveler.route.shut, rest[1]) { return false }

  // Whoever stopped on a bridge would jam it in both cities.
  if traveler.is_at_a_bridge() { return true }

  prove every other in everyone {
    if is_in_lane(other, traveler, rest[..2]) { is_behind(traveler, other) }
  }

  steps = traveler.route.steps_to_barrier() else return not everyone.any(
    other => other.is_moving() and is_in_lane(other, traveler, rest[..2])
  )

  prove has_to_queue(traveler)
  if Bridge.all.any(bridge => bridge.tile == rest[1]) {
    prove every other in everyone {
      if is_in_lane(other, traveler, rest[..steps]) { is_behind(traveler, other) }
    }

    // The queue is beyond this bridge, which takes up two of the places before the barrier.
    return everyone.count(other => is_in_lane(other, traveler, rest[..steps])) < steps - 3
  }

  not everyone.any(other => is_in_lane(other, traveler, rest[..2]))
}

pub fn is_queued_behind(traveler: Traveler, other: Traveler) -> Bool {
  claim result == waits_for(traveler, other)

  if not traveler.is_waiting() or other.city != traveler.city { return false }
  rest = traveler.route.rest()
  next = rest.get(1) else return false
  is_before_a_bridge = Bridge.all.any(bridge => bridge.tile == next)
  if not is_before_a_bridge and other.ahead() != next { return false }

  steps = traveler.route.steps_to_barrier() else return false
  is_in_lane(other, traveler, rest[..if is_before_a_bridge { steps } else { 2 }])
}

// Whether `other` is on this stretch of the traveler's route, and going the same way.
fn is_in_lane(other: Traveler, traveler: Traveler, stretch: [Tile]) -> Bool {
  claim result
    == (other.city == traveler.city
      and any i in 1..stretch.size { stretch[i - 1] == other.tile and stretch[i] == other.ahead() })

  if other.city != traveler.city { return false }
  for i in 1..stretch.size {
    if stretch[i - 1] == other.tile and stretch[i] == other.ahead() { return true }
  }

  false
}
