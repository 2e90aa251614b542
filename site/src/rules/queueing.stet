// Who has to stand still. Nobody with an open route waits for a traveler that's standing, since a
// queue pulls over to let them by. That's why the traffic can't lock up.
import ./map { Bridge, Tile }
import ./route { is_barred }
import ./traveler { Traveler }

// Whether a traveler that has reached the edge of a tile may start across the next.
pub fn may_step(traveler: Traveler, everyone: [Traveler]) -> Bool {
  require not traveler.route.is_finished()
  claim if result { not is_barred(traveler.route.shut, traveler.route.rest()[1]) }
  claim result or is_held_up(traveler, everyone)

  rest = traveler.route.rest()
  if is_barred(traveler.route.shut, rest[1]) { return false }

  // Whoever stopped on a bridge would jam it in both cities.
  if traveler.is_at_a_bridge() { return true }

  steps = traveler.route.steps_to_barrier() else return not everyone.any(
    other => other.is_moving() and is_in_lane(other, traveler, rest[..2])
  )

  if Bridge.all.any(bridge => bridge.tile == rest[1]) {
    // The queue is beyond this bridge, which takes up two of the places before the barrier.
    return everyone.count(other => is_in_lane(other, traveler, rest[..steps])) < steps - 3
  }

  not everyone.any(other => is_in_lane(other, traveler, rest[..2]))
}

// The only reasons to stand. One is a shut bridge just ahead. The others, for someone who's clear
// of the bridges, are to queue behind another traveler, and to let one that's moving get ahead.
pub spec fn is_held_up(traveler: Traveler, everyone: [Traveler]) -> Bool {
  is_barred(traveler.route.shut, traveler.route.rest()[1])
    or (not traveler.is_at_a_bridge() and any other in everyone {
      is_behind(traveler, other) and (has_to_queue(traveler) or other.is_moving())
    })
}

spec fn has_to_queue(traveler: Traveler) -> Bool {
  any tile in traveler.route.rest()[1..] { is_barred(traveler.route.shut, tile) }
}

// `other` is in the traveler's next place. If that leads onto an open bridge, where nobody may
// stop, it can be anywhere from there to the next shut one.
spec fn is_behind(traveler: Traveler, other: Traveler) -> Bool {
  rest = traveler.route.rest()
  other.city == traveler.city and any i in 1..rest.size {
    other.tile == rest[i - 1]
      and other.ahead() == rest[i]
      and (i == 1 or any bridge: Bridge { bridge.tile == rest[1] })
      and every j in 1..=i { not is_barred(traveler.route.shut, rest[j]) }
  }
}

spec fn waits_for(traveler: Traveler, other: Traveler) -> Bool {
  traveler.is_waiting() and has_to_queue(traveler) and is_behind(traveler, other)
}

// Each of these waits for the next, and the last is the first again.
pub spec fn is_circle(circle: [Traveler], everyone: [Traveler]) -> Bool {
  circle.size > 1
    and circle[0] == circle[circle.size - 1]
    and (every member in circle { everyone.has(member) })
    and every i in 1..circle.size { waits_for(circle[i - 1], circle[i]) }
}

pub spec fn has_no_circle(everyone: [Traveler]) -> Bool {
  every circle: [Traveler] { not is_circle(circle, everyone) }
}

// Whether `other` is on this stretch of the traveler's route, and going the same way.
fn is_in_lane(other: Traveler, traveler: Traveler, stretch: [Tile]) -> Bool {
  if other.city != traveler.city { return false }
  index = stretch.find(other.tile) else return false
  stretch.get(index + 1) == other.ahead()
}
