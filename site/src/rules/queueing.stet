// Who has to stand still. Nobody with an open route waits for a traveler that's standing, since a
// queue pulls over to let them by, and nobody waits in a circle. So the traffic can't lock up.
import ./map { Bridge, Tile }
import ./route { is_barred }
import ./traveler { Traveler }

// Whether a traveler that has reached the edge of a tile may start across the next.
pub fn may_step(traveler: Traveler, everyone: [Traveler]) -> Bool {
  require not traveler.route.is_finished()
  claim if result { not is_barred(traveler.route.shut, traveler.route.rest()[1]) }
  claim result or is_held_up(traveler, everyone)

  rest = traveler.route.rest()
  if is_barred(traveler.route.shut, rest[1]) { return false }

  // Whoever stopped on a bridge would jam it in both cities.
  if traveler.is_at_a_bridge() { return true }

  prove every other in everyone {
    if is_in_lane(other, traveler, rest[..2]) { is_behind(traveler, other) }
  }

  steps = traveler.route.steps_to_barrier() else return not everyone.any(
    other => other.is_moving() and is_in_lane(other, traveler, rest[..2])
  )

  prove has_to_queue(traveler)
  if Bridge.all.any(bridge => bridge.tile == rest[1]) {
    prove every other in everyone {
      if is_in_lane(other, traveler, rest[..steps]) { is_behind(traveler, other) }
    }

    // The queue is beyond this bridge, which takes up two of the places before the barrier.
    return everyone.count(other => is_in_lane(other, traveler, rest[..steps])) < steps - 3
  }

  not everyone.any(other => is_in_lane(other, traveler, rest[..2]))
}

// Whether a traveler is waiting for others who in the end are waiting for it, as two are that have
// to turn round into each other's places. It works back from that traveler, through its followers.
pub fn is_in_a_circle(everyone: [Traveler], index: Int) -> Bool {
  proved require 0 <= index < everyone.size
  claim if result {
    any other in everyone { waits_for(everyone[index], other) }
  }

  claim result or every circle: [Traveler] {
    if is_circle(circle, everyone) { not circle.has(everyone[index]) }
  }

  var queue: List<Int> = [index], done = 0
  while done < queue.size {
    invariant every i in queue { 0 <= i < everyone.size }
    invariant every i in queue[..done] { has_followers_in(everyone, i, queue, index) }

    followers = followers_of(everyone[queue[done]], everyone)
    if followers.has(index) { return true }
    queue += followers.filter(it => not queue.has(it))
    done += 1
  }

  // Going back from its place in a circle, and on from the end, would have come round to it.
  prove every circle: [Traveler] {
    if is_circle(circle, everyone) { not circle.has(everyone[index]) }
  } by {
    if is_circle(circle, everyone) and circle.find(everyone[index]) is some(place) {
      stays_in_the_queue(everyone, queue, index, circle, 0, place)
      stays_in_the_queue(everyone, queue, index, circle, place, circle.size - 1)
    }
  }

  false
}

// The indexes of those who are waiting for this traveler.
fn followers_of(leader: Traveler, everyone: [Traveler]) -> List<Int> {
  claim every i: Int {
    result.has(i) == (0 <= i < everyone.size and waits_for(everyone[i], leader))
  }

  // In a bad jam, half of the travelers haven't set out, and none of those is in anyone's way.
  if not leader.has_set_out() { return [] }

  var found = List<Int>()
  for index, other in everyone {
    if is_queued_behind(other, leader) { found.push(index) }
  }

  found
}

fn is_queued_behind(traveler: Traveler, other: Traveler) -> Bool {
  claim result == waits_for(traveler, other)

  if not traveler.is_waiting() or other.city != traveler.city { return false }
  rest = traveler.route.rest()
  next = rest.get(1) else return false
  is_before_a_bridge = Bridge.all.any(bridge => bridge.tile == next)
  if not is_before_a_bridge and other.ahead() != next { return false }

  steps = traveler.route.steps_to_barrier() else return false
  is_in_lane(other, traveler, rest[..if is_before_a_bridge { steps } else { 2 }])
}

// The only reasons to stand. One is a shut bridge just ahead. The others, for someone who's clear
// of the bridges, are to queue behind another traveler, and to let one that's moving get ahead.
pub spec fn is_held_up(traveler: Traveler, everyone: [Traveler]) -> Bool {
  is_barred(traveler.route.shut, traveler.route.rest()[1])
    or (not traveler.is_at_a_bridge() and any other in everyone {
      is_behind(traveler, other) and (has_to_queue(traveler) or other.is_moving())
    })
}

spec fn has_to_queue(traveler: Traveler) -> Bool {
  any tile in traveler.route.rest()[1..] { is_barred(traveler.route.shut, tile) }
}

// `other` is in the traveler's next place. If that leads onto an open bridge, where nobody may
// stop, it can be anywhere from there to the next shut one.
spec fn is_behind(traveler: Traveler, other: Traveler) -> Bool {
  rest = traveler.route.rest()
  other.city == traveler.city and any i in 1..rest.size {
    other.tile == rest[i - 1]
      and other.ahead() == rest[i]
      and (i == 1 or any bridge: Bridge { bridge.tile == rest[1] })
      and every j in 1..=i { not is_barred(traveler.route.shut, rest[j]) }
  }
}

spec fn waits_for(traveler: Traveler, other: Traveler) -> Bool {
  traveler.is_waiting() and has_to_queue(traveler) and is_behind(traveler, other)
}

// Each of these waits for the next, and the last is the first again.
pub spec fn is_circle(circle: [Traveler], everyone: [Traveler]) -> Bool {
  circle.size > 1
    and circle[0] == circle[circle.size - 1]
    and (every member in circle { everyone.has(member) })
    and every i in 1..circle.size { waits_for(circle[i - 1], circle[i]) }
}

pub spec fn has_no_circle(everyone: [Traveler]) -> Bool {
  every circle: [Traveler] { not is_circle(circle, everyone) }
}

// Whether `other` is on this stretch of the traveler's route, and going the same way.
fn is_in_lane(other: Traveler, traveler: Traveler, stretch: [Tile]) -> Bool {
  claim result
    == (other.city == traveler.city
      and any i in 1..stretch.size { stretch[i - 1] == other.tile and stretch[i] == other.ahead() })

  if other.city != traveler.city { return false }
  for i in 1..stretch.size {
    if stretch[i - 1] == other.tile and stretch[i] == other.ahead() { return true }
  }

  false
}

// All who wait for this leader are in the queue, and none of them is its head.
spec fn has_followers_in(everyone: [Traveler], leader: Int, queue: [Int], head: Int) -> Bool {
  every i, other in everyone {
    if waits_for(other, everyone[leader]) { queue.has(i) and i != head }
  }
}

// Going back round a circle from someone in a whole queue never leaves it, or comes to its head.
proof fn stays_in_the_queue(
  everyone: [Traveler],
  queue: [Int],
  head: Int,
  circle: [Traveler],
  back: Int,
  front: Int,
) {
  require every i in queue {
    0 <= i < everyone.size and has_followers_in(everyone, i, queue, head)
  }

  require is_circle(circle, everyone) and 0 <= back <= front < circle.size
  require any i in queue { everyone[i] == circle[front] }
  claim any i in queue { everyone[i] == circle[back] }
  claim every i, member in everyone {
    if back < front and member == circle[back] { i != head }
  }

  if back < front {
    stays_in_the_queue(everyone, queue, head, circle, back + 1, front)
  }
}
