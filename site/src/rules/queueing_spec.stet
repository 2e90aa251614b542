// What the claims about queueing mean. Nothing here runs. It's written apart from queueing.stet and
// circles.stet, which it checks, so that one slip can't change both.
import ./map { Bridge }
import ./route { is_barred }
import ./traveler { Traveler }

// The only reasons to stand. One is a shut bridge just ahead. The others, for someone who's clear
// of the bridges, are to queue behind another traveler, and to let one that's moving get ahead.
pub spec fn is_held_up(traveler: Traveler, everyone: [Traveler]) -> Bool {
  is_barred(traveler.route.shut, traveler.route.rest()[1])
    or (not traveler.is_at_a_bridge() and any other in everyone {
      is_behind(traveler, other) and (has_to_queue(traveler) or other.is_moving())
    })
}

pub spec fn has_to_queue(traveler: Traveler) -> Bool {
  any tile in traveler.route.rest()[1..] { is_barred(traveler.route.shut, tile) }
}

// `other` is in the traveler's next place. If that leads onto an open bridge, where nobody may
// stop, it can be anywhere from there to the next shut one.
pub spec fn is_behind(traveler: Traveler, other: Traveler) -> Bool {
  rest = traveler.route.rest()
  other.city == traveler.city and any i in 1..rest.size {
    other.tile == rest[i - 1]
      and other.ahead() == rest[i]
      and (i == 1 or any bridge: Bridge { bridge.tile == rest[1] })
      and every j in 1..=i { not is_barred(traveler.route.shut, rest[j]) }
  }
}

pub spec fn would_wait_for(traveler: Traveler, other: Traveler) -> Bool {
  has_to_queue(traveler) and is_behind(traveler, other)
}

pub spec fn waits_for(traveler: Traveler, other: Traveler) -> Bool {
  traveler.is_waiting() and would_wait_for(traveler, other)
}

// Each of these waits for the next, and the last is the first again.
pub spec fn is_circle(circle: [Traveler], everyone: [Traveler]) -> Bool {
  circle.size > 1
    and circle[0] == circle[circle.size - 1]
    and (every member in circle { everyone.has(member) })
    and every i in 1..circle.size { waits_for(circle[i - 1], circle[i]) }
}

pub spec fn has_no_circle(everyone: [Traveler]) -> Bool {
  every circle: [Traveler] { not is_circle(circle, everyone) }
}

// If the traveler at `index` stood, it would be in no circle.
pub spec fn can_stand_in_no_circle(everyone: [Traveler], index: Int) -> Bool {
  every after: [Traveler] {
    every circle: [Traveler] {
      if only_stands(everyone, after, index) and is_circle(circle, after) {
        not circle.has(after[index])
      }
    }
  }
}

// The traveler at `index` keeps its place and its route, as it does when it stands. Nobody else
// changes at all.
pub spec fn only_stands(before: [Traveler], after: [Traveler], index: Int) -> Bool {
  after.size == before.size and every i, was in before {
    now = after[i]
    if i == index {
      now.city == was.city and now.tile == was.tile and identical(now.route, was.route)
    } else {
      identical(now, was)
    }
  }
}
