// Why the search in circles.stet misses no circle. Nothing here runs.
import ./queueing_spec { is_circle, waits_for }
import ./traveler { Traveler }

// All who wait for this leader have been found, and none of them is where the search started.
pub spec fn has_waiters_in(everyone: [Traveler], leader: Int, found: [Int], start: Int) -> Bool {
  every i, other in everyone {
    if waits_for(other, everyone[leader]) { found.has(i) and i != start }
  }
}

// Once the search has ended, going back round a circle from anyone that it found only ever comes to
// others that it found, and never to where it started.
pub proof fn stays_among_those_found(
  everyone: [Traveler],
  found: [Int],
  start: Int,
  circle: [Traveler],
  back: Int,
  front: Int,
) {
  require every i in found {
    0 <= i < everyone.size and has_waiters_in(everyone, i, found, start)
  }

  require is_circle(circle, everyone) and 0 <= back <= front < circle.size
  require any i in found { everyone[i] == circle[front] }
  claim any i in found { everyone[i] == circle[back] }
  claim every i, member in everyone {
    if back < front and member == circle[back] { i != start }
  }

  if back < front {
    stays_among_those_found(everyone, found, start, circle, back + 1, front)
  }
}
