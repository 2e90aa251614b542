// Why the search in circles.stet misses no circle. Nothing here runs.
import ./queueing_spec { can_stand_in_no_circle, is_circle, only_stands, waits_for, would_wait_for }
import ./traveler { Traveler }

// All who wait for this leader have been found, and the traveler at `start` wouldn't wait for it.
pub spec fn is_searched(everyone: [Traveler], leader: Int, found: [Int], start: Int) -> Bool {
  not would_wait_for(everyone[start], everyone[leader]) and every i, other in everyone {
    if waits_for(other, everyone[leader]) { found.has(i) }
  }
}

// The search has been through everyone that it found, without coming round to where it started.
spec fn has_ended(everyone: [Traveler], found: [Int], start: Int) -> Bool {
  0 <= start < everyone.size and found.has(start) and every i in found {
    0 <= i < everyone.size and is_searched(everyone, i, found, start)
  }
}

pub proof fn misses_no_circle(everyone: [Traveler], found: [Int], start: Int) {
  require has_ended(everyone, found, start)
  claim can_stand_in_no_circle(everyone, start)

  // Going back from its place in a circle, and on from the end, would have come round to it.
  prove every after: [Traveler] {
    every circle: [Traveler] {
      if only_stands(everyone, after, start) and is_circle(circle, after) {
        not circle.has(after[start])
      }
    }
  } by {
    if circle.find(after[start]) is some(place) {
      stays_among_those_found(everyone, found, start, after, circle, 0, place)
      stays_among_those_found(everyone, found, start, after, circle, place, circle.size - 1)
    }
  }
}

// Going back round a circle from anyone who was found only ever comes to others who were, and never
// to where the search started. `after` is everyone once that traveler stands.
proof fn stays_among_those_found(
  everyone: [Traveler],
  found: [Int],
  start: Int,
  after: [Traveler],
  circle: [Traveler],
  back: Int,
  front: Int,
) {
  require has_ended(everyone, found, start) and only_stands(everyone, after, start)
  require is_circle(circle, after) and 0 <= back <= front < circle.size
  require any i in found { after[i] == circle[front] }
  claim any i in found { after[i] == circle[back] }
  claim back == front or circle[back] != after[start]

  if back < front {
    stays_among_those_found(everyone, found, start, after, circle, back + 1, front)
    prove every leader in found {
      every i, other in after {
        if waits_for(other, after[leader]) { found.has(i) and i != start }
      }
    }
  }
}
