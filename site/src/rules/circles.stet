// The search for a circle of waiting, which nobody in it could ever leave.
import ./circles_proof { has_waiters_in, stays_among_those_found }
import ./queueing { is_queued_behind }
import ./queueing_spec { is_circle, waits_for }
import ./traveler { Traveler }

// Whether a traveler is waiting for others who in the end are waiting for it, as two are that have
// to turn round into each other's places. It finds all who wait for it, then all who wait for
// them, and so on.
pub fn is_in_a_circle(everyone: [Traveler], index: Int) -> Bool {
  proved require 0 <= index < everyone.size
  claim if result {
    any other in everyone { waits_for(everyone[index], other) }
  }

  claim result or every circle: [Traveler] {
    if is_circle(circle, everyone) { not circle.has(everyone[index]) }
  }

  var found: List<Int> = [index], searched = 0
  while searched < found.size {
    invariant every i in found { 0 <= i < everyone.size }
    invariant every i in found[..searched] { has_waiters_in(everyone, i, found, index) }

    waiters = waiters_for(everyone[found[searched]], everyone)
    if waiters.has(index) { return true }
    found += waiters.filter(it => not found.has(it))
    searched += 1
  }

  // Going back from its place in a circle, and on from the end, would have come round to it.
  prove every circle: [Traveler] {
    if is_circle(circle, everyone) { not circle.has(everyone[index]) }
  } by {
    if is_circle(circle, everyone) and circle.find(everyone[index]) is some(place) {
      stays_among_those_found(everyone, found, index, circle, 0, place)
      stays_among_those_found(everyone, found, index, circle, place, circle.size - 1)
    }
  }

  false
}

// The indexes of those who are waiting for this traveler.
fn waiters_for(leader: Traveler, everyone: [Traveler]) -> List<Int> {
  claim every i: Int {
    result.has(i) == (0 <= i < everyone.size and waits_for(everyone[i], leader))
  }

  // In a bad jam, half of the travelers haven't set out, and none of those is in anyone's way.
  if not leader.has_set_out() { return [] }

  var waiters = List<Int>()
  for index, other in everyone {
    if is_queued_behind(other, leader) { waiters.push(index) }
  }

  waiters
}
