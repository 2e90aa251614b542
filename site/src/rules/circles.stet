// The search for a circle of waiting, which nobody in it could ever leave.
import ./circles_proof { is_searched, misses_no_circle }
import ./queueing { would_queue_behind }
import ./queueing_spec { can_stand_in_no_circle, waits_for, would_wait_for }
import ./traveler { Traveler }

// Whether a traveler, if it stood, would be waiting for others who in the end are waiting for it,
// as two are that have to turn round into each other's places. It finds all who wait for that
// traveler, then all who wait for them, and so on.
pub fn would_close_a_circle(everyone: [Traveler], index: Int) -> Bool {
  proved require 0 <= index < everyone.size
  claim if result {
    any other in everyone { would_wait_for(everyone[index], other) }
  }

  claim result or can_stand_in_no_circle(everyone, index)

  var found: List<Int> = [index], searched = 0
  while searched < found.size {
    invariant every i in found { 0 <= i < everyone.size }
    invariant every i in found[..searched] { is_searched(everyone, i, found, index) }

    leader = everyone[found[searched]]
    if would_queue_behind(everyone[index], leader) { return true }
    found += waiters_for(leader, everyone).filter(it => not found.has(it))
    searched += 1
  }

  proof misses_no_circle(everyone, found, index)
  false
}

// The indexes of those who are waiting for this traveler.
fn waiters_for(leader: Traveler, everyone: [Traveler]) -> List<Int> {
  claim every i: Int {
    result.has(i) == (0 <= i < everyone.size and waits_for(everyone[i], leader))
  }

  // In a bad jam, half of the travelers haven't set out, and none of those is in anyone's way.
  if not leader.has_set_out() { return [] }

  var waiters = List<Int>()
  for index, other in everyone {
    if other.is_waiting() and would_queue_behind(other, leader) { waiters.push(index) }
  }

  waiters
}
