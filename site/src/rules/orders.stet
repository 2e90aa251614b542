// Which travelers carry rush orders, and what has become of each.
import ./arrival { Arrival }
import ./timing { ticks_per_second }
import ./town { Town }

// An order stays fresh through this much waiting in all.
pub const fresh_ticks = 3 * ticks_per_second

pub type TicksLeft = Int where 0 <= it <= fresh_ticks

// An order is `delivered` only if it got home fresh. One that has spoiled stays `spoiled`.
pub type Status = ordinary | fresh(TicksLeft) | delivered | spoiled

// Everyone in the timetable has one status, which is found by the traveler's id.
pub type Orders { pub readonly statuses: List<Status> }

pub fn Orders.new(arrivals: [Arrival]) -> Orders {
  claim result.statuses.size == arrivals.size
  claim every id, status in result.statuses {
    status
      == if arrivals[id].is_rush { Status.fresh(3 * ticks_per_second) } else { Status.ordinary }
  }

  Orders { statuses: arrivals.map(it => if it.is_rush { :fresh(fresh_ticks) } else { :ordinary }) }
}

pub fn Orders.score(self) -> Int { @statuses.count(status => status == :delivered) }
pub fn Orders.spoiled(self) -> Int { @statuses.count(status => status == :spoiled) }

// It's none unless that traveler has a fresh order.
pub fn Orders.ticks_left(self, id: Int) -> Int? {
  if @statuses[id] is :fresh(left) { left } else { none }
}

// Takes account of the tick that the town has just run.
pub fn Orders.record(edit self, town: Town) {
  claim keeps_time(old self, self, town)

  for id, edit status in @statuses {
    if id < town.admitted and status is :fresh(left) { status = status_after(left, town, id) }
  }
}

fn status_after(left: TicksLeft, town: Town, id: Int) -> Status {
  carrier = town.travelers.first_where(it => it.id == id) else return :delivered
  if not carrier.is_waiting() { return :fresh(left) }
  if left == 0 { :spoiled } else { :fresh(left - 1) }
}

// All that a tick does to the orders, where `town` is as the tick leaves it. A fresh one loses a
// tick if it's standing still, and is delivered if it's home. No other changes.
pub spec fn keeps_time(before: Orders, after: Orders, town: Town) -> Bool {
  after.statuses.size == before.statuses.size and every id, was in before.statuses {
    now = after.statuses[id]
    is_standing = any it in town.travelers { it.id == id and it.is_waiting() }
    is_home = id < town.admitted and not town.is_on_the_way(id)
    match was {
      :fresh(0) if is_standing => now == :spoiled
      :fresh(left) if is_standing => now is :fresh(less) and less == left - 1
      :fresh(_) if is_home => now == :delivered
      else => now == was
    }
  }
}
