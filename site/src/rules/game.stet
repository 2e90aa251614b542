// One shift or watch, from the first arrival to the result.
import ./arrival { Arrival }
import ./duty { Duty }
import ./ledger { Ledger }
import ./map { Bridge, City, Mode }
import ./orders { Orders, Status, keeps_time }
import ./outcome { Outcome }
import ./shift { Shift }
import ./timing { ticks_per_second }
import ./town { Town, empty_pairs_swing, only_asks, only_changes_city }
import ./traveler { goes_on }
import ./watch { spoiled_limit, waiting_limit }

// Every game starts with these raised above, which leaves neither city a clear way across.
const raised_at_start: List<Bridge> = [:mill, :eel, :clock]

// How long beforehand a rush order is announced.
const notice_ticks = 5 * ticks_per_second

// How long after a drop it can be taken back.
const take_back_ticks = 3 * ticks_per_second

data Drop { boat_id: Int, from: City, tick: Int }

pub type Game {
  pub readonly duty: Duty,
  pub readonly town: Town,
  pub readonly ticks: Int = 0,
  pub readonly orders: Orders,
  arrivals: List<Arrival>,
  above: Ledger = Ledger(:above),
  below: Ledger = Ledger(:below),

  // It's none until there has been a drop, and again once that has been taken back.
  latest_drop: Drop? = none,
}
  // However often it's dropped, everyone has the cargo and the destination that it set out with.
  claim @town.admitted <= @arrivals.size
  claim every mover in @town.travelers { mover.errand == @arrivals[mover.id].errand }
  claim @above.city == :above and @below.city == :below
  claim every method except [tick] {
    @ticks == old @ticks and @above == old @above and @below == old @below
  }
  // An order's time never goes back up, and once it has been counted it's never counted again.
  // Asking for a swing, a drop or a take-back leaves it as it is.
  claim @orders.statuses.size == @arrivals.size
  claim every id, status in @orders.statuses { (status != :ordinary) == @arrivals[id].is_rush }
  claim every method {
    every id, was in (old @orders).statuses { is_no_fresher(was, @orders.statuses[id]) }
  }
  claim every method except [tick] { @orders == old @orders }
  // No order loses time before it sets out, none scores until it's home, and none that's home is
  // left uncounted.
  claim every id, status in @orders.statuses {
    if id >= @town.admitted {
      status is :ordinary or status == :fresh(orders.fresh_ticks)
    } else if @town.is_on_the_way(id) {
      status != :delivered
    } else {
      status is not :fresh(_)
    }
  }
  claim every method { @duty == old @duty and @arrivals == old @arrivals }
  // The latest drop was of a boat, which hasn't been back since. No swing or tick forgets it.
  claim if @latest_drop is some(latest) {
    latest.tick <= @ticks and latest.boat_id < @town.admitted and every it in @town.travelers {
      if it.id == latest.boat_id { it.mode() == :boat and it.city != latest.from }
    }
  }
  claim every method except [drop_boat, take_back] { @latest_drop == old @latest_drop }

spec fn is_no_fresher(was: Status, now: Status) -> Bool {
  match was {
    :fresh(left) => if now is :fresh(later) { later <= left }
    else => now == was
  }
}

pub fn Game.new(duty: Duty) -> Game {
  claim result.duty == duty and result.ticks == 0 and result.town.admitted == 0
  claim if duty is :shift(chosen) { result.arrivals == shift.timetable(chosen) }
  claim if duty is :watch(number) { result.arrivals == watch.timetable(number) }
  claim result.orders == Orders(result.arrivals) and result.latest_drop is none
  claim every city: City {
    result.ledger(city).standing == 0 and every mode: Mode { result.ledger(city).ticks(mode) == 0 }
  }

  arrivals = duty.timetable()
  Game { duty, town: Town(raised_at_start), orders: Orders(arrivals), arrivals }
}

pub fn Game.ledger(self, city: City) -> read Ledger {
  claim result.city == city

  if city == :above { @above } else { @below }
}

pub fn Game.expected(self) -> Int { @arrivals.size }

// Those who are on their way, and those who have yet to set out.
spec fn Game.not_home(self) -> Int { @town.travelers.size + @arrivals.size - @town.admitted }

// Why a game ends. If several happen together, the first of these is the reason.
pub type Ending = spoiled | jammed | everyone_home | bell

spec fn Game.has_reached(self, ending: Ending) -> Bool {
  match ending {
    :spoiled => @duty is :watch(_) and @orders.spoiled() >= 3
    :jammed => @duty is :watch(_) and any city: City { @ledger(city).standing >= 12 }
    :everyone_home => @not_home() == 0
    :bell => @ticks
      >= if @duty is :shift(chosen) { chosen.closing_tick() } else { 345 * ticks_per_second }
  }
}

pub fn Game.ending(self) -> Ending? {
  claim if result is some(reason) { @has_reached(reason) }
  claim every other: Ending {
    if @has_reached(other) { result is some(reason) and Int(reason) <= Int(other) }
  }

  if @duty is :watch(_) {
    if @orders.spoiled() >= spoiled_limit { return :spoiled }
    if max(@above.standing, @below.standing) >= waiting_limit { return :jammed }
  }

  if @town.delivered == @expected() { return :everyone_home }
  if @ticks >= @duty.closing_tick() { :bell } else { none }
}

pub fn Game.is_over(self) -> Bool {
  claim result == any ending: Ending { @has_reached(ending) }

  @ending() is not none
}

pub fn Game.seconds_left(self) -> Int { (@duty.closing_tick() - @ticks).ceil_div(ticks_per_second) }

// The rush order that's about to set out, if there is one.
pub fn Game.announced(self) -> Arrival? {
  @arrivals[@town.admitted..].first_where(it => it.is_rush and it.tick - @ticks <= notice_ticks)
}

// The id of the fresh order on the way that has the least left, and the earliest in a tie.
pub fn Game.most_urgent(self) -> Int? {
  claim (result is none) == every it in @town.travelers { @orders.ticks_left(it.id) is none }
  claim if result is some(id) {
    @town.is_on_the_way(id)
      and @orders.ticks_left(id) is some(least)
      and every it in @town.travelers {
        if @orders.ticks_left(it.id) is some(left) { (least, id) <= (left, it.id) }
      }
  }

  fresh = @town.travelers.filter_map(it => @orders.ticks_left(it.id).map(left => (left, it.id)))
  fresh.min().map(((_, id)) => id)
}

pub fn Game.ask_to_swing(edit self, bridge: Bridge) {
  claim only_asks((old self).town, @town, bridge)

  @town.ask_to_swing(bridge)
}

// It returns false if that boat can't be dropped.
pub fn Game.drop_boat(edit self, id: Int) -> Bool {
  claim result == any boat in old @town.travelers { boat.id == id and boat.can_drop() }
  claim if result {
    only_changes_city((old self).town, @town, id)
  } else {
    identical(self, old self)
  }

  claim every was in old @town.travelers {
    if result and was.id == id {
      @latest_drop == Drop { boat_id: id, from: was.city, tick: @ticks }
    }
  }

  from = @town.travelers.first_where(it => it.id == id)?.city else return false
  if not @town.drop_boat(id) { return false }
  @latest_drop = Drop { boat_id: id, from, tick: @ticks }
  true
}

pub fn Game.can_take_back(self) -> Bool {
  claim result
    == (@latest_drop is some(latest)
      and @ticks <= latest.tick + 3 * ticks_per_second
      and any boat in @town.travelers {
        boat.id == latest.boat_id and every bridge: Bridge { not boat.is_using(bridge) }
      })

  latest = @latest_drop else return false
  @ticks - latest.tick <= take_back_ticks and @town.can_take_back(latest.boat_id)
}

// Takes back the latest drop, and returns its boat's id. It's none if that can't be done.
pub fn Game.take_back(edit self) -> Int? {
  claim (result is not none) == (old self).can_take_back()
  claim if result is none { identical(self, old self) }
  claim if result is some(id) {
    old @latest_drop is some(latest)
      and id == latest.boat_id
      and only_changes_city((old self).town, @town, id)
      and (any boat in @town.travelers { boat.id == id and boat.city == latest.from })
      and @latest_drop is none
  }

  // No boat comes up inside a bridge, or among the carts on one.
  claim every boat in @town.travelers {
    if result == boat.id {
      every bridge: Bridge { bridge.tile != boat.tile }
    }
  }

  latest = @latest_drop else return none
  if not @can_take_back() { return none }
  @town.take_back(latest.boat_id)
  @latest_drop = none
  latest.boat_id
}

pub fn Game.tick(edit self) {
  spec before = old @town
  claim if (old self).is_over() {
    identical(self, old self)
  } else {
    @ticks == old @ticks + 1
      and empty_pairs_swing(before, @town)
      and everyone_goes_on(before, @town)
  }

  // Newcomers start from their origins, at the times and in the cities that the timetable gives.
  claim (old self).is_over() or @is_nobody_due(old @ticks)
  claim every id in before.admitted..@town.admitted {
    @town.is_on_the_way(id) and @arrivals[id].tick <= old @ticks
  }

  claim every now in @town.travelers {
    before.is_on_the_way(now.id)
      or (now.id >= before.admitted
        and now.city == @arrivals[now.id].city
        and now.tile == now.errand.origin.tile)
  }

  // Each city is charged a tick for each of its own travelers who's standing still.
  claim (old self).is_over() or every city: City {
    every mode: Mode {
      @ledger(city).ticks(mode) - (old self).ledger(city).ticks(mode)
        == @town.travelers.count(it => it.city == city and it.mode() == mode and it.ticks_left == 0)
    }
  }

  claim (old self).is_over() or every city: City {
    @ledger(city).standing == @town.travelers.count(it => it.city == city and it.ticks_left == 0)
  }

  claim (old self).is_over() or keeps_time(old @orders, @orders, @town)

  if @is_over() { return }
  @admit_those_due()
  prove every id in before.admitted..@town.admitted {
    newcomer = @town.travelers[id - before.delivered]
    newcomer.id == id and not newcomer.is_a_tick_from_home()
  }

  @town.tick()
  @above.record(@town.travelers, @ticks)
  @below.record(@town.travelers, @ticks)
  @orders.record(@town)
  @ticks += 1
}

// Everyone who was on the way has either reached their destination, or gone on in the same city.
spec fn everyone_goes_on(before: Town, after: Town) -> Bool {
  every was in before.travelers {
    if was.is_a_tick_from_home() {
      not after.is_on_the_way(was.id)
    } else {
      any now in after.travelers { goes_on(was, now) }
    }
  }
}

spec fn Game.is_nobody_due(self, tick: Int) -> Bool {
  if @arrivals.get(@town.admitted) is some(next) { next.tick > tick }
}

fn Game.admit_those_due(edit self) {
  claim has_only_admitted(old self, self) and @is_nobody_due(@ticks)

  while @arrivals.get(@town.admitted) is some(arrival) and arrival.tick <= @ticks {
    @town.admit(arrival.errand, arrival.city)
  }
}

spec fn has_only_admitted(before: Game, after: Game) -> Bool {
  (earlier, all) = (before.town.travelers, after.town.travelers)
  (after.duty, after.ticks, after.arrivals, after.above, after.below)
      == (before.duty, before.ticks, before.arrivals, before.above, before.below)
    and after.orders == before.orders
    and after.latest_drop == before.latest_drop
    and after.town.delivered == before.town.delivered
    and (every bridge: Bridge { after.town.pair(bridge) == before.town.pair(bridge) })
    and earlier.size <= all.size
    and every i, now in all {
      if i < earlier.size {
        identical(now, earlier[i])
      } else {
        now.id == before.town.delivered + i
          and now.is_at_its_origin()
          and now.city == after.arrivals[now.id].city
          and after.arrivals[now.id].tick <= after.ticks
      }
    }
}

spec fn Game.ticks_waited(self, city: City) -> Int {
  @ledger(city).ticks(:cart) + @ledger(city).ticks(:boat)
}

pub fn Game.outcome(self) -> Outcome {
  claim result.above == @ticks_waited(:above) / ticks_per_second
  claim result.below == @ticks_waited(:below) / ticks_per_second
  claim result.stranded == @not_home()

  // A city is said to have waited longer only if it really did.
  claim if result.above > result.below { @ticks_waited(:above) > @ticks_waited(:below) }
  claim if result.below > result.above { @ticks_waited(:below) > @ticks_waited(:above) }

  Outcome {
    above: @above.total_seconds(),
    below: @below.total_seconds(),
    stranded: @expected() - @town.delivered,
  }
}

// The most stars that can still be won, which is what it would earn if nobody waited any more.
pub fn Game.stars_in_reach(self, shift: Shift) -> Int {
  claim if @is_over() { result == @outcome().stars(shift) }
  claim if not @is_over() {
    result >= 1
      and (result >= 2) == (@outcome().longer_wait() <= shift.good)
      and (result >= 3) == (@outcome().longer_wait() <= shift.perfect)
  }

  so_far = @outcome()
  Outcome { ..so_far, stranded: if @is_over() { so_far.stranded } else { 0 } }.stars(shift)
}
