// Both cities, with their bridges and everyone who's on the move.
import ./circles { would_close_a_circle }
import ./map { Bridge, City, Mode, Pool }
import ./pair { Pair, swing_ticks }
import ./queueing
import ./queueing_spec { has_no_circle, is_held_up }
import ./traveler { Errand, Traveler, goes_on, is_in_place, is_on_the_same_spot }

// The pairs are in the order of Bridge.all.
pub type Pairs = [Pair; 6]

pub type Town {
  pairs: Pairs,
  pub readonly travelers: List<Traveler> = [],
  pub readonly admitted: Int = 0,
  pub readonly delivered: Int = 0,
}
  claim every traveler in @travelers { is_safe(@pairs, traveler) }
  // Every route is for the bridges as they are now, in the traveler's own city.
  claim every traveler in @travelers { is_informed(@pairs, traveler) }
  // Nobody is lost.
  claim @admitted == @delivered + @travelers.size and @delivered >= 0
  // Travelers are numbered as they set out, so no two have the same id.
  claim every traveler in @travelers { 0 <= traveler.id < @admitted }
  claim every later in 0..@travelers.size {
    every earlier in 0..later { @travelers[earlier].id < @travelers[later].id }
  }
  // These hold for any method that's added later, too. Neither bridge of a pair moves while in use,
  // and nothing but the keeper asks one to swing.
  claim every method {
    every bridge: Bridge {
      if (old self).is_in_use(bridge) { is_unmoved(old self, self, bridge) }
    }
  }
  claim every method except [ask_to_swing] {
    every bridge: Bridge { @pair(bridge).wanted == (old self).pair(bridge).wanted }
  }

// A cart is only ever on a bridge that lies flat, and a boat under one that's fully raised.
spec fn is_safe(pairs: Pairs, traveler: Traveler) -> Bool {
  every bridge: Bridge {
    if traveler.is_using(bridge) {
      pairs[Int(bridge)].is_open_to(traveler.mode(), traveler.city)
    }
  }
}

spec fn is_informed(pairs: Pairs, traveler: Traveler) -> Bool {
  every bridge: Bridge {
    traveler.route.shut.has(bridge) != pairs[Int(bridge)].admits(traveler.mode(), traveler.city)
  }
}

// The bridges that aren't raised above start raised below.
pub fn Town.new(raised_above: [Bridge]) -> Town {
  claim every bridge: Bridge {
    result.pair(bridge).admits(:boat, if raised_above.has(bridge) { :above } else { :below })
  }

  var pairs = [Pair(:below); 6]
  for bridge in raised_above { pairs[Int(bridge)] = Pair(:above) }

  Town { pairs }
}

pub fn Town.pair(self, bridge: Bridge) -> Pair { @pairs[Int(bridge)] }

pub spec fn Town.is_on_the_way(self, id: Int) -> Bool {
  any traveler in @travelers { traveler.id == id }
}

// Whether anyone is using the bridge, or its reflection.
pub fn Town.is_in_use(self, bridge: Bridge) -> Bool {
  claim result == any user in @travelers { user.is_using(bridge) }

  @travelers.any(traveler => traveler.is_using(bridge))
}

// How many are standing in one city because this bridge is shut, including those out of sight.
pub fn Town.queue_at(self, bridge: Bridge, city: City) -> Int {
  @travelers.count(it => it.city == city and it.is_waiting() and it.route.barrier() == bridge)
}

// The boat that a pool drops, which is the one there that has stood longest.
pub fn Town.first_in_pool(self, pool: Pool, city: City) -> Int? {
  claim (result is none) == every boat in @travelers { not floats_in(boat, pool, city) }
  claim if result is some(id) {
    any first in @travelers {
      first.id == id and floats_in(first, pool, city) and every boat in @travelers {
        if floats_in(boat, pool, city) { boat.ticks_stood <= first.ticks_stood }
      }
    }
  }

  boats =
    @travelers.filter(boat => boat.city == city and boat.can_drop() and pool.covers(boat.tile))
  boats.min_by(boat => (-boat.ticks_stood, boat.id))?.id
}

spec fn floats_in(boat: Traveler, pool: Pool, city: City) -> Bool {
  boat.city == city and pool.covers(boat.tile) and boat.can_drop()
}

pub fn Town.admit(edit self, errand: Errand, city: City) {
  claim @pairs == old @pairs and @admitted == old @admitted + 1
  claim @travelers.size == (old @travelers).size + 1
  claim every i, was in old @travelers { identical(@travelers[i], was) }
  claim @travelers.last() is some(added)
    and (added.id, added.errand, added.city) == (old @admitted, errand, city)
    and added.is_at_its_origin()

  shut = shut_bridges(@pairs, errand.destination.mode, city)
  @travelers.push(Traveler(@admitted, errand, city, shut))
  @admitted += 1
}

// Asks a pair to swing, which it will do once it's empty.
pub fn Town.ask_to_swing(edit self, asked: Bridge) {
  claim only_asks(old self, self, asked)

  @pairs[Int(asked)].ask_to_swing()
  inform(edit @travelers, @pairs)
}

// Asking for a swing changes what's wanted of that pair alone. It moves no bridge and no traveler.
pub spec fn only_asks(before: Town, after: Town, asked: Bridge) -> Bool {
  nobody_moves(before.travelers, after.travelers)
    and after.delivered == before.delivered
    and every bridge: Bridge {
      is_unmoved(before, after, bridge)
        and (after.pair(bridge).wanted != before.pair(bridge).wanted) == (bridge == asked)
    }
}

// Drops a boat through still water into the other city. It returns false if that can't be done.
pub fn Town.drop_boat(edit self, id: Int) -> Bool {
  claim result == any boat in old @travelers { boat.id == id and boat.can_drop() }
  claim result == any i, was in old @travelers { @travelers[i].city != was.city }
  claim if result { only_changes_city(old self, self, id) } else { identical(self, old self) }

  index = @travelers.find_where(boat => boat.id == id and boat.can_drop()) else return false
  @change_city(index)
  true
}

pub fn Town.can_take_back(self, id: Int) -> Bool {
  @travelers.any(boat => boat.id == id and boat.can_change_city())
}

// Moves a boat into the other city, at the spot that it has reached. It's the game that knows which
// drop was the latest, and whether there's still time.
pub fn Town.take_back(edit self, id: Int) {
  proved require @can_take_back(id)
  claim only_changes_city(old self, self, id)

  index = @travelers.find_where(boat => boat.id == id) else panic("it's on the way")
  @change_city(index)
}

fn Town.change_city(edit self, index: Int) {
  proved require 0 <= index < @travelers.size and @travelers[index].can_change_city()

  edit boat = @travelers[index]
  boat.change_city(shut_bridges(@pairs, :boat, boat.city.twin()))
}

// That boat changes cities, and keeps its cargo, its destination and its place on the map. Nobody
// else changes at all, and nor does any bridge.
pub spec fn only_changes_city(before: Town, after: Town, id: Int) -> Bool {
  after.pairs == before.pairs
    and after.delivered == before.delivered
    and after.travelers.size == before.travelers.size
    and every i, was in before.travelers {
      now = after.travelers[i]
      if was.id == id {
        was.mode() == :boat
          and now.city != was.city
          and is_in_place(was, now)
          and now.ticks_stood == 0
      } else {
        identical(now, was)
      }
    }
}

pub fn Town.tick(edit self) {
  claim empty_pairs_swing(old self, self)
  claim @admitted == old @admitted
  claim every now in @travelers {
    any was in old @travelers { goes_on(was, now) }
  }

  // Those who leave, and so are counted as home, are just those who reach their destination.
  claim every was in old @travelers { @is_on_the_way(was.id) != was.is_a_tick_from_home() }

  // Whoever isn't on the way across a tile is waiting, and nobody else is.
  claim every now in @travelers { now.is_waiting() == (now.ticks_left == 0) }

  // With no circles, every queue leads up to a shut bridge, or to someone who's free to move.
  claim has_no_circle(@travelers)

  @swing_bridges()
  spec informed = @travelers
  for index in 0..@travelers.size {
    invariant every i in 0..index { has_had_its_turn((old @travelers)[i], @travelers[i]) }
    invariant every i in index..informed.size { identical(@travelers[i], informed[i]) }
    invariant has_no_circle(@travelers[..index])

    @move_traveler(index)
  }

  @deliver()
}

// Everyone is where they were, in the same city, though their routes may have changed.
spec fn nobody_moves(before: [Traveler], after: [Traveler]) -> Bool {
  after.size == before.size and every i, was in before {
    is_in_place(was, after[i])
      and after[i].city == was.city
      and after[i].ticks_stood == was.ticks_stood
  }
}

spec fn is_unmoved(before: Town, after: Town, bridge: Bridge) -> Bool {
  every city: City {
    after.pair(bridge).lift(city) == before.pair(bridge).lift(city)
  }
}

// A pair that anyone is using stays as it is, and every other goes on toward where it's wanted.
pub spec fn empty_pairs_swing(before: Town, after: Town) -> Bool {
  every bridge: Bridge {
    (was, now) = (before.pair(bridge), after.pair(bridge))
    rise = if any user in before.travelers { user.is_using(bridge) } { 0 } else { 1 }
    now.wanted == was.wanted
      and now.lift(was.wanted) == min(was.lift(was.wanted) + rise, swing_ticks)
  }
}

fn Town.swing_bridges(edit self) {
  claim empty_pairs_swing(old self, self)
  claim nobody_moves(old @travelers, @travelers) and @delivered == old @delivered

  // The empty pairs are found first. Once one has moved, the routes may be out of date, and the
  // town's claims don't let it call its own methods until they've been mended.
  empty = Bridge.all.filter(bridge => not @is_in_use(bridge))
  for bridge in empty { @pairs[Int(bridge)].swing() }

  inform(edit @travelers, @pairs)
}

spec fn has_had_its_turn(was: Traveler, now: Traveler) -> Bool {
  goes_on(was, now)
    and now.is_home() == was.is_a_tick_from_home()
    and (now.ticks_left > 0 or now.is_waiting() or now.is_home())
}

fn Town.move_traveler(edit self, index: Int) {
  claim @pairs == old @pairs and @travelers.size == (old @travelers).size

  // A traveler only ever goes on to the next tile of its route, with the same errand.
  claim every i, was in old @travelers {
    @travelers[i].errand == was.errand
      and @travelers[i].city == was.city
      and (@travelers[i].route.rest() == was.route.rest()
        or @travelers[i].route.rest() == was.route.rest()[1..])
  }

  claim has_had_its_turn((old @travelers)[index], @travelers[index]) and @admitted == old @admitted
  claim every i, was in old @travelers { i == index or identical(@travelers[i], was) }

  // Nobody is left standing without a reason.
  claim @travelers[index].is_moving()
    or @travelers[index].is_home()
    or is_held_up(@travelers[index], @travelers)
  claim if has_no_circle((old @travelers)[..index]) { has_no_circle(@travelers[..index + 1]) }

  @travelers[index].roll()
  if @travelers[index].is_moving() or @travelers[index].has_arrived() { return }

  // Whoever would close a circle, with those who have had their turn, goes on instead. That makes
  // room for the one behind it.
  may_go = queueing.may_step(@travelers[index], @travelers)
    or would_close_a_circle(@travelers[..index + 1], index)
  if may_go { @travelers[index].step() } else { @travelers[index].stand() }
}

fn Town.deliver(edit self) {
  claim @pairs == old @pairs and @admitted == old @admitted
  claim every traveler in @travelers { (old @travelers).has(traveler) }
  claim every was in old @travelers { @is_on_the_way(was.id) != was.is_home() }

  @delivered += @travelers.count(traveler => traveler.has_arrived())
  @travelers.retain(traveler => not traveler.has_arrived())
}

fn shut_bridges(pairs: Pairs, mode: Mode, city: City) -> List<Bridge> {
  claim every bridge: Bridge { result.has(bridge) != pairs[Int(bridge)].admits(mode, city) }

  Bridge.all.filter(bridge => not pairs[Int(bridge)].admits(mode, city))
}

// Tells everyone which bridges are shut to them.
fn inform(edit travelers: List<Traveler>, pairs: Pairs) {
  proved require every traveler in travelers { is_safe(pairs, traveler) }
  claim every traveler in travelers { is_safe(pairs, traveler) and is_informed(pairs, traveler) }
  claim nobody_moves(old travelers, travelers)

  for edit traveler in travelers {
    traveler.replan(shut_bridges(pairs, traveler.mode(), traveler.city))
  }
}

// The accidents that the rules are there to prevent. A boat never meets a cart at a bridge, and
// boats are never under both bridges of a pair.
pub proof fn nobody_collides(town: Town, bridge: Bridge, boat: Traveler, other: Traveler) {
  require town.travelers.has(boat) and boat.mode() == :boat and boat.is_using(bridge)
  require town.travelers.has(other) and other.is_using(bridge)
  claim (other.mode() == :boat) == (other.city == boat.city)
}

// A tick settles who moves from then until the next. Those that it leaves waiting, whom the ledgers
// count, are just those that the next finds on the same spot. Nothing calls this, which is a plain
// function only because a lemma can't run a tick.
pub fn waiting_is_standing_still(take town: Town) -> ProofOnly<Bool> {
  claim result

  town.tick()
  counted = copy town
  town.tick()
  proof_only(
    every was in counted.travelers {
      was.is_waiting()
        == any now in town.travelers { now.id == was.id and is_on_the_same_spot(was, now) }
    }
  )
}
