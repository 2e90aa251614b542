// One cart or boat, and how it moves from tile to tile.
import ./map { Bridge, City, Mode, Place, Pool, Tile }
import ./route { Route }

pub type Cargo = lemons | tulips | timber | pearls | lanterns | ink

// What a traveler has set out to do. Nothing on the way changes it.
pub data Errand { cargo: Cargo, origin: Place, destination: Place }
  where origin.mode == destination.mode and origin != destination

// The ticks that it takes to cross a tile.
pub table pace(mode: Mode) -> Int {
  :cart => 8
  :boat => 12
}

// A traveler crosses `tile` from its edge with `behind` to its edge with `ahead()`, and only ever
// stops on an edge. Its route starts at the tile ahead, which it's already committed to.
pub type Traveler {
  pub readonly id: Int,
  pub readonly errand: Errand,
  pub readonly city: City,
  pub readonly behind: Tile,
  pub readonly tile: Tile,
  pub readonly route: Route,
  pub readonly ticks_left: Size = 0,
  pub readonly ticks_stood: Size = 0,
}
  claim @route.mode == @errand.destination.mode and @route.goal == @errand.destination.tile
  claim @ticks_left == 0 or @ticks_stood == 0

pub fn Traveler.new(id: Int, errand: Errand, city: City, shut: [Bridge]) -> Traveler {
  start = errand.origin.tile
  route = Route(errand.destination.mode, start, errand.destination.tile, shut)
  Traveler { id, errand, city, behind: start, tile: start, route }
}

pub fn Traveler.mode(self) -> Mode { @route.mode }
pub fn Traveler.ahead(self) -> Tile { @route.here() }
pub fn Traveler.is_moving(self) -> Bool { @ticks_left > 0 }
pub fn Traveler.is_waiting(self) -> Bool { @ticks_stood > 0 }
pub fn Traveler.has_set_out(self) -> Bool { @tile != @ahead() }

pub fn Traveler.has_arrived(self) -> Bool {
  claim result == @is_home()

  @route.is_finished() and not @is_moving()
}

// It has crossed the last tile before its destination.
pub spec fn Traveler.is_home(self) -> Bool {
  @ahead() == @errand.destination.tile and @ticks_left == 0
}

pub spec fn Traveler.is_a_tick_from_home(self) -> Bool {
  @ahead() == @errand.destination.tile and @ticks_left <= 1
}

// Whether any part of it is on the bridge or under it, from its nose to its tail.
pub fn Traveler.is_using(self, bridge: Bridge) -> Bool {
  bridge.tile == @ahead() or bridge.tile == @tile or (bridge.tile == @behind and @is_moving())
}

pub fn Traveler.is_at_a_bridge(self) -> Bool { Bridge.all.any(bridge => @is_using(bridge)) }

// A boat that's still partly under a bridge would come up inside the lowered one in the other city.
pub fn Traveler.can_drop(self) -> Bool {
  spec is_in_still_water = any pool: Pool { pool.covers(@tile) }
  spec is_clear = every bridge: Bridge { not @is_using(bridge) }
  claim result == (@errand.origin.mode == :boat and is_in_still_water and is_clear)

  @mode() == :boat and Pool.all.any(pool => pool.covers(@tile)) and not @is_at_a_bridge()
}

// Any boat that's clear of the bridges can. That's all that a take-back needs, with no still water.
pub fn Traveler.can_change_city(self) -> Bool {
  spec is_clear = every bridge: Bridge { not @is_using(bridge) }
  claim result == (@errand.origin.mode == :boat and is_clear)

  @mode() == :boat and not @is_at_a_bridge()
}

pub spec fn Traveler.is_at_its_origin(self) -> Bool {
  @tile == @errand.origin.tile and @ahead() == @tile and @ticks_left == 0 and @ticks_stood == 0
}

// It's the same traveler with the same errand, just as far across the same tile.
pub spec fn is_in_place(was: Traveler, now: Traveler) -> Bool {
  now.id == was.id
    and now.errand == was.errand
    and now.behind == was.behind
    and now.tile == was.tile
    and now.ahead() == was.ahead()
    and now.ticks_left == was.ticks_left
}

// All that a tick may do to a traveler. In the same city and with the same errand, it goes on
// across its tile, and at the far edge it may take one step of its route.
pub spec fn goes_on(was: Traveler, now: Traveler) -> Bool {
  now.id == was.id
    and now.errand == was.errand
    and now.city == was.city
    and (stays_on_its_tile(was, now) or takes_a_step(was, now))
}

spec fn stays_on_its_tile(was: Traveler, now: Traveler) -> Bool {
  now.behind == was.behind
    and now.tile == was.tile
    and now.ahead() == was.ahead()
    and now.ticks_left == max(was.ticks_left - 1, 0)
    and (now.is_moving() or now.is_home() or now.ticks_stood == was.ticks_stood + 1)
}

spec fn takes_a_step(was: Traveler, now: Traveler) -> Bool {
  was.ticks_left <= 1
    and now.behind == was.tile
    and now.tile == was.ahead()
    and now.route.came_from(now.tile)
    and now.ticks_left == pace(was.mode())
}

// Finds a new route if other bridges are shut than when it last looked.
pub fn Traveler.replan(edit self, shut: [Bridge]) {
  claim @route.shut == shut and @ahead() == (old self).ahead()
  claim identical(self, Traveler { ..old self, route: @route })

  if @route.shut != shut { @route = Route(@mode(), @ahead(), @route.goal, shut) }
}

// Goes on across its tile for one tick, unless it's already at the far edge.
pub fn Traveler.roll(edit self) {
  if @is_moving() { @ticks_left -= 1 }
}

// Starts across the tile ahead.
pub fn Traveler.step(edit self) {
  @behind = @tile
  @tile = @ahead()
  @route.advance()
  @ticks_left = pace(@mode())
  @ticks_stood = 0
}

pub fn Traveler.stand(edit self) {
  proved require not @is_moving()

  @ticks_stood += 1
}

// `shut` is the bridges that are shut to it in the other city.
pub fn Traveler.change_city(edit self, shut: [Bridge]) {
  @city = @city.twin()
  @ticks_stood = 0
  @replan(shut)
}

// The far edge of one tile is the near edge of the next, so starting across that isn't yet a move.
pub spec fn is_on_the_same_spot(was: Traveler, now: Traveler) -> Bool {
  is_in_place(was, now)
    or (was.ticks_left == 0 and now.tile == was.ahead() and now.ticks_left == pace(now.mode()))
}
