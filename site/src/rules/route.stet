// Finding the way. The best route passes the fewest shut bridges, and then has the fewest tiles. So
// it's the shortest open route if there is one, and otherwise it leads to a bridge to queue at.
import ./map { Bridge, Mode, Tile }

// A walk lists every tile on the way, including the first and the last.
pub spec fn is_walk(mode: Mode, from: Tile, to: Tile, tiles: [Tile]) -> Bool {
  tiles.size > 0
    and tiles[0] == from
    and tiles[tiles.size - 1] == to
    and every i in 1..tiles.size { map.can_step(mode, tiles[i - 1], tiles[i]) }
}

pub fn is_barred(shut: [Bridge], tile: Tile) -> Bool { shut.any(bridge => bridge.tile == tile) }

// The first tile doesn't count, since whoever is there has already been let on.
spec fn barriers(shut: [Bridge], tiles: [Tile]) -> Int {
  if tiles.is_empty() { 0 } else { tiles[1..].count(tile => is_barred(shut, tile)) }
}

spec fn is_no_worse(shut: [Bridge], walk: [Tile], other: [Tile]) -> Bool {
  (barriers(shut, walk), walk.size) <= (barriers(shut, other), other.size)
}

// The best way to a goal while the bridges in `shut` are shut, and how far along it someone is.
pub type Route {
  pub readonly mode: Mode,
  pub readonly goal: Tile,
  pub readonly shut: List<Bridge>,
  tiles: List<Tile>,
  steps_taken: Int = 0,
}
  claim 0 <= @steps_taken < @tiles.size and is_walk(@mode, @tiles[0], @goal, @tiles)
  claim every other: [Tile] {
    if is_walk(@mode, @tiles[0], @goal, other) { is_no_worse(@shut, @tiles, other) }
  }

pub fn Route.new(mode: Mode, from: Tile, goal: Tile, shut: [Bridge]) -> Route {
  claim result.mode == mode and result.goal == goal and result.shut == shut
  claim result.here() == from

  ways = search(mode, from, shut)
  way = ways[goal] else panic("the map doesn't join these tiles")
  prove every other: [Tile] {
    if is_walk(mode, from, goal, other) { way.cost() <= (barriers(shut, other), other.size) }
  } by {
    no_walk_is_better(mode, from, shut, ways, goal, other)
  }

  Route { mode, goal, shut, tiles: way.tiles }
}

pub fn Route.here(self) -> Tile { @tiles[@steps_taken] }

// The tiles from here to the goal, including both.
pub fn Route.rest(self) -> [Tile] { @tiles[@steps_taken..] }

pub fn Route.is_finished(self) -> Bool {
  claim result == (@here() == @goal)

  // A route that went on past its goal wouldn't be the best.
  spec so_far = @tiles[..@steps_taken + 1]
  prove if @here() == @goal { is_walk(@mode, @tiles[0], @goal, so_far) }

  @steps_taken == @tiles.size - 1
}

// Whether its latest step was from this tile.
pub spec fn Route.came_from(self, tile: Tile) -> Bool {
  @steps_taken > 0 and @tiles[@steps_taken - 1] == tile
}

pub fn Route.advance(edit self) {
  require not @is_finished()

  @steps_taken += 1
}

// How many steps away the first shut bridge is, if there's one on the way.
pub fn Route.steps_to_barrier(self) -> Int? {
  @rest()[1..].find_where(tile => is_barred(@shut, tile)).map(index => index + 1)
}

// The first shut bridge on the way, if there is one.
pub fn Route.barrier(self) -> Bridge? {
  tile = @rest()[try @steps_to_barrier()]
  @shut.first_where(bridge => bridge.tile == tile)
}

data Way { tiles: List<Tile>, barriers: Int }

fn Way.cost(self) -> (Int, Int) { (@barriers, @tiles.size) }

fn Way.cost_on_to(self, next: Tile, shut: [Bridge]) -> (Int, Int) {
  (@barriers + (if is_barred(shut, next) { 1 } else { 0 }), @tiles.size + 1)
}

// Whether the way that's known to `next` is at least as good as going on from the end of `way`.
fn is_no_shortcut(ways: [Way?], way: Way, next: Tile, shut: [Bridge]) -> Bool {
  ways[next] is some(known) and known.cost() <= way.cost_on_to(next, shut)
}

spec fn is_explored(mode: Mode, shut: [Bridge], ways: [Way?], tile: Tile) -> Bool {
  way = ways[tile] else return true
  every next: Tile {
    if map.can_step(mode, tile, next) { is_no_shortcut(ways, way, next, shut) }
  }
}

spec fn are_ways_from(mode: Mode, from: Tile, shut: [Bridge], ways: [Way?]) -> Bool {
  ways.size == map.tile_count
    and ways[from] is some(start)
    and start.cost() == (0, 1)
    and every tile: Tile {
      if ways[tile] is some(way) {
        is_walk(mode, from, tile, way.tiles) and way.barriers == barriers(shut, way.tiles)
      }
    }
}

// Finds the best way to each tile, by improving on those that are known until none can be improved.
fn search(mode: Mode, from: Tile, shut: [Bridge]) -> List<Way?> {
  claim are_ways_from(mode, from, shut, result)
  claim every tile: Tile { is_explored(mode, shut, result, tile) }

  var ways: List<Way?> = List.filled(map.tile_count, none)
  ways[from] = Way { tiles: [from], barriers: 0 }
  var pending: List<Tile> = [from]
  while not pending.is_empty() {
    invariant are_ways_from(mode, from, shut, ways)
    invariant every other: Tile { pending.has(other) or is_explored(mode, shut, ways, other) }

    tile = pending.remove(0)
    way = ways[tile] else panic("a pending tile has a way to it")
    around = map.neighbors(mode, tile)
    for done, next in around {
      invariant are_ways_from(mode, from, shut, ways) and ways[tile] == some(way)
      invariant every other: Tile {
        other == tile or pending.has(other) or is_explored(mode, shut, ways, other)
      }

      invariant every seen in around[..done] { is_no_shortcut(ways, way, seen, shut) }

      if is_no_shortcut(ways, way, next, shut) { continue }
      ways[next] = Way { tiles: way.tiles + [next], barriers: way.cost_on_to(next, shut).0 }
      pending.push(next)
    }
  }

  ways
}

proof fn no_walk_is_better(
  mode: Mode,
  from: Tile,
  shut: [Bridge],
  ways: [Way?],
  to: Tile,
  walk: [Tile],
) {
  require are_ways_from(mode, from, shut, ways)
  require every tile: Tile { is_explored(mode, shut, ways, tile) }
  require is_walk(mode, from, to, walk)
  claim ways[to] is some(way) and way.cost() <= (barriers(shut, walk), walk.size)

  if walk.size > 1 {
    no_walk_is_better(mode, from, shut, ways, walk[walk.size - 2], walk[..walk.size - 1])
  }
}

// The rule in the brief's own terms. Wherever someone is on their route, if any walk from there to
// the goal is open, then the rest of the route is open too, and is no longer.
pub proof fn is_the_shortest_available(route: Route, other: [Tile]) {
  require is_walk(route.mode, route.here(), route.goal, other)
  require route.steps_taken + other.size <= Size.max_items()
  require every tile in other[1..] {
    every bridge in route.shut { bridge.tile != tile }
  }

  claim every tile in route.rest()[1..] {
    every bridge in route.shut { bridge.tile != tile }
  }

  claim route.rest().size <= other.size

  // A better way on from here would have made a better way from the start.
  spec passed = route.tiles[1..route.steps_taken + 1]
  spec whole = route.tiles[..route.steps_taken] + other
  prove is_walk(route.mode, route.tiles[0], route.goal, whole)
  prove is_no_worse(route.shut, route.tiles, whole)
  prove whole[1..] == passed + other[1..]
  prove barriers(route.shut, other) == 0
  prove barriers(route.shut, route.rest()) == 0
}
