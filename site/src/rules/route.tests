import ./map { Place }

fn between(from: Place, to: Place, shut: [Bridge]) -> Route {
  Route(from.mode, from.tile, to.tile, shut)
}

fn bridges_on(route: Route) -> List<Bridge> {
  route.tiles.filter_map(tile => Bridge.all.first_where(bridge => bridge.tile == tile))
}

test "a cart goes straight along an open street" {
  route = between(:orchards, :abbey, [])
  expect bridges_on(route) == [:mill, :clock, :glass]
  expect route.tiles.size == 27 and route.steps_to_barrier() is none
}

test "a cart goes round a shut bridge" {
  route = between(:market, :guildhall, [:clock])
  expect bridges_on(route) == [:crown]
  expect route.tiles.size == 17 and route.steps_to_barrier() is none
}

test "a cart with no way across heads for the nearer shut bridge" {
  route = between(:market, :guildhall, [:clock, :crown])
  expect bridges_on(route) == [:clock]
  expect route.steps_to_barrier() == 4
}

test "a boat has to pass both bridges of each canal" {
  route = between(:windmill, :glasshouse, [:salt])
  expect bridges_on(route) == [:mill, :eel, :salt, :glass]
}

test "every place is joined to the others of its kind" {
  from = each(Place.all)
  for to in Place.all.filter(place => place.mode == from.mode) {
    expect between(from, to, []).tiles.last() == to.tile
  }
}

// A route is planned again from wherever its traveler is, and the proofs say nothing of a search
// that panics or never ends. There are few enough searches to try them all.
test "a search from any tile ends and reaches every place, whichever bridges are shut" {
  set_time_limit(2m)
  mode = each(Mode.all)
  shut = Bridge.all.filter(_ => each(false, true))
  for from in 0..map.tile_count {
    if not map.is_passable(mode, from) { continue }
    ways = search(mode, from, shut)
    expect Place.all.all(place => (ways[place.tile] is not none) == (place.mode == mode))
  }
}
