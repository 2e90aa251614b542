expect plan.size == tile_count

test "the bridges are just where the plan has them" {
  expect plan.bytes.count(mark => mark == '#') == Bridge.all.size
  expect Bridge.all.all(bridge => plan[bridge.tile] == '#')
}

test "carts go across a bridge, and boats go through it" {
  tile = each(Bridge.all).tile
  expect neighbors(:cart, tile) == [tile - 1, tile + 1]
  expect neighbors(:boat, tile) == [tile - columns, tile + columns]
}

test "each place is on a street or on the water, as its traffic needs" (place: Place) {
  expect is_passable(place.mode, place.tile)
  expect neighbors(place.mode, place.tile).size == 1
}

test "the end of a row isn't beside the start of the next" {
  expect not are_adjacent(tile_at(26, 3), tile_at(0, 4))
}

test "a pool reaches one tile from its middle" {
  expect Pool.west.covers(tile_at(6, 9)) and Pool.west.covers(tile_at(7, 8))
  expect not Pool.west.covers(tile_at(5, 9)) and not Pool.west.covers(Bridge.eel.tile)
}
