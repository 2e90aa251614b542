expect plan.size == tile_count

test "the bridges are just where the plan has them" {
  expect plan.bytes.count(mark => mark == '#') == Bridge.all.size
  expect Bridge.all.all(bridge => plan[bridge.tile] == '#')
}

test "carts go across a bridge, and boats go through it" {
  tile = each(Bridge.all).tile
  expect neighbors(:cart, tile) == [tile - 1, tile + 1]
  expect neighbors(:boat, tile) == [tile - columns, tile + columns]
}

test "each place is on a street or on the water, as its traffic needs" (place: Place) {
  expect is_passable(place.mode, place.tile)
  expect neighbors(place.mode, place.tile).size == 1
}

test "the end of a row isn't beside the start of the next" {
  expect not are_adjacent(tile_at(26, 3), tile_at(0, 4))
}

test "a pool reaches one tile from its middle" {
  expect Pool.west.covers(tile_at(6, 9)) and Pool.west.covers(tile_at(7, 8))
  expect not Pool.west.covers(tile_at(5, 9)) and not Pool.west.covers(Bridge.eel.tile)
}

fn still_water(pool: Pool) -> List<(Int, Int)> {
  tiles = List.filled_by(tile_count, tile => Tile(tile))
  tiles
    .filter(it => pool.covers(it) and is_passable(:boat, it))
    .map(it => (column_of(it), row_of(it)))
}

test "still water lies at the mouths of the outer canals, and between the middle one's bridges" {
  expect still_water(:west) == [(7, 8), (6, 9), (7, 9), (8, 9)]
  expect still_water(:basin) == [(13, 4), (13, 5), (13, 6)]
  expect still_water(:east) == [(19, 8), (18, 9), (19, 9), (20, 9)]
}
