// The streets and canals, which are the same in both cities.

pub table City | title: Str {
  above        | "Solena"
  below        | "Anelos"
}

pub fn City.twin(self) -> City {
  if self == :above { :below } else { :above }
}

pub type Mode = cart | boat

pub const columns = 27
pub const rows = 10
pub const tile_count = columns * rows

// Tiles are numbered row by row, from the back of the city to the waterline.
pub type Tile = Int where 0 <= it < tile_count

// A street is =, water is ~ and a drawbridge is #. The first and last columns are out of sight.
const plan = ".......~.....~.....~......."
  + ".......~.....~.....~......."
  + ".......~..=..~..=..~......."
  + "=======#=====#=====#======="
  + "...=...~..=..~..=..~...=..."
  + "...=...~..=..~..=..~...=..."
  + "...=...~..=..~..=..~...=..."
  + "=======#=====#=====#======="
  + ".......~.....~.....~......."
  + "~~~~~~~~~~~~~~~~~~~~~~~~~~~"

pub fn tile_at(column: Int, row: Int) -> Tile { row * columns + column }
pub fn column_of(tile: Tile) -> Int { tile % columns }
pub fn row_of(tile: Tile) -> Int { tile / columns }

pub table Bridge | title: Str | tile: Tile {
  mill           | "Mill"     | tile_at(7, 3)
  clock          | "Clock"    | tile_at(13, 3)
  glass          | "Glass"    | tile_at(19, 3)
  eel            | "Eel"      | tile_at(7, 7)
  crown          | "Crown"    | tile_at(13, 7)
  salt           | "Salt"     | tile_at(19, 7)
}

// The places where journeys begin and end.
pub table Place | title: Str        | mode: Mode | tile: Tile {
  orchards      | "the orchards"    | :cart      | tile_at(0, 3)
  west_quay     | "the west quay"   | :cart      | tile_at(0, 7)
  market        | "the market"      | :cart      | tile_at(10, 2)
  guildhall     | "the guildhall"   | :cart      | tile_at(16, 2)
  abbey         | "the abbey"       | :cart      | tile_at(26, 3)
  east_quay     | "the east quay"   | :cart      | tile_at(26, 7)
  west_sea      | "the western sea" | :boat      | tile_at(0, 9)
  windmill      | "the windmill"    | :boat      | tile_at(7, 0)
  clock_tower   | "the clock tower" | :boat      | tile_at(13, 0)
  glasshouse    | "the glasshouse"  | :boat      | tile_at(19, 0)
  east_sea      | "the eastern sea" | :boat      | tile_at(26, 9)
}

// A patch of still water covers its middle tile and those beside it.
pub table Pool | title: Str   | middle: Tile {
  west         | "West pool"  | tile_at(7, 9)
  basin        | "Round pool" | tile_at(13, 5)
  east         | "East pool"  | tile_at(19, 9)
}

pub fn Pool.covers(self, tile: Tile) -> Bool { tile == @middle or are_adjacent(@middle, tile) }

pub fn is_a_bridge(tile: Tile) -> Bool {
  claim result == any bridge: Bridge { bridge.tile == tile }

  plan[tile] == '#'
}

pub fn is_passable(mode: Mode, tile: Tile) -> Bool {
  match plan[tile] {
    '#' => true
    '=' => mode == :cart
    '~' => mode == :boat
    else => false
  }
}

pub fn are_adjacent(a: Tile, b: Tile) -> Bool {
  (a - b).abs() == columns or ((a - b).abs() == 1 and row_of(a) == row_of(b))
}

pub fn can_step(mode: Mode, from: Tile, to: Tile) -> Bool {
  spec distance = (column_of(from) - column_of(to)).abs() + (row_of(from) - row_of(to)).abs()
  spec suits_mode = if mode == :cart { plan[to] == '=' } else { plan[to] == '~' }
  claim result == (distance == 1 and (suits_mode or plan[to] == '#'))

  are_adjacent(from, to) and is_passable(mode, to)
}

pub fn neighbors(mode: Mode, from: Tile) -> List<Tile> {
  claim every to: Tile { result.has(to) == can_step(mode, from, to) }

  var found = List<Tile>()
  for to in [from - 1, from + 1, from - columns, from + columns] {
    if 0 <= to < tile_count and can_step(mode, from, to) { found.push(to) }
  }

  found
}
