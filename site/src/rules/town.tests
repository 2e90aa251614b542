import ./map { Place }

fn errand(origin: Place, destination: Place) -> Errand {
  Errand { cargo: :lemons, origin, destination }
}

fn run(edit town: Town, ticks: Int) {
  for _ in 0..ticks { town.tick() }
}

fn places_ahead(town: Town) -> List<(Int, Int)> {
  town.travelers.map(traveler => (map.column_of(traveler.ahead()), map.row_of(traveler.ahead())))
}

test "a raised bridge passes the barge above and the cart below, and stops the other two" {
  var town = Town([:clock, :crown])
  for city in City.all {
    town.admit(errand(:clock_tower, :west_sea), city)
    town.admit(errand(:market, :guildhall), city)
  }

  run(edit town, 300)
  expect town.travelers.map(it => (it.mode(), it.city)) == [(:cart, :above), (:boat, :below)]
  expect town.travelers.all(it => it.is_waiting()) and town.delivered == 2
}

test "a pair that's asked to swing waits for the cart on its reflection, and then swings" {
  var town = Town([:clock])
  town.admit(errand(:market, :guildhall), :below)
  while not town.is_in_use(:clock) { town.tick() }

  town.ask_to_swing(:clock)
  run(edit town, 24)
  expect town.pair(:clock).lift(:below) == 0 and not town.is_in_use(:clock)
  run(edit town, swing_ticks)
  expect town.pair(:clock).admits(:boat, :below)
}

test "carts queue one behind another" {
  var town = Town([:mill, :eel])
  for _ in 0..3 { town.admit(errand(:orchards, :abbey), :above) }

  run(edit town, 100)
  expect places_ahead(town) == [(6, 3), (5, 3), (4, 3)]
}

test "carts that set out together on an open street go one behind another" {
  var town = Town([])
  for _ in 0..3 { town.admit(errand(:orchards, :abbey), :above) }

  run(edit town, 10 * 8)
  expect places_ahead(town) == [(10, 3), (9, 3), (8, 3)]
}

test "nobody waits for oncoming traffic, or for the other city's" {
  var town = Town([])
  for city in City.all {
    town.admit(errand(:west_sea, :east_sea), city)
    town.admit(errand(:east_sea, :west_sea), city)
  }

  run(edit town, 26 * 12 + 1)
  expect town.delivered == 4
}

test "a boat with no room beyond a bridge waits before it, and not under it" {
  var town = Town([:mill])
  for _ in 0..3 { town.admit(errand(:windmill, :west_sea), :above) }

  run(edit town, 150)
  expect places_ahead(town) == [(7, 6), (7, 5), (7, 2)]
  expect not town.is_in_use(:mill)
}

test "a boat with an open route passes a queue" {
  var town = Town([:glass, :salt])
  for _ in 0..3 { town.admit(errand(:west_sea, :windmill), :above) }

  town.admit(errand(:west_sea, :glasshouse), :above)
  run(edit town, 450)
  expect town.delivered == 1
}

test "a dropped boat goes through the other city's bridge, with the same cargo and destination" {
  var town = Town([])
  town.admit(Errand { cargo: :tulips, origin: :west_sea, destination: :windmill }, :above)
  run(edit town, 200)
  expect town.drop_boat(0)
  expect town.travelers.map(it => (it.city, it.errand.cargo, it.errand.destination))
    == [(:below, :tulips, :windmill)]

  run(edit town, 100)
  expect town.delivered == 1
}

test "a pool drops its own city's boats, from the head of the queue" {
  var town = Town([])
  for _ in 0..4 { town.admit(errand(:west_sea, :windmill), :above) }

  run(edit town, 200)
  expect town.first_in_pool(:west, :below) is none and town.first_in_pool(:east, :above) is none
  expect town.first_in_pool(:west, :above) == 0
  expect town.drop_boat(0)
  expect town.first_in_pool(:west, :above) == 1
  expect town.drop_boat(1)
  expect town.first_in_pool(:west, :above) is none
  expect not town.drop_boat(2)
}

test "a boat in still water can't drop while its stern is under a bridge" {
  var town = Town([:clock])
  town.admit(errand(:clock_tower, :west_sea), :above)
  while not Pool.basin.covers(town.travelers[0].tile) { town.tick() }

  expect not town.drop_boat(0)
  run(edit town, 12)
  expect town.drop_boat(0)
}

test "a boat that's dropped under way is just as far across its tile" {
  var town = Town([])
  town.admit(errand(:west_sea, :east_sea), :above)
  run(edit town, 7 * 12 + 5)
  expect town.drop_boat(0)
  expect town.travelers.map(it => (it.city, it.tile, it.ticks_left))
    == [(:below, Pool.west.middle, 8)]
}

test "a boat is taken back in open water, and goes on by the bridges of the city that it's back in" {
  var town = Town([])
  town.admit(errand(:west_sea, :glasshouse), :above)
  run(edit town, 7 * 12 + 5)
  expect town.drop_boat(0)
  run(edit town, 3 * 12)
  expect not town.travelers[0].can_drop() and town.travelers[0].route.barrier() is none

  town.take_back(0)
  expect town.travelers.map(it => (it.city, it.tile, it.ticks_left, it.route.barrier()))
    == [(:above, map.tile_at(10, 9), 8, :salt)]
  run(edit town, 200)
  expect places_ahead(town) == [(19, 8)] and town.queue_at(:salt, :above) == 1
}

test "a boat can't be taken back while any of it is under a bridge, and a cart never can" {
  var town = Town([])
  town.admit(errand(:west_sea, :windmill), :above)
  town.admit(errand(:west_quay, :east_quay), :above)
  run(edit town, 200)
  expect town.drop_boat(0) and town.can_take_back(0) and not town.can_take_back(1)
  for _ in 0..3 * 12 {
    town.tick()
    expect town.is_in_use(:eel) and not town.can_take_back(0)
  }

  town.tick()
  expect town.can_take_back(0)
}

test "however long they stand, nobody is counted as home or changes cities" {
  var town = Town([:clock, :crown])
  town.admit(errand(:west_sea, :windmill), :above)
  town.admit(errand(:market, :guildhall), :above)
  run(edit town, 5000)
  expect town.delivered == 0 and town.travelers.map(it => it.city) == [:above, :above]
  expect places_ahead(town) == [(7, 8), (12, 3)]
}

type Move =
  | admit(origin: Place, destination: Place, city: City)
  | swing(Bridge)
  | drop(pool: Pool, city: City)
  | take_back(which: u8)
  | run(ticks: u8)

fn play(edit town: Town, move: Move) {
  match move {
    :admit(origin, destination, city) => {
      if origin.mode != destination.mode or origin == destination { return }
      for _ in 0..3 { town.admit(errand(origin, destination), city) }
    }
    :swing(bridge) => town.ask_to_swing(bridge)
    :drop(pool, city) => if town.first_in_pool(pool, city) is some(id) { expect town.drop_boat(id) }
    :take_back(which) => {
      boats = town.travelers.filter(it => it.can_change_city()).map(it => it.id)
      if not boats.is_empty() { town.take_back(boats[Int(which) % boats.size]) }
    }
    :run(ticks) => for _ in 0..ticks {
      town.tick()
      for traveler in town.travelers {
        expect traveler.is_moving() or not Bridge.all.any(bridge => traveler.is_using(bridge))
      }
    }
  }
}

test "nobody stops on a bridge, and any jam can be cleared" (
  raised: List<Bridge>,
  moves: List<Move>,
) {
  var town = Town(raised)
  for move in moves { play(edit town, move) }

  for city in City.all {
    for bridge in Bridge.all {
      if town.pair(bridge).wanted != city { town.ask_to_swing(bridge) }
    }

    run(edit town, 500 + 15 * town.travelers.size)
  }

  expect town.delivered == town.admitted
}
