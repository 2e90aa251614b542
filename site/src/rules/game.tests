import ./map { Place }
import ./traveler { Errand }
import ./watch

fn journey(city: City, origin: Place, destination: Place) -> Arrival {
  Arrival { tick: 0, city, errand: Errand { cargo: :ink, origin, destination } }
}

fn game_of(take arrivals: List<Arrival>) -> Game { Game { ..Game(:shift(:first_light)), arrivals } }

fn run(edit game: Game, ticks: Int) {
  for _ in 0..ticks { game.tick() }
}

test "each city is charged for the time that its own travelers stand" {
  var game = game_of([journey(:above, :orchards, :market), journey(:below, :windmill, :west_sea)])
  run(edit game, 208)

  // The cart drove 6 tiles at 8 ticks each, and the boat sailed 2 at 12.
  expect game.ledger(:above).ticks(:cart) == 160 and game.ledger(:above).ticks(:boat) == 0
  expect game.ledger(:below).ticks(:boat) == 184 and game.ledger(:below).ticks(:cart) == 0
  expect game.outcome() == Outcome { above: 8, below: 9, stranded: 2 }
  expect game.ledger(:above).queues == [0, 0, 1, 1, 1, 1, 1, 1, 1, 1, 1]
}

test "a city's waiting isn't rounded away by being split between its carts and its boats" {
  var game = game_of([
    journey(:above, :orchards, :market),
    Arrival { ..journey(:below, :windmill, :west_sea), tick: 23 },
    Arrival { ..journey(:above, :glasshouse, :east_sea), tick: 24 },
  ])
  run(edit game, 67)

  // That's 1.9 seconds above, and 1 below.
  expect game.ledger(:above).ticks(:cart) == 19 and game.ledger(:above).ticks(:boat) == 19
  expect game.ledger(:below).ticks(:cart) == 0 and game.ledger(:below).ticks(:boat) == 20
  expect game.outcome() == Outcome { above: 1, below: 1, stranded: 3 }
}

test "the chart keeps each second's longest queue, even if it clears within that second" {
  var game = game_of([journey(:below, :west_sea, :windmill)])
  run(edit game, 8 * 12 + 10)
  expect game.drop_boat(0)

  run(edit game, 30)
  expect game.ledger(:below).queues == [0, 0, 0, 0, 1, 1, 0]
  expect game.ledger(:below).longest_queue() == 1 and game.ledger(:above).longest_queue() == 0
}

test "a dropped boat leaves its waiting with the city where it stood" {
  var game = game_of([journey(:below, :west_sea, :windmill)])
  run(edit game, 8 * 12 + 60)
  expect game.drop_boat(0)

  run(edit game, 1000)
  expect game.outcome() == Outcome { above: 0, below: 3, stranded: 0 }
}

test "each traveler sets out at its time, in its own city" {
  var game = game_of([Arrival { ..journey(:below, :market, :guildhall), tick: 5 }])
  run(edit game, 5)
  expect game.town.travelers.is_empty()
  run(edit game, 1)
  expect game.town.travelers.map(it => (it.city, it.tile)) == [(:below, Place.market.tile)]
}

test "a shift ends as soon as everyone is home" {
  var game = game_of([journey(:below, :market, :guildhall)])
  run(edit game, 1000)
  expect game.is_over() and game.ticks == 8 * 8 + 1
}

test "a keeper who does nothing strands people at the bell, and gets no star" {
  var game = Game(:shift(:first_light))
  run(edit game, 5000)
  expect game.ticks == 90 * 20 and game.seconds_left() == 0
  expect game.outcome().stranded > 0 and game.outcome().stars(:first_light) == 0
}

test "stars go by the city that waited longer" (shift: Shift) {
  expect Outcome { above: shift.perfect, below: shift.perfect, stranded: 0 }.stars(shift) == 3
  expect Outcome { above: 0, below: shift.perfect + 1, stranded: 0 }.stars(shift) == 2
  expect Outcome { above: shift.good, below: 0, stranded: 0 }.stars(shift) == 2
  expect Outcome { above: shift.good + 1, below: 0, stranded: 0 }.stars(shift) == 1
  expect Outcome { above: 0, below: 0, stranded: 1 }.stars(shift) == 0
}

test "a watch starts as a shift does, with its own traffic and its own bell" {
  game = Game(:watch(7))
  expect game.arrivals == watch.timetable(7) and game.seconds_left() == 345
  expect game.town == Game(:shift(:market_day)).town
}
