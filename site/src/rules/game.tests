import ./map { Place }
import ./pair
import ./traveler { Errand }
import ./watch

fn journey(city: City, origin: Place, destination: Place) -> Arrival {
  Arrival { tick: 0, city, errand: Errand { cargo: :ink, origin, destination } }
}

fn game_of(take arrivals: List<Arrival>, duty: Duty = :shift(:first_light)) -> Game {
  Game { ..Game(duty), orders: Orders(arrivals), arrivals }
}

fn run(edit game: Game, ticks: Int) {
  for _ in 0..ticks { game.tick() }
}

test "each city is charged for the time that its own travelers stand" {
  var game = game_of([journey(:above, :orchards, :market), journey(:below, :windmill, :west_sea)])
  run(edit game, 208)

  // The cart drove 6 tiles at 8 ticks each, and the boat sailed 2 at 12.
  expect game.ledger(:above).ticks(:cart) == 160 and game.ledger(:above).ticks(:boat) == 0
  expect game.ledger(:below).ticks(:boat) == 184 and game.ledger(:below).ticks(:cart) == 0
  expect game.outcome() == Outcome { above: 8, below: 9, stranded: 2 }
  expect game.ledger(:above).queues == [0, 0, 1, 1, 1, 1, 1, 1, 1, 1, 1]
}

test "a city's waiting isn't rounded away by being split between its carts and its boats" {
  var game = game_of([
    journey(:above, :orchards, :market),
    Arrival { ..journey(:below, :windmill, :west_sea), tick: 23 },
    Arrival { ..journey(:above, :glasshouse, :east_sea), tick: 24 },
  ])
  run(edit game, 67)

  // That's 1.9 seconds above, and 1 below.
  expect game.ledger(:above).ticks(:cart) == 19 and game.ledger(:above).ticks(:boat) == 19
  expect game.ledger(:below).ticks(:cart) == 0 and game.ledger(:below).ticks(:boat) == 20
  expect game.outcome() == Outcome { above: 1, below: 1, stranded: 3 }
}

test "the chart keeps each second's longest queue, even if it clears within that second" {
  var game = game_of([journey(:below, :west_sea, :windmill)])
  run(edit game, 8 * 12 + 10)
  expect game.drop_boat(0)

  run(edit game, 30)
  expect game.ledger(:below).queues == [0, 0, 0, 0, 1, 1, 0]
  expect game.ledger(:below).longest_queue() == 1 and game.ledger(:above).longest_queue() == 0
}

test "a dropped boat leaves its waiting with the city where it stood" {
  var game = game_of([journey(:below, :west_sea, :windmill)])
  run(edit game, 8 * 12 + 60)
  expect game.drop_boat(0)

  run(edit game, 1000)
  expect game.outcome() == Outcome { above: 0, below: 3, stranded: 0 }
}

test "each traveler sets out at its time, in its own city" {
  var game = game_of([Arrival { ..journey(:below, :market, :guildhall), tick: 5 }])
  run(edit game, 5)
  expect game.town.travelers.is_empty()
  run(edit game, 1)
  expect game.town.travelers.map(it => (it.city, it.tile)) == [(:below, Place.market.tile)]
}

test "a shift ends as soon as everyone is home" {
  var game = game_of([journey(:below, :market, :guildhall)])
  run(edit game, 1000)
  expect game.is_over() and game.ticks == 8 * 8 + 1
}

test "a keeper who does nothing strands people at the bell, and gets no star" {
  var game = Game(:shift(:first_light))
  run(edit game, 5000)
  expect game.ticks == 90 * 20 and game.seconds_left() == 0
  expect game.outcome().stranded > 0 and game.outcome().stars(:first_light) == 0
}

test "a watch starts as a shift does, with its own traffic and its own bell" {
  game = Game(:watch(7))
  expect game.arrivals == watch.timetable(7) and game.seconds_left() == 345
  expect game.town == Game(:shift(:market_day)).town
}

fn order(city: City, origin: Place, destination: Place, tick: Int = 0) -> Arrival {
  Arrival { ..journey(city, origin, destination), tick, is_rush: true }
}

fn watch_of(take arrivals: List<Arrival>) -> Game { game_of(arrivals, duty: :watch(1)) }

// Runs until the only traveler has stood so many ticks at a bridge, and has it open just then.
fn hold_at(edit game: Game, bridge: Bridge, ticks: Int) {
  while not game.town.travelers.any(it => it.is_waiting()) { game.tick() }

  run(edit game, ticks - pair.swing_ticks)
  game.ask_to_swing(bridge)
  run(edit game, pair.swing_ticks)
  expect game.town.travelers[0].is_moving()
}

test "an order is fresh through 3 s of waiting in all, and spoils at any more" {
  (second_wait, score, spoiled) = each((40, 1, 0), (41, 0, 1))
  var game = watch_of([order(:above, :glasshouse, :east_sea)])
  hold_at(edit game, :glass, 20)
  run(edit game, 30)
  expect game.orders.ticks_left(0) == 40

  hold_at(edit game, :salt, second_wait)
  expect game.orders.score() == 0 and game.orders.spoiled() == spoiled

  run(edit game, 1000)
  expect game.town.delivered == 1
  expect game.orders.score() == score and game.orders.spoiled() == spoiled
  expect game.ledger(:above).ticks(:boat) == 20 + second_wait
}

test "a dropped order keeps what it has left, and its waiting stays with the city where it stood" {
  var game = watch_of([order(:above, :clock_tower, :west_sea)])
  while not game.town.travelers.any(it => it.ticks_stood == 40) { game.tick() }

  expect game.town.first_in_pool(:basin, :above) == 0 and game.drop_boat(0)
  expect game.town.travelers.map(it => (it.city, it.errand.cargo, it.errand.destination))
    == [(:below, :ink, :west_sea)]
  expect game.orders.ticks_left(0) == 20
  expect game.outcome() == Outcome { above: 2, below: 0, stranded: 1 }

  expect game.drop_boat(0) and game.orders.ticks_left(0) == 20
  run(edit game, 20)
  expect game.orders.ticks_left(0) == 0
  game.tick()
  expect game.orders.spoiled() == 1
}

test "an order has no right of way, and spoils in a queue that's out of sight" {
  var arrivals = List.filled(2, journey(:above, :glasshouse, :east_sea))
  arrivals.push(order(:above, :glasshouse, :east_sea, tick: 100))
  var game = watch_of(arrivals)
  run(edit game, 100 + 60)
  expect game.orders.ticks_left(2) == 0 and not game.town.travelers[2].has_set_out()
  game.tick()
  expect game.orders.statuses == [:ordinary, :ordinary, :spoiled]
}

test "an order is announced for the five seconds before it sets out" (number: watch.WatchNumber) {
  var game = Game(:watch(number))
  for city in City.all {
    run(edit game, 99)
    expect game.announced() is none
    game.tick()
    next = game.announced() else panic("one is due in five seconds")
    run(edit game, 100)
    expect next.city == city and game.announced() == next

    var later = copy game
    later.tick()
    expect later.announced() is none
    expect later.town.travelers.any(
      it => later.orders.ticks_left(it.id) is not none
        and (it.errand, it.city, it.tile) == (next.errand, city, next.errand.origin.tile)
    )
  }
}

test "the most urgent order is the fresh one with the least left, and the earliest in a tie" {
  var game = watch_of([
    journey(:below, :windmill, :west_sea),
    order(:above, :west_sea, :east_sea, tick: 10),
    order(:above, :glasshouse, :east_sea, tick: 20),
  ])
  run(edit game, 10)
  expect game.most_urgent() is none
  run(edit game, 20)
  expect game.orders.statuses[1..] == [:fresh(60), :fresh(60)] and game.most_urgent() == 1
  run(edit game, 44)
  expect game.orders.statuses[1..] == [:fresh(60), :fresh(30)] and game.most_urgent() == 2
  run(edit game, 31)
  expect game.orders.spoiled() == 1 and game.most_urgent() == 1
  run(edit game, 300)
  expect game.orders.score() == 1 and game.most_urgent() is none
}

// Boats that will queue at a shut bridge in that city, and mostly out of sight.
fn jam(city: City, count: Int, tick: Int = 0) -> List<Arrival> {
  origin = if city == :above { Place.glasshouse } else { Place.windmill }
  List.filled(count, Arrival { ..journey(city, origin, :west_sea), tick })
}

fn two_spoiled() -> List<Arrival> { List.filled(2, order(:above, :glasshouse, :east_sea)) }

test "a third spoiled order outranks a twelfth who's waiting, and the last delivery counts" {
  // A cart takes 65 ticks from the market, and an order that never moves spoils in 61.
  var game = watch_of(
    two_spoiled()
      + jam(:below, 11)
      + [10, 30, 50, 70, 200 - 65].map(tick => order(:below, :market, :guildhall, tick: tick))
      + [order(:above, :glasshouse, :east_sea, tick: 200 - 61)]
      + jam(:below, 1, tick: 199)
  )
  run(edit game, 199)
  expect game.ending() is none and game.orders.score() == 4 and game.orders.spoiled() == 2
  expect game.ledger(:below).longest_queue() == 11

  run(edit game, 100)
  expect game.ending() == :spoiled and game.ticks == 200
  expect game.orders.score() == 5 and game.orders.spoiled() == 3
  expect game.ledger(:below).longest_queue() == 12
}

test "with eleven waiting in each city and two spoiled, a watch goes on until a twelfth waits" {
  city = each(City.all)
  var game = watch_of(two_spoiled() + jam(:above, 9) + jam(:below, 11) + jam(city, 1, tick: 300))
  run(edit game, 300)
  expect City.all.map(it => game.ledger(it).standing) == [11, 11] and game.orders.spoiled() == 2
  expect game.ending() is none

  run(edit game, 100)
  expect game.ending() == :jammed and game.ticks == 301
}

test "at a watch's bell, a twelfth who's waiting or the last one home is the reason" {
  bell = 345 * 20
  (arrivals, reason) = each(
    (jam(:below, 11, tick: bell - 99) + jam(:below, 1, tick: bell - 1), Ending.jammed),
    ([order(:below, :market, :guildhall, tick: bell - 65)].list(), Ending.everyone_home),
    ([order(:below, :market, :guildhall, tick: bell - 64)].list(), Ending.bell),
  )
  var game = watch_of(arrivals)
  run(edit game, bell + 100)
  expect game.ending() == reason and game.ticks == bell and game.orders.spoiled() == 0
  expect game.orders.score() == if reason == :everyone_home { 1 } else { 0 }
}

test "no queue ends a shift" {
  var game = game_of(jam(:below, 15))
  run(edit game, 5000)
  expect game.ending() == :bell and game.ledger(:below).standing == 15
}

// Runs to that tick, drops the pool's boat, and returns its id.
fn drop_at(edit game: Game, tick: Int, pool: map.Pool, city: City) -> Int {
  run(edit game, tick - game.ticks)
  id = game.town.first_in_pool(pool, city) else panic("the pool has a boat")
  expect game.drop_boat(id)
  id
}

fn is_refused(game: Game) -> Bool {
  var tried = copy game
  not game.can_take_back() and tried.take_back() is none and tried == game
}

test "a drop can be taken back once, through exactly 3 s" {
  later = each(0, 40, 60, 61)
  var game = Game(:shift(:market_day))
  expect is_refused(game)
  id = drop_at(edit game, 180, :west, :above)
  run(edit game, later)
  if later <= 60 { expect game.take_back() == id }
  expect is_refused(game)
  expect game.town.travelers.first_where(it => it.id == id)?.city
    == if later <= 60 { City.above } else { City.below }
}

test "dropping a boat back by hand is a new drop, with 3 s of its own" {
  var game = game_of([journey(:above, :west_sea, :east_sea)])
  expect drop_at(edit game, 80, :west, :above) == drop_at(edit game, 100, :west, :below)
  run(edit game, 60)
  expect game.take_back() == 0 and game.town.travelers[0].city == :below and is_refused(game)
}

test "a boat that's at a bridge isn't taken back, but can be once it's clear, until it's home" {
  var game = Game(:shift(:market_day))
  id = drop_at(edit game, 240, :basin, :below)
  for _ in 0..36 {
    game.tick()
    expect game.town.is_in_use(:clock) and is_refused(game)
  }

  for _ in 0..12 {
    game.tick()
    var tried = copy game
    expect tried.take_back() == id
    run(edit tried, 289 - tried.ticks)
    expect tried.town.delivered == 2
  }

  game.tick()
  expect game.town.delivered == 2 and is_refused(game)
}

test "the 3 s run on while a boat is at a bridge" {
  var game = game_of([journey(:below, :west_sea, :windmill)])
  _ = drop_at(edit game, 73, :west, :below)
  run(edit game, 23)
  expect game.can_take_back()
  run(edit game, 36)
  expect is_refused(game)
  game.tick()
  expect game.ticks == 73 + 60 and game.can_take_back()
  game.tick()
  expect not game.town.is_in_use(:eel) and is_refused(game)
}

test "a take-back refunds nothing, to a city or to an order" {
  var game = Game(:watch(7))
  game.ask_to_swing(:crown)
  id = drop_at(edit game, 265, :basin, :above)
  expect game.orders.ticks_left(id) == 60
  run(edit game, 27)
  expect game.town.travelers.any(it => (it.id, it.city, it.ticks_stood) == (id, :below, 20))

  before = copy game
  expect game.take_back() == id and game.orders.ticks_left(id) == 40
  expect game.ledger(:below).ticks(:boat) >= 20
  expect game == Game { ..before, town: game.town, latest_drop: none }
}

type Step = swing(Bridge) | drop(pool: map.Pool, city: City) | take_back | run(ticks: u8)

test "the score and the spoiled agree with a stopwatch on each order" (
  number: watch.WatchNumber,
  steps: List<Step>,
) {
  var game = Game(:watch(number)), stood = List.filled(280, 0)
  for step in steps {
    match step {
      :swing(bridge) => game.ask_to_swing(bridge)
      :drop(pool, city) => if game.town.first_in_pool(pool, city) is some(id) {
        expect game.drop_boat(id)
      }
      :take_back => _ = game.take_back()
      :run(ticks) => for _ in 0..ticks {
        if game.is_over() { break }
        game.tick()
        for it in game.town.travelers {
          if not it.is_moving() { stood[it.id] += 1 }
        }
      }
    }

    var score = 0, spoiled = 0
    for id in 0..game.town.admitted {
      if not game.arrivals[id].is_rush { continue }
      if stood[id] > 60 {
        spoiled += 1
      } else if game.town.travelers.any(it => it.id == id) {
        expect game.orders.ticks_left(id) == 60 - stood[id]
      } else {
        score += 1
      }
    }

    expect game.orders.score() == score and game.orders.spoiled() == spoiled
  }
}
