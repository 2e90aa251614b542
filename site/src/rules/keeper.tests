import ./arrival { Arrival }
import ./outcome { Outcome }
import ./shift { Shift, timetable }
import ./traveler { Errand, pace }
import ./watch { WatchNumber }

test "three stars can be won in every shift, at a move every second and a half" {
  shift = each(Shift.all)
  var game = Game(:shift(shift))
  while not game.is_over() { play_tick(edit game) }

  expect game.outcome().stars(shift) == 3
}

test "a keeper who dozes, and keeps a city waiting over 31 seconds, misses a target of 30" {
  var game = Game(:shift(:first_light))
  while not game.is_over() {
    if 500 <= game.ticks < 580 { game.tick() } else { play_tick(edit game) }
  }

  expect game.ledger(:below).ticks(:cart) + game.ledger(:below).ticks(:boat) > 31 * 20
  expect game.outcome().stars(:first_light) == 2
}

test "it drops a boat that's held in still water, and swings a bridge for one that's held elsewhere" {
  var town = Town([])
  expect next_move(town) is none

  town.admit(Errand { cargo: :ink, origin: :glasshouse, destination: :east_sea }, :above)
  town.admit(Errand { cargo: :ink, origin: :west_sea, destination: :windmill }, :above)
  for _ in 0..200 { town.tick() }

  expect next_move(town) == :drop_boat(1)
  expect town.drop_boat(1)
  expect next_move(town) == :swing(:glass)
}

// Records are saved against these, so a change to a shift's traffic or to the rules has to show.
test "each shift keeps its traffic, and the result that the keeper gets in it" {
  (shift, checksum, above, below) = each(
    (Shift.first_light, 459275, 3, 13),
    (Shift.market_day, 209784, 24, 48),
    (Shift.spring_tide, 838301, 82, 143),
    (Shift.lantern_feast, 815093, 132, 145),
  )
  expect checksum_of(timetable(shift)) == checksum

  var game = Game(:shift(shift))
  while not game.is_over() { play_tick(edit game) }

  expect game.outcome() == Outcome { above, below, stranded: 0 }
}

fn checksum_of(arrivals: [Arrival]) -> Int {
  var sum = 0
  for it in arrivals {
    (cargo, from, to) = (it.errand.cargo, it.errand.origin, it.errand.destination)
    for part in [it.tick, Int(it.city), Int(cargo), Int(from), Int(to)] {
      sum = (sum * 31 + part) % 1_000_003
    }
  }

  sum
}

// How many ticks ahead of each rush order the keeper looks in a watch.
const order_foresight = 120

// In a watch it puts the fresh orders first. It goes only by those who have set out, as a player
// can.
pub fn next_watch_move(game: Game) -> Move? {
  town = game.town
  orders = town.travelers.filter(it => game.orders.ticks_left(it.id) is not none)
  if orders.first_where(it => gains_by_dropping(town, it)) is some(boat) {
    return :drop_boat(boat.id)
  }

  settled = Bridge.all.filter(bridge => town.pair(bridge).is_settled())
  busiest = try settled.max_by(bridge => pressure(town, bridge) + urgency(orders, bridge))
  if urgency(orders, busiest) <= 0 and next_move(town) is some(:drop_boat(id)) {
    return :drop_boat(id)
  }

  if pressure(town, busiest) + urgency(orders, busiest) > 0 { :swing(busiest) } else { none }
}

// Like `pressure`, for the orders. The sooner one will reach the bridge, the more it counts.
fn urgency(orders: [Traveler], bridge: Bridge) -> Int {
  orders.sum(order => {
    ticks = (order.route.rest().find(bridge.tile) else 0) * pace(order.mode())
    if not (0 < ticks <= order_foresight) { return 0 }
    (order_foresight + 30 - ticks) * if order.route.shut.has(bridge) { 100 } else { -100 }
  })
}

fn kept_score(number: WatchNumber) -> Int {
  var game = Game(:watch(number))
  while not game.is_over() {
    match next_watch_move(game) {
      some(:swing(bridge)) => game.ask_to_swing(bridge)
      some(:drop_boat(id)) => expect game.drop_boat(id)
      none => {}
    }

    for _ in 0..30 { game.tick() }
  }

  game.orders.score()
}

// Swings all six bridges every `beat` seconds, from the second `first`.
fn blind_score(number: WatchNumber, beat: Int, first: Int) -> Int {
  var game = Game(:watch(number))
  for _ in 0..first * 20 { game.tick() }

  while not game.is_over() {
    for bridge in Bridge.all { game.ask_to_swing(bridge) }

    for _ in 0..beat * 20 { game.tick() }
  }

  game.orders.score()
}

const first_watches: List<WatchNumber> = [1, 2, 3, 4, 5]

test "over watches 1 to 5, a move every second and a half can average 20" {
  set_time_limit(2m)
  expect first_watches.sum(kept_score) >= 20 * 5
}

test "over watches 1 to 5, swinging all six on a beat averages under 10, whenever it starts" {
  set_time_limit(3m)
  beat = each(2..=15)
  for first in 0..=beat {
    expect first_watches.sum(it => blind_score(it, beat, first)) < 10 * 5
  }
}

// A saved record names its watch by number, so that has to mean the same in later versions.
expect checksum_of(watch.timetable(7)) == 729798
