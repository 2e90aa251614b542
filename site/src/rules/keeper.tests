import ./game { Outcome }
import ./shift { Arrival, Shift, timetable }
import ./traveler { Errand }

test "three stars can be won in every shift, at a move every second and a half" {
  shift = each(Shift.all)
  var game = Game(:shift(shift))
  while not game.is_over() { play_tick(edit game) }

  expect game.outcome().stars(shift) == 3
}

test "a keeper who dozes, and keeps a city waiting over 31 seconds, misses a target of 30" {
  var game = Game(:shift(:first_light))
  while not game.is_over() {
    if 500 <= game.ticks < 580 { game.tick() } else { play_tick(edit game) }
  }

  expect game.ledger(:below).ticks(:cart) + game.ledger(:below).ticks(:boat) > 31 * 20
  expect game.outcome().stars(:first_light) == 2
}

test "it drops a boat that's held in still water, and taps for one that's held elsewhere" {
  var town = Town([])
  expect next_move(town) is none

  town.admit(Errand { cargo: :ink, origin: :glasshouse, destination: :east_sea }, :above)
  town.admit(Errand { cargo: :ink, origin: :west_sea, destination: :windmill }, :above)
  for _ in 0..200 { town.tick() }

  expect next_move(town) == :drop_boat(1)
  expect town.drop_boat(1)
  expect next_move(town) == :tap(:glass)
}

// Records are saved against these, so a change to a shift's traffic or to the rules has to show.
test "each shift keeps its traffic, and the result that the keeper gets in it" {
  (shift, checksum, above, below) = each(
    (Shift.first_light, 459275, 3, 13),
    (Shift.market_day, 209784, 24, 48),
    (Shift.spring_tide, 838301, 82, 143),
    (Shift.lantern_feast, 815093, 132, 145),
  )
  expect checksum_of(timetable(shift)) == checksum

  var game = Game(:shift(shift))
  while not game.is_over() { play_tick(edit game) }

  expect game.outcome() == Outcome { above, below, stranded: 0 }
}

fn checksum_of(arrivals: [Arrival]) -> Int {
  var sum = 0
  for it in arrivals {
    (cargo, from, to) = (it.errand.cargo, it.errand.origin, it.errand.destination)
    for part in [it.tick, Int(it.city), Int(cargo), Int(from), Int(to)] {
      sum = (sum * 31 + part) % 1_000_003
    }
  }

  sum
}
