import ./shift { Shift }
import ./traveler { Errand }

test "three stars can be won in every shift, at a move every second and a half" {
  shift = each(Shift.all)
  var game = Game(shift)
  while not game.is_over() { play_tick(edit game) }

  expect game.outcome().stars(shift) == 3
}

test "a keeper who dozes, and keeps a city waiting over 31 seconds, misses a target of 30" {
  var game = Game(:first_light)
  while not game.is_over() {
    if 500 <= game.ticks < 580 { game.tick() } else { play_tick(edit game) }
  }

  expect game.ledger(:below).ticks(:cart) + game.ledger(:below).ticks(:boat) > 31 * 20
  expect game.outcome().stars(:first_light) == 2
}

test "it drops a boat that's held in still water, and taps for one that's held elsewhere" {
  var town = Town([])
  expect next_move(town) is none

  town.admit(Errand { cargo: :ink, origin: :glasshouse, destination: :east_sea }, :above)
  town.admit(Errand { cargo: :ink, origin: :west_sea, destination: :windmill }, :above)
  for _ in 0..200 { town.tick() }

  expect next_move(town) == :drop_boat(1)
  expect town.drop_boat(1)
  expect next_move(town) == :tap(:glass)
}
