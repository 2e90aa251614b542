import ../rules/game { Game }
import ../rules/keeper

test "nobody jumps between one tick and the next, even at a corner or on turning back" {
  var played = Game(:market_day), expected = Map<Int, Point>()
  while not played.is_over() {
    keeper.play_tick(edit played)
    for mover in played.town.travelers {
      if mover.behind != mover.tile and expected.get(mover.id) is some(position) {
        gap = pose_of(mover, 0.0).position - position
        expect gap.x.abs() + gap.y.abs() < 0.001
      }

      expected[mover.id] = pose_of(mover, 1.0).position
    }
  }
}
