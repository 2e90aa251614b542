import ../rules/game { Game }
import ../rules/keeper
import ../rules/map { Bridge }
import ../rules/town { Town }
import ../rules/traveler { Errand }

test "nobody jumps between one tick and the next, even at a corner or on turning back" {
  var played = Game(:shift(:market_day)), expected = Map<Int, Point>()
  while not played.is_over() {
    keeper.play_tick(edit played)
    for mover in played.town.travelers {
      if mover.behind != mover.tile and expected.get(mover.id) is some(position) {
        gap = pose_of(mover, 0.0).position - position
        expect gap.x.abs() + gap.y.abs() < 0.001
      }

      expected[mover.id] = pose_of(mover, 1.0).position
    }
  }
}

test "whoever is drawn touching a bridge counts as using it" {
  var played = Game(:shift(:market_day)), touches = 0
  while not played.is_over() {
    keeper.play_tick(edit played)
    for mover in played.town.travelers {
      position = pose_of(mover, 0.5).position

      // Half of the deck, and half of the traveler's length along its way.
      reach = if mover.mode() == :cart {
        Point { x: 30.0 + 22.0, y: 17.0 }
      } else {
        Point { x: 30.0, y: 17.0 + 21.0 }
      }

      for bridge in Bridge.all {
        gap = position - center(bridge.tile)
        if gap.x.abs() > reach.x or gap.y.abs() > reach.y { continue }
        expect mover.is_using(bridge)
        touches += 1
      }
    }
  }

  expect touches > 0
}

test "those who count as waiting are just those who are drawn still until the next tick" {
  var played = Game(:shift(:spring_tide)), waits = 0
  while not played.is_over() {
    keeper.play_tick(edit played)
    for mover in played.town.travelers {
      expect mover.is_waiting() == (pose_of(mover, 0.0).position == pose_of(mover, 1.0).position)
      if mover.is_waiting() { waits += 1 }
    }
  }

  expect waits > 0
}

// Whether two who are standing are far enough apart for the middle of each to show. A hull is 21
// wide, with its outline.
fn can_both_be_seen(a: Traveler, b: Traveler, everyone: [Traveler]) -> Bool {
  first = pose_of(a, 0.0).position + pulled_over(a, everyone)
  second = pose_of(b, 0.0).position + pulled_over(b, everyone)
  first.distance_to(second) > 10.5
}

test "the head of a queue isn't hidden by the boat that waits to turn in behind it" {
  var scene = Town([])
  for _ in 0..2 {
    scene.admit(Errand { cargo: :ink, origin: :east_sea, destination: :glasshouse }, :above)
  }

  for _ in 0..150 { scene.tick() }

  expect scene.travelers.all(it => it.is_waiting())
  expect can_both_be_seen(scene.travelers[0], scene.travelers[1], scene.travelers)
}

test "whichever bridges are left raised, nobody in a queue hides another" {
  set_time_limit(2m)
  var played = Game(:shift(:spring_tide))
  for bridge in Bridge.all.filter(_ => each(false, true)) { played.ask_to_swing(bridge) }
  while not played.is_over() { played.tick() }

  everyone = played.town.travelers
  queued = everyone.filter(it => it.has_set_out())
  for later, one in queued {
    for other in queued[..later] {
      if one.city == other.city { expect can_both_be_seen(one, other, everyone) }
    }
  }
}
