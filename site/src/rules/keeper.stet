// A keeper that plays by itself. It works the bridges behind the menu, and the tests use it to show
// that every star can be won at a human pace.
import ./game { Game }
import ./map { Bridge }
import ./town { Town }
import ./traveler { Traveler }

// That's a move every second and a half.
const ticks_between_moves = 30

// How many tiles ahead of each traveler it looks.
const foresight = 6

pub type Move = swing(Bridge) | drop_boat(id: Int)

pub fn next_move(town: Town) -> Move? {
  if town.travelers.first_where(boat => gains_by_dropping(town, boat)) is some(boat) {
    return :drop_boat(boat.id)
  }

  settled = Bridge.all.filter(bridge => town.pair(bridge).is_settled())
  busiest = try settled.max_by(bridge => pressure(town, bridge))
  if pressure(town, busiest) > 0 { :swing(busiest) } else { none }
}

// Runs the game for a tick, and first makes a move if one is due.
pub fn play_tick(edit game: Game) {
  if game.ticks % ticks_between_moves == 0 and next_move(game.town) is some(move) {
    match move {
      :swing(bridge) => game.ask_to_swing(bridge)
      :drop_boat(id) => _ = game.drop_boat(id)
    }
  }

  game.tick()
}

fn is_near(traveler: Traveler, bridge: Bridge) -> Bool {
  traveler.route.rest().find(bridge.tile) is some(steps) and 1 <= steps <= foresight
}

fn gains_by_dropping(town: Town, boat: Traveler) -> Bool {
  bridge = boat.route.barrier() else return false
  boat.can_drop() and is_near(boat, bridge) and town.pair(bridge).wanted != boat.city
}

// How much more a swing would help those who are held up than hurt those about to cross.
fn pressure(town: Town, bridge: Bridge) -> Int {
  var total = 0
  for traveler in town.travelers {
    if not is_near(traveler, bridge) { continue }
    if traveler.route.barrier() == bridge {
      total += 20 + traveler.ticks_stood
    } else if traveler.is_moving() and not traveler.route.shut.has(bridge) {
      total -= 40
    }
  }

  total
}
