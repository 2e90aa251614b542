// The keys, which are laid out like the upper city's bridges.
import widgets/shortcuts { Command }
import ./play { Direction, Order }
import ./rules/map { Bridge, City, Pool }

pub table bridge_key(bridge: Bridge) -> Str {
  :mill  => "q"
  :clock => "w"
  :glass => "e"
  :eel   => "a"
  :crown => "s"
  :salt  => "d"
}

pub table pool_key(pool: Pool, city: City) -> Str {
  :west  | :above => "1"
  :basin | :above => "2"
  :east  | :above => "3"
  :west  | :below => "z"
  :basin | :below => "x"
  :east  | :below => "c"
}

pub table follow_key(direction: Direction) -> Str {
  :previous => "b"
  :next     => "n"
}

pub const drop_key = "f"
pub const take_back_key = "u"
pub const urgent_key = "r"

var listener = shortcuts.Listener()

fn commands() -> List<Command<Order>> {
  var all: List<Command<Order>> = [
    Command { id: Order.pause, label: "Pause", keys: "p" },
    Command { id: Order.drop_followed, label: "Drop", keys: drop_key },
    Command { id: Order.take_back, label: "Take back", keys: take_back_key },
    Command { id: Order.follow_urgent, label: "Rush", keys: urgent_key },
  ]
  for direction in Direction.all {
    all.push(Command { id: Order.follow(direction), label: "Follow", keys: follow_key(direction) })
  }

  for bridge in Bridge.all {
    all.push(Command { id: Order.swing(bridge), label: bridge.title, keys: bridge_key(bridge) })
  }

  for pool in Pool.all {
    for city in City.all {
      all.push(Command {
        id: Order.drop_from(pool, city),
        label: pool.title,
        keys: pool_key(pool, city),
      })
    }
  }

  all
}

pub fn press(event: KeyEvent) {
  // A key that's held would otherwise keep changing its mind.
  if event.repeat { return }
  if @listener.press(event, commands()) is some(order) { play.obey(order) }
}
