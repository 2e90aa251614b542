// The keys, which are laid out like the upper city's bridges.
import widgets/shortcuts { Command }
import ./play { Direction, Request }
import ./rules/map { Bridge, City, Pool }

pub table bridge_key(bridge: Bridge) -> Str {
  :mill  => "q"
  :clock => "w"
  :glass => "e"
  :eel   => "a"
  :crown => "s"
  :salt  => "d"
}

pub table pool_key(pool: Pool, city: City) -> Str {
  :west  | :above => "1"
  :basin | :above => "2"
  :east  | :above => "3"
  :west  | :below => "z"
  :basin | :below => "x"
  :east  | :below => "c"
}

pub table follow_key(direction: Direction) -> Str {
  :previous => "b"
  :next     => "n"
}

pub const drop_key = "f"
pub const take_back_key = "u"
pub const urgent_key = "r"

var listener = shortcuts.Listener()

fn commands() -> List<Command<Request>> {
  var all: List<Command<Request>> = [
    Command { id: Request.pause, label: "Pause", keys: "p" },
    Command { id: Request.drop_followed, label: "Drop", keys: drop_key },
    Command { id: Request.take_back, label: "Take back", keys: take_back_key },
    Command { id: Request.follow_urgent, label: "Rush", keys: urgent_key },
  ]
  for direction in Direction.all {
    all.push(Command {
      id: Request.follow_another(direction),
      label: "Follow",
      keys: follow_key(direction),
    })
  }

  for bridge in Bridge.all {
    all.push(Command { id: Request.swing(bridge), label: bridge.title, keys: bridge_key(bridge) })
  }

  for pool in Pool.all {
    for city in City.all {
      all.push(Command {
        id: Request.drop_from(pool, city),
        label: pool.title,
        keys: pool_key(pool, city),
      })
    }
  }

  all
}

pub fn press(event: KeyEvent) {
  // A key that's held would otherwise keep changing its mind.
  if event.repeat { return }
  if @listener.press(event, commands()) is some(request) { play.obey(request) }
}
