import test_tabs { BoundingBox, BrowserTab, css, open_tab, wait }
import ./keyboard
import ./picture/layout { Point }
import ./rules/duty { Duty }
import ./rules/game { Game }
import ./rules/map { Bridge }
import ./rules/shift { Shift }

pub const board = css("svg.action")
pub const one_tick = 50ms

// Opens the page at the start of the first shift, with a frame for each tick.
pub fn start() -> BrowserTab {
  tab = open_tab("/")
  tab.set_frame_rate(20)
  tab.click("Start First Light")
  tab
}

// Opens the page this far into a shift. At 20 frames a second there's one for each tick, and with
// fewer, a long wait is quicker to test.
pub fn shift_at(chosen: Shift, time: Duration, frame_rate: Int = 20) -> BrowserTab {
  tab = open_tab("/")
  tab.set_frame_rate(frame_rate)
  tab.click(chosen.title)
  wait(time)
  tab
}

// Opens the page at the start of a watch.
pub fn start_watch(number: Int, frame_rate: Int = 4) -> BrowserTab {
  tab = open_tab("/")
  tab.set_frame_rate(frame_rate)
  tab.type("Watch number", "{number}")
  tab.click("Start the watch")
  tab
}

// One game, played both on the page and by the rules alone, which say what the page should show.
pub data Lockstep { tab: BrowserTab, model: Game }

pub fn Lockstep.new(played: Duty, frame_rate: Int) -> Lockstep {
  tab = match played {
    :shift(chosen) => shift_at(chosen, 0s, frame_rate: frame_rate)
    :watch(number) => start_watch(number, frame_rate: frame_rate)
  }

  Lockstep { tab, model: Game(played) }
}

// They only stay in step if `time` is a whole number of frames.
pub fn Lockstep.run(edit self, time: Duration) {
  wait(time)
  for _ in 0..time.ms() / one_tick.ms() { @model.tick() }
}

pub fn Lockstep.ask_to_swing(edit self, bridge: Bridge) {
  @tab.press(keyboard.bridge_key(bridge))
  @model.ask_to_swing(bridge)
}

// How a game ends if no move is made in it.
pub fn neglected(played: Duty) -> Game {
  var model = Game(played)
  while not model.is_over() { model.tick() }

  model
}

// The state of a bridge above, and then of its reflection.
pub fn states(tab: BrowserTab, bridge: Str) -> List<Text> {
  ["above", "below"].map(
    city => tab.attribute("{bridge} Bridge {city}", "aria-description") else ""
  )
}

// What each lever says of the boats that it lets through.
pub fn levers(tab: BrowserTab) -> List<Text> { tab.texts(css(".lets")) }

// Wins the first shift slowly, by letting everyone queue and then clearing each city in turn.
pub fn win_first_light(tab: BrowserTab) {
  tab.set_frame_rate(5)
  wait(45s)  // Everyone has set out.
  for bridge in ["Mill", "Clock", "Eel"] { tab.click("{bridge} Bridge above") }

  wait(24s)  // All who were held at those three have crossed.
  for bridge in Bridge.all { tab.click("{bridge.title} Bridge below") }

  wait(20s)  // Everyone is home, and the result has opened.
}

// Clicks a point of the whole picture. A person's click takes a moment, while the game goes on.
pub fn click_at(tab: BrowserTab, point: Point, held: Duration = 0s) {
  tab.point_at(board, point.x, point.y)
  tab.pointer_down()
  wait(held)
  tab.pointer_up()
}

// Presses a button 15 px from its left edge, by the mouse or a finger, which may slide to the right
// before it's let go.
pub fn tap_button(
  tab: BrowserTab,
  label: Str,
  is_mouse: Bool,
  held: Duration = 0s,
  slide: F64 = 0.0,
) {
  (x, y) = (15.0, 15.0)
  if is_mouse {
    tab.point_at(label, x, y)
    tab.pointer_down()
    wait(held)
    if slide > 0.0 { tab.point_at(label, x + slide, y) }
    tab.pointer_up()
  } else {
    tab.finger_down(label, x, y)
    wait(held)
    if slide > 0.0 { tab.finger_move(label, x + slide, y) }
    tab.finger_up()
  }
}

// Turns a box in the window into one in the whole picture.
pub fn in_picture(tab: BrowserTab, box: BoundingBox) -> BoundingBox {
  whole = tab.bounding_box(board)
  scale = layout.width / whole.width
  BoundingBox {
    x: (box.x - whole.x) * scale,
    y: (box.y - whole.y) * scale,
    width: box.width * scale,
    height: box.height * scale,
  }
}

// The middle of a box in the window, as a point of the whole picture.
pub fn middle_in_picture(tab: BrowserTab, box: BoundingBox) -> Point {
  drawn = in_picture(tab, box)
  Point { x: drawn.x + drawn.width / 2.0, y: drawn.y + drawn.height / 2.0 }
}
