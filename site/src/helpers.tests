import test_tabs { BrowserTab, css, open_tab, wait }
import ./picture/layout { Point }
import ./rules/map { Bridge }

// Opens the page at the start of the first shift, with a frame for each tick.
pub fn start() -> BrowserTab {
  tab = open_tab("/")
  tab.set_frame_rate(20)
  tab.click("Start First Light")
  tab
}

// Opens the page at the start of a watch, with a frame for every five ticks.
pub fn start_watch(number: Int) -> BrowserTab {
  tab = open_tab("/")
  tab.set_frame_rate(4)
  tab.type("Watch number", "{number}")
  tab.click("Start the watch")
  tab
}

// The state of a bridge above, and then of its reflection.
pub fn states(tab: BrowserTab, bridge: Str) -> List<Text> {
  ["above", "below"].map(
    city => tab.attribute("{bridge} Bridge {city}", "aria-description") else ""
  )
}

// Wins the first shift slowly, by letting everyone queue and then clearing each city in turn.
pub fn win_first_light(tab: BrowserTab) {
  tab.set_frame_rate(5)
  wait(45s)
  for bridge in ["Mill", "Clock", "Eel"] { tab.click("{bridge} Bridge above") }

  wait(24s)
  for bridge in Bridge.all { tab.click("{bridge.title} Bridge below") }

  wait(20s)
}

// Clicks a point of the whole picture. A person's click takes a moment, while the game goes on.
pub fn click_at(tab: BrowserTab, point: Point, held: Duration = 0s) {
  tab.point_at(css("svg.action"), point.x, point.y)
  tab.pointer_down()
  wait(held)
  tab.pointer_up()
}
