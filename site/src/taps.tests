import test_tabs { BrowserTab, css, open_tab, wait }
import ./helpers { click_at, start, start_watch }
import ./picture/layout { Point }
import ./rules/map { Bridge, Pool }

with test_tabs

const board = css("svg.action")
const solena = "Solena's boats"
const anelos = "Anelos's boats"

fn shift_at(title: Str, time: Duration) -> BrowserTab {
  tab = open_tab("/")
  tab.set_frame_rate(20)
  tab.resize(1280, 800)
  tab.click(title)
  wait(time)
  tab
}

fn levers(tab: BrowserTab) -> List<Text> { tab.texts(css(".lets")) }

test "a click on a pool drops its boat, though that sails under the pointer during it" {
  set_time_limit(2m)
  middle = layout.center(Pool.west.middle)
  (time, point) = each((9.15s, middle), (9.2s, middle), (9.5s, Point { x: 316.0, y: 407.0 }))
  tab = shift_at("Market Day", time)
  click_at(tab, point, held: 100ms)
  expect tab.texts(css(".caption")) == ["A boat of lemons in Anelos, bound for the glasshouse."]
}

test "two thumbs whose touches overlap swing both bridges, by their levers or on the board" {
  set_time_limit(2m)
  tab = start()
  tab.resize(390, 800)
  is_on_the_board = each(false, true)
  for index, bridge in [Bridge.mill, :glass] {
    if is_on_the_board {
      middle = layout.center(bridge.tile)
      tab.finger_down(board, middle.x, middle.y, finger: index + 1)
    } else {
      tab.finger_down("Swing {bridge.title} Bridge", 40.0, 20.0, finger: index + 1)
    }

    wait(if index == 0 { 50ms } else { 20ms })
  }

  tab.finger_up(finger: 1)
  wait(50ms)
  tab.finger_up(finger: 2)
  wait(1s)
  expect levers(tab) == [anelos, solena, solena, solena, anelos, anelos]
}

test "a click on a lever's word counts, though the word changes during it" {
  set_time_limit(2m)
  tab = shift_at("First Light", 0s)
  tab.press("e")
  wait(700ms)
  tab.hover(css(".lets", text: "Changing"))
  tab.pointer_down()
  wait(100ms)
  tab.pointer_up()
  wait(2.2s)
  expect levers(tab)[2] == anelos
}

test "a finger that comes down on a bridge and scrolls the page swings nothing" {
  set_time_limit(2m)
  tab = start_watch(7)
  tab.resize(390, 800)
  top = tab.bounding_box(board).y
  crown = layout.center(Bridge.crown.tile)
  tab.finger_down(board, crown.x, crown.y)
  tab.finger_move(board, crown.x, 0.0)
  tab.finger_up()
  expect tab.bounding_box(board).y < top and tab.count(css(".asked")) == 0
}

test "a right click swings nothing, and Enter or Space on a lever swings it once" {
  tab = start()
  tab.right_click("Mill Bridge above")
  tab.right_click("Swing Clock Bridge")
  tab.press_in("Swing Glass Bridge", "enter")
  tab.press_in("Swing Salt Bridge", "space")
  wait(1s)
  expect levers(tab) == [solena, solena, solena, solena, anelos, solena]
}

test "a mouse that's dragged off a bridge or a lever before it's let go swings nothing" {
  set_time_limit(2m)
  tab = start()
  tab.hover(each("Mill Bridge above", "Swing Mill Bridge"))
  tab.pointer_down()
  tab.point_at(board, 550.0, 180.0)
  tab.pointer_up()
  expect tab.count(css(".asked")) == 0
}
