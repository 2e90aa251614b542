// Taps on the board and the levers. A browser sends no click if what was pressed moves or is
// redrawn, or if another finger is down, so each pointer is followed from its press to its release.
// hits.stet says what a press asks for.
import page { Rect }
import ./hits { Target, hit_of, is_mouse }
import ./picture/layout { Point }
import ./play { Request }

// How many pixels a pointer can slip, and still be tapping.
const slip = 16.0

// `start` and `control`, which is the box of what was pressed, are measured in the window.
data Press { pointer_id: Int, request: Request, game_number: Int, start: Point, control: Rect }

var presses: List<Press> = []

// A button on the board. It isn't a real one, so the browser makes no click of Enter.
pub view BoardButton(target: Target, children: view(), ...g) {
  <g
    role="button"
    tabindex="-1"
    on.pointerdown={press(event, target)}
    on.click={click(event, target)}
    on.keydown.enter={if not event.repeat { play.obey(target.request()) }}
    ...
  >
    children()
  </g>
}

// A button on the desk.
pub view Control(request: Request, children: view(), ...button) {
  <button
    on.pointerdown={press(event, :control(request))}
    on.click={click(event, :control(request))}
    ...
  >
    children()
  </button>
}

// A pointer has come down on this target.
pub fn press(event: PointerEvent, target: Target) {
  forget(event)
  hit = hit_of(event, target)
  if hit.at_press is some(request) { play.obey(request) }
  if hit.at_release is some(request) { hold(event, request) }
}

fn hold(event: PointerEvent, request: Request) {
  start = position(event)
  (x, y) = (start.x - event.x, start.y - event.y)
  control = Rect { x, y, width: event.width, height: event.height }
  @presses.push(Press {
    pointer_id: event.id,
    request,
    game_number: play.game_number,
    start,
    control,
  })
}

// A pointer has been let go, anywhere on the page.
pub fn release(event: PointerEvent) {
  held = @presses.first_where(it => it.pointer_id == event.id) else return
  forget(event)

  end = position(event)
  has_stayed = end.distance_to(held.start) <= slip or (is_mouse(event) and is_in(end, held.control))
  if has_stayed and held.game_number == play.game_number { play.obey(held.request) }
}

// The pointer isn't tapping after all, as when the browser has taken it to scroll the page.
pub fn forget(event: PointerEvent) { @presses.retain(it => it.pointer_id != event.id) }

// Only a click that no pointer made is left to obey, such as Enter's on a button.
pub fn click(event: PointerEvent, target: Target) {
  if event.click_count == 0 { play.obey(target.request()) }
}

fn position(event: PointerEvent) -> Point { Point { x: event.client_x, y: event.client_y } }

fn is_in(point: Point, box: Rect) -> Bool {
  box.x <= point.x <= box.x + box.width and box.y <= point.y <= box.y + box.height
}
