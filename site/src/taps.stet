// Taps on the board and the levers. A browser sends no click if what was pressed moves or is
// redrawn, or if another finger is down, so each pointer is followed from its press to its release.
import page { Rect }
import ./picture/layout { Point }
import ./play { Request }

// How many pixels a pointer can slip, and still be tapping.
const slip = 16.0

// `start` and `control`, which is the box of what was pressed, are measured in the window.
data Press { pointer_id: Int, request: Request, game_number: Int, start: Point, control: Rect }

var presses: List<Press> = []

// A pointer has come down on something that makes this request.
pub fn press(event: PointerEvent, request: Request) {
  forget(event)
  if request is :follow_and_drop(id) { play.follow(id) }
  if event.button != 0 { return }

  // A finger may yet scroll the page, and on a Mac, Ctrl makes a right click.
  if is_fleeting(request) and is_mouse(event) and not event.ctrl {
    play.obey(request)
    return
  }

  start = position(event)
  (x, y) = (start.x - event.x, start.y - event.y)
  control = Rect { x, y, width: event.width, height: event.height }
  @presses.push(Press {
    pointer_id: event.id,
    request,
    game_number: play.game_number,
    start,
    control,
  })
}

// A pointer has been let go, anywhere on the page.
pub fn release(event: PointerEvent) {
  held = @presses.first_where(it => it.pointer_id == event.id) else return
  forget(event)

  end = position(event)
  has_stayed = end.distance_to(held.start) <= slip or (is_mouse(event) and is_in(end, held.control))
  if has_stayed and held.game_number == play.game_number { play.obey(held.request) }
}

// The pointer isn't tapping after all, as when the browser has taken it to scroll the page.
pub fn forget(event: PointerEvent) { @presses.retain(it => it.pointer_id != event.id) }

// Only a click that no pointer made is left to obey, such as Enter's on a button.
pub fn click(event: PointerEvent, request: Request) {
  if event.click_count == 0 { play.obey(request) }
}

// Whether the chance may be gone by the end of a click, as a boat sails on.
fn is_fleeting(request: Request) -> Bool {
  request is :follow_and_drop(_) | :drop_from(_, _) | :take_back
}

fn is_mouse(event: PointerEvent) -> Bool { not (event.touch or event.pen) }

fn position(event: PointerEvent) -> Point { Point { x: event.client_x, y: event.client_y } }

fn is_in(point: Point, box: Rect) -> Bool {
  box.x <= point.x <= box.x + box.width and box.y <= point.y <= box.y + box.height
}
