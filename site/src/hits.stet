// What a press hit, and what that asks for.
import page
import ./picture/layout { Point }
import ./picture/pose { middle_of }
import ./play { Request }
import ./rules/map { Bridge, City, Pool }
import ./rules/traveler { Traveler }

// How far from its middle a traveler can be tapped. A boat's ring is drawn there, and its line
// stands out a little further.
pub const reach = 25.0
const ring_overhang = 1.5

// Something that can be tapped. A control is one of the buttons on the desk.
pub type Target =
  | bridge(Bridge)
  | pool(pool: Pool, city: City)
  | traveler(id: Int)
  | control(Request)

pub fn Target.request(self) -> Request {
  match self {
    :bridge(bridge) => :swing(bridge)
    :pool(pool, city) => :drop_from(pool, city)
    :traveler(id) => :follow_and_drop(id)
    :control(request) => request
  }
}

// What a pointer asks for as it comes down, and what it will ask for if it's let go as a tap.
pub data Hit { at_press: Request? = none, at_release: Request? = none }

// `heard_by` is the target that the browser gave the press to.
pub fn hit_of(event: PointerEvent, heard_by: Target) -> Hit {
  target = meant_by(event, heard_by) else return Hit {}
  request = target.request()
  if event.button != 0 { return Hit { at_press: without_its_move(request) } }

  // A finger may yet scroll the page, and on a Mac, Ctrl makes a right click.
  if is_fleeting(request) and is_mouse(event) and not event.ctrl {
    return Hit { at_press: request }
  }

  Hit { at_press: without_its_move(request), at_release: request }
}

fn meant_by(event: PointerEvent, heard_by: Target) -> Target? {
  if heard_by is :pool(_, _) | :control(_) { return heard_by }
  point = in_picture(event)
  everyone = play.current.town.travelers

  // A waiting boat's ring reaches under a bridge's target, and a browser draws a finger to the
  // bridge from further still.
  if heard_by is :bridge(_) and not is_in_a_ring(point, everyone, play.between_ticks) {
    return heard_by
  }

  // In a queue, one traveler's reach lies over the next, so it's the nearest that's meant.
  Target.traveler(try nearest_to(point, everyone, play.between_ticks))
}

// The part of a request that changes nothing in the game, so that any press can have it at once.
fn without_its_move(request: Request) -> Request? {
  if request is :follow_and_drop(id) { :follow(id) } else { none }
}

// Whether the chance may be gone by the end of a click, as a boat sails on.
fn is_fleeting(request: Request) -> Bool {
  request is :follow_and_drop(_) | :drop_from(_, _) | :take_back
}

pub fn is_mouse(event: PointerEvent) -> Bool { not (event.touch or event.pen) }

fn in_picture(event: PointerEvent) -> Point {
  board = page.rect(".action") else panic("bridges and travelers are drawn on the board")
  Point { x: event.client_x - board.x, y: event.client_y - board.y } * (layout.width / board.width)
}

// The id of the traveler that's drawn nearest to a point of the whole picture.
pub fn nearest_to(point: Point, everyone: [Traveler], between_ticks: F64) -> Int? {
  in_sight = everyone.filter(it => it.has_set_out())
  in_sight.min_by(it => middle_of(it, everyone, between_ticks).distance_to(point))?.id
}

// Whether a point of the whole picture is in the white ring of a boat that can be dropped.
fn is_in_a_ring(point: Point, everyone: [Traveler], between_ticks: F64) -> Bool {
  everyone.any(
    it => it.can_drop()
      and middle_of(it, everyone, between_ticks).distance_to(point) <= reach + ring_overhang
  )
}
