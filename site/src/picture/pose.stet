// Turns a traveler's tiles into a smooth path, which keeps to the right and rounds its corners.
import math { pi }
import ../rules/map { Mode, Tile }
import ../rules/traveler { Traveler, pace }
import ./layout { Point, center }

// `heading` is the way that it faces. It fades in as it sets out, and fades out as it arrives.
pub data Pose { position: Point, heading: Point, opacity: F64 }

pub fn Pose.degrees(self) -> F64 { (@heading.y.atan2(@heading.x) * 180.0 / pi).round_to(1) }

// How far each lane is from the middle of its street or canal.
table lane_offset(mode: Mode) -> F64 {
  :cart => 8.0
  :boat => 11.0
}

const berth_offset = 6.0

pub fn pose_of(traveler: Traveler, between_ticks: F64) -> Pose {
  (behind, tile, ahead) = (traveler.behind, traveler.tile, traveler.ahead())
  lane = lane_offset(traveler.mode())
  (right_in, right_out) = (right_of(behind, tile), right_of(tile, ahead))

  // These are the three points of a quadratic Bézier curve.
  entry = (center(behind) + center(tile)) / 2.0 + right_in * lane
  corner =
    center(tile) + (if right_in == right_out { right_in } else { right_in + right_out }) * lane
  exit = (center(tile) + center(ahead)) / 2.0 + right_out * lane

  done = min(1.0 - (F64(traveler.ticks_left) - between_ticks) / F64(pace(traveler.mode())), 1.0)
  if behind == tile {
    return Pose { position: mix(corner, exit, done), heading: exit - corner, opacity: done }
  }

  (back, front) = (mix(entry, corner, done), mix(corner, exit, done))
  opacity = if traveler.route.is_finished() { 1.0 - done * done } else { 1.0 }
  Pose { position: mix(back, front, done), heading: front - back, opacity }
}

// How far a waiting traveler pulls over. A second one on the same spot lies alongside the first. On
// the inside of a corner, the edges of two tiles are all but the same spot.
pub fn pulled_over(traveler: Traveler, everyone: [Traveler]) -> Point {
  if not traveler.is_waiting() or traveler.route.barrier() is none { return Point {} }
  is_second = everyone.any(
    other => other.id < traveler.id
      and other.is_waiting()
      and other.city == traveler.city
      and berth(other).distance_to(berth(traveler)) < 12.0
  )
  right_of(traveler.tile, traveler.ahead()) * (if is_second { -9.0 } else { berth_offset })
}

// Where a traveler waits if it has the spot to itself.
fn berth(traveler: Traveler) -> Point {
  pose_of(traveler, 0.0).position + right_of(traveler.tile, traveler.ahead()) * berth_offset
}

// Where a traveler's middle is drawn in the whole picture.
pub fn middle_of(traveler: Traveler, everyone: [Traveler], between_ticks: F64) -> Point {
  middle = pose_of(traveler, between_ticks).position + pulled_over(traveler, everyone)
  middle.seen_in(traveler.city)
}

fn mix(from: Point, to: Point, share: F64) -> Point { from + (to - from) * share }

fn right_of(from: Tile, to: Tile) -> Point {
  Point {
    x: F64(map.row_of(from) - map.row_of(to)),
    y: F64(map.column_of(to) - map.column_of(from)),
  }
}
