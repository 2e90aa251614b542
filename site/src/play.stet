// The page's state: the shift that's being played, and the clock that drives it.
import ./rules/game { Game }
import ./rules/map { Bridge }
import ./rules/shift { ticks_per_second }

const tick_ms = 1000.0 / F64(ticks_per_second)

// A hidden tab gets no frames, so a long gap counts as a short one.
const longest_frame_ms = 250.0

pub var current = Game(:first_light)

// How far the clock is from one tick to the next, from 0 to 1, so that movement is drawn smoothly.
pub var between_ticks = 0.0

task keep_time {
  var last_frame = await Window.next_frame()
  loop {
    now = await Window.next_frame()
    @between_ticks += min(now - last_frame, longest_frame_ms) / tick_ms
    last_frame = now
    while @between_ticks >= 1.0 {
      @between_ticks -= 1.0
      @current.tick()
    }
  }
}

pub fn tap(bridge: Bridge) { @current.town.tap(bridge) }
