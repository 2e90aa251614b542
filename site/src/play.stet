// The page's state: the shift that's being played, and the clock that drives it.
import ./picture/layout { Point }
import ./picture/pose { pose_of }
import ./rules/game { Game }
import ./rules/map { Bridge, City, Pool }
import ./rules/shift { ticks_per_second }

const tick_ms = 1000.0 / F64(ticks_per_second)

// A hidden tab gets no frames, so a long gap counts as a short one.
const longest_frame_ms = 250.0

pub var current = Game(:first_light)

// How far the clock is from one tick to the next, from 0 to 1, so that movement is drawn smoothly.
pub var between_ticks = 0.0

pub data Splash { number: Int, boat_id: Int, position: Point }

pub var splashes: List<Splash> = []
var drops = 0

// The traveler whose errand and route are shown, for as long as it's on its way.
var followed_id: Int? = none
pub live followed = @current.town.travelers.first_where(it => it.id == @followed_id)

task keep_time {
  var last_frame = await Window.next_frame()
  loop {
    now = await Window.next_frame()
    @between_ticks += min(now - last_frame, longest_frame_ms) / tick_ms
    last_frame = now
    while @between_ticks >= 1.0 {
      @between_ticks -= 1.0
      @current.tick()
    }
  }
}

pub fn tap(bridge: Bridge) { @current.town.tap(bridge) }

pub fn follow(id: Int) { @followed_id = id }

// Follows a traveler, and drops it if it's a boat in still water.
pub fn tap_traveler(id: Int) {
  follow(id)
  if @current.town.drop_boat(id) and @followed is some(boat) {
    @drops += 1
    show_splash(Splash {
      number: @drops,
      boat_id: id,
      position: pose_of(boat, @between_ticks).position,
    })
  }
}

pub fn tap_pool(pool: Pool, city: City) {
  if @current.town.first_in_pool(pool, city) is some(id) { tap_traveler(id) }
}

action show_splash(splash: Splash) {
  overlap if running

  @splashes.push(splash)
  await sleep(900ms)
  @splashes.retain(other => other.number != splash.number)
}
