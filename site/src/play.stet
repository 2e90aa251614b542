// The page's state: the shift or watch that's being played, and the clock that drives it.
import ./picture/layout { Point }
import ./picture/pose { pose_of }
import ./records
import ./rules/duty { Duty }
import ./rules/game { Game }
import ./rules/keeper
import ./rules/map { Bridge, City, Pool }
import ./rules/timing { ticks_per_second }
import ./rules/watch { WatchNumber }

const tick_ms = 1000.0 / F64(ticks_per_second)

// A hidden tab gets no frames, so a long gap counts as a short one.
const longest_frame_ms = 250.0

// While a shift or a watch is being chosen, a game plays itself, and a newcomer can join in to try
// things.
pub type Phase = choosing | playing | paused | finished

pub var phase = Phase.choosing
pub var current = demonstration()
pub var game_number = 0
pub var latest_watch: WatchNumber = 1
live is_running = @phase == :choosing or @phase == :playing

// How far the clock is from one tick to the next, from 0 to 1, so that movement is drawn smoothly.
pub var between_ticks = 0.0

pub data Splash { number: Int, boat_id: Int, position: Point }

pub var splashes: List<Splash> = []
var splash_count = 0

// The traveler whose errand and route are shown, for as long as it's on its way.
var followed_id: Int? = none
pub live followed = @current.town.travelers.first_where(it => it.id == @followed_id)

task keep_time {
  run while @is_running

  var last_frame = await Window.next_frame()
  loop {
    now = await Window.next_frame()
    @between_ticks += min(now - last_frame, longest_frame_ms) / tick_ms
    last_frame = now
    while @between_ticks >= 1.0 {
      @between_ticks -= 1.0
      tick()
    }
  }
}

fn tick() {
  if @phase == :choosing {
    keeper.play_tick(edit @current)
    if @current.is_over() { begin(Game(@current.duty), :choosing) }
  } else if @phase == :playing {
    tick_players_game()
  }
}

fn tick_players_game() {
  // In a shift or a watch, the clock makes no move for the player. The exception is for @current's
  // first value.
  claim never uses Game.ask_to_swing except [demonstration]
  claim never uses Game.drop_boat except [demonstration]
  claim never uses Game.take_back

  @current.tick()
  if @current.is_over() { finish() }
}

fn finish() {
  @phase = :finished
  match @current.duty {
    :shift(played) => records.note(played, @current.outcome())
    :watch(number) => records.note_watch(number, @current.orders.score(), @current.outcome())
  }
}

// It starts some way in, so that the streets are busy from the first frame.
fn demonstration() -> Game {
  var shown = Game(:shift(:lantern_feast))
  for _ in 0..12 * ticks_per_second { keeper.play_tick(edit shown) }

  shown
}

fn begin(take next: Game, next_phase: Phase) {
  @current = next
  @game_number += 1
  @phase = next_phase
  @between_ticks = 0.0
  @followed_id = none
  @splashes = []
}

pub fn start(chosen: Duty) {
  if chosen is :watch(number) { @latest_watch = number }
  begin(Game(chosen), :playing)
}

pub fn leave() { begin(demonstration(), :choosing) }

pub fn toggle_pause() {
  if @phase == :playing { @phase = :paused } else if @phase == :paused { @phase = :playing }
}

// What a key or a tap asks for.
pub type Request =
  | swing(Bridge)
  | drop_from(pool: Pool, city: City)
  | follow_and_drop(id: Int)
  | follow(id: Int)
  | follow_another(Direction)
  | follow_urgent
  | drop_followed
  | take_back
  | pause

pub fn obey(request: Request) {
  match request {
    :swing(bridge) => ask_to_swing(bridge)
    :drop_from(pool, city) => drop_from(pool, city)
    :follow_and_drop(id) => follow_and_drop(id)
    :follow(id) => follow(id)
    :follow_another(direction) => follow_another(direction)
    :follow_urgent => follow_urgent()
    :drop_followed => drop_followed()
    :take_back => take_back()
    :pause => toggle_pause()
  }
}

fn ask_to_swing(bridge: Bridge) {
  if @is_running { @current.ask_to_swing(bridge) }
}

fn follow(id: Int) { @followed_id = id }

fn follow_urgent() {
  if @current.most_urgent() is some(id) { follow(id) }
}

pub type Direction = previous | next

// Goes through those who are in sight, in the timetable's order. Past either end, it follows
// nobody.
fn follow_another(direction: Direction) {
  var ids = @current.town.travelers.filter(it => it.has_set_out()).map(it => it.id)
  if direction == :previous { ids.reverse() }
  passed = if ids.find_where(id => id == @followed_id) is some(index) { index + 1 } else { 0 }
  @followed_id = ids.get(passed)
}

// Follows a traveler, and drops it if it's a boat in still water.
fn follow_and_drop(id: Int) {
  follow(id)
  if @is_running and @current.drop_boat(id) { splash_followed() }
}

// The boat splashes and is followed, as at a drop. The drops behind the menu can't be taken back.
fn take_back() {
  if @phase == :playing and @current.take_back() is some(id) {
    follow(id)
    splash_followed()
  }
}

fn drop_followed() {
  if @followed_id is some(id) { follow_and_drop(id) }
}

fn drop_from(pool: Pool, city: City) {
  if @current.town.first_in_pool(pool, city) is some(id) { follow_and_drop(id) }
}

fn splash_followed() {
  boat = @followed else panic("a boat that changes cities is followed")
  @splash_count += 1
  show_splash(Splash {
    number: @splash_count,
    boat_id: boat.id,
    position: pose_of(boat, @between_ticks).position,
  })
}

action show_splash(splash: Splash) {
  overlap if running

  @splashes.push(splash)
  await sleep(900ms)
  @splashes.retain(other => other.number != splash.number)
}
