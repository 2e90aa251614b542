// A drawbridge and its reflection. One number says where both are, so as one rises the other falls.
import ./map { City, Mode }

pub const swing_ticks = 16

// A bridge lies flat at 0, and is fully raised at swing_ticks.
pub type Lift = Int where 0 <= it <= swing_ticks

// `wanted` is the city in which the keeper has asked for boats to pass.
pub type Pair { lift_above: Lift, pub readonly wanted: City }

pub fn Pair.new(raised_in: City) -> Pair {
  Pair { lift_above: if raised_in == :above { swing_ticks } else { 0 }, wanted: raised_in }
}

pub fn Pair.lift(self, city: City) -> Lift {
  if city == :above { @lift_above } else { swing_ticks - @lift_above }
}

// Whether it's safe to be on the bridge, or under it.
pub fn Pair.is_open_to(self, mode: Mode, city: City) -> Bool {
  @lift(city) == if mode == :boat { swing_ticks } else { 0 }
}

pub fn Pair.is_settled(self) -> Bool { @is_open_to(:boat, @wanted) }

// A pair that has been asked to swing lets nobody new on, so that it's sure to empty.
pub fn Pair.admits(self, mode: Mode, city: City) -> Bool {
  claim result == (@lift(@wanted) == swing_ticks and (mode == :boat) == (city == @wanted))

  @is_settled() and @is_open_to(mode, city)
}

// Asking a second time calls the swing off.
pub fn Pair.ask_to_swing(edit self) {
  claim @wanted != old @wanted
  claim every city: City { @lift(city) == (old self).lift(city) }

  @wanted = @wanted.twin()
}

// Moves both bridges for one tick.
pub fn Pair.swing(edit self) {
  claim @wanted == old @wanted
  claim @lift(@wanted) == min((old self).lift(@wanted) + 1, swing_ticks)

  if @is_settled() { return }
  @lift_above += if @wanted == :above { 1 } else { -1 }
}

pub proof fn opening_one_closes_the_other(pair: Pair, city: City) {
  claim not (pair.is_open_to(:boat, :above) and pair.is_open_to(:boat, :below))
  claim pair.admits(:boat, city) == pair.admits(:cart, city.twin())
}
