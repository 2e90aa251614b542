// The shifts that can be played, and the traffic in each. A shift's traffic is the same every time,
// so that one try can be compared with another.
import random
import ./arrival { Arrival, draw_errand }
import ./map { City, Mode }
import ./timing { grace_seconds, ticks_per_second }

// Traffic arrives for `seconds`. `good` and `perfect` are the most seconds that either city may
// wait, for two stars and for three.
pub table Shift | title: Str      | seconds: Int | good: Int | perfect: Int {
  first_light   | "First Light"   | 45           | 90        | 30
  market_day    | "Market Day"    | 75           | 160       | 60
  spring_tide   | "Spring Tide"   | 90           | 350       | 150
  lantern_feast | "Lantern Feast" | 120          | 400       | 180
}

pub table summary(shift: Shift) -> Str {
  :first_light   => "A quiet hour to learn the bridges."
  :market_day    => "Carts crowd in above, and barges below."
  :spring_tide   => "Boats in both cities. Use the still water."
  :lantern_feast => "The crowds change sides halfway through."
}

pub fn Shift.closing_tick(self) -> Int { (@seconds + grace_seconds) * ticks_per_second }
pub fn Shift.next(self) -> Shift? { Shift.all.get(Int(self) + 1) }

// So many travelers of one kind, spread evenly between two times in seconds.
data Wave { city: City, mode: Mode, count: Int, from: Int, until: Int }

fn waves(shift: Shift) -> List<Wave> {
  match shift {
    :first_light => [
      Wave { city: :above, mode: :cart, count: 9, from: 0, until: 45 },
      Wave { city: :above, mode: :boat, count: 3, from: 0, until: 42 },
      Wave { city: :below, mode: :cart, count: 4, from: 12, until: 45 },
      Wave { city: :below, mode: :boat, count: 5, from: 3, until: 42 },
    ]
    :market_day => [
      Wave { city: :above, mode: :cart, count: 20, from: 0, until: 75 },
      Wave { city: :above, mode: :cart, count: 10, from: 30, until: 50 },
      Wave { city: :above, mode: :boat, count: 5, from: 4, until: 70 },
      Wave { city: :below, mode: :cart, count: 9, from: 2, until: 75 },
      Wave { city: :below, mode: :boat, count: 12, from: 0, until: 72 },
    ]
    :spring_tide => [
      Wave { city: :above, mode: :cart, count: 9, from: 3, until: 90 },
      Wave { city: :above, mode: :boat, count: 26, from: 0, until: 88 },
      Wave { city: :below, mode: :cart, count: 16, from: 0, until: 90 },
      Wave { city: :below, mode: :boat, count: 12, from: 1, until: 88 },
      Wave { city: :below, mode: :boat, count: 9, from: 45, until: 75 },
    ]
    :lantern_feast => [
      Wave { city: :above, mode: :cart, count: 32, from: 0, until: 60 },
      Wave { city: :above, mode: :boat, count: 7, from: 2, until: 60 },
      Wave { city: :below, mode: :cart, count: 12, from: 1, until: 60 },
      Wave { city: :below, mode: :boat, count: 16, from: 0, until: 60 },
      Wave { city: :above, mode: :cart, count: 14, from: 60, until: 120 },
      Wave { city: :above, mode: :boat, count: 19, from: 60, until: 118 },
      Wave { city: :below, mode: :cart, count: 36, from: 60, until: 120 },
      Wave { city: :below, mode: :boat, count: 8, from: 60, until: 118 },
    ]
  }
}

// Everyone who sets out during a shift, in order of time.
pub fn timetable(shift: Shift) -> List<Arrival> {
  var rng = random.new(Int(shift))
  var arrivals = List<Arrival>()
  for wave in waves(shift) {
    gap = (wave.until - wave.from) * ticks_per_second / wave.count
    for index in 0..wave.count {
      tick = wave.from * ticks_per_second + index * gap + rng.below(ticks_per_second)
      errand = draw_errand(edit rng, wave.city, wave.mode)
      arrivals.push(Arrival { tick, city: wave.city, errand })
    }
  }

  arrivals.sorted_by(arrival => arrival.tick)
}
