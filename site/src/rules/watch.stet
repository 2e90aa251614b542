// The Long Watch, and the traffic that each of its numbers gives.
import random
import ./arrival { Arrival, draw_errand }
import ./map { City, Mode }
import ./timing { grace_seconds, ticks_per_second }

pub const last_number = 9999

pub type WatchNumber = Int where 1 <= it <= last_number

pub fn read_number(typed: Str) -> WatchNumber? { WatchNumber.of(try typed.trim().parse_digits(10)) }

pub fn number_after(number: WatchNumber) -> WatchNumber {
  if number == last_number { 1 } else { number + 1 }
}

// How many ordinary travelers set out in each minute, in the two cities together.
const crowds: List<Int> = [30, 40, 50, 60, 70]
const ticks_per_minute = 60 * ticks_per_second
const traffic_ticks = crowds.size * ticks_per_minute
const ticks_between_orders = 10 * ticks_per_second

pub const closing_tick = traffic_ticks + grace_seconds * ticks_per_second

// A watch ends when so many orders have spoiled, or so many are waiting at once in one city.
pub const spoiled_limit = 3
pub const waiting_limit = 12

// Everyone who sets out during a watch, in order of time.
pub fn timetable(number: WatchNumber) -> List<Arrival> {
  var rng = random.new(number)
  var arrivals = List<Arrival>()
  for minute, count in crowds {
    var kinds = List.filled_by(count, kind_of)
    rng.shuffle(edit kinds)
    for index, (city, mode) in kinds {
      offset = (index * ticks_per_minute + rng.below(ticks_per_minute)) / count
      errand = draw_errand(edit rng, city, mode)
      arrivals.push(Arrival { tick: minute * ticks_per_minute + offset, city, errand })
    }
  }

  var modes = List.filled_by(traffic_ticks / ticks_between_orders, index => Mode.all[index % 2])
  rng.shuffle(edit modes)
  for index, mode in modes {
    city = City.all[index % 2]
    errand = draw_errand(edit rng, city, mode)
    arrivals.push(Arrival { tick: (index + 1) * ticks_between_orders, city, errand, is_rush: true })
  }

  arrivals.sorted_by(arrival => arrival.tick)
}

// Of every ten ordinary travelers, each city gets three carts and two boats.
fn kind_of(index: Int) -> (City, Mode) {
  (City.all[index % 2], if index % 10 < 6 { :cart } else { :boat })
}
