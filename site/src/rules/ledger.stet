// The record of how long each city has waited.
import ./map { City, Mode }
import ./timing { ticks_per_second }
import ./traveler { Traveler }

// One city's waiting, in ticks, added up over everyone who stood still there.
pub type Ledger {
  pub readonly city: City,
  cart_ticks: Size = 0,
  boat_ticks: Size = 0,

  // How many stood still in the latest tick.
  pub readonly standing: Int = 0,

  // The most travelers that were standing at once, in each second so far.
  pub readonly queues: List<Int> = [],
}

pub fn Ledger.new(city: City) -> Ledger { Ledger { city } }

pub fn Ledger.ticks(self, mode: Mode) -> Int {
  if mode == :cart { @cart_ticks } else { @boat_ticks }
}

pub fn Ledger.total_seconds(self) -> Int { (Int(@cart_ticks) + @boat_ticks) / ticks_per_second }

// The boats get what's left of the total, so that the figures on the page always add up.
pub fn Ledger.seconds(self, mode: Mode) -> Int {
  claim (result * ticks_per_second - @ticks(mode)).abs() < ticks_per_second

  carts = @cart_ticks / ticks_per_second
  if mode == :cart { carts } else { @total_seconds() - carts }
}

pub proof fn seconds_add_up(ledger: Ledger) {
  claim ledger.seconds(:cart) + ledger.seconds(:boat) == ledger.total_seconds()
}

pub fn Ledger.longest_queue(self) -> Int { @queues.max() else 0 }

pub fn Ledger.record(edit self, travelers: [Traveler], tick: Int) {
  claim @city == old @city
  claim @standing == travelers.count(it => it.city == @city and it.is_waiting())
  claim every mode: Mode {
    @ticks(mode) - (old self).ticks(mode)
      == travelers.count(it => it.city == @city and it.mode() == mode and it.is_waiting())
  }

  carts = count_waiting(travelers, @city, :cart)
  boats = count_waiting(travelers, @city, :boat)
  @cart_ticks += carts
  @boat_ticks += boats
  @standing = carts + boats

  second = tick / ticks_per_second
  if second == @queues.size { @queues.push(0) }
  @queues[second] = max(@queues[second], @standing)
}

fn count_waiting(travelers: [Traveler], city: City, mode: Mode) -> Int {
  travelers.count(it => it.city == city and it.mode() == mode and it.is_waiting())
}
