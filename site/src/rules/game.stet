// One shift, from the first arrival to the result.
import ./ledger { Ledger }
import ./map { City }
import ./shift { Arrival, Shift, raised_at_start, ticks_per_second, timetable }
import ./town { Town }

pub type Game {
  pub readonly shift: Shift,
  pub town: Town,
  pub readonly ticks: Int = 0,
  arrivals: List<Arrival>,
  above: Ledger = Ledger(:above),
  below: Ledger = Ledger(:below),
}

pub fn Game.new(shift: Shift) -> Game {
  Game { shift, town: Town(raised_at_start), arrivals: timetable(shift) }
}

pub fn Game.ledger(self, city: City) -> read Ledger {
  if city == :above { @above } else { @below }
}

pub fn Game.expected(self) -> Int { @arrivals.size }

pub fn Game.is_over(self) -> Bool {
  @town.delivered == @expected() or @ticks >= @shift.closing_tick()
}

pub fn Game.seconds_left(self) -> Int {
  (@shift.closing_tick() - @ticks).ceil_div(ticks_per_second)
}

pub fn Game.tick(edit self) {
  if @is_over() { return }
  while @arrivals.get(@town.admitted) is some(arrival) and arrival.tick <= @ticks {
    @town.admit(arrival.errand, arrival.city)
  }

  @town.tick()
  @above.record(@town.travelers, @ticks)
  @below.record(@town.travelers, @ticks)
  @ticks += 1
}

// How a shift went. `above` and `below` are the seconds that each city waited.
pub data Outcome { above: Int, below: Int, stranded: Int }

pub fn Game.outcome(self) -> Outcome {
  Outcome {
    above: @above.total_seconds(),
    below: @below.total_seconds(),
    stranded: @expected() - @town.delivered,
  }
}

// A keeper is judged by the city that waited longer, so neither can be given up for the other.
pub fn Outcome.longer_wait(self) -> Int { max(@above, @below) }

pub fn Outcome.stars(self, shift: Shift) -> Int {
  if @stranded > 0 { return 0 }
  if @longer_wait() <= shift.perfect { 3 } else if @longer_wait() <= shift.good { 2 } else { 1 }
}

// It never pays to hold one city up in order to even the score.
pub proof fn waiting_never_earns_a_star(shift: Shift, better: Outcome, worse: Outcome) {
  require better.above <= worse.above and better.below <= worse.below
  require better.stranded <= worse.stranded
  claim better.stars(shift) >= worse.stars(shift)
}
