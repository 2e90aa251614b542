// The result of a game, and the stars that it wins in a shift.
import ./shift { Shift }

// How a shift or a watch went. `above` and `below` are the seconds that each city waited.
pub data Outcome { above: Int, below: Int, stranded: Int }

// A keeper is judged by the city that waited longer, so neither can be given up for the other.
pub fn Outcome.longer_wait(self) -> Int { max(@above, @below) }

pub fn Outcome.stars(self, shift: Shift) -> Int {
  claim 0 <= result <= 3 and (result == 0) == (@stranded > 0)
  claim (result >= 2) == (result > 0 and @above <= shift.good and @below <= shift.good)
  claim (result == 3) == (result > 0 and @above <= shift.perfect and @below <= shift.perfect)

  if @stranded > 0 { return 0 }
  if @longer_wait() <= shift.perfect { 3 } else if @longer_wait() <= shift.good { 2 } else { 1 }
}

// It never pays to hold one city up in order to even the score.
pub proof fn waiting_never_earns_a_star(shift: Shift, better: Outcome, worse: Outcome) {
  require better.above <= worse.above and better.below <= worse.below
  require better.stranded <= worse.stranded
  claim better.stars(shift) >= worse.stars(shift)
}
