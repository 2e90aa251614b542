// The player's best result in each shift.
import json { Json }
import ./game { Outcome }
import ./shift { Shift }

// By the name of each shift that has been won, the least that the slower city has waited.
pub type Records { seconds: Map<Text, Int> = Map() }
pub Records is Json

pub fn Records.new() -> Records {
  claim every played: Shift { result.best_seconds(played) is none }

  Records {}
}

pub fn Records.best_seconds(self, played: Shift) -> Int? { @seconds.get(played.name) }

pub fn Records.best_stars(self, played: Shift) -> Int {
  claim (result == 0) == (@best_seconds(played) is none)

  seconds = @best_seconds(played) else return 0
  Outcome { above: seconds, below: seconds, stranded: 0 }.stars(played)
}

pub fn Records.add(edit self, played: Shift, outcome: Outcome) {
  // Only a better win replaces a record.
  spec slower = max(outcome.above, outcome.below)
  spec record = (old self).best_seconds(played)
  spec is_better = outcome.stranded <= 0 and if record is some(held) { slower < held }
  claim if is_better { @best_seconds(played) == slower } else { @best_seconds(played) == record }

  // A star that has been won is never lost, and none is shown that wasn't won in that shift.
  claim @best_stars(played) == max((old self).best_stars(played), outcome.stars(played))
  claim every other: Shift {
    other == played or @best_seconds(other) == (old self).best_seconds(other)
  }

  if outcome.stranded > 0 { return }
  seconds = outcome.longer_wait()
  @seconds[played.name] = min(seconds, @seconds.get(played.name) else seconds)
}
