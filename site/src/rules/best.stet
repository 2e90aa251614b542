// The player's best result in each shift, and best watch.
import json { Json }
import ./outcome { Outcome }
import ./shift { Shift }
import ./watch { WatchNumber }

// By the name of each shift that has been won, the least that the slower city has waited.
pub type Records { seconds: Map<Text, Int> = Map() }
pub Records is Json

pub fn Records.new() -> Records {
  claim every played: Shift { result.best_seconds(played) is none }

  Records {}
}

pub fn Records.best_seconds(self, played: Shift) -> Int? { @seconds.get(played.name) }

pub fn Records.best_stars(self, played: Shift) -> Int {
  claim (result == 0) == (@best_seconds(played) is none)

  seconds = @best_seconds(played) else return 0
  Outcome { above: seconds, below: seconds, stranded: 0 }.stars(played)
}

pub fn Records.add(edit self, played: Shift, outcome: Outcome) {
  // Only a better win replaces a record.
  spec slower = max(outcome.above, outcome.below)
  spec record = (old self).best_seconds(played)
  spec is_better = outcome.stranded <= 0 and if record is some(held) { slower < held }
  claim if is_better { @best_seconds(played) == slower } else { @best_seconds(played) == record }

  // A star that has been won is never lost, and none is shown that wasn't won in that shift.
  claim @best_stars(played) == max((old self).best_stars(played), outcome.stars(played))
  claim every other: Shift {
    other == played or @best_seconds(other) == (old self).best_seconds(other)
  }

  if outcome.stranded > 0 { return }
  seconds = outcome.longer_wait()
  @seconds[played.name] = min(seconds, @seconds.get(played.name) else seconds)
}

// `seconds` is how long the slower city waited.
pub data WatchRecord { number: WatchNumber, score: Int, seconds: Int }
pub WatchRecord is Json

pub type BestWatch { pub readonly record: WatchRecord? = none }
pub BestWatch is Json

pub fn BestWatch.new() -> BestWatch {
  claim result.record is none

  BestWatch {}
}

pub fn BestWatch.add(edit self, number: WatchNumber, score: Int, outcome: Outcome) {
  spec slower = max(outcome.above, outcome.below)
  spec is_better = score > 0
    and if old @record is some(held) {
      score > held.score or (score == held.score and slower < held.seconds)
    }

  claim if is_better {
    @record == WatchRecord { number, score, seconds: slower }
  } else {
    @record == old @record
  }

  // A record is never lost, and its score never falls.
  claim if old @record is some(held) { @record is some(now) and now.score >= held.score }

  if score <= 0 { return }
  seconds = outcome.longer_wait()
  if @record is some(held) and (score, held.seconds) <= (held.score, seconds) { return }
  @record = WatchRecord { number, score, seconds }
}
