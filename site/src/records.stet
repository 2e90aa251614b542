// The player's best result in each shift, which the browser keeps.
import json { Json }
import storage
import ./rules/game { Outcome }
import ./rules/shift { Shift }

// By the name of each shift that has been won, the least that the slower city has waited.
data Records { seconds: Map<Text, Int> = Map() }
Records is Json

live saved = storage.slot("records", Records {})

pub live first_unwon = Shift.all.first_where(played => best_seconds(played) is none)

pub fn best_seconds(played: Shift) -> Int? { @saved.value.seconds.get(played.name) }

pub fn best_stars(played: Shift) -> Int {
  seconds = best_seconds(played) else return 0
  Outcome { above: seconds, below: seconds, stranded: 0 }.stars(played)
}

pub fn note(played: Shift, outcome: Outcome) { @saved.change(it => it.add(played, outcome)) }

fn Records.add(edit self, played: Shift, outcome: Outcome) {
  if outcome.stranded > 0 { return }
  seconds = outcome.longer_wait()
  @seconds[played.name] = min(seconds, @seconds.get(played.name) else seconds)
}
