// The player's best results, which the browser keeps.
import storage
import ./rules/best { BestWatch, Records }
import ./rules/outcome { Outcome }
import ./rules/shift { Shift }
import ./rules/watch { WatchNumber }

live saved = storage.slot("records", Records())

// It has a slot of its own, so that a tab that's still on an older version can't save over it.
live saved_watch = storage.slot("best-watch", BestWatch())

pub live best_watch = @saved_watch.value.record

pub live first_unwon = Shift.all.first_where(played => best_seconds(played) is none)

pub fn best_seconds(played: Shift) -> Int? { @saved.value.best_seconds(played) }
pub fn best_stars(played: Shift) -> Int { @saved.value.best_stars(played) }

pub fn note(played: Shift, outcome: Outcome) { @saved.change(it => it.add(played, outcome)) }

pub fn note_watch(number: WatchNumber, score: Int, outcome: Outcome) {
  @saved_watch.change(it => it.add(number, score, outcome))
}
