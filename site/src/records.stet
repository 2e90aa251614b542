// The player's best results, which the browser keeps.
import storage
import ./rules/best { Records }
import ./rules/game { Outcome }
import ./rules/shift { Shift }

live saved = storage.slot("records", Records())

pub live first_unwon = Shift.all.first_where(played => best_seconds(played) is none)

pub fn best_seconds(played: Shift) -> Int? { @saved.value.best_seconds(played) }
pub fn best_stars(played: Shift) -> Int { @saved.value.best_stars(played) }

pub fn note(played: Shift, outcome: Outcome) { @saved.change(it => it.add(played, outcome)) }
