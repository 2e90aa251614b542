// One entry in the timetable of a shift or a watch: who sets out, and when.
import random
import ./map { Bridge, City, Mode, Place }
import ./route { Route }
import ./traveler { Cargo, Errand }

pub data Arrival { tick: Int, city: City, errand: Errand, is_rush: Bool = false }

pub fn draw_errand(edit rng: random.Rng, city: City, mode: Mode) -> Errand {
  wares: [Cargo; 3] = if city == :above {
    [:lemons, :tulips, :timber]
  } else {
    [:pearls, :lanterns, :ink]
  }

  places = Place.all.filter(place => place.mode == mode)
  loop {
    ends = rng.sample(places, 2)
    if needs_a_bridge(ends[0], ends[1]) {
      return Errand { cargo: wares[rng.below(3)], origin: ends[0], destination: ends[1] }
    }
  }
}

// A cart that stays on its own island, or a boat that stays in the harbor, is no work for a keeper.
fn needs_a_bridge(origin: Place, destination: Place) -> Bool {
  Route(origin.mode, origin.tile, destination.tile, Bridge.all).steps_to_barrier() is not none
}
