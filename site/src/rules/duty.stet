// What can be played: one of the shifts, or the Long Watch.
import ./arrival { Arrival }
import ./shift { Shift }
import ./watch { WatchNumber }

pub type Duty = shift(Shift) | watch(WatchNumber)

pub fn Duty.title(self) -> Text {
  match self {
    :shift(chosen) => chosen.title
    :watch(number) => "Long Watch {number}"
  }
}

pub fn Duty.timetable(self) -> List<Arrival> {
  match self {
    :shift(chosen) => shift.timetable(chosen)
    :watch(number) => watch.timetable(number)
  }
}

pub fn Duty.closing_tick(self) -> Int {
  match self {
    :shift(chosen) => chosen.closing_tick()
    :watch(_) => watch.closing_tick
  }
}
