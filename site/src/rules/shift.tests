test "a shift's traffic is in order, is on time, and is the same at each try" {
  shift = each(Shift.all)
  ticks = timetable(shift).map(arrival => arrival.tick)
  expect ticks == ticks.sorted()
  expect ticks.all(tick => 0 <= tick < shift.seconds * ticks_per_second)
  expect timetable(shift) == timetable(shift)
}

fn count_of(shift: Shift, city: City, mode: Mode) -> Int {
  timetable(shift).count(arrival => arrival.city == city and arrival.errand.origin.mode == mode)
}

test "the two cities have different traffic" {
  (shift, mode) = (each(Shift.all), each(Mode.all))
  expect count_of(shift, :above, mode) != count_of(shift, :below, mode)
}

expect count_of(:market_day, :above, :cart) == 30
expect Shift.first_light.next() == :market_day
expect Shift.lantern_feast.next() is none
