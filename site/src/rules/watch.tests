import ./map { Bridge }
import ./route { Route }

test read_number {
  "1"                    => 1
  "9999"                 => 9999
  " 007 "                => 7
  "0"                    => none
  "10000"                => none
  "2.5"                  => none
  "-3"                   => none
  "1e3"                  => none
  "abc"                  => none
  ""                     => none
  "18446744073709551617" => none
}

expect number_after(7) == 8 and number_after(9998) == 9999 and number_after(9999) == 1

test "a watch has more ordinary carts and boats each minute, in both cities" (number: WatchNumber) {
  arrivals = timetable(number)
  ticks = arrivals.map(it => it.tick)
  expect arrivals.size == 280 and ticks == ticks.sorted()
  for minute, count in [30, 40, 50, 60, 70] {
    ordinary = arrivals.filter(it => not it.is_rush and it.tick.floor_div(1200) == minute)
    expect ordinary.size == count
    expect Set.of(ordinary.map(it => (it.city, it.errand.origin.mode))).size == 4
  }
}

test "an order sets out every 10 s, in each city by turns, with a bridge on its way" (
  number: WatchNumber,
) {
  orders = timetable(number).filter(it => it.is_rush)
  expect orders.size == 30 and Set.of(orders.map(it => it.errand.origin.mode)).size == 2
  for index, order in orders {
    expect order.tick == 200 + 200 * index
    expect order.city == if index % 2 == 0 { City.above } else { City.below }

    (from, to) = (order.errand.origin, order.errand.destination)
    way = Route(from.mode, from.tile, to.tile, Bridge.all)
    expect Bridge.all.any(bridge => way.rest().has(bridge.tile))
  }
}

test "a number always gives the same traffic, and another gives other traffic" (
  number: WatchNumber,
  other: WatchNumber,
) {
  expect timetable(number) == timetable(number)
  expect (timetable(number) == timetable(other)) == (number == other)
}

expect timetable(7) != timetable(8)
expect closing_tick == (5 * 60 + 45) * 20
