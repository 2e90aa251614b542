fn admitted(pair: Pair) -> List<(Mode, City)> {
  var found = List<(Mode, City)>()
  for mode in Mode.all {
    for city in City.all {
      if pair.admits(mode, city) { found.push((mode, city)) }
    }
  }

  found
}

test "a swing stops everyone, and then lets the others go" {
  var pair = Pair(:above)
  expect admitted(pair) == [(:cart, :below), (:boat, :above)]

  pair.ask_to_swing()
  for _ in 0..swing_ticks {
    expect admitted(pair).is_empty()
    pair.swing()
  }

  expect admitted(pair) == [(:cart, :above), (:boat, :below)]
}

test "asking a second time sends a moving pair back" {
  var pair = Pair(:below)
  pair.ask_to_swing()
  pair.swing()
  pair.ask_to_swing()
  pair.swing()
  expect pair == Pair(:below)
}
