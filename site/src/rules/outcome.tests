test "stars go by the city that waited longer" (shift: Shift) {
  expect Outcome { above: shift.perfect, below: shift.perfect, stranded: 0 }.stars(shift) == 3
  expect Outcome { above: 0, below: shift.perfect + 1, stranded: 0 }.stars(shift) == 2
  expect Outcome { above: shift.good, below: 0, stranded: 0 }.stars(shift) == 2
  expect Outcome { above: shift.good + 1, below: 0, stranded: 0 }.stars(shift) == 1
  expect Outcome { above: 0, below: 0, stranded: 1 }.stars(shift) == 0
}
