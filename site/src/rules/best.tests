test "only a better win replaces a record" {
  var kept = Records {}
  kept.add(:market_day, Outcome { above: 70, below: 90, stranded: 0 })
  kept.add(:market_day, Outcome { above: 80, below: 10, stranded: 0 })
  kept.add(:market_day, Outcome { above: 0, below: 85, stranded: 0 })
  kept.add(:market_day, Outcome { above: 1, below: 1, stranded: 1 })
  expect kept.seconds.values() == [80]
}
