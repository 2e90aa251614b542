test "only a better win replaces a record" {
  var kept = Records {}
  kept.add(:market_day, Outcome { above: 70, below: 90, stranded: 0 })
  kept.add(:market_day, Outcome { above: 80, below: 10, stranded: 0 })
  kept.add(:market_day, Outcome { above: 0, below: 85, stranded: 0 })
  kept.add(:market_day, Outcome { above: 1, below: 1, stranded: 1 })
  expect kept.seconds.values() == [80]
}

test "a higher score makes the best watch, and then less waiting in the slower city" {
  var kept = BestWatch()
  kept.add(9, 0, Outcome { above: 0, below: 0, stranded: 280 })
  expect kept.record is none

  kept.add(3, 12, Outcome { above: 200, below: 150, stranded: 170 })
  kept.add(4, 11, Outcome { above: 50, below: 50, stranded: 0 })
  kept.add(4, 12, Outcome { above: 10, below: 200, stranded: 0 })
  expect kept.record == WatchRecord { number: 3, score: 12, seconds: 200 }

  kept.add(4, 12, Outcome { above: 198, below: 199, stranded: 170 })
  expect kept.record == WatchRecord { number: 4, score: 12, seconds: 199 }

  kept.add(5, 13, Outcome { above: 900, below: 0, stranded: 170 })
  expect kept.record == WatchRecord { number: 5, score: 13, seconds: 900 }
}
