import test_tabs { css, open_tab }
import ./helpers { start, win_first_light }

test "only a better win replaces a record" {
  var kept = Records {}
  kept.add(:market_day, Outcome { above: 70, below: 90, stranded: 0 })
  kept.add(:market_day, Outcome { above: 80, below: 10, stranded: 0 })
  kept.add(:market_day, Outcome { above: 0, below: 85, stranded: 0 })
  kept.add(:market_day, Outcome { above: 1, below: 1, stranded: 1 })
  expect kept.seconds.values() == [80]
}

test "a win is remembered after a reload, and the next shift is offered" with test_tabs {
  set_time_limit(2m)
  tab = start()
  win_first_light(tab)
  slower = tab.texts(css(".verdict .total.below strong"))[0]
  tab.press("escape")
  expect tab.is_visible("Start Market Day")

  tab.reload()
  expect tab.texts(css(".best")) == ["Best {slower}", "", "", ""]
  expect tab.count(css(".best .won")) == 1
  tab.click("Start Market Day")
  expect tab.texts(css("h2")) == ["Market Day"]
}

test "records that can't be read count as none" with test_tabs {
  tab = open_tab("/")
  tab.store(:local, "records", "[oops")
  tab.reload()
  expect tab.is_visible("Start First Light") and tab.count(css(".best .won")) == 0
}
