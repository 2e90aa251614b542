import test_tabs { css, open_tab, wait }
import ./helpers { neglected, start, start_watch, win_first_light }
import ./moments

test "a win is remembered after a reload, and the next shift is offered" with test_tabs {
  set_time_limit(2m)
  tab = start()
  win_first_light(tab)
  slower = tab.texts(css(".verdict .total.below strong"))[0]
  tab.press("escape")
  expect tab.is_visible("Start Market Day")

  tab.reload()
  expect tab.texts(css(".best")) == ["Best {slower}", "", "", ""]
  expect tab.count(css(".best .won")) == 1
  tab.click("Start Market Day")
  expect tab.texts(css("h2")) == ["Market Day"]
}

test "records that can't be read count as none" with test_tabs {
  tab = open_tab("/")
  tab.store(:local, "records", "[oops")
  tab.reload()
  expect tab.is_visible("Start First Light") and tab.count(css(".best .won")) == 0
}

test "the menu shows each shift's own record and stars" with test_tabs {
  tab = open_tab("/")
  tab.store(
    :local,
    "records",
    `{"seconds":{"first_light":140,"market_day":141,"lantern_feast":142}}`,
  )
  tab.reload()
  expect tab.texts(css(".best")) == ["Best 140 s", "Best 141 s", "", "Best 142 s"]
  expect Shift.all.map(played => tab.count(css("#about-{played.name} .won"))) == [1, 2, 0, 3]
  expect tab.is_visible("Start Spring Tide")
}

test "once every shift is won, the last is offered again" with test_tabs {
  tab = open_tab("/")
  tab.store(
    :local,
    "records",
    `{"seconds":{"first_light":1,"market_day":1,"spring_tide":1,"lantern_feast":1}}`,
  )
  expect tab.is_visible("Start Lantern Feast")
}

test "a win in one tab keeps what another has saved meanwhile" with test_tabs {
  set_time_limit(2m)
  tab = start()
  tab.store(:local, "records", `{"seconds":{"first_light":20,"market_day":70}}`)
  win_first_light(tab)
  expect tab.count(css(".verdict .won")) == 1

  tab.reload()
  expect tab.texts(css(".best")) == ["Best 20 s", "Best 70 s", "", ""]
}

test "a first watch's score is kept beside the records of the shifts" with test_tabs {
  set_time_limit(2m)
  tab = open_tab("/")
  tab.set_frame_rate(4)
  tab.store(:local, "records", `{"seconds":{"first_light":13}}`)
  expect tab.texts(css(".best")) == ["Best 13 s", "", "", ""] and tab.count(css(".best .won")) == 3
  expect tab.count(css(".best-watch")) == 0

  tab.click("Start the watch")
  wait(moments.watch_1_result)
  tab.reload()
  expect tab.texts(css(".best-watch")) == ["Best score 3, in watch 1"]
  expect tab.texts(css(".best")) == ["Best 13 s", "", "", ""] and tab.count(css(".best .won")) == 3
}

test "an equal score replaces the best watch only with less waiting in the slower city"
    with test_tabs {
  set_time_limit(2m)
  outcome = neglected(:watch(1)).outcome()
  (extra, kept) = each((0, 30), (1, 1))
  seconds = max(outcome.above, outcome.below) + extra
  tab = start_watch(1)
  tab.store(:local, "best-watch", `{"record":{"number":30,"score":3,"seconds":` + "{seconds}}}")
  wait(moments.watch_1_result)
  tab.click("All shifts")
  expect tab.texts(css(".best-watch")) == ["Best score 3, in watch {kept}"]
}

test "a watch that's abandoned, or that scores 0, sets no record" with test_tabs {
  set_time_limit(2m)
  tab = start_watch(1)
  wait(60s)  // It's about to end, with a score that would count.
  expect tab.texts(css(".counts dd"))[0] == "3"
  tab.press("p")
  tab.click("All shifts")

  tab.type("Watch number", "7")
  tab.click("Start the watch")
  wait(moments.watch_7_result)
  expect tab.has_text(css(".score"), "Score 0")
  tab.reload()
  expect tab.is_visible("Choose a shift") and tab.count(css(".best-watch")) == 0
}

test "if storage is full, the page says that it couldn't save, and keeps the records that it had"
    with test_tabs {
  set_time_limit(2m)
  tab = open_tab("/")
  tab.set_frame_rate(4)
  tab.store(:local, "records", `{"seconds":{"first_light":13}}`)
  tab.set_storage_full(true)
  tab.click("Start the watch")
  wait(moments.watch_1_result)
  tab.click("All shifts")
  expect tab.is_visible("Your changes couldn't be saved on this device.")

  tab.reload()
  expect tab.count(css(".best-watch")) == 0 and tab.texts(css(".best")) == ["Best 13 s", "", "", ""]
}
