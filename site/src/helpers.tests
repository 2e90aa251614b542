import test_tabs { BrowserTab, css, open_tab }

// Opens the page at the start of the first shift, with a frame for each tick.
pub fn start() -> BrowserTab {
  tab = open_tab("/")
  tab.set_frame_rate(20)
  tab.click("Start First Light")
  tab
}

// The state of a bridge above, and then of its reflection.
pub fn states(tab: BrowserTab, bridge: Str) -> List<Text> {
  ["above", "below"].map(
    city => tab.attribute("{bridge} Bridge {city}", "aria-description") else ""
  )
}
