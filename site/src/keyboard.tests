import test_tabs { css }
import ./helpers { start, states }

with test_tabs

test "the browser's own shortcuts are left alone" {
  tab = start()
  tab.press("ctrl+d")
  expect tab.count(css(".asked")) == 0
}

test "P pauses and resumes, and other keys do nothing in between" {
  tab = start()
  tab.press("p")
  tab.press("q")
  expect tab.is_visible("Resume")
  tab.press("p")
  expect not tab.is_visible("Resume") and tab.count(css(".asked")) == 0
}

test "a key that's held down counts once" {
  tab = start()
  tab.key_down("d")
  tab.key_repeat("d")
  tab.key_up("d")
  expect states(tab, "Salt") == ["swinging", "swinging"]
}
