import test_tabs { css, open_tab }

with test_tabs

test "the lower city is the upper one, flipped about the waterline" {
  tab = open_tab("/")
  expect tab.count(css(".above .house")) == tab.count(css(".below .house"))
  expect tab.count(css(".above .house")) > 0
  expect tab.attribute(css(".scenery .below"), "transform") == "matrix(1 0 0 -1 0 856)"
}
