import test_tabs { css, open_tab }

with test_tabs

test "there's a dot of paint for each meter walked, over the line that's followed" {
  tab = open_tab("/")
  expect tab.count(css(".paint")) == 1
  tab.type("Position", "20")
  expect tab.count(css(".paint")) == 21

  // The cable is 240 cm from the houses, which is at 198 in the picture.
  y = (tab.attribute(css(".paint[cx='450']"), "cy") else "").to_int() else panic("no dot")
  expect 196 <= y <= 200
}
