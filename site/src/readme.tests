// The walk that README.md gives as its example. If this changes, change that too.
import test_tabs { css, open_tab }
import ./page_helpers { peel_back, peg, plant }

with test_tabs

test "a flag at 27 m and a peg at 40 m get full marks on Marigold Lane" {
  tab = open_tab("/")
  plant(tab, [27])
  peg(tab, [(40, 49)])
  peel_back(tab)
  expect tab.texts(css("#debrief h2, .stars, .summary")) == [
    "Spot on!",
    "★★★",
    "1 of 1 trap caught in time. No false alarms. You found the cable in 1 of 1 trap.",
  ]
  expect tab.texts(css(".seen")) == ["From 22 to 27 m the current fell 45%."]
  expect tab.texts(css(".peg-note p"))
    == ["Your peg, 4.9 m across, is 0 cm from the cable. The paint was 257 cm off."]
}
