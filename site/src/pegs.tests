import test_tabs { css, open_tab }
import ./page_helpers { attribute_of, peel_back, peg, take_sweep, sweeps_left, under_pointer }

with test_tabs

test "a sweep has one peg, which she can move or pull" {
  tab = open_tab("/")
  peg(tab, [(40, 44)])

  // 40 m is at 710 in the picture, and 440 cm from the houses is at 270.
  expect attribute_of(tab, ".peg", "transform") == "translate(710 270)"
  tab.type("Pointer", "0")
  expect attribute_of(tab, ".peg-line", "d") == "M440 0v100"
  tab.click("Peg the cable")
  expect attribute_of(tab, ".peg", "transform") == "translate(710 112)"
  expect tab.texts(css(".sweeps small")) == ["peg 0.0 m across"]
  tab.click("Pull the peg")
  expect tab.count(css(".peg, .peg-line")) == 0 and tab.texts(css(".sweeps small")) == ["no peg"]
  expect sweeps_left(tab) == "2 left"
}

test "rewinding or visiting another street keeps her sweeps and pegs" {
  tab = open_tab("/")
  tab.click("Peppermint Row")
  for meter in [17, 50] { take_sweep(tab, meter) }
  peg(tab, [(50, 11), (55, 30)])
  expect sweeps_left(tab) == "0 left"
  tab.click("Pull the peg")
  tab.click("Rewind to the start")
  tab.click("Plum Parade")
  expect sweeps_left(tab) == "3 left" and tab.count(css(".peg")) == 0
  tab.click("Peppermint Row")
  expect tab.texts(css(".sweeps small")) == ["no peg", "peg 1.1 m across", "no peg"]
  expect tab.count(css(".peg")) == 1
  tab.type("Position", "30")
  tab.press("s")
  expect tab.is_disabled("Sweep") and tab.count(css(".sweep .trace")) == 0
  tab.type("Position", "50")
  expect tab.count(css(".sweep .trace")) == 1
  expect under_pointer(tab) == ["1.1 m", "17", "22.4 mA", "94 cm"]
}

test "the reveal fixes the pegs, and walking it again takes them away" {
  tab = open_tab("/")
  tab.click("Bluebell Walk")
  peg(tab, [(10, 54), (34, 44)])
  peel_back(tab)
  tab.press("s")
  expect tab.is_disabled("Sweep") and tab.count(css(".sweeps li")) == 2
  tab.type("Position", "34")
  expect under_pointer(tab)[0] == "4.4 m"
  tab.type("Pointer", "10")
  expect under_pointer(tab)[0] == "1.0 m" and tab.count(css(".peg")) == 2
  expect not tab.is_visible("Peg the cable") and not tab.is_visible("Pull the peg")
  tab.click("Walk it again")
  tab.type("Position", "34")
  expect tab.count(css(".route, .peg, .sweep .trace")) == 0 and sweeps_left(tab) == "3 left"
}

test "a reload gives the sweeps back, with no pegs" {
  tab = open_tab("/")
  peg(tab, [(0, 24)])
  tab.reload()
  expect tab.count(css(".peg, .sweep .trace")) == 0 and sweeps_left(tab) == "3 left"
}

test "she can peg the cable and pull the peg from the keyboard" {
  tab = open_tab("/")
  for key in ["s", "right", "tab", "enter"] { tab.press(key) }
  expect tab.texts(css(".sweeps small")) == ["peg 2.5 m across"]
  for key in ["tab", "enter"] { tab.press(key) }
  expect tab.texts(css(".sweeps small")) == ["no peg"] and tab.is_focused("Pointer")
}
