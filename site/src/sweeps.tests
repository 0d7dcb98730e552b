import test_tabs { css, open_tab, wait }
import ./page_helpers {
  attribute_of, mystery_tab, peel_back, points_of, submit_number, sweeps_left, take_sweep,
  under_pointer,
}
import ./rules/samples { surveyed }

with test_tabs

test "a sweep reads any place across the pavement, and leaves the dials alone" {
  tab = open_tab("/")
  expect sweeps_left(tab) == "3 left"
  take_sweep(tab, 40)
  expect sweeps_left(tab) == "2 left"
  expect under_pointer(tab) == ["2.3 m", "36", "41.3 mA", "80 cm"]
  tab.type("Pointer", "49")
  expect under_pointer(tab) == ["4.9 m", "28", "32.4 mA", "85 cm"]
  expect attribute_of(tab, ".sweep .pointer", "d") == "M490 0v100"
  expect tab.attribute("Pointer", "aria-valuetext")
    == "4.9 m across, Signal 28, Current 32.4 mA, Depth 85 cm"
  tab.type("Pointer", "0")
  expect under_pointer(tab) == ["0.0 m", "4", "41.3 mA", "80 cm"]
  expect tab.texts(css(".figure")) == ["36", "41.7 mA", "79 cm"]
  expect tab.count(css("[class*='kind-']")) == 0 and not tab.screen().contains("branch")
}

test "the curve is on a fixed scale, and marks her dot" {
  tab = open_tab("/")
  take_sweep(tab, 40)
  curve = points_of(tab, ".sweep .trace")
  expect attribute_of(tab, ".plot svg", "viewBox") == "0 0 600 100" and curve.size == 61
  expect [curve[0], curve[23], curve[49]] == [(0.0, 96.0), (230.0, 64.0), (490.0, 72.0)]
  tab.type("Pointer", "49")
  expect attribute_of(tab, ".sweep .dot", "d")
    == "M{surveyed(:marigold).readings[40].across} 100h0.001"
}

test "sweeping pauses, and the curve shows only while she's at its meter" {
  tab = open_tab("/")
  tab.click("Play")
  wait(1300ms)
  tab.click("Sweep")
  wait(3s)
  expect tab.value("Position") == "2" and tab.count(css(".sweep .trace")) == 1
  tab.click("Rewind to the start")
  tab.click("Play")
  wait(100ms)
  for meter in 0..=3 {
    expect tab.count(css(".sweep .trace")) == Int(meter == 2)
    wait(600ms)
  }
}

test "there are three sweeps, which are listed, and asking again at one is free" {
  tab = open_tab("/")
  for meter in [50, 17, 50, 55, 17] { take_sweep(tab, meter) }
  tab.type("Position", "30")
  tab.press("s")
  expect tab.is_disabled("Sweep") and sweeps_left(tab) == "0 left" and under_pointer(tab) == []
  expect tab.texts(css(".sweeps button"))
    == ["Sweep 1 at 17 m", "Sweep 2 at 50 m", "Sweep 3 at 55 m"]
  expect not tab.is_visible("Walk it again")
  tab.click("Sweep 2 at 50 m")
  expect tab.value("Position") == "50" and tab.is_focused("Pointer")
}

test "the pointer starts afresh at each sweep" {
  tab = open_tab("/")
  for meter in [10, 40] { take_sweep(tab, meter) }
  tab.type("Pointer", "55")
  tab.click("Sweep 1 at 10 m")
  expect tab.value("Pointer") == "24"
}

test "each mystery street has its own sweeps and its own pointer, and leaving gives none back" {
  tab = open_tab("/")
  tab.click(mystery_tab)
  starts = ["6", "999"].map(number => {
    submit_number(tab, number)
    expect sweeps_left(tab) == "3 left"
    take_sweep(tab, 24)
    under_pointer(tab)
  })

  submit_number(tab, "6")
  expect sweeps_left(tab) == "2 left" and under_pointer(tab) == starts[0]
  expect starts[0][0] != starts[1][0]
}

test "after the reveal she can read a sweep but can't take one, until she walks it again" {
  tab = open_tab("/")
  take_sweep(tab, 40)
  peel_back(tab)
  tab.press("s")
  expect tab.is_disabled("Sweep") and under_pointer(tab) == []
  tab.click("Sweep 1 at 40 m")
  tab.type("Pointer", "49")
  expect under_pointer(tab) == ["4.9 m", "28", "32.4 mA", "85 cm"]
  tab.click("Walk it again")
  tab.type("Position", "40")
  expect sweeps_left(tab) == "3 left" and tab.count(css(".sweep .trace, .sweeps li")) == 0
}

test "the briefing and the help teach the sweep" {
  tab = open_tab("/")
  expect tab.has_text(css(".tips"), "look for a second peak")
  expect tab.has_text(css(".tips"), "where the pointer's current and depth change")
  tab.click("Help")
  expect tab.has_text(css("dialog"), "where the pointer's current and depth change")
  expect tab.has_text(css("dialog"), "a walk has 3.")
  expect tab.has_text(css("dialog"), "within 50 cm finds it, once the paint is over 100 cm astray")
  expect tab.is_visible("Sweep across the pavement")
}
