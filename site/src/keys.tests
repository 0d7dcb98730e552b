import test_tabs { css, open_tab, wait }
import ./page_helpers { mystery_tab, peg, plant, take_sweep }

with test_tabs

test "a walk can be done from the keyboard" {
  tab = open_tab("/")
  tab.press("space")
  wait(2s)
  for key in ["f", "right", "right", "left", "f", "end", "f", "home"] { tab.press(key) }
  expect tab.texts(css(".flags li")) == ["Flag 1 at 3 m", "Flag 2 at 4 m", "Flag 3 at 60 m"]
  expect tab.value("Position") == "0"
}

test "a key that a focused control uses acts only once" {
  tab = open_tab("/")
  tab.press_in("Position", "right")
  expect tab.value("Position") == "1"
  tab.press_in("Marigold Lane", "right")
  expect tab.is_focused("Peppermint Row") and tab.value("Position") == "0"
  tab.click("Play")
  tab.press("space")
  expect tab.is_visible("Play")
}

test "on a button, Space plays and Enter presses it" {
  tab = open_tab("/")
  tab.press_in("Plant a flag", "space")
  expect tab.is_visible("Pause") and tab.count(css(".flag")) == 0
  tab.press("enter")
  expect tab.count(css(".flag")) == 1
}

test "F still plants a flag after she has changed the pace" {
  tab = open_tab("/")
  tab.click("Play")
  tab.type("Pace", "Brisk")
  wait(1s)
  tab.press("f")
  expect tab.texts(css(".flags li")) == ["Flag 1 at 3 m"] and tab.is_visible("Play")
}

test "F plants a flag from every control that she can tab to" {
  set_time_limit(120s)
  tab = open_tab("/")
  plant(tab, [5])
  tab.click("Skip to the end")
  tab.focus("Marigold Lane")
  for _ in 0..each(0..20) {
    if not tab.is_focused("Peel back the street") { tab.press("tab") }
  }

  tab.press("f")
  expect tab.texts(css(".flags li")) == ["Flag 1 at 5 m", "Flag 2 at 60 m"]
}

test "S sweeps from every control that she can tab to, and leaves the pace alone" {
  set_time_limit(120s)
  tab = open_tab("/")
  plant(tab, [5])
  take_sweep(tab, 5)
  tab.click("Skip to the end")
  tab.focus("Marigold Lane")
  for _ in 0..each(0..20) {
    if not tab.is_focused("Peel back the street") { tab.press("tab") }
  }

  tab.press("s")
  expect tab.texts(css(".sweeps button")) == ["Sweep 1 at 5 m", "Sweep 2 at 60 m"]
  expect tab.value("Pace") == "steady"
}

test "Ctrl+Z takes back one change from every control that she can tab to" {
  set_time_limit(120s)
  tab = open_tab("/")
  plant(tab, [5])
  peg(tab, [(60, 30)])
  tab.focus("Marigold Lane")
  for _ in 0..24 {
    tab.press("f")
    expect tab.count(css(".flag")) == 2
    tab.press("ctrl+z")
    expect tab.texts(css(".flags li")) == ["Flag 1 at 5 m"] and tab.count(css(".peg")) == 1
    if tab.is_focused("Peel back the street") { return }
    tab.press("tab")
  }

  panic("she never reached the last control")
}

test "Ctrl+Z in the number's field is left to the field" {
  tab = open_tab("/")
  tab.click(mystery_tab)
  plant(tab, [5])
  tab.press_in("No.", "ctrl+z")
  expect tab.count(css(".flag")) == 1
}

test "holding Ctrl+Z down takes back just one change" {
  tab = open_tab("/")
  plant(tab, [5, 9])
  tab.key_down("ctrl")
  tab.key_down("z")
  tab.key_repeat("z")
  expect tab.texts(css(".flags li")) == ["Flag 1 at 5 m"]
}

test "after S the arrows move the pointer, and F and Space work as ever" {
  tab = open_tab("/")
  tab.type("Position", "40")
  for key in ["s", "right", "right", "left", "f"] { tab.press(key) }
  expect tab.value("Pointer") == "24" and tab.texts(css(".flags li")) == ["Flag 1 at 40 m"]
  tab.press("end")
  expect tab.value("Pointer") == "60"
  tab.press("space")
  wait(700ms)
  tab.press("right")
  expect tab.value("Position") == "42"
}

test "the keys do nothing behind the help" {
  tab = open_tab("/")
  tab.click("Help")
  expect tab.is_visible("Play or pause")
  tab.press("f")
  tab.press("s")
  tab.click("Close")
  expect tab.count(css(".flag, .sweep")) == 0
}
