import test_tabs { BrowserTab, css, open_tab, wait }
import ./page_helpers { attribute_of, peel_back, plant }

with test_tabs

// The figures, the traces and every dot of paint.
fn moment(tab: BrowserTab) -> List<Text> {
  traces =
    ["signal", "current", "depth"].map(name => attribute_of(tab, ".gauge-{name} .trace", "points"))
  paint = List.filled_by(
    tab.count(css(".paint")),
    meter => attribute_of(tab, ".paint[cx='{190 + 13 * meter}']", "cy"),
  )
  tab.texts(css(".figure")) + traces + paint
}

test "a moment looks the same by playing, skipping and rewinding" {
  tab = open_tab("/")
  tab.click("Play")
  wait(18s + 100ms)
  tab.click("Pause")
  wait(5s)
  expect tab.texts(css(".position")) == ["30 of 60 m"]
  played = moment(tab)

  tab.click("Skip to the end")
  expect moment(tab) != played
  tab.type("Position", "31")
  tab.click("Back 1 m")
  expect moment(tab) == played

  tab.reload()
  tab.type("Position", "29")
  tab.click("Forward 1 m")
  expect moment(tab) == played
}

test "the replay stops at the end, and can be played again" {
  tab = open_tab("/")
  tab.type("Pace", "Brisk")
  tab.click("Play")
  wait(19s)
  expect tab.value("Position") == "60"
  tab.click("Replay")
  wait(1s)
  expect tab.value("Position") == "3"
}

test "the pace can change as she plays, and goes with her to another street" {
  tab = open_tab("/")
  tab.type("Pace", "Slow")
  tab.click("Play")
  wait(6100ms)
  expect tab.value("Position") == "5"
  tab.type("Pace", "Brisk")
  wait(1s)
  expect tab.value("Position") == "8" and tab.is_visible("Pause")
  tab.click("Plum Parade")
  expect tab.is_visible("Play") and tab.value("Pace") == "brisk"
}

test "moving by hand pauses, and stays on the street" {
  tab = open_tab("/")
  tab.click("Play")
  wait(2s)
  tab.click("Rewind to the start")
  tab.click("Back 1 m")
  wait(2s)
  expect tab.value("Position") == "0" and tab.is_visible("Play")
}

test "planting pauses, planting twice makes one flag, and rewinding keeps them all" {
  tab = open_tab("/")
  tab.type("Position", "28")
  tab.click("Play")
  wait(1300ms)
  tab.double_click("Plant a flag")
  wait(3s)
  expect tab.value("Position") == "30"
  tab.type("Position", "10")
  tab.click("Plant a flag")
  tab.click("Rewind to the start")
  expect tab.texts(css(".flags li")) == ["Flag 1 at 10 m", "Flag 2 at 30 m"]
  expect tab.texts(css(".flag[transform='translate(580 328)']")) == ["2"]
  expect tab.count(css(".flag-line[d='M30 0v100']")) == 3
}

test "a flag in the list can be gone back to, or pulled" {
  tab = open_tab("/")
  plant(tab, [10, 30])
  tab.click("Flag 1 at 10 m")
  expect tab.value("Position") == "10"
  tab.click("Pull the flag at 30 m")
  expect tab.texts(css(".flags li")) == ["Flag 1 at 10 m"] and tab.count(css(".flag")) == 1
}

test "each street keeps its own place and flags, and changing streets pauses" {
  tab = open_tab("/")
  plant(tab, [10])
  tab.click("Play")
  tab.click("Plum Parade")
  wait(3s)
  expect tab.value("Position") == "0" and tab.count(css(".flag")) == 0
  tab.click("Marigold Lane")
  expect tab.value("Position") == "10" and tab.texts(css(".flags li")) == ["Flag 1 at 10 m"]
}

test "a reload clears and covers every street" {
  tab = open_tab("/")
  plant(tab, [10])
  tab.click("Plum Parade")
  plant(tab, [17])
  peel_back(tab)
  tab.reload()
  for street in ["Marigold Lane", "Plum Parade"] {
    tab.click(street)
    expect tab.value("Position") == "0" and tab.count(css(".route, .flag")) == 0
  }
}

test "the sound starts off, and the replay goes on as usual with it" {
  tab = open_tab("/")
  expect tab.attribute("Sound", "aria-pressed") == "false"
  tab.click("Sound")
  tab.click("Play")
  wait(2s)
  expect tab.attribute("Sound", "aria-pressed") == "true" and tab.value("Position") == "3"
}

test "the walk doesn't run on behind a dialog" {
  tab = open_tab("/")
  tab.click("Play")
  tab.click(each("Help", "Logbook"))
  tab.click("Close")
  expect tab.is_visible("Play")
}

test "random use never breaks the page" {
  set_time_limit(120s)
  open_tab("/").run_random_steps(80)
}
