// A tap can make the page jump, and put another control under her finger. These need layout, so
// they run in Chromium.
import test_tabs { BrowserTab, css, wait }
import ./page_helpers {
  is_told_sweep_stays, open_touch_screen, peel_back, peg, plant, sweeps_left, under_pointer,
}

with test_tabs

fn middle_of(tab: BrowserTab, target: Str) -> (F64, F64) {
  box = tab.bounding_box(target)
  (box.x + box.width / 2.0, box.y + box.height / 2.0)
}

// This touches a spot of the screen, whatever has come to be there.
fn touch(tab: BrowserTab, spot: (F64, F64)) {
  page = tab.bounding_box(css(".page"))
  tab.finger_down(css(".page"), spot.0 - page.x, spot.1 - page.y)
}

fn tap_at(tab: BrowserTab, spot: (F64, F64)) {
  touch(tab, spot)
  tab.finger_up()
}

test "on a phone, a second tap on Sweep costs her neither her flag nor her place" {
  set_time_limit(120s)
  (width, height) = each((360, 700), (360, 640), (390, 740), (390, 780), (412, 760))
  tab = open_touch_screen(width, height)
  plant(tab, [27])
  tab.type("Position", "40")
  expect tab.bounding_box(css(".page")).y == 0.0
  spot = middle_of(tab, "Sweep")
  tap_at(tab, spot)
  wait(500ms)
  tap_at(tab, spot)
  expect tab.value("Position") == "40" and tab.texts(css(".flags li")) == ["Flag 1 at 27 m"]
  expect sweeps_left(tab) == "2 left" and tab.texts(css(".sweeps small")) == ["no peg"]
  expect not is_told_sweep_stays(tab)
  card = tab.bounding_box(css(".sweep"))
  expect 0.0 <= card.y and card.y + card.height <= F64(height) and under_pointer(tab)[0] == "2.3 m"
}

// Every button that turns the page to something else.
table Jumper   | label: Str {
  sweep        | "Sweep"
  listed_sweep | "Sweep 1 at 20 m"
  pull_peg     | "Pull the peg"
  peel_back    | "Peel back the street"
  note         | "Go to 20 m"
}

// She has flags and a peg to lose, and the button is ready to press.
fn prepare(tab: BrowserTab, jumper: Jumper) {
  plant(tab, [5, 27])
  peg(tab, [(20, 50)])
  wait(1200ms)
  match jumper {
    :sweep | :listed_sweep => tab.type("Position", "40")
    :pull_peg => {}
    :peel_back => tab.type("Position", "60")
    :note => peel_back(tab)
  }
}

// This scrolls the page until the target is as near to that height in the window as it can be.
fn scroll_until(tab: BrowserTab, target: Str, y: F64) {
  tab.focus(target)
  tab.scroll_by(target, 0.0, middle_of(tab, target).1 - y)
  wait(1200ms)
}

test "wherever a button takes the page, more taps on that spot within a second change nothing" {
  set_time_limit(240s)
  (width, height) = each((320, 480), (412, 760), (667, 375), (1366, 650))
  jumper = each(Jumper.all)

  // In the widest window only the panel scrolls, and its foot is behind the slice.
  y = if width > 1000 { height / 2 } else { each(30, height / 2, height - 30) }
  tab = open_touch_screen(width, height)
  prepare(tab, jumper)
  scroll_until(tab, jumper.label, F64(y))
  (before, spot) = (tab.screen(), middle_of(tab, jumper.label))
  tap_at(tab, spot)
  after = tab.screen()
  expect after != before
  for _ in 0..2 {
    wait(500ms)
    tap_at(tab, spot)
    expect tab.screen() == after
  }
}

// At this size the first tap on Sweep leaves the sweep's curve under her finger.
fn sweep_on_small_phone() -> (BrowserTab, (F64, F64)) {
  tab = open_touch_screen(320, 480)
  tab.type("Position", "40")
  scroll_until(tab, "Sweep", 300.0)
  spot = middle_of(tab, "Sweep")
  tap_at(tab, spot)
  wait(500ms)
  (tab, spot)
}

test "a second tap changes nothing if it's a little to one side, slow to lift, or a click" {
  set_time_limit(120s)
  (tab, spot) = sweep_on_small_phone()
  tap_at(tab, (spot.0 + 20.0, spot.1 - 20.0))
  page = tab.bounding_box(css(".page"))
  tab.point_at(css(".page"), spot.0 - page.x, spot.1 - page.y)
  tab.pointer_down()
  tab.pointer_up()
  wait(450ms)
  touch(tab, spot)
  wait(250ms)
  tab.finger_up()
  expect under_pointer(tab)[0] == "2.3 m" and tab.is_focused("Pointer")

  // By now she means it.
  tap_at(tab, spot)
  expect under_pointer(tab)[0] != "2.3 m"
}

test "the rest of the screen works straight after a tap on Sweep" {
  set_time_limit(120s)
  (tab, _) = sweep_on_small_phone()
  tap_at(tab, middle_of(tab, "Peg the cable"))
  expect tab.texts(css(".sweeps small")) == ["peg 2.3 m across"]
}

test "where the page doesn't jump, the next button works straight after a tap on Sweep" {
  set_time_limit(120s)
  tab = open_touch_screen(1366, 650)
  next = tab.bounding_box("Plant a flag")
  for x in [next.x - 12.0, next.x + 12.0] { tap_at(tab, (x, next.y + 20.0)) }
  expect sweeps_left(tab) == "2 left" and tab.texts(css(".flags li")) == ["Flag 1 at 0 m"]
}

test "asking again at a swept meter makes the page jump too, and a second tap changes nothing" {
  set_time_limit(120s)
  (tab, _) = sweep_on_small_phone()
  wait(2s)
  scroll_until(tab, "Sweep", each(220.0, 300.0, 450.0))
  (before, spot) = (tab.screen(), middle_of(tab, "Sweep"))
  tap_at(tab, spot)
  wait(500ms)
  expect middle_of(tab, "Sweep") != spot
  tap_at(tab, spot)
  expect tab.screen() == before
}
