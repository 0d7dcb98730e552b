// A tap can make the page jump, and put another control under her finger. These need layout, so
// they run in Chromium.
import test_tabs { BrowserTab, css, open_blank_tab, wait }
import ./reading { plant, sweeps_left, under_pointer }

with test_tabs

fn open_touch_screen(width: Int, height: Int) -> BrowserTab {
  tab = open_blank_tab()
  tab.add_touch_screen()
  tab.resize(width, height)
  tab.visit("/")
  tab
}

fn middle_of(tab: BrowserTab, target: Str) -> (F64, F64) {
  box = tab.bounding_box(target)
  (box.x + box.width / 2.0, box.y + box.height / 2.0)
}

// This touches a spot of the screen, whatever has come to be there.
fn touch(tab: BrowserTab, spot: (F64, F64)) {
  page = tab.bounding_box(css(".page"))
  tab.finger_down(css(".page"), spot.0 - page.x, spot.1 - page.y)
}

fn tap_at(tab: BrowserTab, spot: (F64, F64)) {
  touch(tab, spot)
  tab.finger_up()
}

test "on a phone, a second tap on Sweep costs her neither her flag nor her place" {
  set_time_limit(120s)
  (width, height) = each((360, 700), (360, 640), (390, 740), (390, 780), (412, 760))
  tab = open_touch_screen(width, height)
  plant(tab, [27])
  tab.type("Position", "40")
  expect tab.bounding_box(css(".page")).y == 0.0
  spot = middle_of(tab, "Sweep")
  tap_at(tab, spot)
  wait(500ms)
  tap_at(tab, spot)
  expect tab.value("Position") == "40" and tab.texts(css(".flags li")) == ["Flag 1 at 27 m"]
  expect sweeps_left(tab) == "2 left" and tab.texts(css(".sweeps small")) == ["no peg"]
  card = tab.bounding_box(css(".sweep"))
  expect 0.0 <= card.y and card.y + card.height <= F64(height) and under_pointer(tab)[0] == "2.3 m"
}
