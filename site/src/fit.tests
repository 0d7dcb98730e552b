// These need layout, so they run in Chromium.
import test_tabs { BoundingBox, BrowserTab, css, open_blank_tab, open_tab, wait }
import ./page_helpers {
  mystery_tab, open_mystery_street, open_touch_screen, peel_back, peg, plant, take_sweep,
}

with test_tabs

fn is_between(tab: BrowserTab, selector: Str, top: F64, bottom: F64) -> Bool {
  box = tab.bounding_box(css(selector))
  top <= box.y and box.y + box.height <= bottom
}

fn open_window(width: Int, height: Int) -> BrowserTab {
  tab = open_blank_tab()
  tab.resize(width, height)
  tab.visit("/")
  tab
}

fn open_short_window() -> BrowserTab { open_window(1366, 650) }

test "in a short window a sweep moves nothing, and hides neither her nor her peg" {
  set_time_limit(120s)
  tab = open_short_window()
  instruments = tab.bounding_box(css(".instruments"))
  peg(tab, [(each(0, 26, 27, 60), 50)])
  wait(1s)
  expect tab.bounding_box(css(".instruments")) == instruments
  expect is_between(tab, ".sweep", 0.0, instruments.y)
  expect is_between(tab, ".instrument:last-child", 0.0, 650.0)
  for part in [".locator", ".peg"] {
    expect not tab.bounding_box(css(".sweep")).overlaps(tab.bounding_box(css(part)))
  }
}

test "in a short window each note is whole when she tabs to it, even beside a sweep" {
  set_time_limit(120s)
  tab = open_short_window()
  tab.click("Carnival Street")
  plant(tab, [15, 55])
  peg(tab, [(8, 0), (23, 23), (60, 11)])
  peel_back(tab)
  tab.focus("Walk it again")
  (top, bottom) = (tab.bounding_box(css("aside")).y, tab.bounding_box(css(".cutaway")).y)
  expect tab.count(css("ol li")) == 7 and top >= 0.0
  expect is_between(tab, "ol li:first-child", top, bottom)
  for _ in 0..7 {
    tab.press("tab")
    expect is_between(tab, "ol li:focus-within", top, bottom)
  }
}

test "tabbing to a note brings it out from behind the slice" {
  set_time_limit(120s)
  tab = open_tab("/")
  plant(tab, [3, 8, 25, 28])
  peel_back(tab)
  for _ in 0..5 { tab.press("tab") }
  expect tab.is_focused("Go to 28 m")
  expect not tab.bounding_box("Go to 28 m").overlaps(tab.bounding_box(css(".cutaway")))
}

test "each button in the panel's list is in view when she tabs to it, before the reveal and after" {
  set_time_limit(120s)
  (is_open, height) = (each(false, true), each(800, 700))
  tab = open_tab("/")
  tab.resize(1280, height)
  tab.click("Plum Parade")
  for _ in 0..10 {
    tab.press("f")
    tab.press_in("Position", "right")
  }

  if is_open { peel_back(tab) }

  // Here the slice lists three lines, which is as tall as it gets.
  tab.type("Position", "50")
  pinned = css("aside > :last-child")
  tab.focus(css("aside li:first-child button:first-of-type"))
  for _ in 0..tab.count(css("aside li button")) {
    focused = tab.bounding_box(css("aside li :focus"))
    expect focused.y >= 0.0 and focused.y + focused.height <= tab.bounding_box(pinned).y
    tab.press("tab")
  }
}

test "the page fits a phone, and the locator stays in view" {
  tab = open_tab("/")
  tab.resize(390, 800)
  for meter in [0, 30, 60] {
    tab.type("Position", "{meter}")
    wait(1s)
    expect 0.0 <= tab.bounding_box(css(".locator")).x <= 360.0
  }

  tab.click("Peel back the street")
  expect tab.bounding_box(css(".scene")).y >= 0.0
  expect not tab.overflows_horizontally(css("html"))
}

test "on a phone a sweep comes into view, and a finger moves its pointer" {
  set_time_limit(120s)
  tab = open_touch_screen(360, 640)
  take_sweep(tab, 40)
  expect is_between(tab, ".sweep", 0.0, 640.0)

  // The page went no further than it had to, so the sweep is at the window's foot.
  expect is_between(tab, ".actions", 580.0, 640.0)
  plot = tab.bounding_box(css(".plot"))
  tab.finger_down(css(".plot"), plot.width * 23.0 / 60.0, 50.0)
  tab.finger_move(css(".plot"), plot.width * 49.0 / 60.0, 50.0)
  tab.finger_up()
  tab.tap("Peg the cable")
  expect tab.texts(css(".sweeps small")) == ["peg 4.9 m across"]
  expect not tab.overflows_horizontally(css("html"))
  peel_back(tab)
  tab.tap("Go to 40 m")
  expect is_between(tab, ".sweep", 0.0, 640.0) and not tab.overflows_horizontally(css("html"))
}

test "Undo is in view beside a sweep, in a short window and on a phone" {
  set_time_limit(120s)
  (width, height) = each((1366, 650), (360, 640))
  tab = open_touch_screen(width, height)
  peg(tab, [(40, 49), (40, 23)])
  expect is_between(tab, ".undo", 0.0, F64(height)) and is_between(tab, ".sweep", 0.0, F64(height))
  expect not tab.overflows_horizontally(css("html"))
  tab.tap("Undo")
  expect tab.texts(css(".sweeps small")) == ["peg 4.9 m across"]
}

test "Undo's message is in view wherever she has scrolled, and moves no button" {
  set_time_limit(120s)
  (width, height) = each((1366, 650), (1024, 640), (667, 375), (360, 640), (320, 640))
  tab = open_tab("/")
  tab.resize(width, height)
  take_sweep(tab, 40)
  tab.focus(each("Help", "Pointer", "Sweep 1 at 40 m"))
  buttons = tab.bounding_boxes(css("button"))
  tab.press("ctrl+z")
  wait(1s)
  message = tab.bounding_box(css(".undo-message p"))
  expect is_between(tab, ".undo-message p", 0.0, F64(height))
  expect 0.0 <= message.x and message.x + message.width <= F64(width)
  expect tab.bounding_boxes(css("button")) == buttons

  // She can scroll anything under it, but where Sweep leaves her it covers none of these.
  covered = tab.bounding_boxes(css(".dashboard button")).filter(button => button.overlaps(message))
  expect covered == [] or not tab.is_focused("Pointer")
}

test "Undo works by keyboard alone, and the keys go on working once it's disabled" {
  set_time_limit(120s)
  tab = open_short_window()
  tab.press_in("Plant a flag", "enter")
  tab.press("tab")
  expect tab.is_focused("Undo") and is_between(tab, ".undo", 0.0, 650.0)
  tab.press("enter")
  expect tab.count(css(".flag")) == 0 and tab.is_disabled("Undo")
  for key in ["right", "f"] { tab.press(key) }
  expect tab.texts(css(".flags li")) == ["Flag 1 at 1 m"]
}

test "the keys go on working when Ctrl+Z disables or removes the button that has the focus" {
  set_time_limit(120s)
  tab = open_short_window()
  plant(tab, [5, 9])
  peg(tab, [(9, 30)])
  expect is_between(tab, ".undo", 0.0, 650.0)
  tab.press_in("Pull the peg", "ctrl+z")
  for _ in 0..2 { tab.press("ctrl+z") }
  expect tab.count(css(".peg")) == 0 and tab.texts(css(".flags li")) == ["Flag 1 at 5 m"]
  tab.press_in("Pull the flag at 5 m", "ctrl+z")
  tab.press("f")
  expect tab.texts(css(".flags li")) == ["Flag 1 at 9 m"]
}

// All of the box is in the window, and in the row of tabs, which would otherwise cut it off.
fn shows_whole(tab: BrowserTab, box: BoundingBox, width: Int) -> Bool {
  row = tab.bounding_box(css("[role=tablist]"))
  max(row.x, 0.0) <= box.x
    and box.x + box.width <= min(row.x + row.width, F64(width))
    and row.y <= box.y
    and box.y + box.height <= row.y + row.height
}

test "she can see the mystery street's tab, and reach it by mouse or by finger" {
  set_time_limit(120s)
  (width, height, is_touch) =
    each((1024, 640, false), (1024, 768, true), (667, 375, true), (320, 640, true))
  tab = if is_touch { open_touch_screen(width, height) } else { open_window(width, height) }
  expect shows_whole(tab, tab.bounding_box(mystery_tab), width)
  expect is_between(tab, "[role=tablist]", 0.0, F64(height))
  if is_touch { tab.tap(mystery_tab) } else { tab.click(mystery_tab) }
  expect tab.is_visible("Another")
}

test "at any width from 320 px, all seven streets' names show whole" {
  set_time_limit(240s)
  tab = open_tab("/")

  // This has as long a name as any.
  open_mystery_street(tab, 888)
  for width in List.filled_by(56, step => 320 + step * 20) + [641, 1001, 1024, 1920] {
    tab.resize(width, 650)
    names = tab.bounding_boxes(css("[role=tab]"))
    expect names.size == 7 and names.all(name => shows_whole(tab, name, width))
    expect not tab.overflows_horizontally(css("html, [role=tab]"))
  }
}
