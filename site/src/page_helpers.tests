// Helpers with which page tests drive the page and read it back.
import test_tabs { BrowserTab, css, open_blank_tab }

pub const mystery_tab = css("[role=tab]", showing: "Mystery")

// A test that calls this runs in Chromium, where a low frame rate makes its waits cheaper.
pub fn open_touch_screen(width: Int, height: Int) -> BrowserTab {
  tab = open_blank_tab()
  tab.add_touch_screen()
  tab.resize(width, height)
  tab.set_frame_rate(10)
  tab.visit("/")
  tab
}

pub fn open_mystery_street(tab: BrowserTab, number: Int) {
  tab.click(mystery_tab)
  submit_number(tab, "{number}")
}

// For when the mystery street's tab is open already. She can type anything.
pub fn submit_number(tab: BrowserTab, typed: Str) {
  tab.type("No.", typed)
  tab.click("Open")
}

pub fn attribute_of(tab: BrowserTab, selector: Str, name: Str) -> Text {
  tab.attribute(css(selector), name) else panic("there's no such attribute")
}

// The number that some text begins with.
pub fn number_in(text: Str) -> F64 { text.cut(' ').0.to_float() else panic("that isn't a number") }

// The dials' signal, current and depth.
pub fn dials(tab: BrowserTab) -> List<F64> {
  tab.texts(css(".figure")).map(text => number_in(text))
}

pub fn points_of(tab: BrowserTab, selector: Str) -> List<(F64, F64)> {
  attribute_of(tab, selector, "points").split(' ').list().map(point => {
    (x, y) = point.cut(',')
    (number_in(x), number_in(y else ""))
  })
}

pub fn plant(tab: BrowserTab, meters: [Int]) {
  for meter in meters {
    tab.type("Position", "{meter}")
    tab.click("Plant a flag")
  }
}

pub fn take_sweep(tab: BrowserTab, meter: Int) {
  tab.type("Position", "{meter}")
  tab.click("Sweep")
}

// Each peg is a meter to sweep at, and a place in that sweep.
pub fn peg(tab: BrowserTab, pegs: [(Int, Int)]) {
  for (meter, place) in pegs {
    take_sweep(tab, meter)
    tab.type("Pointer", "{place}")
    tab.click("Peg the cable")
  }
}

pub fn sweeps_left(tab: BrowserTab) -> Text { tab.texts(css("#sweeps-left"))[0] }

// The pointer's place, and the signal, current and depth there. It's empty if no sweep is shown.
pub fn under_pointer(tab: BrowserTab) -> List<Text> { tab.texts(css(".sweep .place, .sweep dd")) }

// Undo's message shows, and in a place that a screen reader announces.
pub fn is_told_sweep_stays(tab: BrowserTab) -> Bool {
  tab.texts(css("[role=status]")).has("A sweep can't be taken back.")
}

pub fn peel_back(tab: BrowserTab) {
  tab.click("Skip to the end")
  tab.click("Peel back the street")
}
