import test_tabs { css, open_tab }
import ./page_helpers { attribute_of, dials, number_in, points_of }

with test_tabs

test "there's a dot of paint for each meter walked, over the line that's followed" {
  tab = open_tab("/")
  expect tab.count(css(".paint")) == 1
  tab.type("Position", "20")
  expect tab.count(css(".paint")) == 21

  // The cable is 240 cm from the houses, which is at 198 in the picture.
  expect 196.0 <= number_in(attribute_of(tab, ".paint[cx='450']", "cy")) <= 200.0

  // This cable has swerved out to 440 cm by 34 m.
  tab.click("Bluebell Walk")
  tab.click("Skip to the end")
  expect 268.0 <= number_in(attribute_of(tab, ".paint[cx='632']", "cy")) <= 272.0
}

// The soil leaves 90 × 0.995²⁷ = 78.6 mA by the joint, and the branch takes 56% of it, or 44.0 mA.
// Both lines are 80 cm down, so the signal is 78,600 / 80 / 15.
test "the dials read the line that's followed" {
  tab = open_tab("/")
  tab.type("Position", "27")
  [signal, current, depth] = dials(tab) else panic("there should be three dials")
  expect signal == 65.0 and 43.5 <= current <= 44.5 and 78.0 <= depth <= 82.0
  expect attribute_of(tab, ".gauge-signal .needle", "style").contains("117deg")
}

test "each chart plots its own readings, as far as she has come" {
  tab = open_tab("/")
  tab.type("Position", "27")
  signal = points_of(tab, ".gauge-signal .trace")
  expect signal.size == 28 and signal[0] == (0.0, 25.0) and signal[27] == (27.0, 35.0)
  current = points_of(tab, ".gauge-current .trace")
  expect 20.2 <= current[26].1 <= 21.8 and 55.5 <= current[27].1 <= 56.5
  expect points_of(tab, ".gauge-depth .trace").all(point => 48.7 <= point.1 <= 51.3)
}

test "the logbook has the readings so far, with the newest first" {
  tab = open_tab("/")
  first = tab.texts(css(".figure"))
  tab.click("Skip to the end")
  tab.type("Position", "1")
  second = tab.texts(css(".figure"))
  tab.click("Logbook")
  expect tab.texts(css("tbody td")).filter(text => text != "") == ["1 m"] + second + ["0 m"] + first
}

test "a click on a heading sorts the logbook, and a second reverses it" {
  tab = open_tab("/")
  tab.click("Tangerine Terrace")
  tab.type("Position", "38")
  tab.click("Logbook")
  for wanted in ["36 m, 29.8 mA, 35 m, 32.6 mA", "1 m, 89.8 mA, 0 m, 89.5 mA"] {
    tab.click(css("th button", showing: "Current"))
    cells = tab.texts(css("tbody td")).filter(text => text.ends_with(" m") or text.ends_with(" mA"))
    expect cells[..4].join(", ") == wanted
  }
}
