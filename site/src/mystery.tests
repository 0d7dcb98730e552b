import test_tabs { css, open_tab }
import ./page_helpers {
  attribute_of, open_mystery_street, peel_back, plant, points_of, submit_number,
}
import ./rules/gauges { Gauge }
import ./rules/mystery { mystery_street }

with test_tabs

test "two trainees who type the same number walk the same street" {
  traces = [42, 42, 43].map(number => {
    tab = open_tab("/")
    open_mystery_street(tab, number)
    tab.click("Skip to the end")
    attribute_of(tab, ".gauge-current .trace", "points")
  })

  expect traces[0] == traces[1] and traces[0] != traces[2]
}

// rules/mystery.tests pins the streets down in native code, but the page makes them in JavaScript.
test "a number gives the page the street that's pinned down, whichever was open before" {
  tab = open_tab("/")
  open_mystery_street(tab, 42)
  for number in [1, 999, 500, 1] {
    submit_number(tab, "{number}")
    tab.click("Skip to the end")
    readings = mystery_street(number).readings
    for gauge in Gauge.all {
      expect points_of(tab, ".gauge-{gauge.name} .trace").map(point => point.1.to_fixed(1))
        == readings.map(reading => gauge.chart_y(reading).to_fixed(1))
    }
  }
}

test "a bad number, or the same one again, leaves her flags alone" {
  tab = open_tab("/")
  open_mystery_street(tab, 42)
  plant(tab, [20])
  for number in ["", "0", "1000", "4x", "42"] {
    submit_number(tab, number)
    expect tab.is_visible("Pick a number from 1 to 999.") == (number != "42")
    expect tab.is_visible("Mystery No. 42") and tab.count(css(".flag")) == 1
  }
}

test "another street starts covered, and its number is shown" {
  tab = open_tab("/")
  open_mystery_street(tab, 42)
  plant(tab, [20])
  peel_back(tab)
  tab.click("Another")
  expect tab.is_focused("Another")
  expect tab.value("No.") != "42" and tab.is_visible("Mystery No. {tab.value("No.")}")
  expect tab.count(css(".route, .flag")) == 0 and tab.value("Position") == "0"
}

test "her flags are still there after a look at another mystery street" {
  tab = open_tab("/")
  open_mystery_street(tab, 42)
  plant(tab, [20])
  tab.click("Another")
  submit_number(tab, "42")
  expect tab.texts(css(".flags li")) == ["Flag 1 at 20 m"] and tab.value("Position") == "20"
}

test "a flag where the signal comes back is explained by that, and the next trap is still missed" {
  tab = open_tab("/")
  open_mystery_street(tab, 6)
  plant(tab, [15, 36])
  peel_back(tab)
  expect tab.texts(css(".flag-note h3"))
    == ["Flag 1: Good call", "Flag 2: Fair doubt", "Missed trap"]
  expect tab.texts(css(".flag-note button")) == ["Go to 15 m", "Go to 36 m", "Go to 48 m"]
  expect tab.texts(css(".buried"))[1]
    .ends_with("The signal came back to the cable from a gas main at 36 m.")
  expect tab.texts(css(".summary"))
    == ["1 of 2 traps caught in time. No false alarms. You found the cable in 0 of 1 trap."]
  expect tab.texts(css(".stars")) == ["★☆☆"]
}
