import test_tabs { css, open_tab }
import ./page_helpers { peel_back, plant }

with test_tabs

test "each flag and each missed trap gets a note, in order down the street" {
  tab = open_tab("/")
  tab.click("Carnival Street")
  plant(tab, [25, 3, 8, 28])
  peel_back(tab)
  expect tab.texts(css(".flag-note h3")) == [
    "Flag 1: False alarm",
    "Flag 2: Fair doubt",
    "Flag 3: Right, but late",
    "Flag 4: Already called",
    "Missed trap",
  ]
  expect tab.texts(css(".summary")) == [
    "0 of 2 traps caught in time, 1 flagged late. 1 false alarm. You found the cable in 0 of 1 trap.",
  ]
  expect tab.texts(css(".stars")) == ["★☆☆"] and tab.is_focused(css("#debrief"))
  expect tab.texts(css(".tone-poor h3")) == ["Flag 1: False alarm", "Missed trap"]
  tab.click(css(".flag-note button", text: "Go to 45 m"))
  expect tab.value("Position") == "45" and tab.texts(css(".flag-note.here h3")) == ["Missed trap"]
}

test "a note quotes the figures that were on the dials" {
  tab = open_tab("/")
  tab.type("Position", "24")
  before = tab.texts(css(".figure"))
  plant(tab, [29])
  after = tab.texts(css(".figure"))
  peel_back(tab)
  expect tab.texts(css(".flag-note dd"))
    == [0, 1, 2].map(index => "{before[index]} → {after[index]}")

  // At the end the cable is 490 cm from the houses, and the branch 215.
  expect tab.texts(css(".buried")) == [
    "You stopped 2 m after the signal strayed. "
      + "A joint at 27 m passed 56% of the cable's current to a branch cable. "
      + "The paint followed that from 27 to 60 m, and was up to 2.8 m off.",
  ]
  expect tab.texts(css(".summary"))
    == ["1 of 1 trap caught in time. No false alarms. You found the cable in 0 of 1 trap."]
}

test "a flag on the first step of a sag is a good call, and its note shows that step" {
  tab = open_tab("/")
  tab.click("Tangerine Terrace")
  tab.type("Position", "25")
  before = tab.texts(css(".figure"))
  plant(tab, [26])
  after = tab.texts(css(".figure"))
  peel_back(tab)
  expect tab.texts(css(".stars, .flag-note h3")) == ["★★★", "Flag 1: Good call"]
  expect tab.texts(css(".seen")) == ["From 25 to 26 m the current fell 8%."]
  expect tab.texts(css(".flag-note dd"))
    == ["{before[0]} → {after[0]}", "78.6 mA → 72.6 mA", "{before[2]} → {after[2]}"]
  expect tab.texts(css(".buried"))[0].starts_with("You stopped 11 m before the signal strayed.")
}

test "a good call on the last good dot opens with the jolt, and keeps its own figures" {
  tab = open_tab("/")
  plant(tab, [26])
  peel_back(tab)
  expect tab.texts(css(".flag-note h3")) == ["Flag 1: Good call"]
  expect tab.texts(css(".flag-note dd"))[1] == "81.4 mA → 78.9 mA"
  expect tab.texts(css(".seen")) == [
    "From 26 to 27 m the current fell 44%. That was the clue, and you flagged the last good dot. "
      + "From 21 to 26 m neither the current nor the depth changed sharply.",
  ]
}

test "each last good dot is told of its own trap's jolt" {
  tab = open_tab("/")
  tab.click("Carnival Street")
  plant(tab, [15, 44])
  peel_back(tab)
  expect tab.texts(css(".stars")) == ["★★★"]
  [first, second] = tab.texts(css(".seen")) else panic("there should be two notes")
  expect first.starts_with("From 15 to 16 m the current fell 37%.")
  expect second.starts_with("From 44 to 45 m the depth jumped by 35 cm.")
}

test "neither an earlier good call nor a second flag on the last good dot is told of the jolt" {
  tab = open_tab("/")
  tab.click("Tangerine Terrace")
  plant(tab, [27, 36])
  peel_back(tab)
  expect tab.texts(css(".flag-note h3")) == ["Flag 1: Good call", "Flag 2: Already called"]
  expect tab.texts(css(".seen"))
    == ["From 22 to 27 m the current fell 18%.", "From 31 to 36 m the current fell 36%."]
}

test "the trouble-free walk is best left without a flag" {
  tab = open_tab("/")
  tab.click("Bluebell Walk")
  peel_back(tab)
  expect tab.texts(css(".stars")) == ["★★★"] and tab.count(css(".flag-note")) == 0
  expect tab.has_text(css(".summary"), "A trouble-free walk")
}

test "two flags on the trouble-free walk earn no star, and she's told why the paint was good" {
  tab = open_tab("/")
  tab.click("Bluebell Walk")
  plant(tab, [9, 25])
  peel_back(tab)
  expect tab.texts(css("#debrief h2, .stars, .summary")) == [
    "Worth another walk",
    "☆☆☆",
    "A trouble-free walk: the paint never left the cable. 2 false alarms.",
  ]
  expect tab.texts(css("#debrief + p")) == [
    "A cable can bend, and its signal can fade, with nothing wrong. "
      + "Neither the current nor the depth ever jolted here, so the paint deserved your trust.",
  ]
}

test "a late flag and a false alarm earn two stars, and the late one's note opens with the clue" {
  tab = open_tab("/")
  tab.click("Plum Parade")
  plant(tab, [5, 30])
  peel_back(tab)
  expect tab.texts(css("#debrief h2, .stars, .summary")) == [
    "Nearly there",
    "★★☆",
    "0 of 1 trap caught in time, 1 flagged late. 1 false alarm. You found the cable in 0 of 1 trap.",
  ]
  expect tab.texts(css(".seen"))[1].starts_with(
    "From 16 to 17 m the current fell 55% and the depth jumped by 37 cm, "
      + "while the signal grew stronger. That was the clue."
  )
}

test "the praise goes with the stars" {
  (flag, told) = each((27, "Spot on! ★★★"), (40, "Nearly there ★★☆"), (5, "Worth another walk ☆☆☆"))
  tab = open_tab("/")
  plant(tab, [flag])
  peel_back(tab)
  expect tab.texts(css("#debrief h2, .stars")).join(" ") == told
}

test "a double click on the reveal doesn't land on the button that clears her flags" {
  set_time_limit(120s)
  tab = open_tab("/")
  plant(tab, [27])
  tab.click("Skip to the end")
  tab.double_click("Peel back the street")
  expect tab.texts(css(".flag-note h3")) == ["Flag 1: Good call"]
}
