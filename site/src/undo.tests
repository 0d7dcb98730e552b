import test_tabs { BrowserTab, css, open_tab, wait }
import ./page_helpers {
  is_told_sweep_stays, open_mystery_street, peel_back, peg, plant, sweeps_left, take_sweep,
  under_pointer,
}

with test_tabs

fn flags(tab: BrowserTab) -> List<Text> {
  listed = tab.texts(css(".flags li"))
  expect tab.count(css(".flag")) == listed.size
  listed
}

fn pegs(tab: BrowserTab) -> List<Text> {
  listed = tab.texts(css(".sweeps small"))
  expect tab.count(css(".peg")) == listed.count(text => text != "no peg")
  listed
}

test "Undo takes back her latest flag, wherever she is, and it costs no star" {
  tab = open_tab("/")
  expect tab.is_disabled("Undo")
  plant(tab, [27, 10])
  tab.type("Position", "35")
  tab.click("Undo")
  expect tab.value("Position") == "35" and flags(tab) == ["Flag 1 at 27 m"]
  peel_back(tab)
  expect tab.texts(css(".stars")) == ["★★★"] and tab.has_text(css(".summary"), "No false alarms.")
}

test "each Undo goes back one change, and F on a flag isn't one" {
  tab = open_tab("/")
  plant(tab, [10, 27])
  tab.press("f")
  tab.click("Pull the flag at 10 m")
  tab.click("Undo")
  expect flags(tab) == ["Flag 1 at 10 m", "Flag 2 at 27 m"]
  tab.click("Undo")
  expect flags(tab) == ["Flag 1 at 10 m"]
  tab.click("Undo")
  expect flags(tab) == [] and tab.is_disabled("Undo")
}

test "Ctrl+Z or Cmd+Z on the pointer puts the peg back, and leaves the pointer" {
  tab = open_tab("/")
  peg(tab, [(40, 49), (40, 23)])
  tab.press_in("Pointer", each("ctrl+z", "meta+z"))
  expect pegs(tab) == ["peg 4.9 m across"]
  expect under_pointer(tab)[0] == "2.3 m" and tab.is_focused("Pointer")
  peel_back(tab)
  expect tab.texts(css(".peg-note h3")) == ["Peg: Found it"]
  expect tab.has_text(css(".peg-note p"), "is 0 cm from the cable")
}

test "flags and pegs are undone in one order, and pegging the same place isn't a change" {
  tab = open_tab("/")
  tab.click("Peppermint Row")
  peg(tab, [(50, 11), (50, 11)])
  plant(tab, [34])
  tab.type("Position", "50")
  tab.click("Pull the peg")
  tab.click("Rewind to the start")
  for (flag_count, pegged) in [(1, "peg 1.1 m across"), (0, "peg 1.1 m across"), (0, "no peg")] {
    tab.click("Undo")
    expect flags(tab).size == flag_count and pegs(tab) == [pegged] and tab.value("Position") == "0"
  }

  tab.click("Undo")
  expect tab.texts(css(".sweeps button")) == ["Sweep 1 at 50 m"] and tab.is_disabled("Undo")
}

test "each street remembers its own changes" {
  tab = open_tab("/")
  open_mystery_street(tab, 6)
  plant(tab, [15])
  open_mystery_street(tab, 7)
  expect tab.is_disabled("Undo")
  plant(tab, [20])
  tab.click("Plum Parade")
  plant(tab, [17])
  for (number, meter) in [(some(6), 15), (some(7), 20), (none, 17)] {
    if number is some(mystery) {
      open_mystery_street(tab, mystery)
    } else {
      tab.click("Plum Parade")
    }

    expect flags(tab) == ["Flag 1 at {meter} m"]
    tab.click("Undo")
    expect flags(tab) == []
  }
}

test "Undo pauses the replay, and does nothing behind the help" {
  tab = open_tab("/")
  tab.click("Bluebell Walk")
  plant(tab, [5])
  tab.click("Play")
  wait(1900ms)
  tab.press("ctrl+z")
  wait(3s)
  expect flags(tab) == [] and tab.value("Position") == "8" and tab.is_visible("Play")
  tab.press("f")
  tab.click("Help")
  expect tab.texts(css("dialog dt")).has("Undo")
  tab.press("ctrl+z")
  tab.click("Close")
  expect flags(tab) == ["Flag 1 at 8 m"]
}

test "walking it again forgets her changes" {
  tab = open_tab("/")
  plant(tab, [10])
  tab.click("Pull the flag at 10 m")
  plant(tab, [27])
  peel_back(tab)
  tab.click("Walk it again")
  expect flags(tab) == [] and tab.is_disabled("Undo")
  for _ in 0..3 {
    tab.press("ctrl+z")
    expect flags(tab) == []
  }
}

test "with nothing to undo, Ctrl+Z doesn't even pause" {
  tab = open_tab("/")
  tab.click("Play")
  tab.press("ctrl+z")
  wait(1300ms)
  expect tab.value("Position") == "2" and tab.is_visible("Pause")
}

test "Undo after a slip on Sweep keeps her flag, and says why the sweep stays" {
  tab = open_tab("/")
  plant(tab, [27])
  take_sweep(tab, 45)
  tab.click("Undo")
  expect flags(tab) == ["Flag 1 at 27 m"] and pegs(tab) == ["no peg"]
  expect sweeps_left(tab) == "2 left" and is_told_sweep_stays(tab)
  tab.click("Skip to the end")
  expect not is_told_sweep_stays(tab)
  tab.click("Peel back the street")
  expect tab.texts(css(".stars")) == ["★★★"]
}

test "a sweep takes one press in its turn, and asking again at its meter takes none" {
  tab = open_tab("/")
  plant(tab, [27])
  take_sweep(tab, 40)
  wait(2s)
  peg(tab, [(40, 49)])
  for (flag_count, is_told) in [(1, false), (1, true), (0, false)] {
    tab.click("Undo")
    expect flags(tab).size == flag_count and pegs(tab) == ["no peg"]
    expect is_told_sweep_stays(tab) == is_told
  }

  expect tab.texts(css(".sweeps button")) == ["Sweep 1 at 40 m"] and tab.is_disabled("Undo")
}

test "a sweep alone enables Undo, and its message doesn't follow her to another street" {
  tab = open_tab("/")
  tab.click("Bluebell Walk")
  take_sweep(tab, 10)
  expect tab.is_enabled("Undo")
  tab.press("ctrl+z")
  expect is_told_sweep_stays(tab) and sweeps_left(tab) == "2 left" and tab.is_disabled("Undo")
  for street in ["Plum Parade", "Bluebell Walk"] {
    tab.click(street)
    expect not is_told_sweep_stays(tab)
  }
}

test "the press for a sweep pauses, and its message stays until she does something" {
  tab = open_tab("/")
  open_mystery_street(tab, 6)
  take_sweep(tab, 10)
  tab.click("Play")
  wait(1300ms)
  tab.click("Undo")
  wait(1m)
  expect tab.value("Position") == "12" and is_told_sweep_stays(tab)
  tab.click(each("Play", "Back 1 m", "Plant a flag", "Sweep", "Another"))
  expect not is_told_sweep_stays(tab)
}

test "the message outlasts the pointer, the help and her own street's tab, but not a peg" {
  tab = open_tab("/")
  take_sweep(tab, 40)
  wait(2s)
  tab.click("Undo")
  tab.type("Pointer", "49")
  expect is_told_sweep_stays(tab)
  for control in ["Help", "Close", "Marigold Lane"] { tab.click(control) }
  expect is_told_sweep_stays(tab)
  tab.click("Peg the cable")
  expect not is_told_sweep_stays(tab) and pegs(tab) == ["peg 4.9 m across"]
}

test "Undo gets her no fourth sweep" {
  tab = open_tab("/")
  plant(tab, [5])
  for meter in [10, 20, 30] { take_sweep(tab, meter) }
  for _ in 0..3 {
    tab.click("Undo")
    expect flags(tab) == ["Flag 1 at 5 m"] and is_told_sweep_stays(tab)
  }

  tab.click("Undo")
  expect flags(tab) == [] and tab.is_disabled("Undo") and tab.count(css(".sweep .trace")) == 1
  tab.press("ctrl+z")
  tab.type("Position", "40")
  tab.press("s")
  expect pegs(tab).size == 3
    and sweeps_left(tab) == "0 left"
    and tab.count(css(".sweep .trace")) == 0
}

test "a false alarm can't be undone once she has seen the answer" {
  tab = open_tab("/")
  plant(tab, [27, 10])
  peel_back(tab)
  tab.press("ctrl+z")
  expect tab.is_disabled("Undo") and tab.count(css(".flag")) == 2
  expect tab.texts(css(".stars")) == ["★★☆"]
}
