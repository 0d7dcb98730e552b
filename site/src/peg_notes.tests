import test_tabs { BrowserTab, css, open_tab }
import ./page_helpers { open_mystery_street, peel_back, peg, plant, take_sweep, under_pointer }

with test_tabs

fn reveal_after(street: Str, flags: [Int], pegs: [(Int, Int)]) -> BrowserTab {
  tab = open_tab("/")
  tab.click(street)
  plant(tab, flags)
  peg(tab, pegs)
  peel_back(tab)
  tab
}

fn advice_for(meter: Int, figures: Str) -> Text {
  "A sweep could first have found the cable at {meter} m. The pointer reads its {figures} across, peak or no peak."
}

test "each peg's note has its verdict, its distance from the cable and its readings" {
  tab = reveal_after("Marigold Lane", [27], [(50, 22), (40, 44), (45, 43)])
  expect tab.texts(css(".peg-note h3")) == ["Peg: Found it", "Peg: Wide", "Peg: Wrong line"]
  expect tab.texts(css(".peg-note p")) == [
    "Your peg, 4.4 m across, is 50 cm from the cable. The paint was 257 cm off.",
    "Your peg, 4.3 m across, is 60 cm from the cable. No line within 50 cm of it carries any current.",
    "Your peg, 2.2 m across, is 270 cm from the cable. You pegged the branch cable.",
  ]
  expect tab.texts(css(".peg-note.tone-good dd")) == ["23", "32.4 mA", "85 cm"]
  expect tab.texts(css(".stars, .summary"))
    == ["★★★", "1 of 1 trap caught in time. No false alarms. You found the cable in 1 of 1 trap."]
  tab.click("Go to 50 m")
  expect under_pointer(tab) == ["2.2 m"] + tab.texts(css(".here dd"))
}

test "where she didn't find the cable, she's told where she first could have" {
  tab = reveal_after("Marigold Lane", [], [(10, 24), (31, 31)])
  expect tab.texts(css(".peg-note h3"))
    == ["Peg: Confirmed", "Peg: Too close to tell", "The trap at 27 m"]
  [confirmed, too_close, advice] = tab.texts(css(".peg-note p")) else panic("there should be three")
  expect confirmed == "Your peg, 2.4 m across, is 0 cm from the cable. The paint was good here."
  expect too_close.starts_with(
    "Your peg, 3.1 m across, is 5 cm from the cable. The paint had strayed"
  )
  expect advice == advice_for(32, "33.7 mA and 82 cm at 3.5 m")
  expect tab.texts(css(".summary"))[0].ends_with(" You found the cable in 0 of 1 trap.")
  tab.click("Go to 32 m")
  expect tab.value("Position") == "32"
}

test "she can walk it again, and find the cable just where she was told" {
  tab = reveal_after("Marigold Lane", [], [])
  expect tab.texts(css(".summary"))[0].ends_with(" You found the cable in 0 of 1 trap.")
  expect tab.texts(css(".peg-note p")) == [advice_for(32, "33.7 mA and 82 cm at 3.5 m")]
  tab.click("Walk it again")
  peg(tab, [(32, 35)])
  peel_back(tab)
  expect tab.texts(css(".peg-note h3")) == ["Peg: Found it"]
  expect tab.has_text(css(".peg-note p"), "is 2 cm from the cable")
  expect tab.texts(css(".peg-note dd")) == ["39", "33.7 mA", "82 cm"]
  expect tab.texts(css(".summary"))[0].ends_with(" You found the cable in 1 of 1 trap.")
}

test "a drowned trap is left out of the tally, and pegs earn no stars" {
  tab = reveal_after("Carnival Street", [], [(23, 39), (24, 38), (55, 11)])
  expect tab.texts(css(".peg-note h3"))
    == ["Peg: Found it", "Peg: Found it", "Peg: Found it", "The trap at 45 m"]
  told = tab.texts(css(".peg-note p"))
  for index, off in [2, 1, 0] { expect told[index].contains("is {off} cm from the cable") }
  expect tab.texts(css(".peg-note dd"))[6..] == ["3", "20.2 mA", "108 cm"]
  expect told[2].ends_with("The water main was louder there, so these are its current and depth.")
  expect told[3]
    == "The cable was drowned out here. Move the transmitter, and trace it from the other end."
  expect tab.texts(css(".stars, .summary"))
    == ["☆☆☆", "0 of 2 traps caught in time. No false alarms. You found the cable in 1 of 1 trap."]
}

test "a trouble-free walk has no tally, and a peg over its drain is wide but costs no star" {
  tab = reveal_after("Bluebell Walk", [], [(10, 54), (34, 44)])
  expect tab.texts(css(".peg-note h3")) == ["Peg: Wide", "Peg: Confirmed"]
  told = tab.texts(css(".peg-note p"))
  expect told[0].contains("is 349 cm from the cable") and told[1].contains("is 0 cm from the cable")
  expect tab.texts(css(".stars, .summary"))
    == ["★★★", "A trouble-free walk: the paint never left the cable. No false alarms."]
}

test "a trap is found where the cable is loudest only from one side of it" {
  tab = open_tab("/")
  open_mystery_street(tab, 519)
  peg(tab, [(29, 20)])
  expect under_pointer(tab)[2..] == ["14.8 mA", "83 cm"]
  peel_back(tab)
  expect tab.texts(css(".peg-note h3")) == ["Peg: Found it"]
  expect tab.texts(css(".summary"))[0].ends_with(" You found the cable in 1 of 1 trap.")
}

test "the place that she's told of can be to one side of the cable" {
  tab = open_tab("/")
  open_mystery_street(tab, 519)
  peel_back(tab)
  expect tab.texts(css(".summary"))[0].ends_with(" You found the cable in 0 of 1 trap.")
  expect tab.texts(css(".peg-note p")) == [advice_for(26, "15.0 mA and 83 cm at 2.1 m")]
}

test "each unfound trap has a place of its own, whether or not it ever has a second peak" {
  tab = open_tab("/")
  open_mystery_street(tab, 144)
  peel_back(tab)
  expect tab.texts(css(".summary"))[0].ends_with(" You found the cable in 0 of 2 traps.")
  expect tab.texts(css(".peg-note p"))
    == [advice_for(20, "29.3 mA and 85 cm at 3.0 m"), advice_for(56, "4.1 mA and 89 cm at 2.0 m")]
}

test "of two places that are as near the cable, she's told of the one toward the houses" {
  tab = open_tab("/")
  open_mystery_street(tab, 137)
  take_sweep(tab, 53)
  for place in ["27", "28"] {
    tab.type("Pointer", place)
    expect under_pointer(tab)[2..] == ["8.3 mA", "78 cm"]
  }

  peel_back(tab)
  expect tab.has_text(
    css(".peg-note", showing: "The trap at 46 m"),
    advice_for(53, "8.3 mA and 78 cm at 2.7 m"),
  )
  tab.click("Go to 53 m")
  expect under_pointer(tab)[0] == "1.6 m" and tab.is_focused("Pointer")
}

test "a peg on a wrong line has the readings at its place, which may be the cable's" {
  tab = reveal_after("Peppermint Row", [], [(15, 27)])
  expect tab.texts(css(".peg-note h3"))[0] == "Peg: Wrong line"
  expect tab.texts(css(".peg-note p"))[0]
    == "Your peg, 2.7 m across, is 60 cm from the cable. You pegged the house service."
  expect tab.texts(css(".peg-note dd")) == ["45", "70.1 mA", "92 cm"]
  tab.click("Go to 15 m")
  expect tab.texts(css(".cutaway li"))
    == ["target cable 70.1 mA", "house service 13.4 mA", "gas main 0.0 mA"]
}

test "a lone Found it on Carnival Street leaves its second trap drowned out" {
  tab = reveal_after("Carnival Street", [], [(55, 11)])
  expect tab.texts(css(".peg-note h3"))[0] == "Peg: Found it"
  expect tab.has_text(css(".peg-note", showing: "The trap at 45 m"), "drowned out")
  expect tab.texts(css(".summary"))[0].ends_with(" You found the cable in 0 of 1 trap.")
}

test "each trap is tallied by itself, and a sweep with no peg gets no note" {
  tab = open_tab("/")
  open_mystery_street(tab, 8)
  peg(tab, [(30, 20)])
  take_sweep(tab, 60)
  peel_back(tab)
  expect tab.texts(css(".peg-note h3")) == ["Peg: Found it", "The trap at 50 m"]
  expect tab.texts(css(".summary"))[0].ends_with(" You found the cable in 1 of 2 traps.")
}
