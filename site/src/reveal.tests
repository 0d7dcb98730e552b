import test_tabs { css, open_tab }
import ./page_helpers { attribute_of, mystery_tab, peel_back, plant, points_of, submit_number }
import ./rules/streets { Street }

with test_tabs

const buried = css(".underground, .route, .joint, .line-name, .trap, .flag-note, .cutaway")

test "nothing buried is in the page before the reveal, and every street is briefed alike" {
  tab = open_tab("/")
  tab.click("Skip to the end")
  briefing = tab.texts(css("aside"))
  for street in Street.all {
    tab.click(street.title)
    tab.type("Position", "59")
    expect tab.is_disabled("Peel back the street")
    tab.click("Forward 1 m")
    expect tab.count(buried) == 0 and tab.texts(css("aside")) == briefing
    tab.click("Peel back the street")
    expect tab.count(buried) > 0
  }
}

test "a mystery street is covered until the reveal too, and is briefed like the others" {
  tab = open_tab("/")
  tab.click("Skip to the end")
  briefing = tab.texts(css("aside > *"))
  tab.click(mystery_tab)
  for number in ["6", "42", "999"] {
    submit_number(tab, number)
    tab.type("Position", "59")
    expect tab.is_disabled("Peel back the street")
    tab.click("Forward 1 m")
    expect tab.count(buried) == 0 and tab.texts(css("aside > :not(form)")) == briefing
    tab.click("Peel back the street")
    expect tab.count(buried) > 0
  }
}

test "the reveal draws the real routes, and shades the wrong paint" {
  tab = open_tab("/")
  peel_back(tab)
  expect tab.texts(css(".line-name")) == ["target cable", "branch cable"]

  // The cable ends 490 cm from the houses, and the branch begins at 27 m, 240 cm from them.
  expect points_of(tab, ".kind-cable .core").last() == (970.0, 288.0)
  expect points_of(tab, ".kind-branch .core").first() == (541.0, 198.0)
  expect attribute_of(tab, ".wrong-stretch", "x") == "541"
  expect attribute_of(tab, ".joint", "x") == "531"
  expect tab.count(css(".trap[x='27'][width='33']")) == 3
}

test "flags are fixed after the reveal, and walking it again clears them and covers the street" {
  tab = open_tab("/")
  plant(tab, [27])
  peel_back(tab)
  tab.click("Rewind to the start")
  expect tab.is_disabled("Plant a flag") and tab.count(css(".flag")) == 1
  tab.click("Play")
  tab.click("Walk it again")
  expect tab.count(buried) == 0 and tab.count(css(".flag")) == 0 and tab.is_visible("Play")
}

// The soil leaves 90 × 0.995⁴⁰ = 73.65 mA, or 73.67 as each loss is rounded down. The cable has 44%
// of that, and the branch 56%.
test "the cutaway follows the replay" {
  tab = open_tab("/")
  peel_back(tab)
  tab.type("Position", "40")
  expect tab.texts(css("figcaption")) == ["At 40 m she's following the branch cable"]
  expect tab.texts(css(".cutaway li")) == ["target cable 32.4 mA", "branch cable 41.3 mA"]
  expect tab.count(css("circle.kind-cable[cx='490'][cy='85']")) == 1

  // The branch has eased 34% of the way from 240 cm to 215, and the receiver stands over it.
  expect attribute_of(tab, ".cutaway g", "transform") == "translate(232 0)"
  tab.click("Rewind to the start")
  expect tab.texts(css(".cutaway li")) == ["target cable 90.0 mA"]
  expect points_of(tab, ".field").min_by(point => point.1) == (240.0, -75.0)
}
