// Drives the page by its controls, beside a plain model of where each street's walk has got to.
import test_tabs { BrowserTab, css, open_tab, role }
import ./page_helpers { is_told_sweep_stays, mystery_tab, open_mystery_street }
import ./rules/gauges { Gauge }
import ./rules/mystery { mystery_street }
import ./rules/receiver { Reading }
import ./rules/samples { surveyed }

with test_tabs

type Choice = marigold | mystery | other_mystery

type Move =
  | choose(Choice)
  | glance_at_another
  | slide(Meter)
  | back
  | forward
  | plant
  | pull_first
  | sweep
  | peg(Place)
  | pull_peg
  | undo
  | finish

type Moves = List<Move> where it.size <= 12

// What each press of Undo would come to.
type Undoable = planted(Int) | pulled(Int) | repegged(meter: Int, was: Int?) | swept

data Model {
  readings: List<Reading>,
  position: Int = 0,
  flags: List<Int> = [],
  // Each swept meter, with the place of its peg.
  sweeps: Map<Int, Int?> = Map(),
  is_open: Bool = false,
  changes: List<Undoable> = [],
}

fn Model.is_swept(self) -> Bool { @sweeps.has(@position) }

fn Model.repeg(edit self, place: Int?) {
  was = @sweeps.get(@position) else panic("there's no sweep here")
  if was != place { @changes.push(:repegged(meter: @position, was: was)) }
  @sweeps[@position] = place
}

fn switch_to(tab: BrowserTab, choice: Choice) {
  match choice {
    :marigold => tab.click("Marigold Lane")
    :mystery => open_mystery_street(tab, 6)
    :other_mystery => open_mystery_street(tab, 42)
  }
}

fn make_move(tab: BrowserTab, showing: Choice, edit model: Model, move: Move) {
  match move {
    :choose(choice) => switch_to(tab, choice)
    :glance_at_another => {
      tab.click(mystery_tab)
      tab.click("Another")
      drawn = tab.value("No.").to_int() else panic("no number is shown")
      expect_to_show(tab, Model { readings: mystery_street(drawn).readings })
      switch_to(tab, showing)
    }
    :slide(meter) => {
      tab.type("Position", "{meter}")
      model.position = meter
    }
    :back => {
      tab.click(role(:button, "Back 1 m"))
      model.position = max(model.position - 1, 0)
    }
    :forward => {
      tab.click(role(:button, "Forward 1 m"))
      model.position = min(model.position + 1, 60)
    }
    // Unlike the button, the key can still be pressed once the street is open.
    :plant => {
      tab.press("f")
      if not model.is_open and not model.flags.has(model.position) {
        model.flags = (model.flags + [model.position]).sorted()
        model.changes.push(:planted(model.position))
      }
    }
    :pull_first => if not model.is_open and not model.flags.is_empty() {
      model.changes.push(:pulled(model.flags[0]))
      tab.click("Pull the flag at {model.flags.remove(0)} m")
    }
    :sweep => {
      tab.press("s")
      if not model.is_open and not model.is_swept() and model.sweeps.size < 3 {
        model.sweeps[model.position] = none
        model.changes.push(:swept)
      }
    }
    :peg(place) => if not model.is_open and model.is_swept() {
      tab.type("Pointer", "{place}")
      tab.click("Peg the cable")
      model.repeg(place)
    }
    :pull_peg => if not model.is_open and model.sweeps.get(model.position) is some(some(_)) {
      tab.click("Pull the peg")
      model.repeg(none)
    }
    :undo => {
      tab.press("ctrl+z")
      if not model.is_open and model.changes.pop() is some(change) {
        match change {
          :planted(meter) => model.flags.retain(flag => flag != meter)
          :pulled(meter) => model.flags = (model.flags + [meter]).sorted()
          :repegged(meter, was) => model.sweeps[meter] = was
          :swept => {}
        }
      }
    }
    :finish => if model.is_open {
      tab.click("Walk it again")
      model = Model { readings: model.readings }
    } else {
      tab.click(role(:button, "Skip to the end"))
      tab.click("Peel back the street")
      (model.position, model.is_open) = (60, true)
    }
  }
}

fn expect_to_show(tab: BrowserTab, model: Model) {
  expect tab.value("Position") == "{model.position}"
  expect tab.count(css(".paint")) == model.position + 1
  expect tab.texts(css(".figure"))
    == Gauge.all.map(gauge => gauge.figure(model.readings[model.position]))
  expect (tab.count(css(".route")) > 0) == model.is_open
  expect tab.count(css(".flag")) == model.flags.size
  expect model.flags.all(flag => tab.count(css(".flag-line[d='M{flag} 0v100']")) == 3)
  expect tab.is_disabled("Undo") == (model.is_open or model.changes.is_empty())
  expect tab.texts(css("#sweeps-left")) == ["{3 - model.sweeps.size} left"]
  expect tab.count(css(".sweep .trace")) == Int(model.is_swept())
  expect tab.count(css(".peg")) == model.sweeps.count((_, place) => place is not none)
  for meter, pegged in model.sweeps {
    place = pegged else continue
    (x, y) = (190 + 13 * meter, 112 + place * 36 / 10)
    expect tab.count(css(".peg[transform='translate({x} {y})']")) == 1
  }
}

fn follow(moves: [Move]) {
  tab = open_tab("/")
  switch_to(tab, :mystery)
  var models = [surveyed(:marigold), mystery_street(6), mystery_street(42)].map(survey => Model {
    readings: survey.readings,
  })

  var showing = Choice.mystery
  var is_told = false
  for move in moves {
    before = (showing, models[Int(showing)])
    if move is :choose(choice) { showing = choice }
    make_move(tab, showing, edit models[Int(showing)], move)
    expect_to_show(tab, models[Int(showing)])

    // The message comes with a sweep's press of Undo, and goes at any other press or change.
    if move is :undo {
      is_told = not before.1.is_open and before.1.changes.last() is some(:swept)
    } else if move is :glance_at_another or (showing, models[Int(showing)]) != before {
      is_told = false
    }

    expect is_told_sweep_stays(tab) == is_told
  }
}

test "after any moves, each street shows its own place, readings, flags and sweeps" (moves: Moves) {
  set_time_limit(240s)
  follow(moves)
}

test "opening one street, or walking it again, does nothing to another" {
  follow([
    :slide(15), :plant, :choose(:marigold), :slide(27), :plant, :finish, :plant, :choose(:mystery),
    :choose(:marigold), :finish, :choose(:mystery), :finish, :finish, :slide(48),
  ])
}

test "a mystery street that was peeled back stays open, and the others stay covered" {
  follow([
    :slide(15), :plant, :finish, :choose(:other_mystery), :slide(9), :plant, :glance_at_another,
    :choose(:mystery), :finish, :choose(:other_mystery), :choose(:mystery),
  ])
}

test "no trip to another street gets her a fourth sweep" {
  set_time_limit(120s)
  follow([
    :sweep, :peg(60), :forward, :sweep, :peg(3), :pull_peg, :slide(60), :sweep, :peg(0),
    :glance_at_another, :back, :sweep, :choose(:other_mystery), :slide(9), :sweep, :finish, :finish,
    :choose(:marigold), :choose(:mystery), :slide(30), :sweep, :finish, :finish, :sweep,
  ])
}

test "Undo retraces each street's own changes, past sweeps and trips to other streets" {
  set_time_limit(120s)
  follow([
    :plant, :sweep, :peg(7), :slide(20), :sweep, :peg(9), :peg(9), :pull_first, :choose(:marigold),
    :undo, :plant, :choose(:other_mystery), :plant, :finish, :undo, :choose(:mystery), :undo,
    :peg(3), :slide(0), :pull_peg, :glance_at_another, :undo, :undo, :undo, :undo, :undo, :undo,
    :undo, :undo, :choose(:marigold), :undo,
  ])
}

test "Undo's message outlasts a press that changes nothing, but no other" {
  set_time_limit(120s)
  follow([
    :plant, :sweep, :undo, :sweep, :plant, :back, :choose(:mystery), :peg(3), :forward, :sweep,
    :undo, :pull_first, :slide(60), :sweep, :undo, :finish, :undo, :choose(:marigold), :sweep,
    :undo, :undo,
  ])
}

test "she can't step off the start, and can plant one flag there" {
  follow([:back, :plant, :plant, :back])
}

test "a street is drawn again only once she has seen them all" {
  after_two = List<MysteryNumber>.filled_by(997, index => index + 3)
  expect numbers_to_draw(2, []) == [1] + after_two
  expect numbers_to_draw(2, after_two) == [1]
  expect numbers_to_draw(2, [1] + after_two) == [1] + after_two
}
