// Each test buries two different layouts under the same street. For as long as they read alike, the
// whole page has to look and sound the same.
import test_tabs { BrowserTab, css, open_tab, wait }
import ./audio/beeper { Beeper }
import ./ground { Ground }
import ./likeness { Likeness, Watcher, expect_likeness, likeness_of }
import ./onlooker { Onlooker }
import ./page_helpers { open_mystery_street, peel_back, peg, plant }
import ./rules/layout { Layout, Line, waypoint }
import ./rules/mystery { MysteryNumber }
import ./rules/samples { plain_cable, straight, tap }
import ./rules/streets { Street }

with test_tabs, Ground = FakeGround {}, Beeper = SilentBeeper {}

const no_trap: Layout = [plain_cable]
const one_trap: Layout = [plain_cable, tap(:gas, 20, 30, 40, 50)]

// This reads just as `one_trap` does, to the very end. While she's on the first wrong line, a
// branch takes over the cable's place and all of its current, so what looks like a return is a
// second trap.
const two_traps: Layout = [
  Line {
    kind: :cable,
    route: [waypoint(0, 300, 80), waypoint(25, 300, 80), waypoint(60, 550, 120)],
  },
  tap(:telecom, 20, 30, 40, 50),
  Line {
    kind: :branch,
    link: :joined(25, 100),
    route: [waypoint(25, 300, 80), waypoint(60, 300, 80)],
  },
  straight(:drain, 100, 50),
]

const one_trap_and_a_drain: Layout = one_trap + [straight(:drain, 100, 30)]

// What a test has buried under every street.
port Buried {
  lines() pure -> Layout
}

type FakeGround {}

FakeGround is Ground {
  fn under_street(self, _street: Street) -> Layout { Buried.lines() }
  fn under_mystery(self, _number: MysteryNumber) -> Layout { Buried.lines() }
}

type Choice = laid_out | mystery

// Either way the mystery street is No. 42, so that the tabs have the same names.
fn open_page_at(choice: Choice) -> BrowserTab {
  tab = open_tab("/")
  open_mystery_street(tab, 42)
  if choice == :laid_out { tab.click("Plum Parade") }
  tab
}

// She walks to the end, planting flags on good paint and bad, and then goes back to the start.
fn walk_over(lines: Layout, choice: Choice) -> BrowserTab {
  Buried.lines.answer_next(lines)
  tab = open_page_at(choice)
  plant(tab, [5, 19, 22, 40, 60])
  tab.type("Position", "0")
  tab
}

fn likeness_at(tab: BrowserTab, meter: Int) -> Likeness {
  tab.type("Position", "{meter}")
  likeness = likeness_of(tab)

  // It's up to date, and reaches into the picture.
  expect likeness.tags.count(tag => tag.contains(`class="paint"`)) == meter + 1
  likeness
}

fn summary_at_reveal(tab: BrowserTab) -> List<Text> {
  peel_back(tab)
  tab.texts(css(".summary"))
}

fn expect_alike(a: Layout, b: Layout, as_far_as: Int) {
  choice = each(Choice.all)
  first = walk_over(a, choice)
  likenesses = List.filled_by(as_far_as + 1, meter => likeness_at(first, meter))
  summary = summary_at_reveal(first)
  first.close()
  second = walk_over(b, choice)
  for meter, likeness in likenesses { expect_likeness(likeness_at(second, meter), likeness) }

  // The ground really did differ.
  expect summary_at_reveal(second) != summary
}

test "up to its first trap, a street looks just like a trouble-free one"
    with Onlooker = Watcher {} {
  set_time_limit(240s)
  expect_alike(no_trap, two_traps, 19)
}

test "to the end of the walk, two streets that read alike look alike" with Onlooker = Watcher {} {
  set_time_limit(240s)
  expect_alike(one_trap, two_traps, 60)
}

test "the logbook and the help look the same, whatever is buried" with Onlooker = Watcher {} {
  set_time_limit(120s)
  (choice, dialog) = (each(Choice.all), each("Logbook", "Help"))
  (other, meter) = each((no_trap, 19), (one_trap, 60))
  likenesses = [other, two_traps].map(lines => {
    Buried.lines.answer_next(lines)
    tab = open_page_at(choice)
    tab.type("Position", "{meter}")
    tab.click(dialog)
    likeness = likeness_of(tab)
    tab.close()
    likeness
  })

  expect_likeness(likenesses[0], likenesses[1])
  expect likenesses[0].screen.contains("[Close]")
  expect likenesses[0].tags.any(tag => tag.ends_with(">Close"))
}

// The first peg is right over the drain, and the last is on the cable in `one_trap`, but on the
// branch in `two_traps`.
fn sweep_over(lines: Layout, choice: Choice) -> BrowserTab {
  tab = walk_over(lines, choice)
  peg(tab, [(10, 10), (22, 31), (50, 30)])
  tab
}

test "with the same sweeps and pegs, two streets that read alike look alike at each meter"
    with Onlooker = Watcher {} {
  set_time_limit(240s)
  (other, choice) = each((one_trap_and_a_drain, Choice.laid_out), (two_traps, Choice.mystery))
  first = sweep_over(one_trap, choice)
  likenesses = List.filled_by(61, meter => likeness_at(first, meter))
  first.close()
  second = sweep_over(other, choice)
  for meter, likeness in likenesses { expect_likeness(likeness_at(second, meter), likeness) }

  // The ground really did differ.
  peel_back(second)
  expect second.count(css(".route.kind-drain")) == 1
}

fn likeness_with_pointer(tab: BrowserTab, place: Int) -> Likeness {
  tab.type("Pointer", "{place}")
  likeness = likeness_of(tab)
  expect likeness.tags.any(
    tag => tag.contains(`class="pointer"`) and tag.contains("M{place * 10} ")
  )
  likeness
}

test "two sweeps that read alike look alike at each place of the pointer"
    with Onlooker = Watcher {} {
  set_time_limit(240s)
  (other, meter) = each((one_trap_and_a_drain, each(10, 22, 50)), (two_traps, 50))
  first = sweep_over(one_trap, :laid_out)
  first.type("Position", "{meter}")
  likenesses = List.filled_by(61, place => likeness_with_pointer(first, place))
  first.close()
  second = sweep_over(other, :laid_out)
  second.type("Position", "{meter}")
  for place, likeness in likenesses {
    expect_likeness(likeness_with_pointer(second, place), likeness)
  }
}

type SilentBeeper {}

SilentBeeper is Beeper {
  fn switch_on(self) {}
  fn beep(self, _pitch: F64) {}
}

// The pitch of each tone that these steps bring.
fn tones_during(steps: fn()) -> List<F64> {
  earlier = Beeper.beep.calls.size
  steps()
  Beeper.beep.calls[earlier..].map(call => call.args.pitch)
}

// The tones at each meter, as she turns the sound on and plays the whole walk.
fn tones_along(lines: Layout, choice: Choice) -> List<List<F64>> {
  tab = walk_over(lines, choice)
  var tones: List<List<F64>> = [tones_during(() => tab.click("Sound"))]
  tab.click("Play")
  for _ in 1..=60 { tones.push(tones_during(() => wait(600ms))) }

  tones
}

test "as they play, two streets sound alike for as long as they read alike" {
  set_time_limit(120s)
  choice = each(Choice.all)
  tones = tones_along(two_traps, choice)
  expect tones_along(one_trap, choice) == tones
  trouble_free = tones_along(no_trap, choice)
  expect trouble_free[..20] == tones[..20] and trouble_free[20] != tones[20]

  // There's one tone a meter, and at 20 m the signal is at the top of its dial.
  expect tones.all(heard => heard.size == 1) and tones[20] == [880.0]
}

test "a skip to the end sounds the same on two streets that read alike" {
  set_time_limit(120s)
  choice = each(Choice.all)
  tones = [one_trap, two_traps].map(lines => {
    tab = walk_over(lines, choice)
    tab.click("Sound")
    tones_during(() => tab.click("Skip to the end"))
  })

  expect tones[0] == tones[1] and tones[0].size == 1
}

test "sweeping and pegging add no sound to the step's own tone" {
  set_time_limit(120s)
  tab = walk_over(each(one_trap, one_trap_and_a_drain, two_traps), :laid_out)
  tab.click("Sound")
  expect tones_during(() => tab.type("Position", "50")).size == 1
  tones = tones_during(() => {
    tab.click("Sweep")
    for place in 0..=60 {
      tab.type("Pointer", "{place}")
      tab.click("Peg the cable")
    }

    tab.click("Pull the peg")
  })

  expect tones == []
}
