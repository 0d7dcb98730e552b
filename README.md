# Cable Trace Replay

A strong signal can belong to the wrong pipe. This page replays a locator's walk along a buried cable, and asks you to call the moment that her signal strays onto something else.

1. Pick a street and press **Play**. Watch the paint, the dials and the charts.
2. **Plant a flag** wherever you stop trusting the paint. Skip and rewind as you like.
3. **Sweep** across the pavement, look for a second peak or for where the pointer's current and depth change, and **Peg the cable** where you think it really is.
4. At the end, **Peel back the street**. Each flag, each peg and each missed trap is explained, and you can replay the walk over the open ground, with a slice through it beside you.

Six streets are laid out by hand, and one of them is trouble-free. There are also 999 mystery streets, and a crew that types the same number gets the same one. All seven tabs always show, on several rows if need be. Each street keeps its own walk, and **Another** draws one that you haven't opened yet. Space plays and pauses, F plants a flag, S sweeps, Ctrl+Z or Cmd+Z undoes, and the arrow keys step, except where the focus has its own use for them: the arrows on the tabs and on a sweep's pointer, those and Space on the pace menu, and any key in the number's field. Enter presses a button. Nothing is saved, so a reload clears and covers every street for the next trainee.

It's written in Stet, whose pages are experimental. It has been tried only in Chromium, and needs Node 22.15 or later to build.

    stet run --watch    # serves the page
    stet test           # runs the tests
    stet prove          # proves the claims
    stet release        # writes the site to site/dist

## The model

It's made for teaching, and real ground is far messier.

- A transmitter sends 90 mA down the cable, and the soil takes 0.5% each meter. A joint passes a share to another line, and a bare main takes a share at each meter that it's within 70 cm.
- A line's loudness is `current × depth / (depth² + distance to the side²)`. At each meter the locator steps straight ahead, moves over the line that's loudest from there, paints it, and reads its current and depth, with a small fixed wobble. The signal is the sum of all the lines.
- A **trap** is a stretch of paint on a wrong line, and a **return** is the meter where the signal comes back to the cable. A **jolt** is a step in which the current falls at least 30% or rises at least 15%, or the depth changes by at least 25 cm.
- The readings are **unsettled** where the current has fallen at least 6% in the last step, or at least 12% over the last 5 m, or where they've changed over those 5 m as much as in a jolt.

| A flag is | if it's |
|-|-|
| a good call | up to 4 m into a trap, on the last good dot, or in a run of unsettled readings that leads up to the trap. Such a run counts only once the trap's own line has begun to take current, and from the fifth meter after a return |
| right, but late | further into the trap |
| already called | for a trap that an earlier flag marks |
| a fair doubt | on a return, or on good paint in the 4 m after it. It catches no later trap, unless it's on that trap's last good dot, which makes it a good call |
| a fair doubt, too | on other good paint where the readings are unsettled |
| a false alarm | anywhere else |

Three stars need every trap caught in time, and no false alarm. Two allow late flags and one false alarm, and one is for flagging any trap.

## Sweeps and pegs

- A walk has three **sweeps**, and asking again at a swept meter is free. Only **Walk it again** or a reload gives them back, with no pegs.
- A sweep has 61 places, 10 cm apart, from the house fronts to the curb. Each reads the signal there, and the current and depth of the line that's loudest from there, with no wobble. It never draws, names or counts the lines.
- Its curve shows only while you're at its meter, on a card over the other end of the street, or under the buttons on a phone. The pointer starts on your peg, or else on the place nearest the dot, a tie going toward the houses. Sweeping, or going back to a sweep from the list or a note, gives the pointer the focus, so that the arrows, Home and End move it.
- Bringing a sweep or the street into view can put another control under your finger. So for a second after that tap or click, another on the same spot changes nothing. The rest of the screen works as ever.
- A sweep has one **peg**, which you can move or pull. The reveal fixes the sweeps and the pegs, and you can still read them.

A peg gets the first verdict that fits. Distances are across the pavement, and "within" includes the limit.

| A peg is | if it's |
|-|-|
| Confirmed | within 50 cm of the cable, at a meter of good paint |
| Too close to tell | within 50 cm of the cable, in a trap, where the dot is within 100 cm of the cable |
| Found it | within 50 cm of the cable, elsewhere in a trap |
| Wrong line | within 50 cm of another line that carries current. Its note names the one of those that's loudest from the peg |
| Wide | anywhere else |

A trap is **findable** if, at some meter of it, the dot is over 100 cm from the cable, and one of the sweep's places within 50 cm of the cable reads the cable. The summary counts the findable traps, and those of them that have a Found it. For one that you didn't find, you're told the first such meter, and the cable's current and depth at the nearest place that reads it, a tie going toward the houses. Any other trap is said to be drowned out, whatever you pegged there. Pegs don't change the stars.

## Undo

**Undo** takes back your last change: planting or pulling a flag, or putting, moving or pulling a peg. Each press goes back one more, and holding Ctrl+Z down counts as one press. There's no redo.

- It pauses the replay. You stay at your meter, and an open sweep's pointer stays where it is.
- Moving isn't a change, and nor is a press that changed nothing.
- Each street remembers its own changes, until **Walk it again** or a reload.
- With nothing to undo, the button is disabled, and the keys don't even pause.
- **A sweep is never taken back.** You've seen its curve, and would otherwise get to see a fourth. Each new sweep still takes one press, in its turn among your changes. That press pauses, changes no flag or peg, and says "A sweep can't be taken back." Asking again at a swept meter takes no press.
- That message goes when you move, play, open another street, change a flag or a peg, take a new sweep or peel back the street. It also goes at the next Undo, even if that's Ctrl+Z with nothing left to undo. Moving the pointer leaves it.
- **There's nothing to undo after the reveal,** which fixes the flags and pegs. You could otherwise take back a false alarm once you'd seen the answer.

## Limits

- Mystery traps begin only at 13 to 22 m or 42 to 51 m, so two memorized flags usually score.
- A peg's note gives the readings at its place, which may not be those of the line that it names.
- A light high-contrast theme hides the needles and the pointer.

## The rules, and how they're kept

The rules are in site/src/rules/, which has no vars or views. ground.stet hands the page its streets, and session.stet has the state of the replay.

The proofs are about those rules, and not about the page. So for every rule below, these are only tested:
- Each button and key does the right thing, and the page draws the result.
- Each street, laid out or mystery, keeps its own walk, and nothing that you do on one touches another.
- Making, sweeping, marking and explaining a street never crashes. That's tested on all 1,005 streets.

**Nothing gives away the routes before the reveal.**
- Proved: a walk keeps its layout from the page until you peel back the street, which you can do only at the last meter. It then gives the street that you walked, and starting over covers that street again.
- Proved: until then, what the page is given to draw depends only on what you've done, the readings up to your meter, and the readings of your sweeps.
- Checked by the compiler: the page gets each street already covered, and can't peel back a copy of it. That wouldn't stop a leak that's written into ground.stet, session.stet or `Walk`, which is what the next tests are for.
- Tested, on two pairs of layouts: for as long as the two read alike, the page has the same HTML and the same tones at each meter. Every attribute is compared, apart from the random ids in the logbook. The logbook and the help are compared at the last such meter, and the tone on a skip to the end for one pair.
- Tested, on two pairs with the same sweeps and pegs: the HTML is the same at each meter, and wherever the pointer is in a sweep that reads alike. One pair differs by a plastic drain, and in the other a peg will get different verdicts. Sweeping and pegging make no sound.
- Tested: the six streets and three mystery ones draw nothing buried, and have the same briefing.
- Checked by the compiler: only audio/, where the tests listen, makes any sound, and it can't import the rest of the page.
- Not checked: the focus, the scroll, a canvas's pixels, and a hint that's written by hand, such as a street's name. The layouts are in the page's script, so none of this will stop someone with a debugger.

**A moment is the same however you reach it, and rewinding keeps your flags.**
- Proved: a meter has the same readings and paint, whatever you did to get there.
- Proved: moving changes no flag, and planting or pulling one changes no other. The reveal fixes them all, and starting over clears them.

**The readings follow from the layout.**
- Proved: each line carries the current that the model gives it. The signal adds up all the lines, each once, as far as the dial's 100.
- Proved: the locator follows the line that's loudest straight ahead of where she last stood. Her dot, depth and current are within 5 cm, 2 cm and 1% of that line's. Another line can be louder a little to the side, so a sweep beside the dot can disagree with the dials, as on Mystery No. 61 at 17 m.
- Proved: a route passes through its waypoints, if they're listed in order down the street. That they are is only tested, on all 1,005 streets. The curve between them is only tested against figures worked out by hand.

**Every trap leaves a clue.**
- Checked each time that a street is made: a layout is refused unless its readings jolt wherever the locator changes lines, and nowhere else. Its cable has to run the whole street, too.
- Proved: no street can skip that check. The traps are exactly the stretches of paint on a wrong line, and each begins with a jolt, as the model defines it. The paint is within 5 cm of the cable until the first jolt.
- Tested: the six streets pass the check, all 999 numbers give a street that does, and no reading runs off its chart.

**Each flag is judged by the table, and explained by the readings that you had.**
- Proved, for any flags on any street: each flag gets the table's verdict, and the stars follow the rule below the table. No trap counts as caught twice, and flagging just the jolts always earns three stars.
- Proved: a flag on wrong paint is put down to the line that was really followed. A flag before a trap's last good dot catches it only if the trap's own line had begun to take current. A flag where the current has just fallen 6% in a step is never a false alarm.
- Proved: each flag has a note with its verdict, the readings at the flag, and those from 5 m before it. Where only the last step unsettles them, it has those from 1 m before. Each missed trap has a note with the readings of its jolt.
- Only tested: the summary, and the notes' sentences. Those are checked for a flag at each meter after the start, on all 1,005 streets:
  - The note tells of the change between its readings, and of each jolt in its last 5 m. For a good call, there's always a real change in the current or the depth.
  - It says rightly whether the paint was good, and names the line if it wasn't. It blames a fading signal on depth only where depth was most of the cause.
  - A good call on a last good dot opens with its trap's jolt. No other flag's note tells of a reading from after the flag.

**You see at most three sweeps of a street, and each follows from the layout.**
- Proved: until you start over, nothing that you do gets you a curve at a fourth meter. Asking for a sweep takes one, unless the meter is swept, you've had three, or the street is open.
- Proved: there's a curve just when you're at a swept meter, and it's the same whenever you return. Each of its 61 places reads the signal of all the lines, and the exact current and depth of the loudest. No place reads a line that has no current, other than the cable.
- Proved: moving and flagging change no sweep or peg, and pegging changes only the sweep where you stand. The reveal fixes them all, and starting over clears them.
- Only tested: that you can't start over, and so get your sweeps back, before the reveal.
- Proved: which place is nearest the dot. That the pointer starts there, or on your peg, is only tested.

**Undo puts every flag and peg back, and never moves you or touches another street.**
- Proved: Undo puts every flag and peg where it was before your last change to one, wherever you've gone since, after one press for each new sweep. Earlier changes are then undone in turn, and a press that changed nothing doesn't count as one.
- Proved: one Undo after a new sweep changes no flag or peg, wherever you've gone since.
- Proved: it doesn't move you, and neither takes a sweep nor gives one back. After the reveal, or with nothing to undo, it changes nothing. Starting over forgets every change.
- Only tested: that it leaves other streets alone, pauses the replay, keeps the pointer where it is, is disabled when it should be, and shows its message just when it should. In Chromium, it works by keyboard and by touch, and it and its message are in view on a phone and in a 1366 by 650 window. The message is in a status region, but nobody has heard a screen reader announce it.

**A second tap on Sweep costs you nothing.** This is only tested, in Chromium with an emulated touch screen. Each of the five buttons that can make the page jump is tapped again within a second, in four windows, and Sweep on five sizes of phone as well. It isn't tested with the page pinched to a larger size, or with enlarged text.

**Each peg is judged by its table, and the tally counts the findable traps.**
- Proved, for any pegs on any street: each gets the table's verdict, and a note with that verdict and the readings at its place. A peg within 50 cm of the dot is never a Found it, and paint is Confirmed only where it's within 5 cm of the cable.
- Proved: the tally's two numbers, which traps are findable and found, and the first meter at which each is findable. The place that's picked for its note is the nearest that reads the cable's own current and depth, and a peg there would be a Found it. The curve usually has no second peak there.
- Proved: a trap counts as drowned out only if it isn't findable, and so never if some place in it reads the cable and would be a Found it.
- Only tested: the notes' sentences, and that each trap that's drowned out or wasn't found gets its note. On all 1,005 streets, that covers the meter, place and figures in each unfound trap's note. It also covers a peg's distance and the wrong line's name at each meter, for a peg on the dot and one on the cable. Four of their traps aren't findable.

**The same number gives the same street.** This is only tested. The layouts and readings of all 999 are pinned down, and the page is checked against three of them. An edit to the generator or the model that changes a street fails that test. The generator draws only by calls that Stet promises to keep the same from one release to the next.

It's tested on all 1,005 streets that, at the reveal, each line's name is beside it and covers no line or other name. It's tested in Chromium that all seven streets' names show whole, at 60 widths from 320 to 1920 px. It's also tested there that a sweep works by keyboard and by touch, and that in a 1366 by 650 window it moves nothing and each of seven notes is whole when you tab to it. The sound's pitch is tested, but nobody has listened to it.

## Stet's parts

The page uses the look, icons, tabs, dialog, tooltips, shortcuts and data_table. It leaves out zoomable, since the street has to stay lined up with the charts (on a phone it follows the locator instead), and toasts, since a flag is seen where it's planted, and the page can't withdraw a plain toast when you move, as Undo's message needs. There's no part for charts, so those are plain SVG, and a sweep's pointer is the browser's own slider.
