# Cable Trace Replay

A strong signal can belong to the wrong pipe. This page replays a locator's walk along a buried cable, and asks you to call the moment that her signal strays onto something else.

1. Pick a street and press **Play**. Watch the paint, the dials and the charts.
2. **Plant a flag** wherever you stop trusting the paint. Skip and rewind as you like.
3. **Sweep** across the pavement, look for a second peak, and **Peg the cable** where you think it really is.
4. At the end, **Peel back the street**. Each flag, each peg and each missed trap is explained, and you can replay the walk over the open ground, with a slice through it beside you.

Six streets are laid out by hand, and one of them is trouble-free. There are also 999 mystery streets, and a crew that types the same number gets the same one. Each street keeps its own walk, and **Another** draws one that you haven't opened yet. Space plays and pauses, F plants a flag, S sweeps, Ctrl+Z or Cmd+Z undoes, and the arrow keys step, except where the focus has its own use for them: the arrows on the tabs and on a sweep's pointer, those and Space on the pace menu, and any key in the number's field. Enter presses a button. Nothing is saved, so a reload clears and covers every street for the next trainee.

It's written in Stet, whose pages are experimental. It has been tried only in Chromium, and needs Node 22.15 or later to build.

    stet run --watch    # serves the page
    stet test           # runs the tests
    stet prove          # proves the claims
    stet release        # writes the site to site/dist

## The model

It's made for teaching, and real ground is far messier.

- A transmitter sends 90 mA down the cable, and the soil takes 0.5% each meter. A joint passes a share to another line, and a bare main takes a share at each meter that it's within 70 cm.
- A line's loudness is `current × depth / (depth² + distance to the side²)`. At each meter the locator moves over the loudest line, paints it, and reads its current and depth, with a small fixed wobble. The signal is the sum of all the lines.
- A **trap** is a stretch of paint on a wrong line, and a **return** is the meter where the signal comes back to the cable. A **jolt** is a step in which the current falls at least 30% or rises at least 15%, or the depth changes by at least 25 cm.
- The readings are **unsettled** where the current has fallen at least 6% in the last step, or at least 12% over the last 5 m, or where they've changed over those 5 m as much as in a jolt.

| A flag is | if it's |
|-|-|
| a good call | up to 4 m into a trap, on the last good dot, or in a run of unsettled readings that leads up to the trap. Such a run counts only once the trap's own line has begun to take current, and from the fifth meter after a return |
| right, but late | further into the trap |
| already called | for a trap that an earlier flag marks |
| a fair doubt | on a return, or on good paint in the 4 m after it. It catches no later trap, unless it's on that trap's last good dot, which makes it a good call |
| a fair doubt, too | on other good paint where the readings are unsettled |
| a false alarm | anywhere else |

Three stars need every trap caught in time, and no false alarm. Two allow late flags and one false alarm, and one is for flagging any trap.

## Sweeps and pegs

- A walk has three **sweeps**, and asking again at a swept meter is free. Only **Walk it again** or a reload gives them back, with no pegs.
- A sweep has 61 places, 10 cm apart, from the house fronts to the curb. Each reads the signal there, and the current and depth of the line that's loudest from there, with no wobble. It never draws, names or counts the lines.
- Its curve shows only while you're at its meter, on a card over the other end of the street, or under the buttons on a phone. The pointer starts on your peg, or else on the place nearest the dot, a tie going toward the houses. Sweeping, or going back to a sweep from the list or a note, gives the pointer the focus, so that the arrows, Home and End move it.
- A sweep has one **peg**, which you can move or pull. The reveal fixes the sweeps and the pegs, and you can still read them.

A peg gets the first verdict that fits. Distances are across the pavement, and "within" includes the limit.

| A peg is | if it's |
|-|-|
| Confirmed | within 50 cm of the cable, at a meter of good paint |
| Too close to tell | within 50 cm of the cable, in a trap, where the dot is within 100 cm of the cable |
| Found it | within 50 cm of the cable, elsewhere in a trap |
| Wrong line | within 50 cm of another line that carries current. Its note names the one of those that's loudest from the peg |
| Wide | anywhere else |

A trap is **findable** if, at some meter of it, the dot is over 100 cm from the cable, and the cable is the loudest line from right above it. The summary counts the findable traps, and those of them that have a Found it. For one that you didn't find, you're told the first such meter, and any other trap is said to be drowned out, whatever you pegged there. Pegs don't change the stars.

## Undo

**Undo** takes back your last change: planting or pulling a flag, or putting, moving or pulling a peg. Each press goes back one more, and holding Ctrl+Z down counts as one press. There's no redo.

- It pauses the replay. You stay at your meter, and an open sweep's pointer stays where it is.
- Moving isn't a change, and nor is a press that changed nothing.
- Each street remembers its own changes, until **Walk it again** or a reload.
- With nothing to undo, the button is disabled and the keys do nothing, not even pause.

The ticket for Undo asks for any change to **Your flags** or **Your sweeps** to be taken back. Two older rules outrank that, until the owner says otherwise:

- **A sweep is never taken back.** You've seen its curve, and would otherwise get to see a fourth. It stays in the list, and Undo goes on to the change before it.
- **There's nothing to undo after the reveal,** which fixes the flags and pegs. You could otherwise take back a false alarm once you'd seen the answer.

## The rules, and how they're kept

The rules are in site/src/rules/, which has no vars or views. ground.stet hands the page its streets, and session.stet has the state of the replay. No proof says what the page draws. A proof is about calls that return, and that making, sweeping, marking and explaining a street never panics is only tested, on all 1,005 streets.

**Nothing gives away the routes before the reveal.**
- Proved: a walk withholds its layout until it's peeled back, which can happen only at the last meter, and then gives the street that was walked. Until then it tells the page the same about any two streets that have the same flags, sweeps, pegs and changes to undo, and have read the same so far, those sweeps included. Starting over covers the same street again.
- Checked by the compiler: the page can look up a layout, or survey one, only through the two functions that wrap it in a walk. It can advance or peel back a walk only through the one function that does so to the walk on the screen. That wouldn't stop a leak that's written into those functions or into `Walk`, which is what the next tests are for.
- Tested: with two different layouts under the same street, laid out or mystery, the page has the same HTML at each meter for as long as they read alike, and at the last of those with the logbook or the help open. That's two pairs of layouts. The page hands the test its whole HTML through onlooker.stet, so any attribute that it comes to use is compared. Only the random part of the logbook table's ids is left out. It's also tested that the six streets and three mystery ones draw nothing buried, and are briefed alike.
- Tested: with the same three sweeps and pegs, two layouts that differ only by a plastic drain have the same HTML at each meter, and at each place of each sweep's pointer. So do two on which a peg will get different verdicts, at each meter and in that peg's sweep.
- Tested: the first two pairs give the same tones at each meter for as long as they read alike, and on a skip to the end. Sweeping and pegging make no sound. The test listens at the port in audio/, and the compiler checks that only that folder uses the browser's sound, and that it can't import the rest of the page.
- Not checked: what's in neither the HTML nor a field, such as the focus, the scroll or a canvas's pixels, and a hint that's written by hand, such as a street's name. The layouts are in the page's script, so none of this will stop someone with a debugger.

**A moment is the same however you reach it, and rewinding keeps your flags.**
- Proved: any series of steps gives the same readings and paint at a given meter, and the page is handed your real position and all your flags. Moving changes no flag, planting or pulling one changes no other, and the reveal fixes them until you start over, which clears them.
- Tested: the buttons and keys take those steps, the page draws the result, and each street, laid out or mystery, keeps its own walk.

**The readings follow from the layout.**
- Proved: at each meter, every line that passes there is counted once, with the current that the model above gives it. The locator follows the loudest, and the signal is the sum of them all, up to the dial's 100. Her dot, depth and current are within 5 cm, 2 cm and 1% of that line's.
- Proved: a route passes through its waypoints, if they go down the street.
- Tested: that they do so on all 1,005 streets, and a route's curve between them, against figures worked out by hand. The proofs take that curve from the code.

**Every trap leaves a clue.**
- Checked each time that a street is made: a layout is refused unless its readings jolt wherever the locator changes lines, and nowhere else. Its cable has to run the whole street, too.
- Proved: no street can skip that check, and a jolt is what the model says it is. The traps are exactly the stretches of paint on a wrong line, and each begins with a jolt. The paint is within 5 cm of the cable until the first jolt.
- Tested: the six streets pass the check, all 999 numbers give a street that does, and no reading runs off its chart.

**Each flag is judged by the table, and explained by the readings that you had.**
- Proved, for any flags on any street: each flag gets the table's verdict, as rubric.stet states it, and the stars follow the rule below the table. A flag on wrong paint is put down to the line that was really followed. One where the current has just fallen 6% in a step is never a false alarm. No trap counts as caught twice, and flagging just the jolts always earns three stars.
- Proved: each flag has a note with its verdict's name, and with the real readings from the flag and from 5 m before it, or from 1 m before where only that step unsettles them. Each missed trap has a note with the readings of its jolt.
- Tested: the notes' sentences and the summary. For a flag at each meter after the start, on all 1,005 streets, the note tells of the change between those readings and of each jolt in its last 5 m, says rightly whether the paint was good, and names the line if it wasn't. It puts a fading signal down to depth only where depth was most of the cause.
- Tested, on the same flags: every good call's note tells of a real change in the current or the depth. A good call on a last good dot opens with its trap's jolt, worded as for a missed trap, and no other flag's note tells of a reading from after the flag.

**A flag before a trap's last good dot catches it only if the trap's own line had begun to take current.** This is proved, for any flags on any street.

**You see at most three sweeps of a street, and each follows from the layout.**
- Proved: until you start over, no series of steps hands the page a curve at a fourth meter. It's handed one just when you're at a swept meter, and the same one whenever you return. Asking for a sweep takes one, unless the meter is swept, you've had three, or the street is open.
- Proved: each of the 61 places reads the signal of all the lines, and the exact current and depth of the loudest. No place reads a line that has no current, other than the cable.
- Proved: moving and flagging change no sweep or peg, only Undo changes a peg outside the sweep where you stand, and the reveal fixes them all. Starting over clears them. The place nearest the dot is picked as above.
- Tested: the buttons and keys take those steps, the page draws the curve and reads the pointer's place, and the pointer starts where it should. Each street keeps its sweeps while you're away, and **Walk it again** isn't offered before the reveal.

**Undo puts every flag and peg back, and never moves you or touches another street.**
- Proved: a step is remembered just when it changes a flag or a peg. Undo puts them all where they were before the last such step, wherever you've gone or swept since, and leaves the earlier ones to be undone in turn.
- Proved: it doesn't move you, and neither takes a sweep nor gives one back. After the reveal, or with nothing remembered, it changes nothing. Starting over forgets every change.
- Tested: the button and keys take that step and pause, the pointer stays, the button is disabled when it should be, and no other street is touched. In Chromium, it works by keyboard and by touch, and is in view on a phone and in a 1366 by 650 window.

**Each peg is judged by its table, and the tally counts the findable traps.**
- Proved, for any pegs on any street: each gets the table's verdict, as peg_rubric.stet states it, and has a note with that verdict's name and the readings at its place. A peg within 50 cm of the dot is never a Found it, and paint is Confirmed only where it's within 5 cm of the cable.
- Proved: which traps are findable and found, the tally's two numbers, and the first meter where a sweep could have found the cable. A peg over the cable at that meter would have found it.
- Tested: the sentences, on the ticket's cases. The distance and the wrong line's name are also tested for a peg on the dot and one on the cable, at each meter of all 1,005 streets. Nine of their traps aren't findable.

**The same number gives the same street.** This is only tested. The layouts and readings of all 999 are pinned down, and the page is checked against three of them. An edit to the generator or the model that changes a street fails that test. The generator draws only by calls that Stet promises to keep the same from one release to the next.

It's tested on all 1,005 streets that each line's name is beside it at the reveal, and on no line or other name. It's tested in Chromium that a sweep works by keyboard and by touch, and that in a 1366 by 650 window it moves nothing and each of seven notes is whole when you tab to it. The sound's pitch is tested, but nobody has listened to it.

## Stet's parts

The page uses the look, icons, tabs, dialog, tooltips, shortcuts and data_table. It leaves out zoomable, since the street has to stay lined up with the charts (on a phone it follows the locator instead), and toasts, since a flag is seen where it's planted. There's no part for charts, so those are plain SVG, and a sweep's pointer is the browser's own slider.
