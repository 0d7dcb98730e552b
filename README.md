# Cable Trace Replay

This page teaches new cable locators that a strong signal can belong to the wrong pipe. It replays a locator's walk along a buried cable, with her readings and her dots of paint. You plant a flag wherever you stop trusting the paint, and look for the cable yourself. Then the street peels back to show the real routes, and explains each of your calls.

## Walk a street

You need Stet, and Node 22.15 or later. Run this, and open the address that it prints.

    stet run --watch

1. The page opens on Marigold Lane. Press **Play**, and watch the dials and charts. At 27 m the current drops, though the signal holds.
2. Move the slider to 27 m, and press **Plant a flag**.
3. Move it to 40 m, and press **Sweep**. The curve shows the signal right across the pavement.
4. Drag the pointer to the second peak, 4.9 m across, and press **Peg the cable**.
5. Press **Skip to the end**, and then **Peel back the street**.

You get "Spot on!", three stars and this summary, with a note on your flag and one on your peg:

> 1 of 1 trap caught in time. No false alarms. You found the cable in 1 of 1 trap.

## The rules

### The replay

- Six streets are laid out by hand, and one of them is trouble-free. There are also 999 mystery streets. The same number always gives the same one, and **Another** draws one that you haven't opened yet. All seven tabs always show, on several rows if need be.
- Each street keeps its own walk. Nothing is saved, so a reload clears and covers every street.
- A meter has the same readings and paint however you reach it. Moving changes no flag, sweep or peg.
- Nothing gives away the routes until you peel back the street, which you can do only at the last meter. This is the **reveal**, and until then every street has the same briefing.
- The reveal fixes your flags, sweeps and pegs. You can still read the sweeps, and replay the walk with a slice through the ground beside you. Each line's name is beside it, and covers no line or other name.
- **Walk it again** is offered only after the reveal. It covers the street, clears your flags, pegs and changes, and gives back your sweeps.
- Space plays and pauses, F plants a flag, S sweeps, Ctrl+Z or Cmd+Z undoes, the arrows step, and Enter presses a button. The tabs and a sweep's pointer keep the arrows for themselves, the pace menu keeps those and Space, and the number's field keeps every key.
- Bringing a sweep or the street into view can put another control under your finger. So for a second after that tap or click, another on the same spot changes nothing. The rest of the screen works as ever.

### The readings

The model is made for teaching, and real ground is far messier.

- A transmitter sends 90 mA down the cable, and the soil takes 0.5% each meter. A joint passes a share to another line, and a bare main takes a share at each meter that it's within 70 cm.
- A line's loudness is `current × depth / (depth² + distance to the side²)`. The signal is the sum of all the lines, as far as the dial's 100. No reading runs off its chart.
- At each meter the locator steps straight ahead, moves over the line that's loudest from there, and paints and reads it. A fixed wobble puts her dot, depth and current out by up to 5 cm, 2 cm and 1%.
- A **trap** is a stretch of paint on a wrong line, and a **return** is the meter where the signal comes back to the cable.
- A **jolt** is a step in which the current falls at least 30% or rises at least 15%, or the depth changes by at least 25 cm.
- The readings are **unsettled** where the current has fallen at least 6% in the last step or 12% over the last 5 m, or where they've changed over those 5 m as much as in a jolt.
- Every street is **fair**. Its cable runs the whole way, and its readings jolt wherever the locator changes lines and nowhere else.

### Flags

| A flag is | if it's |
|-|-|
| a good call | up to 4 m into a trap, on the last good dot, or in a run of unsettled readings that leads up to the trap. Such a run counts only once the trap's own line has begun to take current, and from the fifth meter after a return |
| right, but late | further into the trap |
| already called | for a trap that an earlier flag marks |
| a fair doubt | on a return, or on good paint in the 4 m after it, unless that's the next trap's last good dot |
| a fair doubt, too | on other good paint where the readings are unsettled |
| a false alarm | anywhere else |

Three stars need every trap caught in time, and no false alarm. Two allow late flags and one false alarm, and one is for flagging any trap. Pegs don't change the stars.

Each missed trap gets a note with the readings of its jolt, and each flag gets one with its verdict.

- A flag's note compares its readings with those from 5 m before, or from 1 m before if only the last step unsettles them. It tells of that change and of each jolt in those 5 m, and a good call's always tells of a real change.
- It says whether the paint was good, and names the line if it wasn't. It blames a fading signal on depth only where depth was most of the cause.
- A good call on a last good dot opens with its trap's jolt. No other flag's note tells of a later reading.

### Sweeps and pegs

- A walk has three **sweeps**, and asking again at a swept meter is free. Sweeping and pegging make no sound.
- A sweep has 61 places, 10 cm apart, from the house fronts to the curb. Each reads the signal there, and the current and depth of the line that's loudest from there, with no wobble. The cable wins a tie. A place beside the dot can disagree with the dials. A sweep never draws, names or counts the lines.
- Its curve shows only while you're at its meter, on a card over the other end of the street, or under the buttons on a phone.
- The pointer starts on your peg, or else on the place nearest the dot. Sweeping, or going back to a sweep from the list or a note, gives it the focus, so that the arrows, Home and End move it.
- A sweep has one **peg**, which you can move or pull.

A peg gets the first verdict that fits, in a note with its distance from the cable and the readings at its place. Distances are across the pavement, "within" includes the limit, and a tie for the nearest place goes toward the houses.

| A peg is | if it's |
|-|-|
| Confirmed | within 50 cm of the cable, at a meter of good paint |
| Too close to tell | within 50 cm of the cable, in a trap, where the dot is within 100 cm of the cable |
| Found it | within 50 cm of the cable, elsewhere in a trap |
| Wrong line | within 50 cm of another line that carries current. Its note names the one of those that's loudest from the peg |
| Wide | anywhere else |

A trap is **findable** if, at some meter of it, the dot is over 100 cm from the cable and a place within 50 cm of the cable reads the cable. The summary counts the findable traps, and those of them that have a Found it. For one that you didn't find, you're told the first such meter, and the cable's current and depth at the nearest place that reads it, where there's usually no second peak. Any other trap is said to be drowned out, whatever you pegged there.

### Undo

**Undo** takes back your last change to a flag or a peg on this street, and each press goes back one more. Moving isn't a change, and nor is a press that changed nothing. Holding Ctrl+Z down counts as one press, and there's no redo.

- It pauses the replay. You stay at your meter, and a sweep's pointer stays where it is.
- With nothing to undo, the button is disabled, and the keys don't even pause. There's nothing to undo after the reveal, or you could take back a false alarm once you'd seen the answer.
- A sweep is never taken back, or you'd get to see a fourth. Each new sweep still takes one press, in its turn among your changes. That press changes no flag or peg, and says "A sweep can't be taken back."
- That message goes when you move, play, open another street, change a flag or a peg, take a new sweep or peel back the street. It also goes at the next Undo, even with nothing left to undo. Moving the pointer leaves it.

### Limits

- Mystery traps begin only at 13 to 22 m or 42 to 51 m, so two memorized flags usually score.
- The readings in a peg's note may not be those of the line that it names.
- A light high-contrast theme hides the needles and the pointer.
- A second tap on a flag's × can pull the next flag, whose row has slid up. Undo brings it back.

## What is proved, and what is only tested

The proofs are about the code in site/src/rules, and not about the page. So it's only tested that each button and key does the right thing, that the page draws the result, and that no street affects another. Tests "on every street" cover all 1,005, and none of those crashes.

**The replay.** It's proved that a meter reads the same however you reach it, and that a step changes only the flag, sweep or peg that it's for. So are the rules for the reveal and for starting over, except that it's only tested when you can start over. It's also only tested that the lines' names are clear, and that each number keeps its street. That test fails if an edit to the generator or the model changes any of the 999.

**The hidden routes.** It's proved that until the reveal, what the page is given to draw depends only on what you've done and the readings that you've had. The compiler checks that the page gets each street covered and can't peel back a copy, and that only site/src/audio makes a sound. A leak could still be written into ground.stet, session.stet or `Walk`. So tests bury pairs of layouts under one street, and compare the page's HTML and tones for as long as the two read alike. Nothing checks the focus, the scroll, a canvas's pixels, or a hint that's written by hand, such as a street's name. Anyone with a debugger can read the layouts.

**The readings.** It's proved that the currents, the signal and the locator's readings follow the model, and that the traps are exactly the stretches of wrong paint. Fairness is checked each time that a street is made, and it's proved that no street can skip that check, so that each trap begins with a jolt. It's only tested that every street passes the check and stays on its charts. A route is proved to pass through its waypoints if they're in order. Their order, and the curve between them, are only tested.

**Flags.** The table and the stars are proved for any flags on any street, as are the verdict and the readings in each note. No trap can count as caught twice, and flagging just the jolts always earns three stars. The summary's words are only tested, and so are the notes' sentences, for a flag at each meter after the start, on every street.

**Sweeps and pegs.** It's proved that you never see a fourth curve in a walk, that each shows just at its meter, and that its readings follow the model. Also proved are the pegs' table, the verdict and readings in a peg's note, which traps are findable and found, and the meter and place that you're sent to, where a peg would be a Found it. Where the pointer starts, the notes' sentences, and that each unfound trap gets its note are only tested. Four traps in all are drowned out.

**Undo.** What it does to flags, pegs, sweeps and your position is proved, wherever you've gone since the change. Its pause, its button, its message and the pointer are only tested.

**The screen.** The layout, the keyboard and second taps are only tested, in Chromium with emulated touch, at widths from 320 to 1920 px. Stet's pages are experimental, and nobody has tried this one in another browser, on a real phone, with pinch zoom, enlarged text or a screen reader, or listened to its sound.

## Change the code

    stet test       # runs the tests
    stet prove      # proves the claims
    stet release    # writes the site to site/dist

Everything is in site/src.

- rules/ has the model and the judging, with no vars or views. Start at survey.stet, which works out a street's readings, and walk.stet, which has what a trainee can do.
- The rubrics there, the spec functions and the tests' models say the rules again, to check the code. Never merge one with the code that it checks.
- session.stet has the page's state, and gets its streets from ground.stet. app.stet puts together the views in street/, dashboard/ and panel/.
- The page's tests share page_helpers.tests. Those of layout are in fit.tests, and readme.tests walks the example above.

The page uses Stet's look, icons, tabs, dialog, tooltips, shortcuts and data_table. It leaves out zoomable, since the street has to stay lined up with the charts, and on a phone follows the locator. It leaves out toasts too, since the page can't withdraw a plain toast when you move, as Undo's message needs. Stet has no part for charts, so those are plain SVG.
