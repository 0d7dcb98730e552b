# Cable Trace Replay

A strong signal can belong to the wrong pipe. This page replays a locator's walk along a buried cable, and asks you to call the moment that her signal strays onto something else.

1. Pick a street and press **Play**. Watch the paint, the dials and the charts.
2. **Plant a flag** wherever you stop trusting the paint. Skip and rewind as you like.
3. At the end, **Peel back the street**. Each flag and each missed trap is explained, and you can replay the walk over the open ground, with a slice through it beside you.

Six streets are laid out by hand, and one of them is trouble-free. There are also 999 mystery streets, and a crew that types the same number gets the same one. Space plays and pauses, F plants a flag, and the arrow keys step. Nothing is saved, so a reload gives the next trainee covered streets.

It's written in Stet, whose pages are experimental. It has been tried only in Chromium, and needs Node 22.15 or later to build.

    stet run --watch    # serves the page
    stet test           # runs the tests
    stet prove          # proves the claims
    stet release        # writes the site to site/dist

## The model

It's made for teaching, and real ground is far messier.

- A transmitter sends 90 mA down the cable, and the soil takes 0.5% each meter. A joint passes a share to another line, and a bare main takes a share at each meter that it's within 70 cm.
- A line's loudness is `current × depth / (depth² + distance to the side²)`. At each meter the locator moves over the loudest line, paints it, and reads its current and depth, with a small fixed wobble. The signal is the sum of all the lines.
- A **trap** is a stretch of paint on a wrong line, and a **return** is the meter where the signal comes back to the cable. A **jolt** is a step in which the current falls at least 30% or rises at least 15%, or the depth changes by at least 25 cm.

| A flag is | if it's |
|-|-|
| a good call | up to 4 m into a trap, on the last good dot, or in a run of unsettled readings that leads up to the trap. Such a run counts only from the fifth meter after a return |
| right, but late | further into the trap |
| already called | for a trap that an earlier flag marks |
| a fair doubt | on a return, or on good paint in the 4 m after it. It catches no later trap, unless it's on that trap's last good dot, which makes it a good call |
| a fair doubt, too | on other good paint where the readings are unsettled: over the last 5 m they've changed as much as in a jolt, or the current has fallen 12% |
| a false alarm | anywhere else |

Three stars need every trap caught in time, and no false alarm. Two allow late flags and one false alarm, and one is for flagging any trap.

## The rules, and how they're kept

The rules are in site/src/rules/, which has no vars or views. session.stet has the state of the replay.

**Nothing gives away the routes before the reveal.** It's proved that a walk withholds its layout until it's peeled back, which can happen only at the last meter. Until then it tells the page the same about any two streets that have the same flags and have read the same so far. It's tested that the page draws nothing buried, and briefs the six streets alike. The layouts are in the page's script, so this won't stop someone with a debugger.

**A moment is the same however you reach it, and rewinding keeps your flags.** It's proved that any series of steps gives the same readings and paint at a given meter, that moving changes no flag, that planting or pulling one changes no other, and that the reveal fixes them until you start over. That the buttons and keys take those steps, and that the page draws the result, is tested.

**The readings follow from the layout.** It's proved that each dot and depth is within 5 cm and 2 cm of a line that the layout puts there, and that the current is within 1% of what the model gives that line. The routes' curves, how much current each line takes and the signal's strength are tested against figures worked out by hand.

**Every trap leaves a clue.** This is checked each time that a street is made: a layout is refused unless its readings jolt wherever the locator changes lines, and nowhere else. It's proved that no street can skip the check, and that the paint is within 5 cm of the cable until the first jolt. It's tested that the six streets pass, that all 999 numbers give a street that does, and that the list of traps covers just the wrong paint.

**Each flag is explained by the readings that you had.** It's proved that every flag gets a verdict, and that the figures kept with it are real readings from the flag or before it. It's also proved that a flag on a return, or on good paint in the 4 m after it, is a fair doubt unless it's on a trap's last good dot. That proof goes by the list of traps, and where each one ends is only tested. The other verdicts, the wording and the stars are tested.

**A flag before a trap's last good dot catches it only if the trap's own line had begun to take current, and flagging every jolt earns three stars.** Both are tested on all 1,005 streets, the first with a flag at every meter. Neither is proved of other layouts, so a new street has to pass those tests.

The sound's pitch is tested, but nobody has listened to it.

## Stet's parts

The page uses the look, icons, tabs, dialog, tooltips, shortcuts and data_table. It leaves out zoomable, since the street has to stay lined up with the charts (on a phone it follows the locator instead), and toasts, since a flag is seen where it's planted. There's no part for charts, so those are plain SVG.
