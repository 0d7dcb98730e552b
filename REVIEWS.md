# Reviews

## 2027-01-08, at 991dbda

One bug, on a phone, and two questions for the owner. I found no wrong reading, verdict or note, and no leak of the routes.

### What I tried

- The built page in Chromium, beside a model of my own, for 5,000 random clicks and keys: flags, sweeps, pegs, Undo, the reveal and starting over, on three laid-out streets and three mystery ones. The lists, dials and sweep readings always agreed.
- One moment reached by playing, by rewinding and by coming back from another street. Undo during play and behind the dialogs, a held Enter on it, Caps Lock and a Russian keyboard. Double clicks, odd mystery numbers, 61 flags on one street, dark mode, and windows from 360 to 1366 px wide.
- On all 1,005 streets, each place of each sweep against README.md's formula, and the note for a lone flag at each meter. I read each wording of those notes.
- Touch was emulated. I had no real phone, Mac or other browser, and didn't listen to the sound.

### Bug: on a phone, tapping Sweep twice can remove a flag

**Input.** A touch screen of 360 by 700, scrolled to the top. On Marigold Lane, flag 27 m and go to 40 m. Tap the middle of **Sweep**, and half a second later tap the same spot again.

**Right answer.** One sweep at 40 m, and the flag still at 27 m, which earns three stars. README.md says that asking again at a swept meter is free, and the ticket for Undo is there so that a slip of the finger costs her no work.

**What it did.** The page jumped after the first tap, and the second landed on **Undo**. The flag went, with no message and with **Your flags** off the screen, and there's no redo. The reveal gave no stars, and "0 of 1 trap caught in time".

It also happened at 360 by 720 and 740, at 390 by 720, 740 and 760, and at 412 by 740, 760 and 780. At 390 by 780 the second tap skipped her to 60 m. At 360 by 700, a second tap within 0.4 s was ignored, and did no harm.

### For the owner to decide

1. **Should Undo, right after a slip on Sweep, remove her last flag?** On Marigold Lane, flag 27 m, go to 45 m, press Sweep by mistake, and press Undo. The sweep stays, and the good flag at 27 m goes, with no message. If she doesn't notice, three stars become none. README.md and Help both describe this, and the limit of three sweeps is a good reason to keep the sweep. But the ticket asks for her last change to **Your sweeps** to be undone, and here Undo adds a second loss to the first.
2. **Should "A sweep could first have found the cable at 32 m" name a meter with no second peak?** The briefing teaches her to look for one. On Marigold Lane at 32 m the curve has only one peak, and the second appears at 33 m. That's so at the named meter for 1,068 of the 1,188 findable traps. Twelve have no second peak at any meter, and still count against her in the tally, such as the trap at 44 m on Mystery No. 144. This follows your definition of findable, and the pointer does read the cable's own current and depth there.

## 2027-01-08, second review, at 99bb2a8

One small bug, in the layout, and four more questions for the owner. I found no wrong verdict, star, tally or route, and no lost work. The code hasn't changed since the first review, so its bug and its questions are still open.

### What I tried

- All 1,005 streets through the reveal on the built page, in one visit, each with up to five flags and three pegs, mostly at the edges of traps and lines. The verdicts, stars, summary, tally, pegs' distances, drawn routes and the slice's list all agreed with a model of my own. I read each wording of the notes on pegs and traps that came up, and 300 returns to a revealed street each showed what I'd left.
- Dragging the position slider by mouse and by finger, and then playing or stepping. The keys on the slider, the pace menu and the tabs, and just after a flag is pulled. Sorting the logbook, timing the three paces, the browser's Back, and a reload.
- Tablets, a phone on its side, windows from 320 to 1920 px wide, high contrast, and the pitches that reach the browser's audio.
- All of it was in Chromium, with touch and high contrast emulated. I didn't listen to the sound or use a screen reader.

### Bug: in a window 1024 px wide, nothing shows that the mystery streets exist

**Input.** Open the page at 1024 by 640 with a mouse, or at 1024 by 768 on a touch screen, as on a small projector or a tablet on its side.

**Right answer.** A tab for the mystery street, or some sign that there are more tabs. It's the only way to 999 of the 1,005 streets, and to the number that a crew shares.

**What it did.** The row ends cleanly at Carnival Street, and looks complete. It has no scroll bar, arrow or cut-off name, and the mouse's wheel doesn't move it. Shift with the wheel, a sideways swipe or the arrow keys on the tabs do reach it, if she knows that it's there. The name was hidden, or under a letter of it showed, at each width that I tried from 1001 to 1030 px, and at 641 and 667. Other fonts will shift those widths.

### For the owner to decide

1. **Should the same two flags score on nearly every mystery street?** Every trap there begins at 13 to 22 m or at 42 to 51 m. Flagging 20 m and 49 m, without looking at a reading, earns at least two stars on 977 of the 999, and three on 415, such as Nos. 4 and 5. I counted those by my model, and tried six on the page. No rule is broken, but a trainee who has seen a few reveals can get "Spot on!" from memory.
2. **Should a trap be "drowned out" when her sweep read the cable?** On Mystery No. 519, sweep at 29 m and peg 2.0 m across. The pointer reads the cable's own 14.8 mA and 83 cm, and the peg is a Found it. The next note says "The cable was drowned out here. Move the transmitter", and the summary gives her no credit. This follows your definition of findable, which listens only from right above the cable. But unlike your case on Carnival Street, it's no lucky peg, since the cable is the loudest line just to one side. Nos. 102, 228, 854 and 856 have such places too, at 59 or 60 m.
3. **Should a Wrong line note say when its readings are the cable's?** On Peppermint Row, sweep at 15 m and peg 2.7 m across. The note says "You pegged the house service." above 70.1 mA and 92 cm. Those are the cable's, and the slice below gives the service 13.4 mA. They're rightly the readings at that place, but she's likely to take them for the service's. In the opposite case, a peg on the cable that reads another line, the note does say whose they are.
4. **Does the page need to work in high contrast?** With the system's forced colors in a light theme, the dials' needles and a sweep's pointer are white on white. The figures can still be read.
