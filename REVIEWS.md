# Reviews

## 2027-01-08, at 991dbda

One bug, on a phone, and two questions for the owner. I found no wrong reading, verdict or note, and no leak of the routes.

### What I tried

- The built page in Chromium, beside a model of my own, for 5,000 random clicks and keys: flags, sweeps, pegs, Undo, the reveal and starting over, on three laid-out streets and three mystery ones. The lists, dials and sweep readings always agreed.
- One moment reached by playing, by rewinding and by coming back from another street. Undo during play and behind the dialogs, a held Enter on it, Caps Lock and a Russian keyboard. Double clicks, odd mystery numbers, 61 flags on one street, dark mode, and windows from 360 to 1366 px wide.
- On all 1,005 streets, each place of each sweep against README.md's formula, and the note for a lone flag at each meter. I read each wording of those notes.
- Touch was emulated. I had no real phone, Mac or other browser, and didn't listen to the sound.

### Bug: on a phone, tapping Sweep twice can remove a flag

**Input.** A touch screen of 360 by 700, scrolled to the top. On Marigold Lane, flag 27 m and go to 40 m. Tap the middle of **Sweep**, and half a second later tap the same spot again.

**Right answer.** One sweep at 40 m, and the flag still at 27 m, which earns three stars. README.md says that asking again at a swept meter is free, and the ticket for Undo is there so that a slip of the finger costs her no work.

**What it did.** The page jumped after the first tap, and the second landed on **Undo**. The flag went, with no message and with **Your flags** off the screen, and there's no redo. The reveal gave no stars, and "0 of 1 trap caught in time".

It also happened at 360 by 720 and 740, at 390 by 720, 740 and 760, and at 412 by 740, 760 and 780. At 390 by 780 the second tap skipped her to 60 m. At 360 by 700, a second tap within 0.4 s was ignored, and did no harm.

### For the owner to decide

1. **Should Undo, right after a slip on Sweep, remove her last flag?** On Marigold Lane, flag 27 m, go to 45 m, press Sweep by mistake, and press Undo. The sweep stays, and the good flag at 27 m goes, with no message. If she doesn't notice, three stars become none. README.md and Help both describe this, and the limit of three sweeps is a good reason to keep the sweep. But the ticket asks for her last change to **Your sweeps** to be undone, and here Undo adds a second loss to the first.
2. **Should "A sweep could first have found the cable at 32 m" name a meter with no second peak?** The briefing teaches her to look for one. On Marigold Lane at 32 m the curve has only one peak, and the second appears at 33 m. That's so at the named meter for 1,068 of the 1,188 findable traps. Twelve have no second peak at any meter, and still count against her in the tally, such as the trap at 44 m on Mystery No. 144. This follows your definition of findable, and the pointer does read the cable's own current and depth there.
