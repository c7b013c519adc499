# Reviews

## 2027-01-09, of fc05afd

Three bugs, all in how ends are mended when a line is gone over. None loses a stroke. Each was seen
in Chromium, on a new sheet at the natural zoom and eagerness 5. Strokes are straight between the
points given.

### Bugs, worst first

**1. Going over a post pulls it away from the line that it met.**

- *Input.* Turn on Neaten as I draw. Draw a slope from (200, 300) to (400, 500), a rail from
  (250, 385) to (450, 385), and a post from (300, 250) to (300, 412), which is rightly cut back to
  the slope. Go over the post from (308, 250) to (308, 412).
- *Right answer.* It ends on the slope, at (305, 405). Both tries pass the slope by under 20 pixels,
  and an end is cut back to the nearest junction. The same four strokes with the switch off, and then
  one press of Neaten, give just that.
- *What it did.* The post ends on the rail, at (305, 385), on the page and in the saved SVG. That's
  20 pixels short of the slope, and 27 from where both tries ended. Neaten then changes 0 ends. With
  the switch off, pressing Neaten after each try does the same.
- *It can leave a hole too.* End both tries at y = 416, and then draw (305, 400) to (305, 600). The
  post has no ink from y = 385 to 416, though Trim was never used.

**2. Putting one end back stops the line's other end from being mended.**

- *Input.* Turn on Neaten as I draw. Draw a box in one stroke through (290, 200), (500, 200),
  (500, 400), (300, 400) and (300, 210). Both ends are mended to (300, 200). With Trim, flick from
  (294, 190) to (294, 208), which puts back only the whisker at (290, 200). Go over the bottom side,
  from (350, 400) to (450, 400).
- *Right answer.* The whisker stays, and the left side still reaches (300, 200). Only an end that was
  put back is left alone, and the ticket has the others mended again at every stroke. That's what
  happens if the box starts at (280, 200) and the flick is at x = 290.
- *What it did.* The left side stops at (300, 210), so the box is open and a fill would leak. Neaten
  then changes 0 ends.

**3. With the switch off, a neatened line that's carried on can get a hole.**

- *Input.* Draw (400, 200) to (400, 400), and (200, 300) to (415, 300). Press Neaten once. Draw
  (403, 300) to (421, 300), and then (405, 300) to (600, 300).
- *Right answer.* It's inked from x = 200 to 600, as it is with the switch on. Neaten cut 15 pixels,
  and README.md says that so short an end is inked again when the line grows past it, "rather than
  left as a hole".
- *What it did.* There's no ink from x = 400 to 421.

### For the owner to decide

These all follow README.md, but could hurt someone. The first three start from the ticket's sun: a
circle of radius 100 about (400, 300), and a horizon at y = 360 that's trimmed inside it.

- **A short mark near a hidden stretch gets no ink.** (390, 358) to (408, 358) joins the horizon, and
  is only a ghost. Nothing says why.
- **A longer one brings the hidden stretch back.** After that, a mouth from (370, 356) to (430, 356)
  inks the horizon right across the sun.
- **Lift takes a hidden line with it.** Draw (400, 320) to (400, 385), and lift it with a flick at
  y = 357. The whole horizon goes too, though the flick touched none of its ink.
- **Neaten cuts a line back to a dot.** A tap on a line, 15 pixels from its end, costs it those 15.
- **An end that's put back stays left alone however far short strokes take it.** A post that was
  carried on by 195 pixels, 15 at a time, stopped 5 short of the ground, and Neaten left it there.
- **With the switch on, a corner that two lines stop short of stays open** until Neaten is pressed,
  though the ticket asks for all of Neaten's rules.
- **A sheet that's emptied by Undo in one tab is still shown in another,** with no sign that it's no
  longer kept. A reload of that tab shows a blank sheet.

### What was tried, and held

- **In Chromium:** 18 awkward shapes (a spiral, an eight, a star, letters that retrace themselves),
  in whole tries and in feathered strokes. Keys under dialogs, touch, a pinch and a canceled touch.
  Two tabs that draw at once, and a delete while the other tab draws. A full disk and its recovery.
  The saved SVG, and reloads of neatened sheets.
- **Size:** 1,000 strokes with the switch on (22 ms a stroke, and 0.4 s for Neaten), 40 laps in one
  stroke, and dense shading (2 s for a zigzag of 240 legs over another). One line of 300 strokes
  takes 3 s for each step of eagerness.
- **On a native build of the drawing code:** 170,000 random sessions of strokes and flicks, on a grid
  for exact ties and at mixed zooms, had no panic, no hang, no change on reload and none at a second
  Neaten. 8,600 random trimmed shapes were gone over elsewhere, and no gap moved. 30,000 lines were
  feathered through a fence with the switch on, and none had a hole.
- **The claims:** in a scratch copy, `stet prove` still passed with Undo and Redo blanking the sheet,
  eagerness inking a lifted line again, and Lift wiping every trim. The committed code does none of
  those, but README.md called them proved.
