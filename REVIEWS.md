# Reviews

## 2027-01-09, of fc05afd

Three bugs, all in how ends are mended when a line is gone over. None loses a stroke. Each was seen
in Chromium, on a new sheet at the natural zoom and eagerness 5. Strokes are straight between the
points given.

### Bugs, worst first

**1. Going over a post pulls it away from the line that it met.**

- *Input.* Turn on Neaten as I draw. Draw a slope from (200, 300) to (400, 500), a rail from
  (250, 385) to (450, 385), and a post from (300, 250) to (300, 412), which is rightly cut back to
  the slope. Go over the post from (308, 250) to (308, 412).
- *Right answer.* It ends on the slope, at (305, 405). Both tries pass the slope by under 20 pixels,
  and an end is cut back to the nearest junction. The same four strokes with the switch off, and then
  one press of Neaten, give just that.
- *What it did.* The post ends on the rail, at (305, 385), on the page and in the saved SVG. That's
  20 pixels short of the slope, and 27 from where both tries ended. Neaten then changes 0 ends. With
  the switch off, pressing Neaten after each try does the same.
- *It can leave a hole too.* End both tries at y = 416, and then draw (305, 400) to (305, 600). The
  post has no ink from y = 385 to 416, though Trim was never used.

**2. Putting one end back stops the line's other end from being mended.**

- *Input.* Turn on Neaten as I draw. Draw a box in one stroke through (290, 200), (500, 200),
  (500, 400), (300, 400) and (300, 210). Both ends are mended to (300, 200). With Trim, flick from
  (294, 190) to (294, 208), which puts back only the whisker at (290, 200). Go over the bottom side,
  from (350, 400) to (450, 400).
- *Right answer.* The whisker stays, and the left side still reaches (300, 200). Only an end that was
  put back is left alone, and the ticket has the others mended again at every stroke. That's what
  happens if the box starts at (280, 200) and the flick is at x = 290.
- *What it did.* The left side stops at (300, 210), so the box is open and a fill would leak. Neaten
  then changes 0 ends.

**3. With the switch off, a neatened line that's carried on can get a hole.**

- *Input.* Draw (400, 200) to (400, 400), and (200, 300) to (415, 300). Press Neaten once. Draw
  (403, 300) to (421, 300), and then (405, 300) to (600, 300).
- *Right answer.* It's inked from x = 200 to 600, as it is with the switch on. Neaten cut 15 pixels,
  and README.md says that so short an end is inked again when the line grows past it, "rather than
  left as a hole".
- *What it did.* There's no ink from x = 400 to 421.

### For the owner to decide

These all follow README.md, but could hurt someone. The first three start from the ticket's sun: a
circle of radius 100 about (400, 300), and a horizon at y = 360 that's trimmed inside it.

- **A short mark near a hidden stretch gets no ink.** (390, 358) to (408, 358) joins the horizon, and
  is only a ghost. Nothing says why.
- **A longer one brings the hidden stretch back.** After that, a mouth from (370, 356) to (430, 356)
  inks the horizon right across the sun.
- **Lift takes a hidden line with it.** Draw (400, 320) to (400, 385), and lift it with a flick at
  y = 357. The whole horizon goes too, though the flick touched none of its ink.
- **Neaten cuts a line back to a dot.** A tap on a line, 15 pixels from its end, costs it those 15.
- **An end that's put back stays left alone however far short strokes take it.** A post that was
  carried on by 195 pixels, 15 at a time, stopped 5 short of the ground, and Neaten left it there.
- **With the switch on, a corner that two lines stop short of stays open** until Neaten is pressed,
  though the ticket asks for all of Neaten's rules.
- **A sheet that's emptied by Undo in one tab is still shown in another,** with no sign that it's no
  longer kept. A reload of that tab shows a blank sheet.

### What was tried, and held

- **In Chromium:** 18 awkward shapes (a spiral, an eight, a star, letters that retrace themselves),
  in whole tries and in feathered strokes. Keys under dialogs, touch, a pinch and a canceled touch.
  Two tabs that draw at once, and a delete while the other tab draws. A full disk and its recovery.
  The saved SVG, and reloads of neatened sheets.
- **Size:** 1,000 strokes with the switch on (22 ms a stroke, and 0.4 s for Neaten), 40 laps in one
  stroke, and dense shading (2 s for a zigzag of 240 legs over another). One line of 300 strokes
  takes 3 s for each step of eagerness.
- **On a native build of the drawing code:** 170,000 random sessions of strokes and flicks, on a grid
  for exact ties and at mixed zooms, had no panic, no hang, no change on reload and none at a second
  Neaten. 8,600 random trimmed shapes were gone over elsewhere, and no gap moved. 30,000 lines were
  feathered through a fence with the switch on, and none had a hole.
- **The claims:** in a scratch copy, `stet prove` still passed with Undo and Redo blanking the sheet,
  eagerness inking a lifted line again, and Lift wiping every trim. The committed code does none of
  those, but README.md called them proved.

## 2027-01-09, a second look, of 7b437ee

The code is the same as above, so this looked elsewhere: at Merge and Split, the menus, the pens and
the saved PNG. It found five more bugs. None loses a stroke, and Undo takes back the first four.
Each was seen in Chromium, on a new sheet at the natural zoom and eagerness 5, with Neaten as I draw
off. Strokes and flicks are straight between the points given.

### Bugs, worst first

**1. Merge leaves open the gap that was flicked, and joins the lines somewhere else.**

- *Input.* Draw a room with two openings, in two strokes: (460, 200), (300, 200), (300, 450),
  (480, 450), and then (520, 200), (700, 200), (700, 450), (520, 450). With Merge, flick over the
  top opening, from (460, 200) to (520, 200).
- *Right answer.* The top opening closes. The tool's hint says to flick "from the end of one to the
  next", and that's what happens if the bottom opening is wider, from x = 420 to 580.
- *What it did.* It inked across the bottom opening, 250 pixels from the flick, and left the top one
  open, with no message. That's so in the saved SVG and after a reload. A second flick says "Touch
  both lines in one flick", and Neaten changes 0 ends.
- *It can wreck the shape too.* Draw a square spiral through (300, 200), (700, 200), (700, 500),
  (300, 500) and (300, 285), and its next side from (320, 260) to (640, 260). Flick from (300, 285)
  to (320, 260). The gap stays open, and both level sides lose their ink to one line at y = 239.

**2. A split between two lines can put a stroke on the wrong side.**

- *Input.* Draw (200, 300) to (700, 300), and (200, 312) to (700, 312). Go over the lower one from
  x = 200 to 400, and then the upper one from x = 500 to 700. That's one line. With Split, flick
  between them, from (250, 306) to (330, 306).
- *Right answer.* Two level lines, at y = 300 and 312. README.md says to flick "along it between two
  tries", and every stroke is 6 pixels above the flick or 6 below. The same flick from x = 410 to 490
  gives just that.
- *What it did.* The last stroke went with the lower line, which climbs from y = 312 to 304 by
  x = 650, where nothing was drawn. A flick from x = 570 to 650 bends the upper line down to 308.

**3. Closing the Pen menu with a click on the paper puts a blot in the art.**

- *Input.* Draw (300, 300) to (600, 300). Open the Pen menu, choose a nib, and click the paper at
  (800, 200) to put the menu away. A tap of a finger does the same.
- *Right answer.* The menu closes, and there's still 1 stroke, as with the Save menu and Help.
- *What it did.* There are 2 strokes and 2 lines. The dot is inked and kept, and is in the saved SVG,
  which grows to take it in. If it's noticed later, Undo can't reach it without taking back all that
  was drawn since, so it has to be lifted.

**4. Merging two sides that stop just short of their corner rounds it off.**

- *Input.* Draw (200, 300) to (392, 300), and (400, 308) to (400, 500). With Merge, flick from
  (370, 300) to (400, 330).
- *Right answer.* A sharp corner at (400, 300). README.md says that a turn of 40 degrees or more
  stays sharp "for sides that you merge", and that tries make a corner "where they end or meet at an
  angle". Sides that stop 4 pixels short, or overshoot by 8, do get one.
- *What it did.* It inked a smooth bend, which misses the corner by 10 pixels and leaves the tips of
  both strokes. Stopping 6 short is enough. A corner that Neaten has already made sharp is rounded
  in the same way, and Neaten then has no end there to mend.

**5. The brush leaves white holes in a small loop.**

- *Input.* With the brush at weight 12, draw a pupil: a circle of radius 3 about (400, 300), from its
  rightmost point, clockwise, and 20 degrees past its start.
- *Right answer.* A solid spot, as the liner gives. The brush is wider than the whole loop.
- *What it did.* The spot has white crescents in it, on the page and in the saved PNG. A fifth of the
  stroke's own path has no ink. At the usual weight it happens when zoomed right in, to circles with
  a radius of 3 to 8 pixels on the screen.

### For the owner to decide

- **Undo stops after 300 steps,** which neither README.md nor Help says. A feathered drawing soon has
  that many strokes, and the pad has no eraser.
- **Once a pen has touched the paper, a finger only moves it,** for the rest of the visit. README.md
  says to draw with either, and nothing says why the finger has stopped.
- **With two tabs on different sheets, a reload can swap one for the other's.** It opens whichever
  was changed or opened last. Its own is still in the Sketchbook.
- **A trimmed line that's moved no longer meets what it passes behind.** Merge the ticket's trimmed
  horizon with (200, 385) to (600, 385), and it stops 13 pixels short of the sun on each side.
  README.md says to restore the stretch and trim it again.
- **A stroke goes on after the left button is let go, if the right one is down.** Someone who rolls
  from drawing into moving the paper gets the whole move inked.

### What was tried, and held

- **Keeping:** a browser killed half a second after a stroke (both sheets were whole, though it
  opened on the example). Chromium's own quota, with three sheets changed before it was lifted. Site
  data cleared under an open sheet, and storage refused. Back and Forward, and a frozen tab, while
  another tab drew.
- **Input and output:** strokes over the dock and out of the window, an emulated pen, a dense screen,
  keys after the slider and the switch, and the saved PNG of the example. The controls fit at 568 by
  320. At 320 wide the title runs under Replay.
- **Size:** on 1,000 strokes of 100 points each, a stroke took 50 ms, a reload 1 s and Replay 6 s.
  Splitting a ring of 200 strokes took 2 s, and a long Trim through 100 curls 4 s.
- **On a native build of the drawing code:** 4,800 drawings of 20 shapes, in one to three tries. All
  but 25, which were small and cramped, came out as one line. 800 splits across a chain cut it near
  the flick. 1,200 trimmed lines kept their gap through a split and a merge. Neaten closed all but
  one of 3,000 loosely drawn polygons.

A real pen and other browsers still haven't been tried.
