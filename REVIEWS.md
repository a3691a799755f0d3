# Reviews
Of the six bugs below, only the large file's is still open. The owner has settled the questions, and README.md gives the rules as they now stand.

## 2027-01-08, at 41edfeb
Three bugs, and three things for the owner to decide. Each was seen on the page, in Chromium. Each case starts paused, with Blank gel, and places are in units from the middle.

**Tried, with nothing else found:**
- Joins at 369 random places along the seven designs' edges, on the CPU. None leaked.
- A scribbled wire of 600 touches, rubbed with the tweezers, undone and redone.
- Files: README.md's example, seeds and ages near 2^56, and ones that are empty, cut short, doubled or out of range. Keeping a dish, replacing it, and opening one file twice and then losing the GPU.
- Shortcuts behind a dialog, on the timeline and after Undo is disabled. A drag off the picture and back, and 300 random steps.
- The notice on a lit dish, at 1280 by 720 and on a phone.

Nothing ran on a real GPU, so speed wasn't judged. No design was grown to its end.

### Bugs
The first two come from an ordinary freehand outline: a circle that runs a little past its start and misses it. That leaves a thin notch where the loop closes. On the CPU, 1,428 wires were ended about 4 units from the edge, along the overlaps of 84 such loops. 6 of them had bug 1, and 85 had bug 2.

**1. Dye gets past a joined end, and stains the walled-off side.**
- Input: draw an outline through 79 points, one every 5 degrees from 0 to 390, whose radius grows evenly from 100 to 116. Round them to whole units. Lay a wire through (-200, 0), (0, 0) and (96, 6), and let go. Drop rubine at (84, -10), at strength 3, and run to day 2.
- Right: no rubine in the main gel below the wire, as at (96, 12). The end joins the edge, and the ticket says that no salt gets between a joined end and what it's joined to, at any slant.
- Seen: the join runs to the notch at (100, 6) and looks shut. Rubine crosses the notch just beyond it, and grows bands below the wire. (-20, 30) isn't parted from (-20, -30). Lit, the dish shows unbroken brass there, with the stain behind it.
- README.md makes an exception for a "longer hairline crack". The ticket makes none, the owner hasn't accepted it, and nothing warns the person that they've drawn one.

**2. A join runs on across open gel to a second edge, and walls off gel that nobody wired.**
- Input: the same, but with 77 points from 0 to 380 degrees, and a radius from 100 to 110. End the wire at (96, 4).
- Right: brass runs to the nearest edge, which is the notch at (100, 4). The ticket gives each end one join, to the nearest place within 6 units. README.md only lets it run on "along the notch".
- Seen: the brass goes on at right angles to the notch, across 9 units of open gel, to the outer rim at (109, 4). That's 13 units from the end. It cuts off the tongue of gel beside the notch.

**3. A dip in the middle of an outline counts as made before it.**
- Input: choose Outline, and drag half of a circle of radius 100. Press E, finish the circle, and let go. Then Undo.
- Right: the new edge is dyed, and Undo takes the dip and leaves the circle. README.md says that a dip in the middle of a drag "counts as made after the whole drag", and the owner accepted that. It's so with the knife.
- Seen: the circle has no dye, since the dip went on the old edge, which is then cut away. Undo takes the outline and leaves the dip. The saved file has the dip first.

### For the owner to decide
- **Should a move in the past be able to reopen a join?** README.md says that it can change one, but it does so with no warning, and without tweezers or an outline. Lay a wire from (0, -200) to (0, 200). At hour 1, lay one from (-260, 0) to (-5, 0), which parts (-30, -30) from (-30, 30). Go to hour 0, and lay one from (-7, 3) to (-20, 16). At hour 1 the second wire joins that one instead, and the two places are no longer parted.
- **Should Escape break off a drag that's made with the mouse?** The ticket and README.md say "a drag that's broken off, as by Escape", but it only works on the keyboard's drags. Drag the loop of the ticket's case 5 with the mouse, press Escape, and let go. The loop closes.
- **Should a join run on along a notch at all?** It's in README.md, and lays up to 12 units more brass than the ticket's one straight piece. Bugs 1 and 2 are both at such notches.

## 2027-01-08, at a3ff3ea
A second review, of what the one above left out. Three more bugs, of which the last two are small, and two things for the owner to decide. Each was seen on the built page, in Chromium. The cases start as those above do.

**Tried, with nothing else found:**
- The whole book at Fast. Each of the six designs grew to its end, was polished, saved its picture and gave way to the next. `/?assay` found no wrong cell.
- On the CPU: 200 touches of the tweezers where the designs' wires meet the edge, 150 shaky loops closed by a join, and 150 gates mended by a wire whose ends were 5.8 units off.
- A finger that's lifted off the picture or canceled, a phone that's turned during a drag, and a second mouse button during one. Shortcuts with nothing focused, scrubbing the timeline, and leaving the page and going back.
- 40 new dishes in a row. The GPU's memory didn't keep growing.
- Files with a byte order mark, reordered fields, a place of 1e99, or lists nested 200,000 deep.

Nothing ran on a real GPU, so speed wasn't judged.

### Bugs
**1. Near the gel's edge, the tweezers open no gate, and lay new wire to the edge.**
- Input: lay a wire from (-260, 90) to (0, 185), which meets the rim at 20 degrees. Touch it with the tweezers at (-1, 184). Drop rubine at (-40, 179), at strength 3, and run to day 2.
- Right: a gate, which the rubine comes through. The ticket says that "the ends that tweezers leave join nothing". An earlier one (14ca021) says that a touch within 7 units of a wire's middle always opens a gate, and README.md says that near the edge they take more, "so that the gate shows". Its one exception is for wires that run too close together, and the owner only accepted that pinch at a hairpin. Here there's one straight wire.
- Seen: the wire is shortened, and a new piece runs from its end straight down to the rim. No rubine gets by. On the CPU, (-100, 170) is still parted from (0, 0), even after a second touch in the same place. At a cut's bank, some touches within 7 units failed likewise at each slant tried from 10 to 35 degrees, and none at 45.
- A wire that runs beside the rim does it too. Lay one from (-200, 180) to (200, 180), and touch (0, 180). Both new ends are wired to the rim, so the strip behind the wire stays shut.
- Or rub that wire out, by dragging the tweezers from (-40, 173) to (40, 173) in steps of 4. That leaves seven studs of brass along the rim, where nobody laid any. An outline round the whole sheet shows them to be a row of short wires.

**2. An outline that's well under 25 units wide cuts the dish away.**
- Input: draw an outline through (0, 0), (15, 0), (30, 0), (45, 0) and (60, 0), back through the same five values of x at y = 14, and on to (0, 0).
- Right: nothing happens. README.md says that an outline is ignored if it's under 25 units wide, and this one is 14.
- Seen: it counts as a move, and the gel is cut down to that strip. Squares with sides of 18, 20 and 24 units count as moves too.

**3. Opening a large file by mistake ends in an uncaught error.**
- Input: choose Open dish, and pick a file of 540 MB that isn't a dish, as a video might be. The chooser offers every kind of file.
- Right: "That isn't a whole dish that these tools could make", which is what files of 530 MB and 2,500 MB get.
- Seen: "Something went wrong", with an uncaught `RangeError: Invalid string length` in the console. Files of 600 and 1,200 MB fail too. The dish is unharmed, and can still be saved.

### For the owner to decide
- **Should a wire that's drawn over another, to lengthen it, join what's ahead?** README.md says that an end that's already on a wire joins nothing else, and the ticket gives each end only the nearest place. So going over a wire that fell short can bring back the fault that the ticket set out to cure. Lay wires from (0, -200) to (0, 200), from (-260, 0) to (-7, 0), and from (-30, 0) to (-3.6, 0). The last joins back to the second. Drop rubine at (-14, -14), and run to day 2. Lit, the corner looks shut, and there are bands below the wire.
- **Should the dish keep a useful size in a small window that's wider than it's tall?** The panel keeps its 320 pixels. So the picture is 92 pixels wide at 412 by 400, which is half of a phone's screen. At 320 by 180, which is 1280 by 720 zoomed to 400%, it's 32 pixels wide and covers the panel's left edge.
