# Reviews

## 2027-01-08, at 41edfeb
Three bugs, and three things for the owner to decide. Each was seen on the page, in Chromium. Each case starts paused, with Blank gel, and places are in units from the middle.

**Tried, with nothing else found:**
- Joins at 369 random places along the seven designs' edges, on the CPU. None leaked.
- A scribbled wire of 600 touches, rubbed with the tweezers, undone and redone.
- Files: README.md's example, seeds and ages near 2^56, and ones that are empty, cut short, doubled or out of range. Keeping a dish, replacing it, and opening one file twice and then losing the GPU.
- Shortcuts behind a dialog, on the timeline and after Undo is disabled. A drag off the picture and back, and 300 random steps.
- The notice on a lit dish, at 1280 by 720 and on a phone.

Nothing ran on a real GPU, so speed wasn't judged. No design was grown to its end.

### Bugs
The first two come from an ordinary freehand outline: a circle that runs a little past its start and misses it. That leaves a thin notch where the loop closes. On the CPU, 1,428 wires were ended about 4 units from the edge, along the overlaps of 84 such loops. 6 of them had bug 1, and 85 had bug 2.

**1. Dye gets past a joined end, and stains the walled-off side.**
- Input: draw an outline through 79 points, one every 5 degrees from 0 to 390, whose radius grows evenly from 100 to 116. Round them to whole units. Lay a wire through (-200, 0), (0, 0) and (96, 6), and let go. Drop rubine at (84, -10), at strength 3, and run to day 2.
- Right: no rubine in the main gel below the wire, as at (96, 12). The end joins the edge, and the ticket says that no salt gets between a joined end and what it's joined to, at any slant.
- Seen: the join runs to the notch at (100, 6) and looks shut. Rubine crosses the notch just beyond it, and grows bands below the wire. (-20, 30) isn't parted from (-20, -30). Lit, the dish shows unbroken brass there, with the stain behind it.
- README.md makes an exception for a "longer hairline crack". The ticket makes none, the owner hasn't accepted it, and nothing warns the person that they've drawn one.

**2. A join runs on across open gel to a second edge, and walls off gel that nobody wired.**
- Input: the same, but with 77 points from 0 to 380 degrees, and a radius from 100 to 110. End the wire at (96, 4).
- Right: brass runs to the nearest edge, which is the notch at (100, 4). The ticket gives each end one join, to the nearest place within 6 units. README.md only lets it run on "along the notch".
- Seen: the brass goes on at right angles to the notch, across 9 units of open gel, to the outer rim at (109, 4). That's 13 units from the end. It cuts off the tongue of gel beside the notch.

**3. A dip in the middle of an outline counts as made before it.**
- Input: choose Outline, and drag half of a circle of radius 100. Press E, finish the circle, and let go. Then Undo.
- Right: the new edge is dyed, and Undo takes the dip and leaves the circle. README.md says that a dip in the middle of a drag "counts as made after the whole drag", and the owner accepted that. It's so with the knife.
- Seen: the circle has no dye, since the dip went on the old edge, which is then cut away. Undo takes the outline and leaves the dip. The saved file has the dip first.

### For the owner to decide
- **Should a move in the past be able to reopen a join?** README.md says that it can change one, but it does so with no warning, and without tweezers or an outline. Lay a wire from (0, -200) to (0, 200). At hour 1, lay one from (-260, 0) to (-5, 0), which parts (-30, -30) from (-30, 30). Go to hour 0, and lay one from (-7, 3) to (-20, 16). At hour 1 the second wire joins that one instead, and the two places are no longer parted.
- **Should Escape break off a drag that's made with the mouse?** The ticket and README.md say "a drag that's broken off, as by Escape", but it only works on the keyboard's drags. Drag the loop of the ticket's case 5 with the mouse, press Escape, and let go. The loop closes.
- **Should a join run on along a notch at all?** It's in README.md, and lays up to 12 units more brass than the ticket's one straight piece. Bugs 1 and 2 are both at such notches.
