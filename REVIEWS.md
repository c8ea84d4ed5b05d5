# Reviews

Bugs 1, 2, 5, 6 and 8 have since been fixed, and README.md answers all five questions for the owner.
Bugs 3, 4, 7 and 9 are open.

## 2027-01-09, after Level heads

Each bug was seen in the built page in Chromium, with a phone's touch emulated. Unless it says
otherwise, a wall is in British brick and stretcher bond, with joints of 8 to 12 mm. An opening is
given as left, sill, width, height.

### Bugs, worst first

**1. On a touch screen, a typed figure is lost if the next tap is on another opening.**

- Input: on a first visit at 390 by 800, tap Window 3, tap From left, type 3590, and tap Window 1 or
  Door 2.
- Right: Window 3 is at 3590, and the verdict is "No awkward cuts". A figure is sent on leaving its
  field, as happens if the same steps are done with a mouse, or if the tap is on another field.
- Seen: Window 3 is still at 3615, there's no notice, and Undo is disabled. The figures now show the
  other opening, so the loss is easy to miss. In the ticket's wall B, a sill of 900 typed for Window
  1 is lost in the same way under the green all-clear, and the sheet keeps the old 975.

**2. Fit can take far more off an opening's width than it needs to.**

- Input: a wall of 4000 by 2400, with one window at 3350, 900, 600, 1200. Press Fit.
- Right: a small change, such as 572.5 wide at 3252.5, which the page itself offers as its third
  suggestion. That works, moves the window less and leaves the same 32 awkward cuts. Fit's tooltip
  says that it resizes openings "if it must".
- Seen: the window is 347.5 wide at 3477.5, and the message is just "Resized 1 opening." The first
  suggestion, marked as the best, is that same "127.5 mm right, 252.5 mm narrower".
- Also: in 3100 by 2400, a window at 1850, 900, 1200, 1200 becomes 910 wide, where 1135 at 1790
  works as well. In 2610 by 2475 of concrete block, one at 1515, 1125, 932, 900 becomes 460 wide,
  where 910 at 1340 does. In all three, the window is near the end of a wall whose length misses the
  bond.

**3. "No place nearby works with these joints" is shown when a place 4 mm away works.**

- Input: a wall of 6750 by 2400, with Door 1 at 900, 0, 910, 2100 and Window 2 at 2000, 900, 1770,
  1200. Both miss the bond. Select Door 1.
- Right: a suggestion such as 4 mm left, since SPEC.md has the page suggest nearby places that work.
  Typing 896 gives "It works in whole and half bricks", and puts no opening off the bond. It takes
  the awkward cuts from 60 to 32, and the straight joints from 27 to none.
- Seen: that sentence, which blames the joints, and no suggestion.
- Also: in 6400 by 2400, with Door 1 at 2825, 0, 900, 2100 and Door 2 at 225, 0, 685, 2100, it's
  said of Door 2, which works at 215. Fit mends both walls. It's rare: 37 times in 25,000 generated
  walls of one or two openings.

**4. Undo forgets all but the last 1,000 steps, and doesn't say so.**

- Input: replace a wall of your own with the cottage. Nudge Window 3 right 1,000 times with Shift
  and the arrow key, each of which is a step. Then undo as far as it goes.
- Right: your own wall comes back. README.md says that changes can be undone until the page is
  reloaded or another tab changes the wall, and the page said "Undo brings back the last one."
- Seen: Undo is disabled at the cottage, and your wall is gone.

### For the owner to decide

- Should Fit have a limit on resizing, or name what it resized and by how much? What's proved of it
  allows any change of size that saves a cut. Even apart from bug 2, it took 169.5 mm off a window
  to reach the all-clear: 4750 by 2400, with Door 1 at 2325, 0, 1200, 2100 and Window 2 at 400, 900,
  1200, 1200. Only Keep size or a pin prevents that.
- Should the printed sheet say when the wall's own length or height misses the bond? It names the
  openings that miss, but the verdict isn't printed. A wall of 4000 by 2400 with joints of just
  10 mm prints its awkward cuts with no word that the length misses.

### What was tried, and held

- Level heads: the presses in the ticket's first five cases, a head level with the wall's top, Keep
  size, one opening over another, a double click, a half-typed figure and a pin from a second tab.
- 500 random steps in Chromium, among them drags, keys, Fit, Level heads, Undo and Redo. After each,
  no pinned opening had moved, no kept size had changed, the drawn joints were in range and the
  counts matched the drawing.
- 2,400 generated walls, ordinary and at the limits, with and without broken bond. Nothing panicked,
  every suggestion was accepted, and each worked unless a kept size left it stuck. Each wall size on
  offer met the bond. Piers of one to eight half bricks were clean in all eight bonds.
- A saved wall that's cut short or has overlapping openings, full storage, 18 ways to type a length,
  a drag while zoomed, and the print layout of 20 m by 6 m with 24 openings. Fit took under a second
  on that wall.

## 2027-01-09, a second look

This looked where the review above didn't: two fingers, walls of two stories, and the sheet as a
PDF. The code hasn't changed, so bugs 1 to 4 stand, and the numbers go on from there. Each bug was
seen in the built page in Chromium, with touch emulated, and walls are given as above.

### Bugs, worst first

**5. Pinching to zoom moves an opening, and saves that, if either finger lands on one.**

- Input: on a first visit at 390 by 800, press Fit. Put one finger on Window 1 and another on the
  bricks right of Window 3, and spread each by 24 pixels.
- Right: the drawing zooms and the wall stays as it is, as happens when both fingers are on bricks.
  On a phone the drawing is 368 pixels wide, so a builder has to zoom, and mostly to see an opening.
- Seen: nothing zooms, and Window 1 goes from 665 to 215. It snaps, so the verdict stays a green "No
  awkward cuts", and there's no notice. The sheet has 215, and so does a reload, which ends Undo.
- Also: it makes no difference which finger lands first. A finger on Window 1's left handle widened
  it from 1135 to 1585. One on the pinned door moves nothing, but doesn't zoom either.

**6. Fit puts two matching windows, one over the other, out of line when it needn't.**

- Input: a wall of 4800 by 5100 in Flemish bond, with Window 1 at 3200, 900, 900, 1200 and Window 2
  at 3200, 3450, 900, 1200. Press Fit.
- Right: both are 905 wide at 3234. Typing that gives "No awkward cuts", and is a smaller change.
  Fit's tooltip says that it resizes openings "if it must".
- Seen: Window 1 is 905 wide at 3234, but Window 2 is 1017.5 wide at 3121.5, so their left jambs are
  half a brick apart. The verdict is the all-clear, and the message is just "Resized 2 openings."
- Also: Fit parted such a pair in 23 of 1,200 generated walls, about half of which had two stories.
  Only this one was checked for a better answer. Unlike bug 2's walls, it can reach the all-clear.

**7. The sheet prints the names of nearby jambs over each other.**

- Input: a wall of 6290 by 5100, with Window 1 at 665, 675, 910, 1500 and a narrower Window 2
  centered over it, at 777.5, 3150, 685, 1200. It has the all-clear. Look at First two rows.
- Right: each dashed line has a name that can be read, since nothing else there says whose it is.
- Seen: at both sides, the second name's W is on top of the first one's number, on screen and in a
  PDF. The Openings table still has the right figures.

**8. "There's no room for another window" is said of a wall whose whole upper story is empty.**

- Input: a wall of 5390 by 5100, with Window 1 at 440, 900, 1135, 1200, Door 2 at 2015, 0, 910, 2100
  and Window 3 at 3365, 900, 1585, 1200. Press Add a window.
- Right: a window is added upstairs, where 5390 by 3000 is free. Drawing the ground floor first is
  the natural order.
- Seen: none is added, and the page says "Lengthen the wall, or move the others." The way round is
  to drag a finished window upstairs, and then add it again downstairs.

**9. The sheet lists cuts for a broken bay that has no bricks in it.**

- Input: a wall of 4080 by 2100 with Broken bond on, and a door as high as the wall, at 1565, 0,
  950, 2100.
- Right: no cuts are listed, since the drawing has none and "Cut for broken bond" is 0.
- Seen: the verdict is "No awkward cuts, 1 broken bay". The sheet calls for a pair of 178.8 and a
  lapping brick of 142.5, beginning at 1800, which is in the doorway.

### For the owner to decide

- Should an arrow key stop, or say so, when there's no next place that works? The help says "Next
  place to the left". In 3950 by 5100, with Door 1 at 555.5, 0, 576, 2100 and Window 2 at 555.5,
  3450, 576, 1200, Left on the door takes it to 443. The all-clear becomes "2 openings miss the
  bond". It's common where stretched joints hold one opening over another.
- Should Fit stop short when it can only save some of the cuts? This adds to the question above on
  resizing, since it can widen too. In 6000 by 2550 of English bond, with Window 1 at 3850, 900,
  1500, 1200 and Door 2 at 2300, 0, 900, 2100, it makes the window 1824 wide at 4073.5, and the door
  still misses. A second press resizes the door, and then both miss. The awkward cuts go from 88 to
  56 to 44, so each press is better by README.md's order.
- Should a decimal comma be read? German and Dutch bricks are on offer, but "102,5" is refused.

### What was tried, and held

- The sheet as an A4 PDF, from light and dark mode, for one story and two.
- Ctrl+Z after a suggestion, Fit and Delete, in a field and with the help open. Escape during a
  drag, a drag with a figure half typed, a change of units there and back, and one from another tab.
- Dragging small windows with one finger, and each arrow key on every opening of the town house and
  the garage.
- 2,500 generated walls of one or two stories, in every bond and standard brick, with no panic. In
  the 1,200 whose results were read, Fit was never disabled when it would have helped, and one press
  never left more openings off the bond. No suggestion spoiled a wall that it had left clean.
- 150 windows in 20 m by 6 m, with and without broken bond. The sheet listed them all, its count
  added up, and Fit reached the all-clear in about a second.
