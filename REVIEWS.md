# Reviews

## 2027-01-09, after Level heads

Each bug was seen in the built page in Chromium, with a phone's touch emulated. Unless it says
otherwise, a wall is in British brick and stretcher bond, with joints of 8 to 12 mm. An opening is
given as left, sill, width, height.

### Bugs, worst first

**1. On a touch screen, a typed figure is lost if the next tap is on another opening.**

- Input: on a first visit at 390 by 800, tap Window 3, tap From left, type 3590, and tap Window 1 or
  Door 2.
- Right: Window 3 is at 3590, and the verdict is "No awkward cuts". A figure is sent on leaving its
  field, as happens if the same steps are done with a mouse, or if the tap is on another field.
- Seen: Window 3 is still at 3615, there's no notice, and Undo is disabled. The figures now show the
  other opening, so the loss is easy to miss. In the ticket's wall B, a sill of 900 typed for Window
  1 is lost in the same way under the green all-clear, and the sheet keeps the old 975.

**2. Fit can take far more off an opening's width than it needs to.**

- Input: a wall of 4000 by 2400, with one window at 3350, 900, 600, 1200. Press Fit.
- Right: a small change, such as 572.5 wide at 3252.5, which the page itself offers as its third
  suggestion. That works, moves the window less and leaves the same 32 awkward cuts. Fit's tooltip
  says that it resizes openings "if it must".
- Seen: the window is 347.5 wide at 3477.5, and the message is just "Resized 1 opening." The first
  suggestion, marked as the best, is that same "127.5 mm right, 252.5 mm narrower".
- Also: in 3100 by 2400, a window at 1850, 900, 1200, 1200 becomes 910 wide, where 1135 at 1790
  works as well. In 2610 by 2475 of concrete block, one at 1515, 1125, 932, 900 becomes 460 wide,
  where 910 at 1340 does. In all three, the window is near the end of a wall whose length misses the
  bond.

**3. "No place nearby works with these joints" is shown when a place 4 mm away works.**

- Input: a wall of 6750 by 2400, with Door 1 at 900, 0, 910, 2100 and Window 2 at 2000, 900, 1770,
  1200. Both miss the bond. Select Door 1.
- Right: a suggestion such as 4 mm left, since SPEC.md has the page suggest nearby places that work.
  Typing 896 gives "It works in whole and half bricks", and puts no opening off the bond. It takes
  the awkward cuts from 60 to 32, and the straight joints from 27 to none.
- Seen: that sentence, which blames the joints, and no suggestion.
- Also: in 6400 by 2400, with Door 1 at 2825, 0, 900, 2100 and Door 2 at 225, 0, 685, 2100, it's
  said of Door 2, which works at 215. Fit mends both walls. It's rare: 37 times in 25,000 generated
  walls of one or two openings.

**4. Undo forgets all but the last 1,000 steps, and doesn't say so.**

- Input: replace a wall of your own with the cottage. Nudge Window 3 right 1,000 times with Shift
  and the arrow key, each of which is a step. Then undo as far as it goes.
- Right: your own wall comes back. README.md says that changes can be undone until the page is
  reloaded or another tab changes the wall, and the page said "Undo brings back the last one."
- Seen: Undo is disabled at the cottage, and your wall is gone.

### For the owner to decide

- Should Fit have a limit on resizing, or name what it resized and by how much? What's proved of it
  allows any change of size that saves a cut. Even apart from bug 2, it took 169.5 mm off a window
  to reach the all-clear: 4750 by 2400, with Door 1 at 2325, 0, 1200, 2100 and Window 2 at 400, 900,
  1200, 1200. Only Keep size or a pin prevents that.
- Should the printed sheet say when the wall's own length or height misses the bond? It names the
  openings that miss, but the verdict isn't printed. A wall of 4000 by 2400 with joints of just
  10 mm prints its awkward cuts with no word that the length misses.

### What was tried, and held

- Level heads: the presses in the ticket's first five cases, a head level with the wall's top, Keep
  size, one opening over another, a double click, a half-typed figure and a pin from a second tab.
- 500 random steps in Chromium, among them drags, keys, Fit, Level heads, Undo and Redo. After each,
  no pinned opening had moved, no kept size had changed, the drawn joints were in range and the
  counts matched the drawing.
- 2,400 generated walls, ordinary and at the limits, with and without broken bond. Nothing panicked,
  every suggestion was accepted, and each worked unless a kept size left it stuck. Each wall size on
  offer met the bond. Piers of one to eight half bricks were clean in all eight bonds.
- A saved wall that's cut short or has overlapping openings, full storage, 18 ways to type a length,
  a drag while zoomed, and the print layout of 20 m by 6 m with 24 openings. Fit took under a second
  on that wall.
