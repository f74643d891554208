# Reviews

## 2027-01-09, of f4fc536

Places are in cells, from the sand's top left.

### Bugs

Each was seen in the built page, in Chromium. They're worst first.

**1. A stone by the rim jams the rake, though its other side is wide open.**

- Input: in the opening garden, drag the large stone from (236, 250) to (300, 20), where it settles
  against the top rim. Smooth the whole tray. With seven teeth and "Ease into line" on, pull from
  (100, 16) to (520, 16). That line crosses the stone, 7 cells deep.
- Right: the rake sweeps round below the stone and rejoins the hand. README.md says "If a stone, a fence
  or the rim closes the nearer side, it takes the other", and that a stone stops the rake when it's
  closed in "on both sides". It does go round at y = 24, and at y = 16 with easing off.
- Seen: the rake leaves its lane, turns up into the gap between the stone and the rim, and wedges there
  with its head over the frame. The page says "There's no room for the rake there." The row ends in a
  hook, and the rake comes out only when it's dragged back.
- Five teeth jam too, at y = 11, and so does every width at y = 5, where the hand passes between the
  stone and the rim. Below the page level, stones of all three sizes did it. With a large stone against
  the rim and a hand at y = 18, seven teeth jammed on all of 100 shapes, and five teeth on 47.

**2. The Undo button takes back an earlier step too, while the keyboard has the hand.**

- Input: clear the tray, and click to set a stone at (200, 300). Move the hand to (500, 300), and press
  Space to take up a second stone. Click Undo.
- Right: the carried stone goes, and the first stays, as it does with Ctrl+Z. README.md says that Undo in
  the middle of a gesture cancels that gesture.
- Seen: both go, and the tray has no stones. Redo brings the first back.

**3. A width's button doesn't change the rake in the middle of a stroke.**

- Input: start a stroke with Space and an arrow key, and click "7 teeth". Or on a touch screen of 390 by
  800, keep one finger raking and tap "7 teeth" with another. (The touches were emulated.)
- Right: the stroke goes on with seven teeth. README.md says "A width's button that's pressed in the
  middle of a stroke, as by a second finger, does what its key does."
- Seen: the click chooses seven teeth, but ends the stroke. The second finger's tap does nothing, and
  five teeth stay chosen. The same tap works once the first finger has lifted.

### For the owner to decide

These keep to README.md, but could hurt someone. Each was tried.

- **An older tab replaces a newer garden, with no warning.** Open two tabs, and set two stones in the
  second. Move the light one notch in the first, and reload the second. Its stones are gone for good. A
  breeze that's left on in another window does the same within seconds, though nobody touches it.
- **One slow read can cost a sound garden.** With the browser's read held up for 12 seconds, the page
  said that the garden couldn't be read, and gave the opening. Moving the light one notch then replaced
  the kept garden. The notice doesn't say that it's still there, or that a reload might bring it back.
- **"Clear the tray" doesn't ask,** and is kept at once. After a reload, there's no Undo to bring the
  garden back.
- **Widening among stones can trap a rake that would have got through.** It waits for room, widens inside
  the wider rake's shore, and is then stopped by a narrow gap. That ended 12 of 4,200 rows that changed
  width once among two to five stones.
- **Going from three teeth to seven beside a three-furrow row rakes over that row.** Rake three furrows
  along y = 100, start another row along y = 130, and press 7. The rake bends in to the nearer lane, at
  y = 120, and not out to y = 150. The furrows still line up.

### Tried, with nothing else found

- In the built page: keys with the focus on nothing, a switch, the slider and the help, the number pad,
  and shifted digits. A stroke off the canvas, a right click in a stroke, and the mouse and keys at once.
  Reloading while the gardener works, clearing the site's data with the page open, and saving a picture.
  The sand looked the same before and after a reload.
- Below the page level: 60 random gardens of 40 gestures each, with changes of width, undo and redo.
  Nothing panicked, no tooth touched a stone or a fence, and every garden was packed and read back with
  all its grains and none under a stone. The gardener kept outside every shore in them.
- 15,000 straight and bent strokes among stones away from the rim, and 4,200 across a stone with a fence
  on its nearer side. The rake got past every time.

Not tried: other browsers, a real touch screen, and listening to the sound.
