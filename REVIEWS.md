# Reviews

Two of these bugs are still open: the first review's third, on the widths' buttons, and the second review's
first, on a graphics reset. The rest have been fixed. Of the points for the owner, an old tab's breeze and
light no longer replace a newer garden, and the others stand.

## 2027-01-09, of f4fc536

Places are in cells, from the sand's top left.

### Bugs

Each was seen in the built page, in Chromium. They're worst first.

**1. A stone by the rim jams the rake, though its other side is wide open.**

- Input: in the opening garden, drag the large stone from (236, 250) to (300, 20), where it settles
  against the top rim. Smooth the whole tray. With seven teeth and "Ease into line" on, pull from
  (100, 16) to (520, 16). That line crosses the stone, 7 cells deep.
- Right: the rake sweeps round below the stone and rejoins the hand. README.md says "If a stone, a fence
  or the rim closes the nearer side, it takes the other", and that a stone stops the rake when it's
  closed in "on both sides". It does go round at y = 24, and at y = 16 with easing off.
- Seen: the rake leaves its lane, turns up into the gap between the stone and the rim, and wedges there
  with its head over the frame. The page says "There's no room for the rake there." The row ends in a
  hook, and the rake comes out only when it's dragged back.
- Five teeth jam too, at y = 11, and so does every width at y = 5, where the hand passes between the
  stone and the rim. Below the page level, stones of all three sizes did it. With a large stone against
  the rim and a hand at y = 18, seven teeth jammed on all of 100 shapes, and five teeth on 47.

**2. The Undo button takes back an earlier step too, while the keyboard has the hand.**

- Input: clear the tray, and click to set a stone at (200, 300). Move the hand to (500, 300), and press
  Space to take up a second stone. Click Undo.
- Right: the carried stone goes, and the first stays, as it does with Ctrl+Z. README.md says that Undo in
  the middle of a gesture cancels that gesture.
- Seen: both go, and the tray has no stones. Redo brings the first back.

**3. A width's button doesn't change the rake in the middle of a stroke.**

- Input: start a stroke with Space and an arrow key, and click "7 teeth". Or on a touch screen of 390 by
  800, keep one finger raking and tap "7 teeth" with another. (The touches were emulated.)
- Right: the stroke goes on with seven teeth. README.md says "A width's button that's pressed in the
  middle of a stroke, as by a second finger, does what its key does."
- Seen: the click chooses seven teeth, but ends the stroke. The second finger's tap does nothing, and
  five teeth stay chosen. The same tap works once the first finger has lifted.

### For the owner to decide

These keep to README.md, but could hurt someone. Each was tried.

- **An older tab replaces a newer garden, with no warning.** Open two tabs, and set two stones in the
  second. Move the light one notch in the first, and reload the second. Its stones are gone for good. A
  breeze that's left on in another window does the same within seconds, though nobody touches it.
- **One slow read can cost a sound garden.** With the browser's read held up for 12 seconds, the page
  said that the garden couldn't be read, and gave the opening. Moving the light one notch then replaced
  the kept garden. The notice doesn't say that it's still there, or that a reload might bring it back.
- **"Clear the tray" doesn't ask,** and is kept at once. After a reload, there's no Undo to bring the
  garden back.
- **Widening among stones can trap a rake that would have got through.** It waits for room, widens inside
  the wider rake's shore, and is then stopped by a narrow gap. That ended 12 of 4,200 rows that changed
  width once among two to five stones.
- **Going from three teeth to seven beside a three-furrow row rakes over that row.** Rake three furrows
  along y = 100, start another row along y = 130, and press 7. The rake bends in to the nearer lane, at
  y = 120, and not out to y = 150. The furrows still line up.

### Tried, with nothing else found

- In the built page: keys with the focus on nothing, a switch, the slider and the help, the number pad,
  and shifted digits. A stroke off the canvas, a right click in a stroke, and the mouse and keys at once.
  Reloading while the gardener works, clearing the site's data with the page open, and saving a picture.
  The sand looked the same before and after a reload.
- Below the page level: 60 random gardens of 40 gestures each, with changes of width, undo and redo.
  Nothing panicked, no tooth touched a stone or a fence, and every garden was packed and read back with
  all its grains and none under a stone. The gardener kept outside every shore in them.
- 15,000 straight and bent strokes among stones away from the rim, and 4,200 across a stone with a fence
  on its nearer side. The rake got past every time.

Not tried: other browsers, a real touch screen, and listening to the sound.

## 2027-01-09, a second review, of b1cd74b

The code is the same as above, so that review's bugs still stand. This one looked at fences, islands by
the rim, the breeze with Undo, the canvas, the sound and small screens.

### Bugs

Each was seen in the built page, in Chromium. They're worst first.

**1. After the browser resets its graphics, the garden vanishes, and a saved picture is empty.**

- Input: open the page with the 2D canvas accelerated, and let the opening's ring finish. Reset the
  graphics, as a fault in a driver would. (This used `--use-gl=angle --use-angle=swiftshader
  --enable-unsafe-swiftshader --ignore-gpu-blocklist --enable-gpu-rasterization`, and DevTools'
  `Browser.crashGpuProcess`.) The canvas gets `contextlost`, and then `contextrestored`.
- Right: the garden is drawn again, since the browser has given the canvas back and the page still has
  the garden.
- Seen: the whole tray is gone, and stays gone. "Save a picture" downloads a wholly transparent PNG, with
  no warning. Hovering brings back only the frame and the fence, and the rake smears across the hole. A
  stroke brings back the sand, without its specks, but the stones stay invisible until the light is moved.
  The garden itself isn't lost.

**2. The rake jams on the end of a fence, with open sand all round.**

- Input: clear the tray, and plant a fence from (300, 200) to (400, 200). With seven teeth, pull from
  (100, 200) to (660, 200).
- Right: the rake slides past, as it does at y = 197, or with three teeth. README.md says that a fence
  stops it when it's "across its way", and that it "slides round one that it meets at a slant or near an
  end".
- Seen: it stops in front of the end for the rest of the stroke, and the page says "There's no room for
  the rake there." So it does at y = 198 and 202, and with five teeth at y = 200.
- With the fence from (300, 200) to (300, 400), seven teeth jam at y = 198, where the hand misses the
  fence altogether. Three and five teeth stop at y = 202, which is two cells from its end.
- A shaky hand doesn't avoid it. Below the page level, with a waver of three cells and a line within three
  of the first fence's, seven teeth jammed on 34 of 70 strokes, and five teeth on 13.

**3. An island by the rim jams the rake too.** This is like the first review's bug 1, which has only lone
stones, so check a cure for that against this.

- Input: in the opening garden, drag the large stone off the sand, the small one from (590, 112) to
  (460, 80), and the medium one from (560, 332) to (380, 50). Smooth the whole tray. With five teeth and
  "Ease into line" on, pull from (100, 15) to (700, 15).
- Right: the rake sweeps round below the island. README.md says that an island stops it when it's closed
  in "on both sides". It does get past at y = 10 and y = 24.
- Seen: at y = 14, 15 and 16, it turns up into the gap by the rim and wedges there, with its head over the
  frame. Below the page level, 18 of 1,104 rows past a pair of stones near the rim were stopped, and every
  width was among them.

**4. With the breeze on, a press that changes nothing is a step, and throws away Redo.**

- Input: clear the tray, and rake from (100, 100) to (700, 100) and from (100, 200) to (700, 200). Undo
  once. Switch on Breeze, and click the trowel on the level sand at (400, 420), for about a tenth of a
  second.
- Right: Redo still brings back the second row, as it does without the click, or without the breeze.
  README.md says "What changes nothing isn't a step", and "The breeze isn't a step to undo."
- Seen: Redo is disabled, so the second row is gone for good, and there's one more step to undo.

**5. On a small screen, the help opens at its end.**

- Input: on a phone's screen of 390 by 664, press Help.
- Right: it opens at "How to rake".
- Seen: it opens scrolled right down, by 488 pixels, and shows mostly the keyboard's keys. The title and
  all four paragraphs on raking, islands, furrows and the breeze are out of sight above. A laptop's window
  of 1366 by 650 opens it 87 pixels down.

### For the owner to decide

- **The Back button can bring back an older garden, which then replaces the newer one.** Set a stone, and
  go to another page. Open the garden in a new tab, and set two more. Go Back in the first tab, and it
  shows one stone. One stroke there loses the other two. It's the rule for two tabs, but the person had
  left the first.
- **A fence is hard to pull up with a finger.** On that phone's screen, a tap misses if it's six pixels
  off the fence or slides by three, and the page says "Drag a line to plant a fence." (The touches were
  emulated.)
- **With the fence tool chosen, a saved picture has the shelters' blue shading** and dashed outlines.
- **Nudging a stone wipes out its inner rings,** even if it's put back in the same place. Undo restores
  them.
- **Dragging straight back doesn't always free the rake,** once it has slid in behind a fence. Below the
  page level, that left it where it was in 7 of 775 jams. Circling the hand got it moving each time.

### Tried, with nothing else found

- In the built page: the gardener with nine large stones and four fences, and again once the stones were
  taken away. Twenty-five strokes gave twenty steps to undo, in 88 MB. Smoothing the whole tray twice was
  one step, and Ctrl+Z did nothing behind the help.
- A fast scribble with nine stones, six fences and the breeze ran at about 30 frames a second, with no
  frame over 0.1 s.
- The sound was measured at its output. It's there for a moving rake and the breeze, and silent at rest or
  when it's switched off.
- Below the page level: furrows at three angles guided from both sides until the breeze had all but
  flattened them. Rows beside gentle waves kept within two cells of their spacing. After 600 random
  strokes in one tray, no floor was bare, and the remembered furrows had levelled off at about 4,000 marks.

Not tried: other browsers, a real touch screen, a real graphics card, and listening to the sound.
