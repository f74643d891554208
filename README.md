# A Rake for Quiet Sand

This page is a tray of sand for a short break. You set a few stones in it, and drag a rake round them.
Each tooth pushes sand aside into ridges, which slump when they're too steep. Beside a stone, a furrow or
the rim, the rake eases into line, so even a shaky hand makes even ripples. Your garden stays in your
browser, and is there when you come back.

## Rake a first ring

You need Stet, the language that the page is written in, and Node 22.15 or later. Run this in the
project's folder, and open http://127.0.0.1:8080.

```sh
stet run
```

1. Press "Clear the tray", which is the button with a bin on it.
2. Choose "Stone", and click the middle of the sand.
3. Choose "Rake", and press about half the stone's width away from its edge.
4. Drag a little more than once round the stone. Dots appear round it, and the page says "Following a
   stone."
5. Let go. There are five even furrows round the stone, though your circle was rough.

This command takes the same steps in Chromium, and saves the ring as tmp/screenshots/first-ring.png.

```sh
stet eval site/src/app.stet <<'END'
visitor = arrive(); visitor.set_stones("Medium", [(384.0, 256.0)]); visitor.tab.click("Rake")
  turns = List.filled_by(16, i => F64(i) / 2.0)
    visitor.drag(turns.map(turn => (384.0 + 60.0 * turn.cos(), 256.0 + 60.0 * turn.sin())))
      visitor.tab.screenshot("first-ring")
END
```

There are four tools.

- **The rake** has three, five or seven teeth. To get free of what it's following, pull clearly away, or
  switch off "Ease into line".
- **A stone** is set with a press. Drag one to move it, or off the sand to put it away.
- **A fence** is planted by dragging a line, and pulled up with a click. It keeps the breeze off the sand
  behind it.
- **The trowel** rubs the sand smooth.

There's also a slider for the light, a gardener who will rake the tray for you, sound, undo, and a button
that saves a picture. It all works with a mouse, a finger or the keyboard, and a dot marks the hand while
the keys have it. The key `?` opens the help at its top, the arrow keys scroll it, and Escape closes it.

## What's proved, and what's only tested

The rules in this section must always hold. The compiler proves, for every input, each part that's
called proved. The rest is only tested, on examples and on random gardens and strokes. The sand is 768 by
512 cells, and the files are in site/src. Three gaps are common to all the rules.

- **Shapes and distances are only tested.** The proofs take the program's word for which cells a stone
  covers, where the teeth are, where a shore or a shelter runs, and how far away anything is.
- **The page is only tested.** That includes the keys, the buttons, the gestures, undo and the drawing,
  for which tests read the canvas's pixels back. The sound is tested only for not breaking the page.
- **It isn't proved that the page never panics or hangs.**

### The sand, the stones and the fences

**The tray always holds exactly the same number of grains, and no sand is under a stone.** Both are proved
of every tray, whichever tool changes it and whatever the browser has stored (`garden/tray.stet`).

**The tray takes nine stones and six fences, and no stone crowds the rim, another stone or a fence.**
That's proved of every garden. It's also proved that no stone or fence is refused for any other reason,
except a fence that's too short, that a stone always has somewhere to spill its sand, and that a click
finds the nearest fence within ten cells (`garden/garden.stet`, `garden/bedding.stet`). That a stone's
size is allowed, and its place a finite number, is checked at run time.

**Each tooth leaves a furrow between two ridges, which slump until none is too steep.** It's proved that a
tooth moves only the sand close by it (`garden/plow.stet`). The rest is only tested.

**The breeze leaves sheltered sand alone.** It's proved that the breeze changes no cell that a fence fully
shelters, that it makes no slope too steep to stand, and that sand with no such slope doesn't move by
itself (`garden/breeze.stet`, `play.stet`). Sand that a tool has left too steep still slumps, even in a
shelter. That the pattern fades elsewhere is only tested.

**Every stone stands alone or is in exactly one island, whatever order the stones were set in.** An
*island* is a group of stones that the rake can't pass between, and its *shore* is the line that a string
would take, pulled tight round them. It's proved that no stone is in two islands, that the order makes no
difference, and that gathering stones into groups loses none and leaves no two groups within the given gap
(`garden/islands.stet`). That the islands are the right ones for your rake is only tested, against a slow
model.

### The rake

**No tooth passes through a stone.** This is checked when the rake comes down and on every step. It's
proved that the check covers each tooth's whole path, and that only a step that passes it plows the sand
(`garden/rake.stet`, `garden/garden.stet`). A rake that's lifted may be carried over anything.

**No tooth goes inside a shore from outside, or through a fence.** This is checked on every step. It's
proved that the place that's picked for the next step leaves every tooth over three cells outside each
shore that's a wall to the rake (`garden/towing.stet`). It's only tested that the rake moves by those
steps alone, where it comes down, which shores are walls to it, and that it keeps off fences.

**The rake follows only the nearest guide, and lets go when the hand clearly pulls away.** A *guide* is a
stone, an island, a furrow or the rim. Each offers a *lane*, which is where the rake would run to make
even ripples beside it. These are proved:

- Of the lanes on offer, the nearest is chosen, unless the hand is too far from it (`garden/guides.stet`).
- With easing on, the choice is made from all the lanes on offer to the rake, or to a wider one that's
  waiting for room. The exception is a *sweep*, which is the rake's way round something
  (`garden/stroke.stet`).
- No lane is kept that the hand is over 24 cells from (`garden/steering.stet`).
- No sweep is planned or carried on once the rake and the hand are both over 120 cells from what it goes
  round (`garden/detour.stet`, `garden/ranking.stet`, `garden/skirting.stet`).

Finding the lanes is only tested. So is that the rake runs evenly along the chosen one, that a crossing
lane doesn't take it over, and that it has no guide during a sweep and takes one up afterward.

**A furrow that can be plainly seen guides the rake from either side, and one that's gone doesn't.** For
one place along a stroke, it's proved that a furrow that counts as seen is offered on each side where its
neighbor doesn't, and that no other is (`garden/furrows.stet`). What counts as seen, remembering the
strokes, finding those near the rake, and choosing between two that overlap are only tested.

**The rake gets past a stone or an island that has room on one side, and past the end of a fence.** This
is only tested, as is all of "Getting past things", which gives the exceptions.

**A change of width keeps the head's middle and direction, and puts no tooth on a stone or inside a shore
that's a wall to it.** That's proved, by a check at each change (`garden/stroke.stet`). It's also proved
that choosing the width that you have changes nothing, and that the change itself ends no gesture and adds
no step to undo (`play.stet`). All else under "Changing width" is only tested.

### Keeping

**A garden comes back just as it was kept, or not at all.** It's proved that a garden that's shown has
exactly the grains, stones and fences that were unpacked, and keeps the first two rules above
(`garden/garden.stet`). It's only tested that packing and unpacking lose nothing, that damage is noticed,
that the furrows guide again, and that no garden that the tools make is refused.

**Each change of yours is kept, and an old tab's breeze and light never replace a newer garden.** Two tabs
each go on with their own garden. A tab is *old* once another has kept its garden, as one that the Back
button brings back may be. It stays old until you change its sand, stones or fences yourself, which
includes Undo, Redo and the gardener. These are proved of the rule for when to keep (`ledger.stet`):

- Such a change is always due, and counts as kept only once the browser says so.
- In a tab that's known to be old, nothing else is due, or counts as unkept.
- In any other tab, the light is always due, and so is the breeze's work in its turn.
- Nothing is due in a tab that has only been looked at.
- Failures in a row are told once.

Noticing each change or another tab, taking turns to write, the timing, the asking and the browser's
storage are only tested. A frozen tab and the Back button were checked by hand.

## The fine points

### Guides

- A row of dots marks the guide that the rake is following.
- "Nearest" is measured in whole cells, to a lane from the point just ahead of the rake that it's being
  drawn toward. A tie goes to the lane that it already has. A new lane is taken up when the hand is less
  than 18 cells from it. A furrow's lane is the ten cells of it beside the rake.
- A hand that leans in toward a stone, a shore or the rim counts as on the lane as far as the first
  furrow. So it isn't pulling away until it's 17 cells inside.
- A furrow or a side of the rim that the hand is cutting across isn't a guide, even at a corner, or where
  the stroke that's being followed crossed itself.
- A furrow can be seen if one wall stands 24 grains above its floor, and the other 10.
- A stroke guides by the outermost of its furrows that can be seen, on both sides, and on both sides of
  any gap in it. Where a newer stroke lies along one side, the newer one guides there instead.
- A hand that turns back pushes the rake, handle last. That can also happen to a stroke that starts close
  to a stone and sets off sideways, which is taken for the start of a ring.

### Islands

- Two stones are in one island if the gap between them is under 30 cells for three teeth, 50 for five or
  70 for seven. Any stone or island that's inside a shore, or that close to it, joins too. Fences and the
  rim join nothing. Islands follow from the stones as they stand.
- An island guides the rake as a lone stone does, in place of its stones, and its shore is a wall to a
  rake that's outside it.
- A rake that comes down inside a shore is guided and stopped by the stones singly, until it has come out
  far enough to turn outside.
- If there's no room to come down inside, and the hand is less than 17 cells in, the rake comes down
  outside. If the hand is deeper, there's no room until it moves on.
- While you carry a stone that would be part of an island, dots show the shore that it would make for the
  rake that you last chose. There are none where it would be refused, or in a saved picture.
- The gardener goes by the five-tooth islands, and lifts the rake over stones and islands, so it puts no
  tooth inside a shore. It rings each island with five furrows, and three more if it has a medium or large
  stone.

### Getting past things

The rake needs room to swing, so it hangs back as the hand comes up to something, and waits while the hand
rests.

- When the hand crosses a stone or an island, the rake sweeps round the side nearer the hand's line, and
  rejoins the hand. Round a long island it hurries, and may finish well after the hand has crossed. If the
  hand wanders about inside and comes out somewhere else, the rake takes the shorter way to it.
- If a stone, a fence or the rim closes the nearer side, the rake takes the other, handle first, even if
  the hand goes through the gap. If the hand turns in at the last moment, the rake may touch the gap, and
  then swings back out.
- The rake slides past the end of a fence that the hand misses, runs along, or crosses within five cells
  of that end. It takes the nearer side that has room, and follows a hand that then turns in behind the
  fence.
- Once it has met the rim or a fence, it follows a hand that moves along it.

These stop the rake, and the page then says that there's no room. Drag back, and the rake comes out.

- A stone or an island stops it if fences or the rim close both sides. Beside a fence the rake needs about
  30 cells with three teeth, 50 with five and 70 with seven, and beside the rim half that.
- A fence stops it if the hand crosses further in, or if its end has no room beside it. The rake slides
  along one that it meets at a slant, but doesn't look for a way round.
- A rake that came down inside a shore stops at a gap that's too narrow, if the hand goes through it or
  only clips a stone beside it, and in a pocket that it would have to back out of.

### Changing width

- The keys 3, 5 and 7 choose the width, which isn't a step to undo. With another tool in hand, or while
  the gardener works, they only choose it for later.
- In the middle of a stroke, a key changes the rake that's in the sand, and the stroke is still one step
  to undo. A tooth that goes ends its furrow as if the whole rake were lifted there. From there on the
  stroke has the new width's lanes and islands, and each stretch of it guides by its own furrows.
- A wider rake waits until there's room to turn, clear of the stones, the fences and its own shores. Until
  then the rake has the teeth that it had, and is drawn with those. It eases out to the wider one's lane,
  or keeps to its own if there's none. On a sweep, it swings wider if the wider one could go that way too.
  A narrower rake never waits.
- A rake that's inside a shore of its new width counts as having come down there. One that hadn't yet come
  out of a shore still hasn't, unless it now has room to turn outside.
- If fewer teeth break up an island that the rake has already swung out to go round, it goes on round.

### Undo and the breeze

- Twenty steps can be undone. What changes nothing isn't a step, and nor is the breeze.
- In the middle of a gesture, or while the gardener works, Undo only cancels that, and it can't be redone.
  The button does this as Ctrl+Z does, even under a second finger.
- Undo, or a stone or fence that's refused or called off, also takes back what the breeze has done since
  that gesture began.
- The wind blows from the left, or from the top when a tall screen turns the tray.

### What's kept

- The page opens with the sand, the stones, the fences and the light as they were left in that browser, or
  else with a garden that's partly raked. Sand that was still sliding comes to rest. Undo and Redo start
  empty, and Breeze and Sound start off. Nothing weathers while the page is closed, and nothing leaves the
  device.
- What's due is kept at once, and the breeze has its turn every five seconds. The gardener's work is a
  change once it ends or is stopped. A gesture that's half done isn't kept, and nor is what the breeze has
  done since it began.
- The browser asks before leaving only while a gesture is half done, or a change or the light counts as
  unkept. Weathering never makes it ask.
- If the browser won't keep the garden, the page says so, and tries again at the next change. The garden
  that was kept before stays whole.
- A kept garden that can't be read, or that breaks a rule of the tray, isn't shown or patched up. The page
  says so, and opens as if there were none. It does the same if the browser won't let it look, or hasn't
  answered in ten seconds. What was stored is left alone until the next change replaces it.

## Known limits

Stet's pages are experimental. This one has been tried only in Chromium, never on a real touch screen, and
nobody has listened to it.

These can lose work.

- "Clear the tray" doesn't ask, and is kept at once. After a reload, there's no Undo for it.
- Moving a stone wipes out its inner rings, even if you put it back. Undo restores them.
- After a read that took over ten seconds, the page doesn't say that a reload might bring the garden back.
  Any change, even to the light, then replaces it.
- Your own change in an old tab replaces the newer garden with no warning.
- Tabs can take turns to write only over HTTPS or on localhost. Elsewhere, the breeze or the light can
  replace a garden that was kept within a few milliseconds of it.

These concern the controls and the picture.

- The widths' buttons do what their keys do only between strokes. Clicking one ends a stroke that the
  keyboard is making, and a second finger's tap on one does nothing.
- A tap that's meant to pull up a fence easily misses on a phone.
- A picture that's saved with the fence tool in hand shows the shelters.
- If the browser resets its graphics, the tray goes blank, and a saved picture is empty. The garden isn't
  lost, and a reload shows it again.

These concern the rake.

- A hand that wavers along two fences that stand nearly end to end can draw the rake into the gap between
  them, as it did in 3 of 600 tries.
- Once the rake has slid in behind a fence, dragging back may not free it, and the hand has to circle.
- A rake that widens among stones may end up inside a shore, where a narrow gap can stop it.
- Going from three teeth to seven beside a row of three furrows can rake over that row, since that lane is
  the nearer.
- Beside a furrow that's only just deep enough to be seen, the rake may wobble between two rows.

## The code

```sh
stet run --watch    # serves the page, and builds it again at each edit
stet prove          # proves the claims
stet test           # needs Chromium, and takes several minutes
stet release        # writes the site to site/dist
```

| In site/src | What's there |
|-|-|
| `garden/` | The sand and everything that acts on it, with no page. Start at `tray`, `plow` and `stroke` |
| `garden/stroke` | One pull of the rake. `steering` follows the `hand` and chooses lanes, `fitting` has the width, and `towed_rake` takes the steps |
| `garden/sweep` | The ways round, among which `ranking` chooses: `detour` for stones, `rounding` for shores, `dodge` for a `pinch` and `skirting` for fences |
| `play`, `scene` | Gestures and undo, and what there is to draw, also with no page |
| `keepsake`, `ledger` | A garden as bytes, and when to keep it, also with no page |
| `picture/` | The light, and the drawing on the canvas |
| `state`, `keys`, `sound`, `keeper` | The page's vars. `keeper` reads and writes the browser's storage |
| `app`, `stage`, `controls`, `help` | Its views |
| `*.tests` | The tests of the module with that name, or else of the subject that the name gives |
| `page_tests/` | The tests that open the page in a browser, by subject |
| `test_helpers/` | What tests share, and no tests |

The page uses Stet's look, icons, dialog, toasts, tooltips, shortcuts and extra/undo. The four tools'
icons are drawn by hand, so that they match one another and the things in the tray.

The garden is kept as one file in `Storage`, and not in a `storage.slot` or `storage.records`, which would
write it as JSON all at once, and make it the same in every tab. Keeping a tray that's scribbled all over
takes about 60 ms, in pieces of under 10 ms, so a stroke doesn't stutter. saved/ records the file's
layout.
