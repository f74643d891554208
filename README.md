# A Rake for Quiet Sand

A tray of sand for a short break. Each tooth of the rake pushes sand aside into ridges, which slump
when they're too steep. Beside a stone, an island, a furrow or the rim, the rake eases into line, so
even a shaky hand makes even ripples.

- **Rake:** drag through the sand. A row of dots marks the guide that the rake is following. Pull
  clearly away to get free, or switch off "Ease into line". The keys 3, 5 and 7 choose that many teeth,
  even in the middle of a stroke.
- **Stone:** press to set one. Drag one to move it, or off the sand to put it away.
- **Fence:** drag a line to plant one, and click it to pull it up. The breeze can't touch the sand
  behind it.
- **Trowel:** rub the sand smooth.

There's also a slider for the light, a gardener who will rake the tray for you, sound, undo, and a
button that saves a picture. It works with a mouse, a finger or the keyboard, and `?` lists the keys.
A dot marks the hand while the keys have it. The garden is kept in your browser, and is there when you
come back.

It's written in Stet, whose pages are experimental, and has been tried only in Chromium.

    stet run --watch    # serves it at http://127.0.0.1:8080
    stet prove          # proves the claims
    stet test           # needs Node 22.15 or later, and Chromium
    stet release        # writes the site to site/dist

## Changing the rake's width

- Between strokes, the keys 3, 5 and 7 do what the widths' buttons do. With another tool in hand, or while
  the gardener works, they only choose the width for later. Choosing isn't a step to undo.
- In the middle of a stroke, the rake that's in the sand changes too, and the stroke is still one step to
  undo. The head keeps its middle and its direction. A tooth that goes ends its furrow just as it would if
  the whole rake were lifted there.
- From there on the stroke has the new width's lanes and islands. Each stretch of it guides by its own
  furrows.
- **A wider rake waits for room.** Too near a stone, a fence or one of its own shores, the rake carries
  on with the teeth that it has, and is drawn with those. The rest come as soon as there's room to turn
  with them. Meanwhile it eases out to the wider one's lane, or keeps to its own if that has none. On
  its way round something, it swings wider if the wider one could go that way too. A narrower rake never
  waits.
- A rake that's inside a shore of its new width counts as having come down there, so a narrow gap may stop
  it. One that hadn't yet come out of a bay still hasn't, unless it now has room to turn outside.
- If fewer teeth break up an island that the rake has already swung out to go round, it goes on round.

## Islands

Stones that stand together are one island, and the ripples run round all of them. Its shore is the line
that a string would take, pulled tight round its stones.

- Two stones are in one island if the gap between them is under 30 cells for three teeth, 50 for five or
  70 for seven. Any stone or island that's inside a shore, or that close to it, joins too. Fences and the
  rim join nothing. Islands follow from the stones as they stand, and not from the order of setting them.
- An island guides the rake as a lone stone does, in place of its stones, and the dots mark its shore.
- The shore is a wall to a rake that's outside it. A rake that comes down inside is guided and stopped by
  the stones singly, until it has come out far enough to turn outside the shore.
- While you carry a stone that would be part of an island, dots show the shore that it would make for the
  rake that you last chose. There are none where it would be refused, or in a saved picture.
- The gardener goes by the five-tooth islands, and puts no tooth inside a shore. It rings each with five
  furrows, and three more if it has a medium or large stone.

## What the rake goes round, and what stops it

**It goes round a stone.** Draw the hand across one and on beyond it, and the rake sweeps round the
side nearer the hand's line, and rejoins the hand. It needs room to swing, so it hangs back for a
moment as the hand comes up to the stone, and it waits while the hand rests there. If a stone, a fence
or the rim closes the nearer side, it takes the other.

**It goes round an island** in the same way, whether the hand crosses a stone or goes through a gap. Round
a long one it has further to go than the hand, so it hurries, and may finish well after the hand has
crossed. It moves only while the hand does. If the hand wanders about inside and comes out somewhere
else, the rake takes the shorter way to it.

**These stop it,** and the page then says that there's no room. Drag back, and the rake comes out.

- A stone or an island that fences or the rim close in on both sides. The rake keeps room to turn, so
  beside a fence it needs about 30 cells with three teeth, 50 with five and 70 with seven. Beside the rim
  it needs half that.
- For a rake that came down inside a shore, a gap that's too narrow, when the hand goes through the gap
  or only clips a stone beside it, or a pocket that it would have to back out of.
- A fence across its way. It slides round one that it meets at a slant or near an end, but doesn't
  look for a way round.

Once it has met the rim or a fence, it follows a hand that moves along it (`garden/towing.tests`).

## What's kept

- Opening the page again in the same browser shows the sand, the stones, the fences and the light as they
  were left, and the furrows guide as they did. Sand that was still sliding comes to rest. Undo and Redo
  start empty, and Breeze and Sound start off. Nothing weathers while the page is closed, and nothing
  leaves the device. Someone with no kept garden gets the opening.
- Each finished change is kept at once, and the breeze's work every five seconds. Moving the light is a
  change. The gardener's work is finished when it ends or is stopped.
- A gesture that's half done isn't kept, and nor is what the breeze has done since it began.
- The browser asks before leaving only while a change of yours isn't yet kept, or is half done. Weathering
  never makes it ask.
- If the browser won't keep the garden, the page says so, and tries again at the next change. It doesn't
  say so again unless a try has worked in between. The garden that was kept before stays whole.
- A kept garden that can't be read, or that breaks a rule of the tray, isn't shown or patched up. The page
  says so, and gives the opening. It does the same if the browser won't let it look, or hasn't answered
  in ten seconds. What was stored is left alone until the next change replaces it.
- Two tabs each go on with their own garden, and the one that changed last is kept. A breeze that's
  moving sand counts as changing it. A tab that has only been looked at overwrites nothing.

## The rules

**The tray always holds exactly the same number of grains, and no sand is under a stone.** Both are
proved of every tray that the program can make, whichever tool changes it and whatever the browser has
stored (`garden/tray.stet`). "Under a stone" means the cells that `Stone.covers` names. That those match
its outline is only tested.

**The tray takes nine stones and six fences.** That's proved of every garden, as is that no stone
crowds the rim, another stone or a fence (`garden/garden.stet`). It's proved that a stone or a fence is
refused only if there are too many, if it would crowd something or if the fence is too short, and that
a stone always has an open cell to spill its sand into (`garden/bedding.stet`). It's proved too that
`Garden.fence_at`, which finds the fence for a click, takes the nearest within ten cells. Distances to a
fence, from a click or a stone, are measured by code that's only tested. That a stone's radius is from 18
to 42, and its place a finite number, is checked at run time.

**No tooth passes through a stone.** This is checked on every step, by a check that's proved
(`garden/rake.stet`). A rake comes down, or takes the step that's proposed, exactly when the rectangle
that each tooth sweeps holds no cell of a stone. It's proved that the rectangle takes in the tooth's
whole path, that sand is plowed for just the steps that pass (`Garden.drag_teeth`), and that plowing or
lifting the rake moves only the sand in a small square by each tooth (`garden/plow.stet`). Where the
teeth are on the head is only tested. A rake that's lifted may be carried over anything.

**A change of width keeps the head where it is, and puts no tooth on a stone or inside a shore that's a
wall to it.** That's proved, of the check that's made at each change (`garden/stroke.stet`). So is that the
width already chosen changes nothing, and that choosing neither ends a stroke, nor adds a step to undo, nor
touches any other gesture (`play.stet`). Only tested: the keys, that the teeth do come once there's room,
which shores are then walls, easing into the new lane, the ends of the furrows, and that each stretch
guides by its own (`widths.tests`, `refits.tests`, `garden/refitting.tests`). That strokes of one width come
out as they did before the keys was checked by hand, on 300 random ones among stones.

**A rake that's pulled past a stone, with room on both sides, gets past it.** This is only tested, on
drawn stones, directions, rakes and wavering hands (`garden/detour.tests`). So are the side that it
takes, the smoothness of its sweep, and what stops it.

**Every stone stands alone or is in exactly one island, whatever order the stones were set in.** It's
proved that gathering puts each stone in exactly one group, that it stops only when no two groups'
shores are within the rake's gap, and that any order of the same stones, each in a place of its own, gives
the very same islands (`garden/islands.stet`). The proofs stop at `Shore`. That a shore is the tight
string, that gaps are measured to within a cell, and that nothing joins that shouldn't are only tested,
against a slow model (`garden/shore.tests`, `garden/islands.tests`).

**No tooth goes inside a shore from outside.** This is checked on every step. It's proved that a step
never moves the head to where a tooth could be within three cells of a shore that's a wall to it, as
`Shore.gap_to` measures that (`garden/towing.stet`). Where a rake comes down, and which shores are walls
to it, are only tested. So are getting round an island (`garden/rounding.tests`), the evenness of its
rings (`garden/terrain.tests`), the gardener's rings and the dots.

**The rake follows only the nearest guide, and lets go when the hand clearly pulls away.** Each guide
offers a lane, which is where the rake would run to make even ripples beside it. These are proved:

- Of the lanes on offer, the one that's chosen is a nearest, and the rake is left free only if the hand
  is too far from a nearest one (`garden/guides.stet`).
- No stroke ever has a lane that its hand is over 24 cells from, and its hand keeps within a cell of
  where it's pulled to (`garden/stroke.stet`).
- A sweep ends, at the latest, when the rake and the hand are both over 120 cells from the stones or the
  shore that it's going round (`garden/detour.stet`, `garden/rounding.stet`). Outside a sweep, a stroke
  that's steered with easing on chooses from all the lanes on offer to its rake, or to a wider one
  that's waiting for room.

The proofs stop at `Lane.distance_to`, `Lane.carries_on`, `Stone.gap_to` and `Shore.gap_to`. That the
first gives true distances is only tested, against slow searches of an outline (`garden/lanes.tests`,
`garden/stone.tests`, `garden/terrain.tests`). From a stone, the 120 cells are by `Stone.gap_to`, which
measures along the line from a stone's center, and so can be a little over the true distance. Also only
tested: finding the lanes, that a crossing lane doesn't take the rake over, steering along a lane at each
step, that there's no guide during a sweep, and that one is taken up after it.

**A furrow that can be plainly seen guides the rake from either side, and one that's gone doesn't.** This
is tested, on drawn rows and rings with slips and rubs, against what's read from the sand alone
(`garden/reading.tests`). So is that a newer stroke guides where it lies over an older one. One step is
proved: at each place where a stroke is remembered, a furrow that passes the test for being seen is put
forward on each side where its neighbor doesn't pass, and no other furrow is (`Mark.sides`). That test,
remembering the strokes and finding the ones near the rake are only tested.

**A garden comes back just as it was kept, or not at all.** It's proved that a garden that's read has
exactly the grains, stones and fences that were unpacked, and keeps the rules of the tray above
(`Garden.of`). That packing and unpacking lose nothing, that the checksum notices damage, that the
furrows come back, and that no garden that the tools make is refused are only tested (`keepsake.tests`).

It's also proved, of the counts that decide when to keep, that a change of yours is always due, that it
counts as kept only once the browser says so, that failures in a row are told once, and that nothing is
due in a tab that hasn't been changed or blown on since another kept its garden (`ledger.stet`). The
counting, the timing, asking before leaving and the browser's storage are only tested (`keeper.tests`).
That keeping doesn't make a stroke stutter was measured by hand: on a tray that's scribbled all over, it
takes about 60 ms, in pieces of under 10 ms.

**The breeze leaves sheltered sand alone.** It's proved that the breeze changes no cell that a fence
fully shelters, that it makes no slope too steep to stand, and that sand with no such slope doesn't move
by itself (`garden/breeze.stet`, `play.stet`). So nothing slides into a shelter after a gust, either.
Sand that a tool has just left too steep still slumps, there as anywhere. The shape of the shelter, and
that the pattern elsewhere fades, are only tested.

Also only tested: the shape of the furrows, that sand comes to rest with no slope that's too steep, the
gestures, undo and the drawing. Page tests read the canvas's pixels back. The sound is tested only for
not breaking the page, and nobody has listened to it. The proofs are about calls that return, and it
isn't proved that the page never panics.

## Where the brief was silent

- "Nearest" is measured in whole cells, to a guide's lane from the point just ahead of the rake that
  it's being drawn toward. A tie goes to the lane that it already has. A new lane is taken up when
  the hand is less than 18 cells from it. A furrow's lane is the ten cells of it beside the rake.
- The rim is a guide too. A furrow or a side of the rim that the hand is cutting across isn't one, even
  at a corner, or where the stroke that's being followed crossed itself.
- A stroke guides by the outermost of its furrows that can be seen, on both sides, and on both sides of
  any gap in it. So where one has been smoothed, blown away or raked out, the next one in takes over.
  But for as long as a newer stroke lies along it there, the newer one guides on that side instead.
- A furrow can be seen if one wall stands 24 grains above its floor, and the other 10. Beside one
  that's only just that deep, the rake may wobble between two rows.
- Leaning in toward a stone, a shore or the rim doesn't count as pulling away until the hand is 17 cells inside
  it. Anywhere from the lane in to its first furrow counts as on the lane.
- A hand that turns back pushes the rake, handle last. That can also happen to a stroke that starts
  close to a stone and sets off sideways, which is taken for the start of a ring.
- A hand that comes down less than 17 cells inside a shore, where the rake has no room, counts as leaning
  in, and the rake comes down outside. Any deeper, and there's no room until the hand moves on.
- A width's button that's pressed in the middle of a stroke, as by a second finger, does what its key does.
- The gardener lifts the rake over stones and islands, and doesn't go round them.
- The tray takes nine stones and six fences, and twenty steps can be undone. What changes nothing isn't
  a step. Undo in the middle of a gesture, or while the gardener works, cancels it, and it can't
  be redone.
- The breeze isn't a step to undo. Undo, or a stone or fence that's refused or called off, also takes
  back what the breeze has done since that gesture began.
- The wind blows along the tray: from the left, or from the top when a tall screen turns it.

## The code

It's all in site/src.

| | |
|-|-|
| `garden/` | The sand and everything that acts on it, with no page. Start at `tray`, `plow` and `stroke`. `detour` goes round stones, and `rounding` round `islands` |
| `play`, `scene` | Gestures and undo, and what there is to draw, also with no page |
| `keepsake`, `ledger` | A garden as bytes, and when to keep it, also with no page |
| `picture/` | The light, and the drawing on the canvas |
| `state`, `keys`, `sound`, `keeper` | The page's vars. `keeper` reads and writes the browser's storage |
| `app`, `stage`, `controls`, `help` | Its views |

The page uses Stet's look, icons, dialog, toasts, tooltips, shortcuts and extra/undo. The four tools'
icons are drawn by hand, so that they match one another and the things in the tray. The garden is kept
as one file in `Storage`, and not in a `storage.slot` or `storage.records`, which would write it as JSON
all at once, and make it the same in every tab. saved/ records that file's layout.
