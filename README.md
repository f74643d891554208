# A Rake for Quiet Sand

A tray of sand for a short break. Each tooth of the rake pushes sand aside into ridges, which slump
when they're too steep. Beside a stone, an island, a furrow or the rim, the rake eases into line, so
even a shaky hand makes even ripples.

- **Rake:** drag through the sand. A row of dots marks the guide that the rake is following. Pull
  clearly away to get free, or switch off "Ease into line". The keys 3, 5 and 7 choose that many teeth,
  even in the middle of a stroke.
- **Stone:** press to set one. Drag one to move it, or off the sand to put it away.
- **Fence:** drag a line to plant one, and click it to pull it up. The breeze can't touch the sand
  behind it.
- **Trowel:** rub the sand smooth.

There's also a slider for the light, a gardener who will rake the tray for you, sound, undo, and a
button that saves a picture. It works with a mouse, a finger or the keyboard, and `?` lists the keys.
A dot marks the hand while the keys have it. The garden is kept in your browser, and is there when you
come back. The help opens at its top. The arrow keys scroll it, and Escape closes it.

It's written in Stet, whose pages are experimental, and has been tried only in Chromium.

    stet run --watch    # serves it at http://127.0.0.1:8080
    stet prove          # proves the claims
    stet test           # needs Node 22.15 or later, and Chromium
    stet release        # writes the site to site/dist

## Changing the rake's width

- Between strokes, the keys 3, 5 and 7 do what the widths' buttons do. With another tool in hand, or while
  the gardener works, they only choose the width for later. Choosing isn't a step to undo.
- In the middle of a stroke, the rake that's in the sand changes too, and the stroke is still one step to
  undo. The head keeps its middle and its direction. A tooth that goes ends its furrow just as it would if
  the whole rake were lifted there.
- From there on the stroke has the new width's lanes and islands. Each stretch of it guides by its own
  furrows.
- **A wider rake waits for room.** Too near a stone, a fence or one of its own shores, the rake carries
  on with the teeth that it has, and is drawn with those. The rest come as soon as there's room to turn
  with them. Meanwhile it eases out to the wider one's lane, or keeps to its own if that has none. On
  its way round something, it swings wider if the wider one could go that way too. A narrower rake never
  waits.
- A rake that's inside a shore of its new width counts as having come down there, so a narrow gap may stop
  it. One that hadn't yet come out of a bay still hasn't, unless it now has room to turn outside.
- If fewer teeth break up an island that the rake has already swung out to go round, it goes on round.

## Islands

Stones that stand together are one island, and the ripples run round all of them. Its shore is the line
that a string would take, pulled tight round its stones.

- Two stones are in one island if the gap between them is under 30 cells for three teeth, 50 for five or
  70 for seven. Any stone or island that's inside a shore, or that close to it, joins too. Fences and the
  rim join nothing. Islands follow from the stones as they stand, and not from the order of setting them.
- An island guides the rake as a lone stone does, in place of its stones, and the dots mark its shore.
- The shore is a wall to a rake that's outside it. A rake that comes down inside is guided and stopped by
  the stones singly, until it has come out far enough to turn outside the shore.
- While you carry a stone that would be part of an island, dots show the shore that it would make for the
  rake that you last chose. There are none where it would be refused, or in a saved picture.
- The gardener goes by the five-tooth islands, and puts no tooth inside a shore. It rings each with five
  furrows, and three more if it has a medium or large stone.

## What the rake goes round, and what stops it

**It goes round a stone.** Draw the hand across one and on beyond it, and the rake sweeps round the
side nearer the hand's line, and rejoins the hand. It needs room to swing, so it hangs back for a
moment as the hand comes up to the stone, and it waits while the hand rests there. If a stone, a fence
or the rim closes the nearer side, it takes the other.

**It goes round an island** in the same way, whether the hand crosses a stone or goes through a gap. Round
a long one it has further to go than the hand, so it hurries, and may finish well after the hand has
crossed. It moves only while the hand does. If the hand wanders about inside and comes out somewhere
else, the rake takes the shorter way to it.

**It keeps out of a gap that's too narrow.** If the hand goes between a stone or an island and the rim or
a fence, where the rake can't, the rake sweeps round the open side and rejoins the hand, handle first. If
the hand turns into the gap only at the last moment, the rake may touch it, and then swings back out.

**It slides past the end of a fence** that the hand misses, runs along, or crosses within five cells of
that end, if there's room beside it. It hangs back until the hand gets there, as it does at a stone, and
follows a hand that then turns in behind the fence. Along a fence, it takes the nearer side that has room.

**These stop it,** and the page then says that there's no room. Drag back, and the rake comes out. Once
it has slid in behind a fence, that may not be enough, and the hand has to circle.

- A stone or an island that fences or the rim close in on both sides. The rake keeps room to turn, so
  beside a fence it needs about 30 cells with three teeth, 50 with five and 70 with seven. Beside the rim
  it needs half that.
- For a rake that came down inside a shore, a gap that's too narrow, when the hand goes through the gap
  or only clips a stone beside it, or a pocket that it would have to back out of.
- A fence that the hand crosses further in, or whose end has no room beside it. The rake slides along one
  that it meets at a slant, but doesn't look for a way round.

Once it has met the rim or a fence, it follows a hand that moves along it (`garden/towing.tests`).

## What's kept

- Opening the page again in the same browser shows the sand, the stones, the fences and the light as they
  were left, and the furrows guide as they did. Sand that was still sliding comes to rest. Undo and Redo
  start empty, and Breeze and Sound start off. Nothing weathers while the page is closed, and nothing
  leaves the device. Someone with no kept garden gets the opening.
- Each finished change is kept at once, and the breeze's work every five seconds. Moving the light is a
  change, except in an old tab. The gardener's work is finished when it ends or is stopped.
- A gesture that's half done isn't kept, and nor is what the breeze has done since it began.
- The browser asks before leaving only while a change of yours isn't yet kept, or is half done. Weathering
  never makes it ask.
- If the browser won't keep the garden, the page says so, and tries again at the next change. It doesn't
  say so again unless a try has worked in between. The garden that was kept before stays whole.
- A kept garden that can't be read, or that breaks a rule of the tray, isn't shown or patched up. The page
  says so, and gives the opening. It does the same if the browser won't let it look, or hasn't answered
  in ten seconds. What was stored is left alone until the next change replaces it.
- Two tabs each go on with their own garden. Once another tab has kept its garden, this one is an *old
  tab*. Its garden is kept again only after you change its sand, stones or fences yourself, which includes
  Undo, Redo and the gardener. Until then its breeze and its light keep nothing, and don't make the browser
  ask before leaving. A tab that has only been looked at overwrites nothing.
- A page that the Back button brings back is the tab as you left it, and may be an old one.
- Tabs take turns to write. A browser allows that only over HTTPS or on localhost. Elsewhere, the breeze or
  the light can still replace a garden that was kept within a few milliseconds of it.

## The rules

Each rule says which part of it is proved, and which is only tested. Three gaps are common to them all:

- **Shapes and distances are only tested.** The proofs take the program's word for which cells a stone
  covers, where the teeth are on the head, where a shore or a fence's shelter runs, and how far it is to
  a stone, a fence, a shore or a lane.
- **The page is only tested.** That includes the keys, the buttons, the gestures, undo and the drawing,
  for which tests read the canvas's pixels back. The sound is tested only for not breaking the page, and
  nobody has listened to it.
- **It isn't proved that the page never panics or hangs.**

REVIEWS.md lists the bugs that are known. One is that the tray goes blank if the browser resets its
graphics, and a saved picture is then empty. The garden isn't lost, and a reload shows it again.

**The tray always holds exactly the same number of grains, and no sand is under a stone.** Both are
proved of every tray, whichever tool changes it and whatever the browser has stored (`garden/tray.stet`).

**The tray takes nine stones and six fences.** That's proved of every garden, as is that no stone crowds
the rim, another stone or a fence (`garden/garden.stet`). These are proved too:

- A stone or a fence is refused only if there are too many, if it would crowd something, or if the fence
  is too short.
- A stone always has somewhere to spill its sand (`garden/bedding.stet`).
- The fence that's found for a click is the nearest one within ten cells.

That a stone's size is allowed, and its place a finite number, is checked at run time.

**No tooth passes through a stone.** This is checked when the rake comes down and on every step, and the
check is proved to cover each tooth's whole path (`garden/rake.stet`). It's proved too that only a step
that passes the check plows the sand, and that a tooth moves only the sand close by it
(`garden/plow.stet`). A rake that's lifted may be carried over anything.

**A change of width keeps the head where it is, and puts no tooth on a stone or inside a shore that's a
wall to it.**

- Proved: that rule, by a check at each change (`garden/stroke.stet`). Also, choosing the width that you
  have changes nothing, and the change itself ends no gesture and adds no step to undo (`play.stet`).
  But clicking a width's button does end a stroke that the keyboard is making.
- Only tested: that the new teeth come once there's room, which shores are then walls, easing into the
  new lane, the ends of the furrows, and that each stretch guides by its own (`page_tests/width_keys.tests`,
  `width_in_open_sand.tests`, `garden/width_among_obstacles.tests`).
- Checked by hand: 300 random strokes of one width came out as they did before there were keys for it.

**A rake that has room on one side of a stone or an island gets past it.** This is only tested, on
random stones, directions, rakes and wavering hands, in open sand (`garden/detour.tests`) and beside the
rim and fences (`garden/pinch.tests`). So are the side that it takes, the smoothness of its sweep, and
what stops it. A rake that came down inside a shore is the exception, as the list above says.

**A rake slides past the end of a fence, and no tooth goes through one.** This is only tested, on random
fences, directions and rakes (`garden/skirting.tests`). A hand that wavers along two fences that stand
nearly end to end can still draw the rake into the gap between them, as it did in 3 of 600 tries.

**Every stone stands alone or is in exactly one island, whatever order the stones were set in.**

- Proved: no stone is in two islands, and any order of the same stones gives the same islands. The step
  that gathers stones into groups loses none, and goes on until no two groups are within the gap that
  it's given (`garden/islands.stet`).
- Only tested, against a slow model: that the islands are the right ones, so that stones join when
  they're too close for your rake, and not otherwise (`garden/islands.tests`).

**No tooth goes inside a shore from outside.** This is checked on every step.

- Proved: the place that's picked for the head's next step leaves every tooth over three cells outside
  each shore that's a wall to it (`garden/towing.stet`).
- Only tested: that the rake moves by those steps alone, where it comes down, and which shores are walls
  to it. So are getting round an island (`garden/rounding.tests`), the evenness of its rings
  (`garden/islands_as_guides.tests`), the gardener's rings and the dots.

**The rake follows only the nearest guide, and lets go when the hand clearly pulls away.** Each guide
offers a lane, which is where the rake would run to make even ripples beside it. These are proved:

- Of the lanes on offer, the nearest is chosen. None is chosen only if the hand is too far from that one
  (`garden/guides.stet`).
- With easing on, that choice is made from all the lanes on offer to the rake, or to a wider one that's
  waiting for room. The exception is a sweep round a stone, an island or a fence.
- A stroke never keeps a lane that the hand is over 24 cells from (`garden/stroke.stet`). A hand that
  leans in toward a stone, a shore or the rim may go further, as the next section says.
- No sweep is planned or carried on once the rake and the hand are both over 120 cells from what it
  goes round (`garden/detour.stet`, `garden/rounding.stet`, `garden/skirting.stet`).

Only tested: finding the lanes, that the rake really runs along the chosen one, and that a crossing lane
doesn't take it over. So is that it has no guide during a sweep, and takes one up afterward.

**A furrow that can be plainly seen guides the rake from either side, and one that's gone doesn't.**

- Proved, for one place along a stroke: a furrow that counts as seen is put forward as a guide on each
  side where its neighbor doesn't, and one that doesn't count as seen never is (`garden/furrows.stet`).
- Only tested, on random rows and rings with slips and rubs: what counts as seen, remembering the strokes,
  finding those near the rake, and that a newer stroke guides where it lies over an older one
  (`garden/furrows_as_seen.tests`).

**A garden comes back just as it was kept, or not at all.**

- Proved: a garden that's shown has exactly the grains, stones and fences that were unpacked, and keeps
  the first two rules above (`garden/garden.stet`).
- Only tested: that packing and unpacking lose nothing, that damage is noticed, that the furrows guide
  again, and that no garden that the tools make is refused (`keepsake.tests`).

**Each change of yours is kept, and an old tab's breeze and light never replace a newer garden.**

- Proved, of the rule for when to keep: a change to the sand, the stones or the fences is always due, and
  counts as kept only once the browser says so. Failures in a row are told once. Once a tab is known to be
  old, nothing else is due or counts as unkept, until such a change has been offered to the browser.
  Otherwise the light is always due, and the breeze's work in its turn. Nothing is due in a tab that has
  only been looked at (`ledger.stet`).
- Only tested: noticing each change, noticing that another tab has kept its garden, taking turns, the
  timing, asking before leaving, and the browser's storage (`page_tests/keeping.tests`, `page_tests/two_tabs.tests`).
- Checked by hand: a tab that was frozen, or brought back by the Back button, still notices.
- Measured by hand: keeping a tray that's scribbled all over takes about 60 ms, in pieces of under 10 ms,
  so it doesn't make a stroke stutter.

**The breeze leaves sheltered sand alone.** It's proved that the breeze changes no cell that a fence
fully shelters, that it makes no slope too steep to stand, and that sand with no such slope doesn't move
by itself (`garden/breeze.stet`, `play.stet`). So a gust sets nothing sliding into a shelter, either.
Sand that a tool has just left too steep still slumps, there as anywhere. That the pattern elsewhere
fades is only tested.

**Each tooth leaves a furrow between two ridges, which slump until none is too steep.** This is only
tested.

## Where the brief was silent

- "Nearest" is measured in whole cells, to a guide's lane from the point just ahead of the rake that
  it's being drawn toward. A tie goes to the lane that it already has. A new lane is taken up when
  the hand is less than 18 cells from it. A furrow's lane is the ten cells of it beside the rake.
- The rim is a guide too. A furrow or a side of the rim that the hand is cutting across isn't one, even
  at a corner, or where the stroke that's being followed crossed itself.
- A stroke guides by the outermost of its furrows that can be seen, on both sides, and on both sides of
  any gap in it. So where one has been smoothed, blown away or raked out, the next one in takes over.
  But for as long as a newer stroke lies along it there, the newer one guides on that side instead.
- A furrow can be seen if one wall stands 24 grains above its floor, and the other 10. Beside one
  that's only just that deep, the rake may wobble between two rows.
- Leaning in toward a stone, a shore or the rim doesn't count as pulling away until the hand is 17 cells inside
  it. Anywhere from the lane in to its first furrow counts as on the lane.
- A hand that turns back pushes the rake, handle last. That can also happen to a stroke that starts
  close to a stone and sets off sideways, which is taken for the start of a ring.
- A hand that comes down less than 17 cells inside a shore, where the rake has no room, counts as leaning
  in, and the rake comes down outside. Any deeper, and there's no room until the hand moves on.
- Only the keys change the width in the middle of a stroke. Clicking a width's button ends a stroke that the
  keyboard is making, and a second finger's tap on one does nothing.
- The gardener lifts the rake over stones and islands, and doesn't go round them.
- The tray takes nine stones and six fences, and twenty steps can be undone. What changes nothing isn't
  a step. Undo in the middle of a gesture, or while the gardener works, only cancels it, and it can't
  be redone. That goes for the button, even under a second finger, as it does for Ctrl+Z.
- The breeze isn't a step to undo. Undo, or a stone or fence that's refused or called off, also takes
  back what the breeze has done since that gesture began.
- The wind blows along the tray: from the left, or from the top when a tall screen turns it.

## The code

It's all in site/src.

| | |
|-|-|
| `garden/` | The sand and everything that acts on it, with no page. Start at `tray`, `plow` and `stroke`. `detour` goes round stones, `rounding` round `islands` and away from a `pinch`, and `skirting` round fences |
| `play`, `scene` | Gestures and undo, and what there is to draw, also with no page |
| `keepsake`, `ledger` | A garden as bytes, and when to keep it, also with no page |
| `picture/` | The light, and the drawing on the canvas |
| `state`, `keys`, `sound`, `keeper` | The page's vars. `keeper` reads and writes the browser's storage |
| `app`, `stage`, `controls`, `help` | Its views |

The page uses Stet's look, icons, dialog, toasts, tooltips, shortcuts and extra/undo. The four tools'
icons are drawn by hand, so that they match one another and the things in the tray. The garden is kept
as one file in `Storage`, and not in a `storage.slot` or `storage.records`, which would write it as JSON
all at once, and make it the same in every tab. saved/ records that file's layout.
