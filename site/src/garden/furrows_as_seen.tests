// Reads the furrows from the sand alone, as a person would, and holds the guides to what's there.
import math { pi }
import ./garden { Garden }
import ./grid { Point, cell_nearest, direction, point }
import ./lanes { Outlook, lanes_in_sight }
import ./rake { Head }
import ./terrain { Terrain }
import ../test_helpers/paths { middle }
import ../test_helpers/track { drag }

// The strokes of a test all run side by side, each at some offset from a first one.
type Pattern = rows | slanting_rows | rings

// `share` is how far along a stroke the place is, from 0 to 1.
fn Pattern.place(self, share: F64, offset: F64) -> Point {
  match self {
    :rows => middle + point(240.0 * share - 120.0, offset)
    :slanting_rows => middle + point(240.0 * share - 120.0, offset).rotate(direction(2.2))
    :rings => point(384.0, 420.0) + direction(-pi / 2.0 + 1.8 * (share - 0.5)) * (190.0 + offset)
  }
}

fn Pattern.path(self, offset: F64, from: F64 = 0.0, to: F64 = 1.0) -> List<Point> {
  List.filled_by(61, i => @place(from + (to - from) * F64(i) / 60.0, offset))
}

fn Pattern.rake(self, edit garden: Garden, head: Head, offset: F64) {
  drag(edit garden, head, @path(offset), is_guided: false).stroke.finish(edit garden)
  garden.settle_fully()
}

fn Pattern.rub(self, edit garden: Garden, offset: F64) {
  path = @path(offset)
  for i in 1..path.size { garden.smooth(path[i - 1], path[i]) }
  garden.settle_fully()
}

// How far the sand halfway along is below the top of the lower of its two walls.
fn Pattern.depth(self, garden: Garden, offset: F64) -> Int {
  heights = List.filled_by(11, i => {
    Int(garden.tray.grains[cell_nearest(@place(0.5, offset + F64(i - 5)))])
  })

  min(heights[..5].max() else 0, heights[6..].max() else 0) - heights[5]
}

fn Pattern.deepest(self, garden: Garden, from: F64, to: F64) -> Int {
  List.filled_by(41, i => @depth(garden, from + (to - from) * F64(i) / 40.0)).max() else 0
}

// The offsets of the furrow lanes that are offered halfway along, to a rake at this offset.
fn Pattern.lanes_at(self, garden: Garden, head: Head, offset: F64) -> List<F64> {
  aim = @place(0.5, offset)
  across = @place(0.5, offset + 1.0) - aim
  lanes_in_sight(garden, Terrain.of(garden, head), Outlook {
    head,
    aim,
    course: across.perpendicular(),
    held: none,
  })
    .filter(lane => lane.guide is :furrow(_))
    .map(lane => offset + (lane.line.foot_of(aim) - aim).dot(across))
}

fn teeth_of(head: Head, offset: F64) -> List<F64> {
  List.filled_by(head.teeth, tooth => offset + 10.0 * F64(tooth) - 5.0 * F64(head.teeth - 1))
}

// A stroke up to 50 cells to either side of the first, and where the trowel then goes, if it does.
data Slip { head: Head, offset: u8, rub: u8, is_left: Bool }

// Returns the offset of every tooth that went through the sand.
fn Pattern.slip_up(self, edit garden: Garden, first: Head, slips: [Slip]) -> List<F64> {
  @rake(edit garden, first, 0.0)
  var teeth = teeth_of(first, 0.0)
  for slip in slips {
    offset = F64((Int(slip.offset) * 37 + 90) % 101 - 50)
    @rake(edit garden, slip.head, offset)
    teeth.append(teeth_of(slip.head, offset))
    if slip.is_left { continue }
    spread = max(slip.head.half_span() - 16.0 + F64(slip.rub % 9), 0.0)
    for side in [-1.0, 1.0] { @rub(edit garden, offset + side * spread) }
  }

  teeth
}

test "after any slips, a deep furrow guides the rake on each side that's smooth" (
  pattern: Pattern,
  first: Head,
  slips: [Slip; 2],
  has_two: Bool,
  head: Head,
) {
  set_time_limit(2m)
  var garden = Garden()
  teeth = pattern.slip_up(edit garden, first, slips[..1 + Int(has_two)])
  for furrow in teeth.filter(offset => pattern.depth(garden, offset) >= 60) {
    // A tooth that went two cells from another's furrow may have left nothing of its own.
    if teeth.any(other => 0.0 < (other - furrow).abs() < 4.0) { continue }
    for side in [-1.0, 1.0] {
      if pattern.deepest(garden, furrow + 5.0 * side, furrow + 20.0 * side) >= 6 { continue }
      lane = furrow + side * F64(5 * head.teeth + 5)
      var trial = copy garden
      track = drag(edit trial, head, pattern.path(lane, 0.25, 0.5))
      expect track.stroke.guide() is some(:furrow(_))
      expect pattern.lanes_at(garden, head, lane).any(offered => offered.is_near(lane, 1.0))
    }
  }
}

test "after any slips, every lane is beside a furrow that's still there, or goes over one" (
  pattern: Pattern,
  first: Head,
  slips: [Slip; 2],
  head: Head,
) {
  set_time_limit(2m)
  var garden = Garden()
  _ = pattern.slip_up(edit garden, first, slips)
  (beside, over) = (F64(5 * head.teeth + 5), F64(5 * head.teeth - 5))
  for offset in -120..=120 by 30 {
    for lane in pattern.lanes_at(garden, head, F64(offset)) {
      expect [-beside, -over, over, beside].any(gap => {
        pattern.deepest(garden, lane + gap - 1.0, lane + gap + 1.0) >= 6
      })
    }
  }
}

test "where a newer stroke lies over the side of an older one, only the newer guides there" (
  pattern: Pattern,
  older: Head,
  newer: Head,
  overlap: u8,
  is_outward: Bool,
) {
  // The newer one's first tooth is from 5 cells outside the older one's last to 15 inside it.
  side = if is_outward { 1.0 } else { -1.0 }
  offset = side * (older.half_span() + newer.half_span() + 5.0 - F64(overlap % 21))

  // The furrows that are left on the older one's far side have a lane too, which mustn't be as
  // near.
  if (offset - side * (newer.half_span() - older.half_span())).abs() < 9.0 { return }
  var garden = Garden()
  pattern.rake(edit garden, older, 0.0)
  pattern.rake(edit garden, newer, offset)

  var trial = copy garden
  track = drag(edit trial, newer, pattern.path(offset - 3.0 * side, 0.3, 0.6))
  across = pattern.place(0.5, 1.0) - pattern.place(0.5, 0.0)
  expect track.stroke.guide() == :furrow(2)
  expect track.offset_at(pattern.place(0.5, offset), -across.perpendicular()).abs() < 1.0
}

test "one furrow that's left of a ring guides the rake on both sides" {
  var garden = Garden()
  _ = Pattern.rings.slip_up(edit garden, :narrow, [
    Slip { head: :medium, offset: 98, rub: 41, is_left: false },
  ])

  expect Pattern.rings.depth(garden, -10.0) > 100 and Pattern.rings.deepest(garden, -5.0, 60.0) < 10
  for lane in [-50.0, 30.0] {
    expect Pattern.rings.lanes_at(garden, :wide, lane).any(offered => offered.is_near(lane, 1.0))
  }
}
