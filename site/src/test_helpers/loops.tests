// Helpers for tests that draw a loop round some stones.
import ../garden/garden { Garden }
import ../garden/grid { Point, direction, distance }
import ../garden/guides { Guide }
import ../garden/rake { Head }
import ../garden/shore { Shore }
import ../garden/stone { Stone }
import ../garden/stroke { Stroke }
import ../garden/terrain { Terrain }

// Where a loop starts and which way it goes, and how the hand wavers.
pub data Hand { degrees: u16, is_clockwise: Bool, phase: u8, period: u8 }

// A hand that wavers any faster than this is cutting across a furrow, and can't take it up.
pub fn Hand.gentle(self) -> Hand { Hand { ..self, period: 5 + @period % 7 } }

// A point for each two cells of a loop that goes a little more than once round, `gap` from the
// shore.
pub fn Hand.loop_round(self, stones: [Stone], gap: F64, waver: F64 = 7.0) -> List<Point> {
  shore = Shore.round(stones)
  var line = shore.edge_nearest(stones[0].center + direction(F64(@degrees).to_radians()) * 999.0)
  var path = List<Point>()
  for i in 0..shore.outline(2.0).size + (3.2 * gap).to_int_clamped() + 20 {
    aside = waver * (F64(@phase) + F64(i) / (5.0 + F64(@period % 12))).sin()
    path.push(line.moved_out(gap + aside).at)
    onward = line.outward.perpendicular() * if @is_clockwise { 2.0 } else { -2.0 }
    line = shore.edge_nearest(line.moved_out(gap).at + onward)
  }

  path
}

// How far the middle of the head was from the shore, and what it was following.
pub data Seen { gap: F64, guide: Guide? }

// Rakes along a path, and returns what was seen after the hand's first 80 cells.
pub fn rake_round(edit garden: Garden, head: Head, stones: [Stone], path: [Point]) -> List<Seen> {
  shore = Shore.round(stones)
  var stroke = Stroke(garden.number_a_stroke(), head, Terrain.of(garden, head), path[0])
  var seen = List<Seen>(), gone = 0.0
  for i in 1..path.size {
    stroke.pull(edit garden, path[i])
    gone += distance(path[i - 1], path[i])
    if gone <= 80.0 { continue }
    rake = stroke.rake else panic("the rake never came down")
    seen.push(Seen { gap: shore.gap_to(rake.pose.center), guide: stroke.guide() })
    expect not stroke.is_stuck
  }

  stroke.finish(edit garden)
  garden.settle_fully()
  seen
}

pub fn runs_true(seen: [Seen], gap: F64) -> Bool {
  seen.size > 40 and seen.all(it => it.gap.is_near(gap, 1.5))
}
