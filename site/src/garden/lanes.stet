// Finds the lanes that a rake could follow from where it is.
import math { tau }
import ./edge { Edge }
import ./garden { Garden }
import ./grid { Point, height, is_on_sand, point, width }
import ./guides { Lane, mark_reach, widest_sine }
import ./rake { Head, pitch }
import ./towing

// The first furrow runs this far from a stone or the rim.
pub const standoff = 7.0

// A lane that's further off than this is of no interest.
const range = 40.0

const rim = [
  Edge { at: point(0.0, 0.0), outward: point(0.0, 1.0) },
  Edge { at: point(0.0, 0.0), outward: point(1.0, 0.0) },
  Edge { at: point(F64(width - 1), F64(height - 1)), outward: point(0.0, -1.0) },
  Edge { at: point(F64(width - 1), F64(height - 1)), outward: point(-1.0, 0.0) },
]

// `aim` is the point that the rake is being drawn toward, and `course` is the way that the hand is
// going.
pub data Outlook { head: Head, aim: Point, course: Point, held: Lane? }

pub fn lanes_in_sight(garden: Garden, outlook: Outlook) -> List<Lane> {
  var lanes = List<Lane>()
  half_span = outlook.head.half_span()

  // The leeway is there because a hand that leans in toward a stone or the rim isn't pulling away.
  (berth, leeway) = (half_span + standoff, half_span)
  for index, stone in garden.tray.stones {
    if grid.distance(stone.center, outlook.aim) > stone.reach() + berth + range { continue }
    line = stone.edge_nearest(outlook.aim).moved_out(berth)
    lanes.push(Lane { guide: :stone(index), shape: :ring(stone, berth), line, leeway })
  }

  for side in rim {
    lanes.push(Lane { guide: :rim, shape: :straight, line: side.moved_out(berth), leeway })
  }

  // The rake can run beside an earlier stroke, or go over it again in the same furrows.
  for mark in garden.furrows.marks {
    if not outlook.is_abreast_of(mark.edge) { continue }
    for gap in [half_span + pitch, -half_span] {
      line = mark.edge.moved_out(gap)
      lanes.push(Lane { guide: :furrow(mark.stroke), shape: :stretch, line })
    }
  }

  lanes.retain(lane => {
    outlook.runs_along(lane)
      and lane.distance_to(outlook.aim) < range
      and outlook.fits_in(lane, garden)
  })

  lanes
}

// Points along the guide itself, near where the rake is in its lane, to show what it's following.
pub fn points_along(garden: Garden, head: Head, lane: Lane) -> List<Point> {
  match lane.guide {
    :stone(index) => List.filled_by(36, i => {
      stone = garden.tray.stones[index]
      stone.edge_nearest(stone.outline_at(tau * F64(i) / 36.0)).moved_out(3.5).at
    })
    :furrow(stroke) => {
      marks =
        garden.furrows.marks.filter(mark => mark.stroke == stroke and is_beside(mark.edge, lane))
      marks.chunks(2).map(pair => pair[0].edge.at)
    }
    :rim => {
      wall = lane.line.moved_out(2.5 - head.half_span() - standoff)
      List
        .filled_by(2 * width / 7, i => wall.at + wall.outward.perpendicular() * F64(7 * i - width))
        .filter(is_on_sand)
    }
  }
}

// Whether a mark is on the same side of its stroke as the one that gave the lane.
fn is_beside(mark: Edge, lane: Lane) -> Bool {
  mark.outward.dot(lane.line.outward) > 0.3 and grid.distance(mark.at, lane.line.at) < 120.0
}

// This is asked of every mark at every step, so it's written out to save making vectors.
fn Outlook.is_abreast_of(self, mark: Edge) -> Bool {
  (dx, dy) = (@aim.x - mark.at.x, @aim.y - mark.at.y)
  (dx * mark.outward.y - dy * mark.outward.x).abs() <= mark_reach
    and dx * dx + dy * dy < 80.0 * 80.0
}

// What the hand is cutting across is no guide. A stone catches the rake from a wider angle, since
// it's hard to meet a curve squarely.
fn Outlook.runs_along(self, lane: Lane) -> Bool {
  widest = if lane.guide is :stone(_) { 0.7 } else { widest_sine }
  lane.carries_on(@held) or lane.line.outward.dot(@course).abs() <= widest
}

// Nor is a lane that's blocked, or that's off the sand.
fn Outlook.fits_in(self, lane: Lane, garden: Garden) -> Bool {
  place = lane.line.foot_of(@aim)
  is_on_sand(place) and towing.has_room(garden, @head, place)
}
