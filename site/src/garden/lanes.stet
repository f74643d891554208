// Finds the lanes that a rake could follow from where it is.
import math { tau }
import ./edge { Edge }
import ./furrows { Side }
import ./garden { Garden }
import ./grid { Point, angle_between, direction, height, is_on_sand, point, width }
import ./guides { Lane, Shape, widest_sine }
import ./rake { Head, Pose, pitch }
import ./shore { Shore }
import ./terrain { Terrain }
import ./towing { leash }

// The first furrow runs this far from a stone, a shore or the rim.
pub const standoff = 7.0

// A lane that's further off than this is of no interest.
const range = 40.0

const rim = [
  Edge { at: point(0.0, 0.0), outward: point(0.0, 1.0) },
  Edge { at: point(0.0, 0.0), outward: point(1.0, 0.0) },
  Edge { at: point(F64(width - 1), F64(height - 1)), outward: point(0.0, -1.0) },
  Edge { at: point(F64(width - 1), F64(height - 1)), outward: point(-1.0, 0.0) },
]

// `aim` is the point that the rake is being drawn toward, and `course` is the way that the hand is
// going.
pub data Outlook { head: Head, aim: Point, course: Point, held: Lane? }

pub fn lanes_in_sight(garden: Garden, terrain: Terrain, outlook: Outlook) -> List<Lane> {
  claim every lane in result { lane.head == outlook.head }

  var lanes = List<Lane>()
  (head, half_span) = (outlook.head, outlook.head.half_span())

  // The leeway is there because a hand that leans in toward one of these isn't pulling away.
  (berth, leeway) = (half_span + standoff, half_span)
  for index, stone in terrain.stones {
    if grid.distance(stone.center, outlook.aim) > stone.reach() + berth + range { continue }
    if not terrain.stands_alone(stone) { continue }
    line = stone.edge_nearest(outlook.aim).moved_out(berth)
    lanes.push(Lane { guide: :stone(index), head, shape: :ring(stone, berth), line, leeway })
  }

  for index, island in terrain.islands {
    line = island.shore.edge_nearest(outlook.aim).moved_out(berth)
    shape = Shape.coast(island.shore, berth)
    lanes.push(Lane { guide: :island(index), head, shape, line, leeway })
  }

  for side in rim {
    lanes.push(Lane { guide: :rim, head, shape: :straight, line: side.moved_out(berth), leeway })
  }

  for side in garden.furrows.sides_abreast(garden.tray, outlook.aim) {
    lanes.extend(lanes_by(side, head))
  }

  lanes.retain(lane => {
    outlook.runs_along(lane)
      and lane.distance_to(outlook.aim) < range
      and outlook.fits_in(lane, terrain)
  })

  lanes
}

// The rake can run beside an earlier stroke, or go over it again in the same furrows.
fn lanes_by(side: Side, head: Head) -> List<Lane> {
  [head.half_span() + pitch, -head.half_span()].map(gap => {
    Lane { guide: :furrow(side.stroke), head, shape: :stretch, line: side.edge.moved_out(gap) }
  })
}

// The point to draw a rake toward, when it's following a shore. A rake steers for a point that's
// well ahead of it, which is right for a steady curve. But a shore is straight between its stones,
// and the rake would start each turn too soon, so this puts off the turning that isn't due yet.
pub fn aim_along(shore: Shore, pose: Pose, aim: Point) -> Point {
  along = shore.edge_nearest(pose.center).along(pose.facing) * (leash / 2.0)
  due = bend(shore, pose.center - along * 0.5, pose.center + along * 0.5)
  early = bend(shore, pose.center, pose.center + along) - due
  pose.center + (aim - pose.center).rotate(direction(-early))
}

// The angle that a shore turns through, between the parts of it that face two places.
fn bend(shore: Shore, from: Point, to: Point) -> F64 {
  angle_between(shore.edge_nearest(from).outward, shore.edge_nearest(to).outward)
}

// Points along the guide itself, near where the rake is in its lane, to show what it's following.
pub fn points_along(garden: Garden, terrain: Terrain, lane: Lane) -> List<Point> {
  match lane.guide {
    :stone(index) => List.filled_by(36, i => {
      stone = garden.tray.stones[index]
      stone.edge_nearest(stone.outline_at(tau * F64(i) / 36.0)).moved_out(3.5).at
    })
    :island(index) => points_round(terrain.islands[index].shore)
    :furrow(stroke) => {
      marks = garden.furrows.some_marks_near(stroke, lane.line.at)
      marks.filter_map(mark => side_toward(lane, mark.sides(garden.tray)))
    }
    :rim => {
      wall = lane.line.moved_out(2.5 - lane.head.half_span() - standoff)
      List
        .filled_by(2 * width / 7, i => wall.at + wall.outward.perpendicular() * F64(7 * i - width))
        .filter(is_on_sand)
    }
  }
}

pub fn points_round(shore: Shore) -> List<Point> {
  shore.outline(7.0).map(edge => edge.moved_out(3.5).at)
}

// Of a mark's sides, this finds the one that's most like the side that gave the lane.
fn side_toward(lane: Lane, sides: [Side]) -> Point? {
  nearest = try sides
    .filter(side => side.edge.outward.dot(lane.line.outward) > 0.3)
    .min_by(side => {
      lanes_by(side, lane.head).map(other => lane.whole_cells_to(other.line.at)).min() else 0
    })

  nearest.edge.at
}

// What the hand is cutting across is no guide. A stone or an island catches the rake from a wider
// angle, since it's hard to meet a curve squarely.
fn Outlook.runs_along(self, lane: Lane) -> Bool {
  widest = if lane.guide is :stone(_) | :island(_) { 0.7 } else { widest_sine }
  lane.carries_on(@held) or lane.line.outward.dot(@course).abs() <= widest
}

// Nor is a lane that's blocked, or that's off the sand.
fn Outlook.fits_in(self, lane: Lane, terrain: Terrain) -> Bool {
  place = lane.line.foot_of(@aim)
  is_on_sand(place) and towing.has_room(terrain, @head, place)
}
