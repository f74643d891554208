// Helpers for tests that watch a rake all along a stroke.
import ../garden/garden { Garden }
import ../garden/grid { Point, distance }
import ../garden/guides { Guide }
import ../garden/rake { Head, Pose }
import ../garden/shore { Shore }
import ../garden/stone { Stone }
import ../garden/stroke { Stroke }
import ../garden/terrain { Terrain }

// Where a rake was, and what it was following.
pub data Seen { pose: Pose, guide: Guide? }

// This is none until the rake has come down.
pub fn Seen.of(stroke: Stroke) -> Seen? {
  stroke.rake().map(rake => Seen { pose: rake.pose, guide: stroke.guide() })
}

// A stroke whose hand is still down, and what was seen after each move of the hand.
pub data Track { stroke: Stroke, head: Head, hand: Point, seen: List<Seen>, was_stuck: Bool }

pub fn Track.new(edit garden: Garden, head: Head, hand: Point) -> Track {
  stroke = Stroke(garden.number_a_stroke(), head, Terrain.of(garden, head), hand)
  Track { stroke, head, hand, seen: [], was_stuck: false }
}

// Pulls a rake along a path, two cells at a time.
pub fn drag(edit garden: Garden, head: Head, path: [Point], is_guided: Bool = true) -> Track {
  var track = Track(edit garden, head, path[0])
  for place in path[1..] { track.go_on(edit garden, place, is_guided) }
  track
}

pub fn Track.go_on(edit self, edit garden: Garden, to: Point, is_guided: Bool = true) {
  while distance(@hand, to) > 0.01 {
    step = (to - @hand).normalize_or_zero() * min(distance(@hand, to), 2.0)
    @jump_to(edit garden, @hand + step, is_guided)
  }
}

// Takes the hand there in one move, however far it is.
pub fn Track.jump_to(edit self, edit garden: Garden, to: Point, is_guided: Bool = true) {
  @hand = to
  @stroke.pull(edit garden, to, is_guided)
  @was_stuck = @was_stuck or @stroke.is_stuck
  if Seen.of(@stroke) is some(seen) { @seen.push(seen) }
}

// Has the track tell only of what happens from here on.
pub fn Track.forget(edit self) {
  @seen.clear()
  @was_stuck = false
}

pub fn Track.poses(self) -> List<Pose> { @seen.map(it => it.pose) }

pub fn Track.last(self) -> Pose { @seen.last()?.pose else panic("the rake never came down") }

// The rake is by the hand with its handle the way that the hand went, and never lacked room.
pub fn Track.arrives(self, way: Point) -> Bool {
  distance(@last().center, @hand) <= 25.0 and @last().facing.dot(way) > 0.8 and not @was_stuck
}

// The same for a hand by the rim, whose lane may hold the rake to one side of it.
pub fn Track.arrives_beside(self, way: Point) -> Bool {
  distance(@last().center, @hand) <= 45.0 and @last().facing.dot(way) > 0.8 and not @was_stuck
}

// The head never goes back against `way` or jumps, and every tooth keeps going toward the handle.
pub fn Track.is_one_sweep(self, way: Point) -> Bool {
  for i in 1..@seen.size {
    (from, to) = (@seen[i - 1].pose, @seen[i].pose)
    step = to.center - from.center
    if step.dot(way) < -0.5 or step.length() > 10.0 { return false }
    for tooth in 0..@head.teeth {
      travel = @head.tooth_at(to, tooth) - @head.tooth_at(from, tooth)
      if travel.dot(to.facing) < -0.5 { return false }
    }
  }

  true
}

// How far to the right of a place the rake passed, for someone who's facing along `way`.
pub fn Track.offset_at(self, place: Point, way: Point) -> F64 {
  abreast = @poses().min_by(pose => (pose.center - place).dot(way).abs()) else @last()
  (abreast.center - place).dot(way.perpendicular())
}

// Whether every tooth kept outside the shore round some stones.
pub fn Track.keeps_outside(self, stones: [Stone]) -> Bool {
  shore = Shore.round(stones)
  @poses().all(pose => shore.gap_to(pose.center) > @head.half_span() + 2.0)
}

// The least gap that there ever was between a tooth and a stone.
pub fn Track.closest_tooth(self, garden: Garden) -> F64 {
  var closest = 999.0
  for pose in @poses() {
    for tooth in 0..@head.teeth {
      for stone in garden.tray.stones {
        closest = min(closest, stone.gap_to(@head.tooth_at(pose, tooth)))
      }
    }
  }

  closest
}
