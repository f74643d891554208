// Whole gestures, for tests that have a `Play` and no page. The rows are raked with five teeth.
import ../garden/garden { Refusal }
import ../garden/grid { Point, point }
import ../play { Play }
import ../tools { Kit }
import ./paths { Waver }
import ./track { Seen }

pub fn drag(edit play: Play, kit: Kit, from: Point, to: Point) -> Refusal? {
  play.press(kit, from)
  play.move_to(kit, to)
  play.release()
}

// The gesture mustn't be refused.
pub fn drag_and_settle(edit play: Play, kit: Kit, from: Point, to: Point) {
  expect drag(edit play, kit, from, to) is none
  come_to_rest(edit play)
}

pub fn come_to_rest(edit play: Play) {
  while not play.garden.is_at_rest() { _ = play.advance(0.02) }
}

pub fn rake_row(edit play: Play, y: F64) {
  drag_and_settle(edit play, Kit { is_guided: false }, point(100.0, y), point(670.0, y))
}

pub fn rub(edit play: Play, y: F64) {
  drag_and_settle(edit play, Kit { tool: :trowel }, point(70.0, y), point(700.0, y))
}

// The hand wavers six cells to each side. This returns what was seen from x = 250 to 580.
pub fn shaky_row(take play: Play, y: F64) -> List<Seen> {
  var seen = List<Seen>()
  play.press(Kit {}, point(150.0, y))
  for place in Waver { cells: 6.0, period: 9.0 }.along(point(150.0, y), point(620.0, y)) {
    play.move_to(Kit {}, place)
    if play.gesture is :raking(stroke) and Seen.of(stroke) is some(it) { seen.push(it) }
  }

  seen.retain(it => 250.0 <= it.pose.center.x <= 580.0)
  expect seen.size > 150
  seen
}

pub fn runs_true(play: Play, y: F64) -> Bool {
  shaky_row(play, y).all(it => it.guide is some(:furrow(_)) and it.pose.center.y.is_near(y, 1.0))
}
