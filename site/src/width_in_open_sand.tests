// Strokes whose width changes on the way, in open sand.
import ./garden/garden { Garden }
import ./garden/grid { cell_at, point }
import ./garden/rake { Head, Pose }
import ./garden/tray { Tray, level_depth }
import ./keepsake { unpack }
import ./play { Play }
import ./scene { Scene }
import ./tools { Kit }
import ./test_helpers/gestures { come_to_rest, drag_and_settle }
import ./test_helpers/packing { pack }

// Pulls the rake along a row from x = 100. Each leg has a head, and the x that it's pulled to.
fn pull_row(edit play: Play, y: F64, legs: [(Head, F64)]) {
  play.press(Kit { head: legs[0].0 }, point(100.0, y))
  for (head, x) in legs {
    play.choose_head(head)
    play.move_to(Kit { head }, point(x, y))
  }
}

fn after_row(legs: [(Head, F64)]) -> Play {
  var play = Play(Garden(), 0)
  pull_row(edit play, 256.0, legs)
  expect play.release() is none
  come_to_rest(edit play)
  play
}

fn furrows_at(play: Play, x: Int) -> List<Int> {
  List
    .filled_by(11, i => 206 + 10 * i)
    .filter(y => { play.garden.tray.grains[cell_at(x, y)] < level_depth - 40 })
}

fn rake_in(play: Play) -> (Head, Pose) {
  some(:rake(head, pose, lift)) = Scene.of(play, Kit {}, false).held else panic("no rake shows")
  expect lift == 0.0
  (head, pose)
}

const three = [246, 256, 266]
const five = [236, 246, 256, 266, 276]
const seven = [226, 236, 246, 256, 266, 276, 286]

test "five furrows run on unbroken into seven, as one step to undo" {
  var play = after_row([(:medium, 400.0), (:wide, 660.0)])
  for x in 110..=370 { expect furrows_at(play, x) == five }
  for x in 370..=390 { expect five.all(y => furrows_at(play, x).has(y)) }
  for x in 390..=630 { expect furrows_at(play, x) == seven }

  raked = copy play.garden.tray
  play.undo()
  expect play.garden.tray == Tray() and not play.can_undo()
  play.redo()
  expect play.garden.tray == raked
}

test "a stroke goes from five furrows to three and then seven, and loses no grain" {
  play = after_row([(:medium, 300.0), (:narrow, 500.0), (:wide, 660.0)])
  expect furrows_at(play, 200) == five and furrows_at(play, 400) == three
  expect furrows_at(play, 580) == seven
  for x in 110..=630 { expect three.all(y => furrows_at(play, x).has(y)) }
  expect play.garden.tray.grains.sum() == 86_507_520
}

test "a stroke is one step to undo, however often its width changes" (heads: [Head; 12]) {
  var play = after_row(List.filled_by(12, i => (heads[i], 140.0 + 7.0 * F64(i))))
  expect play.garden.tray != Tray() and play.changes == 1
  play.undo()
  expect play.garden.tray == Tray() and not play.can_undo()
}

test "the rake that's shown changes at once, and keeps its middle and its direction" {
  (first, second) = (each(Head.all), each(Head.all))
  var play = Play(Garden(), 0)
  play.press(Kit { head: first }, point(100.0, 100.0))
  play.move_to(Kit { head: first }, point(300.0, 220.0))
  pose = rake_in(play).1
  play.choose_head(second)
  expect rake_in(play) == (second, pose)
}

test "a width that's chosen before the rake has come down is the one that it comes down with" {
  expect after_row([(:medium, 105.0), (:wide, 300.0)]).garden.tray
    == after_row([(:wide, 105.0), (:wide, 300.0)]).garden.tray
}

test "a tooth that goes leaves the sand as a lifted one does, and those that stay leave it alone" {
  (has_row, is_pushed) = (each(false, true), each(false, true))
  var play = Play(Garden(), 0)
  if has_row {
    drag_and_settle(edit play, Kit { head: :wide }, point(100.0, 256.0), point(660.0, 256.0))
  }

  pull_row(edit play, 256.0, [(:wide, 400.0), (:wide, if is_pushed { 300.0 } else { 410.0 })])
  var lifted = copy play, narrowed = copy play
  expect lifted.release() is none
  narrowed.choose_head(:narrow)

  // Only where there are furrows ahead is a tooth flicked up, which moves sand.
  expect (narrowed.garden.tray != play.garden.tray) == (has_row or is_pushed)
  for y in 200..312 {
    like = if (y - 256).abs() > 15 { lifted } else { play }
    if (y - 256).abs() == 15 { continue }
    for x in 280..420 {
      expect narrowed.garden.tray.grains[cell_at(x, y)] == like.garden.tray.grains[cell_at(x, y)]
    }
  }
}

test "beside a row, the rake keeps its guide and eases into line for its new width" {
  (first, second) = (each(Head.all), each(Head.all))
  (y, lane) = (225.0 + 5.0 * F64(first.teeth), 225.0 + 5.0 * F64(second.teeth))
  var play = Play(Garden(), 0)
  drag_and_settle(edit play, Kit {}, point(100.0, 200.0), point(700.0, 200.0))
  pull_row(edit play, y, [(first, 300.0), (second, 300.0)])
  for x in 300..=620 {
    before = rake_in(play).1.center
    play.move_to(Kit { head: second }, point(F64(x), y))
    center = rake_in(play).1.center
    expect play.guide() == :furrow(1) and (center.y - before.y).abs() < 1.0
    if x >= 450 { expect center.y.is_near(lane, 1.5) }
  }
}

fn reloaded(play: Play) -> Play {
  Play(unpack(pack(play.garden, 12.0))?.garden else panic("the garden wasn't kept"), 0)
}

test "each stretch of a stroke guides by its own furrows, also after a reload" {
  (is_reloaded, side) = (each(false, true), each(1.0, -1.0))
  raked = after_row([(:medium, 400.0), (:wide, 660.0)])
  for (from, to, gap) in [(120.0, 320.0, 50.0), (450.0, 620.0, 60.0)] {
    var play = if is_reloaded { reloaded(raked) } else { copy raked }
    play.press(Kit {}, point(from, 256.0 + 54.0 * side))
    play.move_to(Kit {}, point(to, 256.0 + 54.0 * side))
    expect play.guide() == :furrow(1) and rake_in(play).1.center.y.is_near(256.0 + gap * side, 0.3)
  }
}

test "the gardener keeps to its own rakes" {
  var play = Play(Garden(), 0)
  play.call_gardener(3)
  var left_alone = copy play
  for head in [Head.narrow, :wide, :narrow] {
    _ = play.advance(0.5)
    _ = left_alone.advance(0.5)
    play.choose_head(head)
  }

  expect play.is_watching() and play.garden.tray == left_alone.garden.tray
}
