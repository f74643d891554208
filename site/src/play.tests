import ./garden/grid { cell_at }
import ./garden/slump { slump }
import ./garden/tray { grain_total }
import ./tools { Tool }
import ./test_helpers/gestures { drag }

const mason = Kit { tool: :stone }

// There are stones at (200, 200) and (400, 200).
fn with_two_stones() -> Play {
  var play = Play(Garden(), 0)
  for x in [200.0, 400.0] {
    expect drag(edit play, mason, point(x, 200.0), point(x, 200.0)) is none
  }

  play
}

fn centers(play: Play) -> List<Point> { play.garden.tray.stones.map(stone => stone.center) }

test "a stone moves as far as the hand does, wherever it was gripped" {
  var play = with_two_stones()
  expect drag(edit play, mason, point(210.0, 195.0), point(310.0, 395.0)) is none
  expect centers(play) == [point(400.0, 200.0), point(300.0, 400.0)]
  expect play.garden.tray.grains[cell_at(200, 200)] > 150
}

test "a click on a stone disturbs nothing" {
  var play = with_two_stones()
  before = play.garden.tray
  expect drag(edit play, mason, point(200.0, 200.0), point(202.0, 201.0)) is none
  expect play.garden.tray == before
}

test "a stone that's dropped on another goes back, and so does its sand" {
  var play = with_two_stones()
  before = play.garden.tray
  expect drag(edit play, mason, point(200.0, 200.0), point(380.0, 200.0)) == :stone_in_the_way
  expect play.garden.tray == before
}

test "a stone that's dropped off the sand is put away" {
  var play = with_two_stones()
  expect drag(edit play, mason, point(200.0, 200.0), point(200.0, -5.0)) is none
  expect centers(play) == [point(400.0, 200.0)]
}

test "a stone goes back if its move is interrupted" {
  var play = with_two_stones()
  before = play.garden.tray
  play.press(mason, point(200.0, 200.0))
  play.move_to(mason, point(200.0, 400.0))
  play.interrupt()
  expect play.garden.tray == before and not play.is_pressing()
}

test "a gesture that changed nothing isn't a step to undo" {
  var play = Play(Garden(), 0)
  expect drag(edit play, Kit {}, point(200.0, 200.0), point(203.0, 200.0)) is none
  expect drag(edit play, mason, point(200.0, 200.0), point(200.0, -9.0)) is none
  expect drag(edit play, Kit { tool: :fence }, point(9.0, 9.0), point(9.0, 9.0)) == :too_short
  expect not play.can_undo()
}

test "undo in the middle of a stroke takes back that stroke, and no more" {
  var play = with_two_stones()
  before = play.garden.tray
  play.press(Kit {}, point(100.0, 400.0))
  play.move_to(Kit {}, point(300.0, 400.0))
  play.undo()
  play.move_to(Kit {}, point(400.0, 400.0))
  expect play.release() is none
  expect play.garden.tray == before
}

test "smoothing the whole tray keeps its stones and fences" {
  var play = with_two_stones()
  expect drag(edit play, Kit { tool: :fence }, point(90.0, 90.0), point(90.0, 190.0)) is none
  before = play.garden
  expect drag(edit play, Kit {}, point(100.0, 400.0), point(300.0, 400.0)) is none
  play.start_over(true)
  expect play.garden.tray == before.tray and play.garden.fences == before.fences
}

type Step =
  | press(Tool, u8, u8)
  | move_to(u8, u8)
  | choose(Head)
  | release
  | interrupt
  | undo
  | redo
  | level
  | blow
  | tend

// This takes in a corner of the tray, and some of what lies outside it.
fn place(x: u8, y: u8) -> Point { point(F64(x) - 20.0, F64(y) - 20.0) }

fn take_step(edit play: Play, edit kit: Kit, step: Step) {
  match step {
    :press(tool, x, y) => {
      _ = play.release()
      kit.tool = tool
      play.press(kit, place(x, y))
    }
    :move_to(x, y) => play.move_to(kit, place(x, y))
    :choose(head) => {
      kit.head = head
      play.choose_head(head)
    }
    :release => _ = play.release()
    :interrupt => play.interrupt()
    :undo => play.undo()
    :redo => play.redo()
    :level => play.start_over(true)
    :tend => play.call_gardener(3)
    :blow => play.blow(0.5)
  }
}

test "whatever the hand does, the grains add up and none is under a stone" (steps: [Step; 14]) {
  set_time_limit(2m)
  var play = Play(Garden(), 0), kit = Kit {}
  for step in steps {
    take_step(edit play, edit kit, step)
    _ = play.advance(0.05)
  }

  tray = play.garden.tray
  expect tray.grains.sum() == grain_total
  for stone in tray.stones {
    for turn in 0..60 {
      just_inside = stone.center.mix(stone.outline_at(F64(turn)), 0.95)
      expect tray.grains[grid.cell_nearest(just_inside)] == 0
    }
  }
}

// Copies the sand that a frame says has changed, as the painter would redraw it.
fn redraw(edit play: Play, edit drawn: List<Int>) {
  for area in play.advance(0.05) {
    for y in area.top..area.bottom {
      for x in area.left..area.right {
        drawn[cell_at(x, y)] = play.garden.tray.grains[cell_at(x, y)]
      }
    }
  }
}

test "whichever tool moves the sand, it's all redrawn, and comes to rest with no slope too steep" (
  drags: [(Tool, u8, u8, u8, u8); 4],
  between: Step,
) {
  set_time_limit(2m)
  var play = Play(Garden(), 0), kit = Kit {}
  var drawn = play.garden.tray.grains.map(count => Int(count))
  for (tool, x, y, to_x, to_y) in drags {
    for step in [Step.press(tool, x, y), :move_to(to_x, to_y), :release, between] {
      take_step(edit play, edit kit, step)
      redraw(edit play, edit drawn)
    }
  }

  play.interrupt()
  redraw(edit play, edit drawn)
  while not play.garden.is_at_rest() { redraw(edit play, edit drawn) }
  var tray = copy play.garden.tray
  expect drawn == tray.grains.map(count => Int(count))
  expect not slump(edit tray, grid.whole_tray)
}

test "twenty steps can be undone, and no more" {
  var play = Play(Garden(), 0)
  for x in 100..320 by 10 {
    expect drag(edit play, mason, point(F64(x), 200.0), point(F64(x + 10), 200.0)) is none
  }

  for _ in 0..20 { play.undo() }
  expect centers(play) == [point(120.0, 200.0)] and not play.can_undo()
}

test "the rake is stuck only while the hand is pulling it at something" {
  var play = with_two_stones()
  for (from, to) in [(262.0, 480.0), (155.0, 10.0)] {
    expect drag(edit play, Kit { tool: :fence }, point(200.0, from), point(200.0, to)) is none
  }

  play.press(Kit {}, point(60.0, 245.0))
  play.move_to(Kit {}, point(260.0, 245.0))
  expect play.is_stuck()
  play.move_to(Kit {}, point(165.0, 245.0))
  expect not play.is_stuck()
  play.move_to(Kit {}, point(-60.0, 245.0))
  expect not play.is_stuck()
}

test "redo waits until a gesture is over" {
  var play = with_two_stones()
  play.undo()
  play.press(Kit {}, point(100.0, 400.0))
  play.redo()
  expect play.is_pressing() and centers(play).size == 1
  expect play.release() is none
  play.redo()
  expect centers(play).size == 2
}

test "a full tray refuses a tenth stone, but lets one of its nine be moved" {
  var play = Play(Garden(), 0)
  for i in 1..=9 {
    at = point(80.0 * F64(i), 100.0)
    expect drag(edit play, mason, at, at) is none
  }

  expect drag(edit play, mason, point(400.0, 300.0), point(400.0, 300.0)) == :too_many_stones
  expect drag(edit play, mason, point(400.0, 100.0), point(400.0, 300.0)) is none
  play.start_over(true)
  expect centers(play).size == 9 and centers(play).has(point(400.0, 300.0))
}

test "one undo brings the garden back, however many times the tray was cleared" {
  var play = with_two_stones()
  for _ in 0..21 { play.start_over(false) }
  play.undo()
  expect centers(play).size == 2
}

fn steps_to_undo(take play: Play) -> Int {
  var count = 0
  while play.can_undo() {
    play.undo()
    count += 1
  }

  count
}

test "whatever leaves the garden as it was costs no step to undo, and none to redo" (
  step: Step,
  keeps_things: Bool,
) {
  var play = Play(Garden(), 0), kit = Kit {}
  expect drag(edit play, mason, point(500.0, 400.0), point(500.0, 400.0)) is none
  play.start_over(keeps_things)
  expect drag(edit play, mason, point(650.0, 200.0), point(650.0, 200.0)) is none
  play.undo()

  before = copy play
  if step is :undo | :redo { return }
  take_step(edit play, edit kit, step)
  _ = play.release()
  if play.garden.tray == before.garden.tray and play.garden.fences == before.garden.fences {
    expect play.can_redo() and steps_to_undo(play) == steps_to_undo(before)
  }
}

test "a click on a fence pulls up that fence, and not a newer one beside it" {
  var play = Play(Garden(), 0)
  fencer = Kit { tool: :fence }
  for x in [100.0, 108.0] {
    expect drag(edit play, fencer, point(x, 90.0), point(x, 190.0)) is none
  }

  expect drag(edit play, fencer, point(100.0, 140.0), point(100.0, 140.0)) is none
  expect play.garden.fences.map(fence => fence.from.x) == [108.0]
}

test "the garden that's to be kept never changes without its edition changing" (steps: [Step; 12]) {
  set_time_limit(2m)
  var play = Play(Garden(), 0), kit = Kit {}
  for step in steps {
    before = copy play
    take_step(edit play, edit kit, step)
    _ = play.advance(0.05)
    if play.edition(0) != before.edition(0) { continue }
    expect play.finished_garden().tray == before.finished_garden().tray
    expect play.finished_garden().fences == before.finished_garden().fences
  }
}

test "a stone that's being carried is kept where it stood, whatever the breeze does meanwhile" {
  var play = with_two_stones()
  (tray, edition) = (copy play.garden.tray, play.edition(0))
  play.press(mason, point(200.0, 200.0))
  expect not play.is_midway()
  play.move_to(mason, point(380.0, 200.0))
  play.blow(2.0)
  expect play.is_midway() and centers(play).size == 1
  expect play.finished_garden().tray == tray and play.edition(0) == edition

  // A refusal isn't a change.
  expect play.release() == :stone_in_the_way
  expect play.edition(0) == edition and not play.is_midway()
}

test "undo, redo, smoothing, clearing and the gardener's work are each a change" {
  var play = with_two_stones(), counts = List<Int>()
  expect drag(edit play, Kit {}, point(100.0, 400.0), point(300.0, 400.0)) is none
  var kit = Kit {}
  for step in [Step.undo, :redo, :redo, :level, :blow, :tend, :interrupt] {
    take_step(edit play, edit kit, step)
    _ = play.advance(0.5)
    counts.push(play.changes)
  }

  for _ in 0..2 { play.start_over(false) }
  expect counts == [4, 5, 5, 6, 6, 6, 7] and play.changes == 8
}

test "a breeze over level sand changes nothing that needs keeping" {
  var play = Play(Garden(), 0)
  play.blow(3.0)
  expect play.edition(0) == Edition {}
}

test "what the breeze does during a press that changes nothing is no change of the person's" {
  var play = Play(Garden(), 0)
  for y in [100.0, 200.0] {
    expect drag(edit play, Kit {}, point(100.0, y), point(700.0, y)) is none
  }

  play.undo()
  (tray, changes) = (copy play.garden.tray, play.changes)
  play.press(Kit { tool: each(Tool.rake, :trowel) }, point(400.0, 420.0))
  play.blow(1.0)
  expect play.release() is none and play.garden.tray != tray
  expect play.changes == changes and play.can_redo()
}
