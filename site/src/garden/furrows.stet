// Remembers where each tooth has run, so that the rake can line up with the furrows that are left.
// Whether a furrow can still be seen isn't remembered, but read from the sand when it's asked.
import ./edge { Edge }
import ./grid { Area, Point, cell_nearest, distance, height, width }
import ./guides { mark_reach, widest_sine }
import ./rake { Head, Pose, pitch }
import ./tray { Tray }

// A stroke leaves a mark each time that its outermost tooth has gone this far.
pub const mark_spacing = 3.0

// A furrow that's shallower than this many grains is too faint to follow.
const faintest = 24

// Its other wall may be as low as this, as when the trowel has taken the ridge from that side. With
// less, there's only a ridge with level sand beside it.
const lowest_wall = 10

// A furrow that's further off than this has no lane that's in range of any rake.
const sight = 80.0

const widest_half_span = Head.wide.half_span()

const square_side = 32
const columns = width / square_side

// A place where the head of a rake has been. `teeth` has those whose furrows haven't been raked
// out.
pub data Mark { stroke: Int, head: Head, pose: Pose, teeth: List<Int> }

// A furrow that's the last to be seen on one side of its stroke, or of a gap in it. Its edge faces
// that way. It's cut if the stroke once had another beyond it.
pub data Side { stroke: Int, edge: Edge, is_cut: Bool }

// Each mark is filed under the square that its middle is in, so that a tray that has been raked all
// over is no slower to search than the part of it that's near the rake.
pub type Furrows { squares: List<List<Mark>> }

pub fn Furrows.new() -> Furrows {
  Furrows { squares: List.filled(columns * height / square_side, List<Mark>()) }
}

// This is none if a rake couldn't have left one of the marks.
pub fn Furrows.of(marks: [Mark]) -> Furrows? {
  var furrows = Furrows()
  for mark in marks {
    if not mark.could_be_left() { return none }
    furrows.add(mark)
  }

  furrows
}

fn Mark.could_be_left(self) -> Bool {
  u32.of(@stroke) is not none
    and @pose.center.is_finite()
    and @pose.facing.length() < 1.001
    and @teeth.all(tooth => 0 <= tooth < @head.teeth)
}

pub fn Furrows.marks(self) -> List<Mark> { @squares.flat_map(square => square) }

// Every other mark that a stroke has left in sight of a place.
pub fn Furrows.some_marks_near(self, stroke: Int, place: Point) -> List<Mark> {
  squares_near(place, sight + widest_half_span).flat_map(square => {
    @squares[square].filter(mark => mark.stroke == stroke).chunks(2).map(pair => pair[0])
  })
}

// Marks a stroke's furrows at `to`, and forgets those that it has plowed through since it was at
// `from`. Both poses have to face the way that the rake was going.
pub fn Furrows.record(edit self, stroke: Int, head: Head, from: Pose, to: Pose) {
  for square in squares_near(to.center, head.half_span() + widest_half_span + pitch) {
    for edit mark in @squares[square] { mark.rake_out(head, from, to) }
    @squares[square].retain(mark => not mark.teeth.is_empty())
  }

  @add(Mark { stroke, head, pose: to, teeth: List.filled_by(head.teeth, tooth => tooth) })
}

fn Mark.rake_out(edit self, head: Head, from: Pose, to: Pose) {
  // Most marks are too far ahead or behind for any of their teeth to have been reached.
  if ahead_of(to, @pose.center).abs() > @head.half_span() + pitch { return }

  // This spares the stroke's own mark at `from`, and goes a cell further so as to leave no gap.
  @teeth = @teeth.filter(tooth => {
    place = @head.tooth_at(@pose, tooth)
    is_passed = ahead_of(from, place) > 0.5 and -2.0 * mark_spacing < ahead_of(to, place) < 1.5
    not (is_passed and (place - to.center).cross(to.facing).abs() < head.half_span() + 0.6 * pitch)
  })
}

// This is asked of many marks at every step, so it's written out to save making vectors.
fn ahead_of(pose: Pose, place: Point) -> F64 {
  (place.x - pose.center.x) * pose.facing.x + (place.y - pose.center.y) * pose.facing.y
}

// The sides of furrows that can guide a rake at `place`.
pub fn Furrows.sides_abreast(self, tray: Tray, place: Point) -> List<Side> {
  var sides = List<Side>()
  for square in squares_near(place, sight + widest_half_span) {
    for mark in @squares[square] {
      if mark.is_abreast_of(place) { sides.append(mark.sides(tray)) }
    }
  }

  sides.filter(side => not (side.is_cut and sides.any(other => other.lies_over(side))))
}

fn Mark.is_abreast_of(self, place: Point) -> Bool {
  ahead_of(@pose, place).abs() <= mark_reach
    and distance(@pose.center, place) < sight + @head.half_span()
}

// Whether this furrow runs about where the next one of an older stroke used to, so that the older
// one has no room to guide on that side.
fn Side.lies_over(self, older: Side) -> Bool {
  @stroke >= older.stroke
    and @edge.outward.dot(older.edge.outward) < 0.0
    and @edge.outward.cross(older.edge.outward).abs() <= widest_sine
    and 0.5 * pitch < @edge.gap_to(older.edge.at) < 1.85 * pitch
}

pub fn Mark.sides(self, tray: Tray) -> List<Side> {
  // A furrow that can be seen has a side wherever its neighbor can't, whatever became of that.
  claim every tooth in 0..@head.teeth {
    every toward in [-1, 1] {
      if @shows(tooth, tray) and not @shows(tooth + toward, tray) {
        any side in result { identical(side, @side(tooth, toward)) }
      }
    }
  }

  // One that's gone has none.
  claim every side in result { @has_furrow_at(side, tray) }

  var sides = List<Side>(), was_shown = false
  for tooth in 0..=@head.teeth {
    invariant was_shown == @shows(tooth - 1, tray)
    invariant every done in 0..tooth {
      if @shows(done, tray) and not @shows(done - 1, tray) {
        any side in sides { identical(side, @side(done, -1)) }
      }
    }

    invariant every done in 0..tooth - 1 {
      if @shows(done, tray) and not @shows(done + 1, tray) {
        any side in sides { identical(side, @side(done, 1)) }
      }
    }

    is_shown = @shows(tooth, tray)
    if is_shown and not was_shown { sides.push(@side(tooth, -1)) }
    if was_shown and not is_shown { sides.push(@side(tooth - 1, 1)) }
    was_shown = is_shown
  }

  sides
}

spec fn Mark.has_furrow_at(self, side: Side, tray: Tray) -> Bool {
  any tooth in 0..@head.teeth {
    @shows(tooth, tray) and identical(side.edge.at, @head.tooth_at(@pose, tooth))
  }
}

// `toward` is 1 for the side that faces the next tooth, and -1 for the other.
fn Mark.side(self, tooth: Int, toward: Int) -> Side {
  outward = @pose.facing.perpendicular() * F64(toward)
  Side {
    stroke: @stroke,
    edge: Edge { at: @head.tooth_at(@pose, tooth), outward },
    is_cut: 0 <= tooth + toward < @head.teeth,
  }
}

fn Mark.shows(self, tooth: Int, tray: Tray) -> Bool {
  0 <= tooth < @head.teeth and @teeth.has(tooth) and is_visible(@side(tooth, 1).edge, tray)
}

// This looks in several places, since a stroke that ran close by may have squeezed the furrow.
fn is_visible(furrow: Edge, tray: Tray) -> Bool {
  middle = sand_at(furrow, 0.0, tray)
  floor = min(middle, min(sand_at(furrow, -1.0, tray), sand_at(furrow, 1.0, tray)))
  inner = max(sand_at(furrow, -3.0, tray), sand_at(furrow, -pitch / 2.0, tray)) - floor
  outer = max(sand_at(furrow, 3.0, tray), sand_at(furrow, pitch / 2.0, tray)) - floor
  tray.is_open(cell_nearest(furrow.at))
    and max(inner, outer) >= faintest
    and min(inner, outer) >= lowest_wall
}

// Whether there's a furrow's wall on the inner side of an edge, whatever is on the other.
pub fn has_inner_wall(furrow: Edge, tray: Tray) -> Bool {
  tray.is_open(cell_nearest(furrow.at))
    and sand_at(furrow, -pitch / 2.0, tray) - sand_at(furrow, 0.0, tray) >= faintest
}

fn sand_at(edge: Edge, gap: F64, tray: Tray) -> Int {
  tray.grains[cell_nearest(edge.moved_out(gap).at)]
}

fn squares_near(place: Point, range: F64) -> List<Int> {
  area = Area.around(place, range)
  var squares = List<Int>()
  for row in area.top / square_side..area.bottom.ceil_div(square_side) {
    for column in area.left / square_side..area.right.ceil_div(square_side) {
      squares.push(row * columns + column)
    }
  }

  squares
}

fn Furrows.add(edit self, take mark: Mark) {
  cell = cell_nearest(mark.pose.center)
  @squares[cell / width / square_side * columns + cell % width / square_side].push(mark)
}
