// The sand and the stones. Other files can read a tray, but can make or change one only by the
// methods here, so the rules on its type hold whatever the rake, the wind or the page may do.
import ./grid { Area, Cell, cell_at, cell_count }
import ./stone { Stone }

// A pile of this many grains is as tall as a cell is wide.
pub const grains_per_length = 64

// The grains in each cell of a level tray that has no stones.
pub const level_depth = 220
pub const grain_total = level_depth * cell_count

pub type Grains = Int where 0 <= it <= grain_total

pub type Tray {
  pub readonly grains: List<Grains>,
  pub readonly stones: List<Stone>,
  is_covered: List<Bool>,
}
  claim @grains.size == cell_count and @is_covered.size == cell_count
  // The tray always holds exactly the same number of grains.
  claim @grains.sum() == grain_total
  // No sand is under a stone.
  claim every cell in 0..cell_count {
    if is_under(@stones, cell) { @grains[cell] == 0 }
  }
  // `is_covered` only saves working out the stones' shapes again, and is never out of date.
  claim every cell in 0..cell_count { @is_covered[cell] == is_under(@stones, cell) }

pub fn is_under(stones: [Stone], cell: Cell) -> Bool { stones.any(stone => stone.covers(cell)) }

fn cover_of(stones: [Stone]) -> List<Bool> {
  claim result.size == cell_count
  claim every cell in 0..cell_count { result[cell] == is_under(stones, cell) }

  List.filled_by(cell_count, cell => is_under(stones, cell))
}

pub fn Tray.new() -> Tray {
  Tray {
    grains: List.filled(cell_count, level_depth),
    stones: [],
    is_covered: List.filled(cell_count, false),
  }
}

// A tray with just this sand and these stones, or none if they break its rules.
pub fn Tray.of(grains: [Grains], stones: [Stone]) -> Tray? {
  spec is_lawful = grains.size == cell_count
    and grains.sum() == grain_total
    and every cell in 0..cell_count {
      if is_under(stones, cell) { grains[cell] == 0 }
    }

  claim (result is not none) == is_lawful
  claim if result is some(tray) {
    tray.grains[..] == grains and identical(tray.stones[..], stones)
  }

  if grains.size != cell_count or grains.sum(count => Int(count)) != grain_total { return none }
  is_covered = cover_of(stones)
  for cell in 0..cell_count {
    if is_covered[cell] and grains[cell] != 0 { return none }
  }

  Tray { grains, stones, is_covered }
}

// Whether sand can lie in this cell.
pub fn Tray.is_open(self, cell: Cell) -> Bool {
  claim result == not is_under(@stones, cell)

  not @is_covered[cell]
}

// Moves `wanted` grains from one cell to another, or as many as there are. It moves none onto a
// stone. Returns the number that moved.
pub fn Tray.shift(edit self, from: Cell, to: Cell, wanted: Grains) -> ignorable Grains {
  claim result == if from != to and old @is_open(to) { min(wanted, old @grains[from]) } else { 0 }
  claim @grains[from] == old @grains[from] - result and @grains[to] == old @grains[to] + result
  claim every cell in 0..cell_count {
    cell == from or cell == to or @grains[cell] == old @grains[cell]
  }

  claim identical(@stones, old @stones)

  if from == to or @is_covered[to] { return 0 }
  moved = min(wanted, @grains[from])
  @grains[from] -= moved
  @grains[to] += moved
  moved
}

// Adds a stone, and heaps all the sand that was in its way on the cell `spill`.
pub fn Tray.add_stone(edit self, stone: Stone, spill: Cell) {
  require @is_open(spill) and not stone.covers(spill)
  proved require @is_open(spill) and not stone.covers(spill)
  claim identical(@stones, old @stones + [stone])

  for cell in 0..cell_count {
    invariant every done in 0..cell {
      if stone.covers(done) { @grains[done] == 0 }
    }

    if stone.covers(cell) { @shift(cell, spill, @grains[cell]) }
  }

  @stones.push(stone)
  @is_covered = cover_of(@stones)
}

// Takes a stone out, which leaves the floor of the tray bare where it stood.
pub fn Tray.remove_stone(edit self, index: Int) -> Stone {
  require 0 <= index < @stones.size
  claim identical(result, old @stones[index]) and identical(@stones, (old @stones).without(index))
  claim @grains == old @grains

  stone = @stones.remove(index)
  @is_covered = cover_of(@stones)
  stone
}
