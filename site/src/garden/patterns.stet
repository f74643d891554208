// Plans the strokes of a classic pattern: waves across the tray, and then rings round each
// fence, lone stone and island.
import ./edge { Edge }
import ./fence { Fence }
import ./garden { Garden }
import ./grid { Point, direction, distance, height, is_on_sand, point, width }
import ./lanes { aim_along, standoff }
import ./rake { Head, Pose, pitch }
import ./shore { Shore }
import ./stone { Stone }
import ./terrain { Terrain }
import ./towing { has_room, leash }

// The path of the hand for one stroke. Its points are about `spacing` apart.
pub data Pass { head: Head, path: List<Point> }

pub const spacing = 2.0

// The gardener goes by the islands that five teeth make, whichever rake it has in hand.
pub fn terrain_in(garden: Garden) -> Terrain { Terrain.of(garden, :medium) }

// The hand has to go this many points past where the rake is to stop.
const overrun = (leash / spacing).to_int_clamped()

// Each `variation` gives different waves.
pub fn whole_pattern(garden: Garden, variation: Int) -> List<Pass> {
  terrain = terrain_in(garden)
  var passes = List<Pass>()
  for row in 0..height / 50 + 2 { passes.append(wave(terrain, row, variation)) }

  for straw in garden.fences { passes.append(ring_round_fence(terrain, straw)) }

  // The inner rings come last, so that they're whole where two stones' rings meet.
  lone_stones = terrain.stones.filter(stone => terrain.stands_alone(stone))
  for stone in lone_stones.filter(has_outer_ring) {
    passes.append(ring(terrain, stone, :narrow, outside: 5))
  }

  for island in terrain.islands.filter(it => it.stones.any(has_outer_ring)) {
    passes.append(ring_round_shore(terrain, island.shore, :narrow, outside: 5))
  }

  for stone in lone_stones { passes.append(ring(terrain, stone, :medium)) }
  for island in terrain.islands {
    passes.append(ring_round_shore(terrain, island.shore, :medium))
  }

  passes
}

fn has_outer_ring(stone: Stone) -> Bool { stone.radius > 25.0 }

// One band of five furrows, from rim to rim. Every other row goes back the other way.
pub fn wave(terrain: Terrain, row: Int, variation: Int) -> List<Pass> {
  length = 62.0 + F64(variation % 5) * 14.0
  swell = 0.19 * length * F64(variation % 4) / 3.0
  var path = List.filled_by(width / 2 + 2 * overrun, i => {
    x = F64(i - overrun) * spacing
    point(x, 5.0 * pitch * F64(row) + swell * (x / length + F64(variation)).sin() - 8.0)
  })

  if row % 2 == 1 { path.reverse() }
  passes_along(terrain, :medium, path)
}

// A band round a stone, with room left inside it for `outside` furrows.
pub fn ring(terrain: Terrain, stone: Stone, head: Head, outside: Int = 0) -> List<Pass> {
  gap = standoff + F64(outside) * pitch + head.half_span()

  // It starts on the side that's usually in the stone's shadow.
  start = stone.center + direction(0.5) * (stone.radius + gap)
  passes_along(terrain, head, circuit(start, gap, place => stone.edge_nearest(place)))
}

fn ring_round_shore(terrain: Terrain, shore: Shore, head: Head, outside: Int = 0) -> List<Pass> {
  gap = standoff + F64(outside) * pitch + head.half_span()
  start = shore.edge_nearest(direction(0.5) * 1e6).moved_out(gap).at
  lane = circuit(start, gap, place => shore.edge_nearest(place))

  // The hand allows for the shore's bends, as the rake itself does when it's guided.
  path = List.filled_by(lane.size, i => {
    if i < overrun { return lane[i] }
    center = lane[i - overrun]
    aim_along(shore, Pose { center, facing: (lane[i] - center).normalize_or_zero() }, lane[i])
  })

  passes_along(terrain, head, path)
}

fn ring_round_fence(terrain: Terrain, straw: Fence) -> List<Pass> {
  gap = standoff + Head.medium.half_span()
  passes_along(terrain, :medium, circuit(straw.from, gap, place => straw.edge_nearest(place)))
}

// Walks once round something at a steady distance, and on past the start so that the ring closes.
fn circuit(start: Point, gap: F64, edge_nearest: fn(Point) -> Edge) -> List<Point> {
  var path = List<Point>(), line = edge_nearest(start).moved_out(gap)
  while path.size < 4 * overrun or distance(line.at, path[0]) > spacing {
    path.push(line.at)
    line = edge_nearest(line.at + line.outward.perpendicular() * spacing).moved_out(gap)
  }

  path + path[..3 * overrun]
}

// Breaks a path wherever the rake would have to be lifted, over something in its way.
fn passes_along(terrain: Terrain, head: Head, path: [Point]) -> List<Pass> {
  var passes = List<Pass>(), start = 0
  for i, place in path {
    if i + overrun < path.size and is_on_sand(place) and has_room(terrain, head, place) { continue }
    if i - start > overrun {
      passes.push(Pass { head, path: path[start..min(i + overrun, path.size)] })
    }

    start = i + 1
  }

  passes
}
