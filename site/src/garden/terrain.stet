// What a rake has to go round. None of it can move while a stroke lasts.
import ./edge { Edge }
import ./fence { Fence }
import ./garden { Garden }
import ./grid { Point, distance, inside_rim, is_on_sand }
import ./guides { Guide }
import ./islands { Island, islands_among }
import ./rake { Head }
import ./shore { Shore }
import ./stone { Stone }

pub type Terrain {
  pub readonly stones: List<Stone>,
  pub readonly fences: List<Fence>,
  // Each of these takes the place of its stones.
  pub readonly islands: List<Island>,
  // The island that the rake came down in, and hasn't yet left. Its stones count singly.
  pub readonly harbor: Island? = none,
  // The shore that each stone outside any island has to itself.
  lone_shores: List<Shore>,
}

// The islands are those that `head` makes.
pub fn Terrain.of(garden: Garden, head: Head) -> Terrain {
  stones = garden.tray.stones
  islands = islands_among(stones, head)
  lone_shores = stones
    .filter(stone => not islands.any(island => island.stones.has(stone)))
    .map(stone => Shore.round([stone]))
  Terrain { stones, fences: garden.fences, islands, lone_shores }
}

// The outlines of all the islands and lone stones. The harbor and its stones aren't among them.
pub fn Terrain.shores(self) -> List<Shore> { @islands.map(island => island.shore) + @lone_shores }

pub fn Terrain.stands_alone(self, stone: Stone) -> Bool {
  not @islands.any(island => island.stones.has(stone))
}

// The terrain for a rake that comes down at `place`.
pub fn Terrain.entered_at(take self, place: Point) -> Terrain {
  @close_harbor()
  if @islands.find_where(island => island.shore.gap_to(place) < 0.0) is some(index) {
    @harbor = @islands.remove(index)
  }

  self
}

// The terrain for a rake that takes over at `place` from one of another width, and needs `room` to
// turn. It hasn't come out of the harbor that the other was in, unless it has that room outside.
pub fn Terrain.taken_over_at(take self, place: Point, room: F64, earlier: Terrain) -> Terrain {
  @close_harbor()
  found = @islands.find_where(island => {
    was_harbor = earlier.harbor is some(harbor) and island.stones.any(it => harbor.stones.has(it))
    island.shore.gap_to(place) < if was_harbor { room } else { 0.0 }
  })

  if found is some(index) { @harbor = @islands.remove(index) }
  self
}

// The stone or island that takes the place of a guide in `earlier`, for a rake at `place`.
pub fn Terrain.heir_to(self, guide: Guide, earlier: Terrain, place: Point) -> Guide {
  stone = match guide {
    :stone(index) => earlier.stones[index]
    :island(index) => earlier.islands[index].stones.min_by(it => it.gap_to(place))
      else panic("an island has stones")
    :furrow(_) | :rim => return guide
  }

  if @islands.find_where(island => island.stones.has(stone)) is some(index) {
    return :island(index)
  }

  :stone(@stones.find(stone) else panic("no stone moves while a stroke lasts"))
}

pub fn Terrain.close_harbor(edit self) {
  if @harbor.take() is some(island) { @islands.push(island) }
}

// The nearest edge of each thing that the rake has to go round, if it may be within `range`.
pub fn Terrain.obstacles_near(self, place: Point, range: F64) -> List<Edge> {
  claim every island in @islands {
    any edge in result { identical(edge.gap_to(place), island.shore.gap_to(place)) }
  }

  stones = @stones.filter(stone => {
    distance(stone.center, place) < stone.reach() + range and @stands_alone(stone)
  })

  @fences.map(fence => fence.edge_nearest(place))
    + stones.map(stone => stone.edge_nearest(place))
    + @islands.map(island => island.shore.edge_nearest(place))
}

// Whether a head that needs `room` on each side could pass an edge, clear of the rim and the
// fences.
pub fn Terrain.has_room_beside(self, edge: Edge, room: F64) -> Bool {
  @wall_beside(edge, room) is none
}

// The place on the rim or a fence that would keep such a head from passing, if there is one.
pub fn Terrain.wall_beside(self, edge: Edge, room: F64) -> Point? {
  place = edge.moved_out(room).at
  if not is_on_sand(place) { return inside_rim(place) }
  @fences.map(fence => fence.edge_nearest(place).at).first_where(at => distance(at, place) <= room)
}
