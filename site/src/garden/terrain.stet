// What a rake has to go round. None of it can change while a stroke lasts.
import ./edge { Edge }
import ./fence { Fence }
import ./garden { Garden }
import ./grid { Point, distance }
import ./stone { Stone }

pub type Terrain { pub readonly stones: List<Stone>, pub readonly fences: List<Fence> }

pub fn Terrain.of(garden: Garden) -> Terrain {
  Terrain { stones: garden.tray.stones, fences: garden.fences }
}

// The nearest edge of each thing that the rake has to go round, if it may be within `range`.
pub fn Terrain.obstacles_near(self, place: Point, range: F64) -> List<Edge> {
  stones = @stones.filter(stone => distance(stone.center, place) < stone.reach() + range)
  @fences.map(fence => fence.edge_nearest(place)) + stones.map(stone => stone.edge_nearest(place))
}
