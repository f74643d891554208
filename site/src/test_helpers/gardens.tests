// Sets out a garden for a test, and reads it back.
import ../garden/fence { Fence }
import ../garden/furrows { Side }
import ../garden/garden { Garden }
import ../garden/grid { point }
import ../garden/stone { Stone }

// The garden has to take them all.
pub fn garden_with(stones: [Stone] = [], fences: [Fence] = []) -> Garden {
  var garden = Garden()
  for stone in stones { expect garden.set_stone(stone) is none }
  for fence in fences { plant(edit garden, fence) }
  garden
}

pub fn plant(edit garden: Garden, fence: Fence) { expect garden.plant_fence(fence) is none }

pub fn upright_fence(x: F64, from: F64, to: F64) -> Fence {
  Fence { from: point(x, from), to: point(x, to) }
}

pub fn level_fence(y: F64, from: F64, to: F64) -> Fence {
  Fence { from: point(from, y), to: point(to, y) }
}

// All the furrows that could guide a rake.
pub fn sides_in(garden: Garden) -> List<Side> {
  garden.furrows.marks().flat_map(mark => mark.sides(garden.tray))
}
