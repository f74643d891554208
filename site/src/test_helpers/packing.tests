// Helpers for tests that pack a garden, or spoil it first.
import ../garden/fence { Fence }
import ../garden/furrows { Mark }
import ../garden/garden { Garden }
import ../garden/grid { cell_at, point }
import ../garden/rake { Pose }
import ../keepsake { Packer, Part, parts_of }
import ../picture/light { Hour }

pub fn pack(garden: Garden, hour: Hour) -> List<u8> { pack_parts(parts_of(garden, hour)) }

fn pack_parts(parts: [Part]) -> List<u8> {
  var packer = Packer()
  for part in parts { packer.add(part) }
  packer.finish()
}

// These are ways to break a rule that leave the checksum right.
pub type Flaw =
  | extra_grain
  | lost_grain
  | grain_under_stone
  | extra_cell
  | stone_at_rim
  | stone_nowhere
  | stone_on_stone
  | fence_through_stone
  | seven_fences
  | fence_too_short
  | fence_too_long
  | fence_off_sand
  | mark_nowhere
  | second_setting

// The garden has to have its first stone at (400, 420), and a fence.
pub fn spoiled(garden: Garden, flaw: Flaw?) -> List<u8> {
  var grains = copy garden.tray.grains, stones = copy garden.tray.stones
  var fences = copy garden.fences, rest: List<Part> = [:marks(garden.furrows.marks())]
  match flaw {
    none => {}
    some(:extra_grain) => grains[0] += 1
    some(:lost_grain) => grains[0] -= 1
    some(:grain_under_stone) => {
      grains[0] -= 1
      grains[cell_at(400, 420)] += 1
    }
    some(:extra_cell) => grains.push(0)
    some(:stone_at_rim) => stones[0].center = point(-100.0, 420.0)
    some(:stone_nowhere) => stones[0].center.x = F64.nan()
    some(:stone_on_stone) => stones.push(copy stones[0])
    some(:fence_through_stone) =>
      fences[0] = Fence.between(point(300.0, 420.0), point(500.0, 420.0))
    some(:seven_fences) => fences = List.filled(7, copy fences[0])
    some(:fence_too_short) => fences[0].to = fences[0].from + point(0.0, 15.0)
    some(:fence_too_long) => fences[0].to = fences[0].from - point(0.0, 241.0)
    some(:fence_off_sand) => fences[0].to.x = -1.0
    some(:mark_nowhere) => {
      pose = Pose { center: point(F64.nan(), 0.0), facing: point(1.0, 0.0) }
      rest.push(:marks([Mark { stroke: 1, head: :medium, pose, teeth: [0] }]))
    }
    some(:second_setting) => rest.push(:setting(stones, fences, 12.0))
  }

  pack_parts([Part.setting(stones, fences, 20.0), :sand(grains)] + rest)
}
