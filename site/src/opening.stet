// The garden that the page opens with. It's only partly raked, so that there's something to go on
// with.
import ./garden/fence { Fence }
import ./garden/garden { Garden }
import ./garden/gardener { Gardener, rake_at_once }
import ./garden/grid { point }
import ./garden/patterns { ring, terrain_in, wave }
import ./garden/stone { Stone }
import ./play { Play }

const large = Stone { center: point(236.0, 250.0), radius: 42.0, seed: 13 }
const medium = Stone { center: point(560.0, 332.0), radius: 29.0, seed: 6 }
const small = Stone { center: point(590.0, 112.0), radius: 18.0, seed: 3 }

const windbreak = Fence { from: point(62.0, 372.0), to: point(84.0, 478.0) }

// The last ring is raked as the person watches, to show what the page is for.
pub fn opening_play(seed: u16) -> Play {
  var garden = Garden()
  for stone in [large, medium, small] { _ = garden.set_stone(stone) }
  terrain = terrain_in(garden)
  for row in 6..=10 { rake_at_once(edit garden, wave(terrain, row, 7)) }
  rake_at_once(
    edit garden,
    ring(terrain, large, :medium, outside: 5) + ring(terrain, large, :medium),
  )
  _ = garden.plant_fence(windbreak)

  gardener = Gardener(ring(terrain_in(garden), medium, :medium), 190.0)
  Play.tended_by(gardener, garden, seed)
}
