// Groups of stones for tests to set. `seed` chooses their shapes.
import ../garden/bedding
import ../garden/grid { point }
import ../garden/stone { Stone }

pub const small = 18.0
pub const medium = 29.0
pub const large = 42.0

// Each is an x, a y and a radius.
pub fn stones_at(places: [(F64, F64, F64)], seed: u16) -> List<Stone> {
  List.filled_by(places.size, i => {
    (x, y, radius) = places[i]
    Stone { center: point(x, y), radius, seed: seed +% u16(i) *% (1 +% seed) }
  })
}

pub fn pair(seed: u16) -> List<Stone> {
  stones_at([(340.0, 256.0, large), (430.0, 256.0, small)], seed)
}

pub fn horseshoe(seed: u16) -> List<Stone> {
  centers = [(290.0, 240.0), (350.0, 310.0), (440.0, 310.0), (500.0, 240.0)]
  stones_at(centers.map(((x, y)) => (x, y, medium)), seed)
}

// The horseshoe, with a small stone that's near its shore but not near any of its stones.
pub fn horseshoe_and_pebble(seed: u16) -> List<Stone> {
  horseshoe(seed) + stones_at([(395.0, 170.0, small)], seed *% 7)
}

pub fn small_twins(left: F64, right: F64, seed: u16) -> List<Stone> {
  stones_at([(left, 256.0, small), (right, 256.0, small)], seed)
}

// The one in the middle comes last.
pub fn three_in_a_row(seed: u16) -> List<Stone> {
  stones_at([300.0, 480.0, 390.0].map(x => (x, 256.0, medium)), seed)
}

// A stone of any size and shape, somewhere in the middle of the tray.
pub data Drawn { x: u8, y: u8, size: u8, seed: u16 }

pub fn Drawn.stone(self) -> Stone {
  center = point(160.0 + 1.75 * F64(@x), 130.0 + F64(@y))
  Stone { center, radius: [small, medium, large][@size % 3], seed: @seed }
}

// Those of the drawn stones that there would be room to set.
pub fn scattered(drawn: [Drawn]) -> List<Stone> {
  var stones = List<Stone>()
  for it in drawn {
    if bedding.could_be_set(stones + [it.stone()]) { stones.push(it.stone()) }
  }

  stones
}

// Two arms that reach west from the stones at x = 400, to make a bay that a rake can come down in.
pub fn arms_of_a_bay() -> List<Stone> {
  centers = [
    (330.0, 180.0), (245.0, 160.0), (160.0, 160.0), (330.0, 410.0), (245.0, 430.0), (160.0, 430.0),
  ]
  stones_at(centers.map(((x, y)) => (x, y, medium)), 0)
}
