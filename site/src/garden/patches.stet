// Remembers which parts of the tray need attention, so that calm sand costs nothing.
import ./grid { Area, height, width }

const side = 16
const across = width / side
const down = height / side

// A set of the square patches that the tray is divided into.
pub type Patches { is_marked: List<Bool> }

pub fn Patches.new() -> Patches { Patches { is_marked: List.filled(across * down, false) } }

pub fn Patches.is_empty(self) -> Bool { not @is_marked.has(true) }

// Marks each patch that has a cell in `area`.
pub fn Patches.mark(edit self, area: Area) {
  for row in area.top / side..area.bottom.ceil_div(side) {
    for column in area.left / side..area.right.ceil_div(side) {
      @is_marked[row * across + column] = true
    }
  }
}

// Returns the marked patches, and clears their marks.
pub fn Patches.drain(edit self) -> List<Area> {
  var areas = List<Area>()
  for index in 0..@is_marked.size {
    if not @is_marked[index] { continue }
    @is_marked[index] = false
    (left, top) = (index % across * side, index / across * side)
    areas.push(Area { left, top, right: left + side, bottom: top + side })
  }

  areas
}

test "an area marks just the patches that it touches" {
  var patches = Patches()
  patches.mark(Area { left: 15, top: 16, right: 17, bottom: 32 })
  expect patches.drain().map(area => (area.left, area.top)) == [(0, 16), (16, 16)]
  expect patches.is_empty()
}
