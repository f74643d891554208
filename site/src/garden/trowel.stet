// A round wooden trowel, which smooths the sand that it's rubbed over.
import ./grid { Area, Point, cell_at, distance, middle_of }
import ./mold { Spot, mold }
import ./tray { Tray, level_depth }

pub const trowel_radius = 30.0

// Presses the trowel down once. Returns the area that changed, if any did.
pub fn smooth(edit tray: Tray, center: Point) -> Area? {
  area = Area.around(center, trowel_radius)
  var spots = List<Spot>()
  for y in area.top..area.bottom {
    for x in area.left..area.right {
      cell = cell_at(x, y)

      // Its edge is rounded, and presses more lightly than its middle.
      pressure = min((trowel_radius - distance(center, middle_of(cell))) / 12.0, 1.0)
      if pressure <= 0.0 or not tray.is_open(cell) { continue }
      pressed = pressure * pressure
      wanted = F64(level_depth) * pressed + F64(tray.grains[cell]) * (1.0 - pressed)
      spots.push(Spot { cell, wanted, share: pressed })
    }
  }

  if mold(edit tray, spots) { area } else { none }
}
