// The tools, and the choices that go with them.
import ./garden/rake { Head }

pub table Tool | label: Str | hint: Str {
  rake         | "Rake"     | "Drag through the sand. Beside a stone or a furrow, the rake eases into line."
  stone        | "Stone"    | "Press to set a stone. Drag one to move it, or off the sand to put it away."
  fence        | "Fence"    | "Drag a line across the wind to plant a fence. Click a fence to pull it up."
  trowel       | "Trowel"   | "Rub the sand to smooth it."
}

pub table StoneSize | label: Str | radius: F64 {
  small             | "Small"    | 18.0
  medium            | "Medium"   | 29.0
  large             | "Large"    | 42.0
}

pub data Kit {
  tool: Tool = :rake,
  head: Head = :medium,
  is_guided: Bool = true,
  stone_size: StoneSize = :medium,
}
