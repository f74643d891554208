// Helpers for page tests of what the browser keeps.
import test_tabs { wait }
import ../keepsake { Keepsake, unpack }
import ./visitor { Visitor, arrive }

pub fn stored(visitor: Visitor) -> List<u8> {
  (visitor.tab.stored_file("garden") else panic("nothing is kept")).body
}

pub fn kept(visitor: Visitor) -> Keepsake { unpack(stored(visitor)) else panic("it can't be read") }

pub fn rows_seen(visitor: Visitor) -> List<F64> {
  [100.0, 200.0, 300.0].filter(y => visitor.sees_furrow(250.0, y))
}

// There's a large stone at (400, 420), a fence, and a row at 200, at dusk.
pub fn garden_at_dusk() -> Visitor {
  visitor = arrive()
  visitor.set_stones("Large", [(400.0, 420.0)])
  visitor.plant_fence((100.0, 350.0), (100.0, 450.0))
  visitor.tab.click("Rake")
  visitor.rake_row(200.0)
  visitor.tab.type("Light", "20")
  wait(5s)
  visitor
}
