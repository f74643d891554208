// Helpers for page tests, which work in the garden's cells and not in pixels.
import test_tabs { BrowserTab, css, open_tab, role, wait }

pub data Visitor { tab: BrowserTab, pixels_per_cell: F64 }

// Opens the page, and clears the tray.
pub fn arrive() -> Visitor {
  visitor = arrive_at_opening()
  visitor.tab.click("Clear the tray")
  wait(200ms)
  visitor
}

pub fn arrive_at_opening() -> Visitor {
  tab = open_tab("/")
  tab.set_frame_rate(10)
  Visitor { tab, pixels_per_cell: tab.bounding_box(css("canvas")).width / 812.0 }
}

pub fn Visitor.reload(self) {
  @tab.reload()
  @tab.set_frame_rate(10)
  wait(200ms)
}

// The sand begins inside a frame that's 22 cells wide.
pub fn Visitor.pixel(self, cells: F64) -> F64 { (cells + 22.5) * @pixels_per_cell }

pub fn Visitor.move_to(self, x: F64, y: F64) { @tab.point_at(css("canvas"), @pixel(x), @pixel(y)) }

pub fn Visitor.press_at(self, x: F64, y: F64) {
  @move_to(x, y)
  @tab.pointer_down()
}

// Takes the hand away too, so that nothing hides the sand.
pub fn Visitor.let_go(self) {
  @tab.pointer_up()
  @tab.hover(css("h1"))
  wait(200ms)
}

pub fn Visitor.drag(self, path: [(F64, F64)]) {
  @press_at(path[0].0, path[0].1)
  for (x, y) in path[1..] { @move_to(x, y) }
  @let_go()
}

pub fn Visitor.rake_row(self, y: F64) { @drag([(100.0, y), (670.0, y)]) }

// This leaves the stone tool in hand.
pub fn Visitor.set_stones(self, size: Str, places: [(F64, F64)]) {
  for button in ["Stone", size] { @tab.click(button) }
  for place in places { @drag([place]) }
}

// This leaves the fence tool in hand.
pub fn Visitor.plant_fence(self, from: (F64, F64), to: (F64, F64)) {
  @tab.click("Fence")
  @drag([from, to])
}

// The tray's name, which counts its stones and fences.
pub fn Visitor.contents(self) -> Text { @tab.name_of(css("canvas")) }

pub const no_room = "There's no room for the rake there."

pub fn Visitor.caption(self) -> Text { @tab.texts(css(".caption")).join("") }

pub fn Visitor.brightness(self, x: F64, y: F64) -> Int {
  @tab.color_at(css("canvas"), @pixel(x), @pixel(y)).g
}

// How much darker the top wall of a level furrow is than its bottom wall, in the afternoon's light.
// It's about 0 on smooth sand.
pub fn Visitor.contrast(self, x: F64, y: F64) -> Int {
  [x - 3.0, x, x + 3.0].sum(at => @brightness(at, y + 3.0) - @brightness(at, y - 2.0)) / 3
}

pub fn Visitor.sees_furrow(self, x: F64, y: F64) -> Bool { @contrast(x, y) > 45 }

// Whether a level furrow runs anywhere in the ten rows from `top` down.
pub fn Visitor.sees_furrow_below(self, x: F64, top: F64) -> Bool {
  List.filled_by(10, y => top + F64(y)).any(y => @sees_furrow(x, y))
}

pub fn Visitor.sees_smooth_sand(self, x: F64, y: F64) -> Bool {
  @contrast(x, y).abs() < 15 and @contrast(x, y + 2.5).abs() < 15 and @brightness(x, y) > 170
}

// The keyboard's hand is a white dot in a dark ring.
pub fn Visitor.sees_hand(self, x: F64, y: F64) -> Bool {
  @brightness(x, y) > 245 and @brightness(x + 4.0, y) < 100
}

// Rakes a row with a hand that wavers six cells to each side, and expects it to come out straight.
pub fn Visitor.expect_true_row(self, y: F64) {
  @press_at(150.0, y)
  for step in 1..=16 {
    @move_to(140.0 + 30.0 * F64(step), y + [6.0, 0.0, -6.0, 0.0][step % 4])
    if step > 3 { expect @caption() == "Following a furrow." }
  }

  @let_go()
  for x in 250..=580 by 30 { expect @sees_furrow(F64(x), y + 20.0) }
}
