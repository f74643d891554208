// Puts the whole picture together.
import browser
import ../garden/garden { most_stones }
import ../garden/grid { Area, Point, whole_tray }
import ../garden/stone { Stone }
import ../garden/tray { Tray }
import ../scene { Glint, Held, Scene }
import ./ground { Ground }
import ./layout { Layout, frame }
import ./light { Light }
import ./pen { Pen, disc }
import ./relief { Lighting }
import ./rock { Rock }
import ./straw
import ./wind
import ./woodwork

// All that the picture depends on, apart from the sand.
data Sitting { scene: Scene, light: Light, layout: Layout }

pub type Painter { pen: Pen, ground: Ground, rocks: List<Rock> = [], last: Sitting? = none }

pub fn Painter.new(pen: Pen) -> Painter { Painter { pen, ground: Ground() } }

pub fn Painter.layout(self) -> Layout {
  Layout { width: F64(@pen.canvas.width), height: F64(@pen.canvas.height) }
}

// `changes` has all the sand that has moved since the last call. A still garden isn't drawn again.
pub fn Painter.draw(edit self, tray: Tray, changes: [Area], scene: Scene, light: Light) {
  layout = @layout()
  sitting = Sitting { scene, light, layout }
  if changes.is_empty() and @last == sitting { return }

  is_relit = @last?.light != light or @last?.scene.stones != scene.stones
  @ground.recolor(
    tray,
    Lighting(light, scene.stones),
    if is_relit { [whole_tray] } else { changes },
  )
  @last = sitting

  measure_in_cells(@pen, layout)
  @ground.draw(@pen, layout.pixels_per_cell())
  if scene.shows_shelter {
    for fence in scene.fences { straw.draw_shelter(@pen, fence) }
  }

  woodwork.draw_frame(@pen, light)
  for fence in scene.fences { straw.draw_fence(@pen, light, fence) }
  for stone in scene.stones { @draw_stone(stone, light) }
  for glint in scene.glints { draw_glint(@pen, glint) }
  if scene.held is some(held) { @draw_held(held, light) }
  for glint in scene.shore { draw_glint(@pen, glint) }
  if scene.wind is some(seconds) { wind.draw_wind(@pen, light, scene.fences, seconds) }
  if scene.hand is some(hand) { draw_hand(@pen, hand) }
}

fn Painter.draw_held(edit self, held: Held, light: Light) {
  @pen.save()
  match held {
    :rake(head, pose, lift) => woodwork.draw_rake(@pen, light, head, pose, lift)
    :trowel(center, lift) => woodwork.draw_trowel(@pen, light, center, lift)
    :stone(stone, is_faint) => {
      @pen.global_alpha = if is_faint { 0.45 } else { 1.0 }
      rock.draw_hovering_shadow(@pen, light, stone)
      @draw_stone(stone, light)
    }
    :fence(fence, is_faint) => {
      @pen.global_alpha = if is_faint { 0.45 } else { 1.0 }
      straw.draw_shelter(@pen, fence)
      straw.draw_fence(@pen, light, fence)
    }
  }

  @pen.restore()
}

// A stone's picture is slow to make, so the ones that were drawn most lately are kept.
fn Painter.draw_stone(edit self, stone: Stone, light: Light) {
  var picture = match @rocks.find_where(it => it.depicts(stone)) {
    some(index) => @rocks.remove(index)
    none => Rock(stone)
  }

  picture.draw(@pen, light, stone.center)
  @rocks.insert(0, picture)
  @rocks.truncate(most_stones + 3)
}

fn draw_glint(pen: Pen, glint: Glint) {
  disc(pen, glint.at, 2.2, "rgb(30 85 95 / {0.45 * glint.brightness})")
  disc(pen, glint.at, 1.2, "rgb(225 255 250 / {glint.brightness})")
}

// This stands out on sand, stone and wood, in any light.
fn draw_hand(pen: Pen, at: Point) {
  disc(pen, at, 5.5, "rgb(25 27 25)")
  disc(pen, at, 2.8, "white")
}

// This undoes `Layout.place_at`.
fn measure_in_cells(pen: Pen, layout: Layout) {
  scale = layout.pixels_per_cell()
  if layout.is_turned() {
    pen.set_transform(0, scale, -scale, 0, layout.width, 0)
  } else {
    pen.set_transform(scale, 0, 0, scale, 0, 0)
  }

  pen.translate(frame + 0.5, frame + 0.5)
}
