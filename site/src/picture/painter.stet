// Puts the whole picture together.
import browser
import ../garden/grid { Area, whole_tray }
import ../garden/tray { Tray }
import ../scene { Scene }
import ./ground { Ground }
import ./layout { Layout, frame }
import ./light { Light }
import ./pen { Pen }
import ./relief { Lighting }
import ./woodwork

// All that the picture depends on, apart from the sand.
data Sitting { scene: Scene, light: Light, layout: Layout }

pub type Painter { pen: Pen, ground: Ground, last: Sitting? = none }

pub fn Painter.new(pen: Pen) -> Painter { Painter { pen, ground: Ground() } }

// `changes` has all the sand that has moved since the last call. A still garden isn't drawn again.
pub fn Painter.draw(edit self, tray: Tray, changes: [Area], scene: Scene, light: Light) {
  layout = Layout { width: F64(@pen.canvas.width), height: F64(@pen.canvas.height) }
  sitting = Sitting { scene, light, layout }
  if changes.is_empty() and @last == sitting { return }

  is_relit = @last?.light != light or @last?.scene.stones != scene.stones
  @ground.recolor(
    tray,
    Lighting(light, scene.stones),
    if is_relit { [whole_tray] } else { changes },
  )
  @last = sitting

  measure_in_cells(@pen, layout)
  @ground.draw(@pen, layout.pixels_per_cell())
  woodwork.draw_frame(@pen, light)
  if scene.rake is some(rake) {
    woodwork.draw_rake(@pen, light, rake.head, rake.pose, rake.lift)
  }
}

// This undoes `Layout.place_at`.
fn measure_in_cells(pen: Pen, layout: Layout) {
  scale = layout.pixels_per_cell()
  if layout.is_turned() {
    pen.set_transform(0, scale, -scale, 0, layout.width, 0)
  } else {
    pen.set_transform(scale, 0, 0, scale, 0, 0)
  }

  pen.translate(frame + 0.5, frame + 0.5)
}
