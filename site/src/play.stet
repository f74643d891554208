// A garden with a hand in it. This turns presses and movements into changes to the garden.
import ./garden/garden { Garden }
import ./garden/grid { Area, Point }
import ./garden/rake { Head }
import ./garden/stroke { Stroke }
import ./scene { Scene, ShownRake }

pub type Play { pub readonly garden: Garden, stroke: Stroke? = none, strokes_made: Int = 0 }

pub fn Play.new(take garden: Garden) -> Play { Play { garden } }

pub fn Play.scene(self) -> Scene {
  rake = @stroke?.rake.map(it => ShownRake { head: it.head, pose: it.pose })
  Scene { stones: @garden.tray.stones, rake }
}

pub fn Play.press(edit self, head: Head, place: Point) {
  @stroke = Stroke(@strokes_made, head, place)
  @strokes_made += 1
}

pub fn Play.move_to(edit self, place: Point) {
  if edit @stroke is some(stroke) { stroke.pull(edit @garden, place) }
}

pub fn Play.release(edit self) { @stroke = none }

// Lets the sand slide, and returns where it has changed since the last frame.
pub fn Play.advance(edit self) -> List<Area> {
  @garden.settle()
  @garden.drain_changes()
}
