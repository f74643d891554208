// A garden with a hand in it. This turns presses and movements into changes to the garden.
import ./garden/garden { Garden }
import ./garden/grid { Area, Point, distance, point }
import ./garden/guides { Guide }
import ./garden/rake { Head, Pose }
import ./garden/stroke { Stroke }
import ./scene { Scene, ShownRake }

// The choices that the person has made.
pub data Kit { head: Head = :medium, is_guided: Bool = true }

// What the hand is in the middle of.
type Gesture = idle | raking(Stroke)

pub type Play {
  pub readonly garden: Garden,
  // This is none while the hand is away from the tray.
  pub readonly hand: Point? = none,
  // The way that the hand has lately been going.
  course: Point = point(1.0, 0.0),
  gesture: Gesture = :idle,
  gestures_made: Int = 0,
}

pub fn Play.new(take garden: Garden) -> Play { Play { garden } }

pub fn Play.is_pressing(self) -> Bool { @gesture is not :idle }

pub fn Play.guide(self) -> Guide? {
  if @gesture is :raking(stroke) { stroke.guide() } else { none }
}

pub fn Play.is_stuck(self) -> Bool { @gesture is :raking(stroke) and stroke.is_stuck }

pub fn Play.press(edit self, kit: Kit, place: Point) {
  if @is_pressing() { return }
  @hand = place
  @gestures_made += 1
  @gesture = :raking(Stroke(@gestures_made, kit.head, place))
}

pub fn Play.move_to(edit self, kit: Kit, place: Point) {
  if @hand is some(hand) {
    @course = (@course * 20.0 + place - hand).normalize() else @course
  }

  @hand = place
  if edit @gesture is :raking(stroke) { stroke.pull(edit @garden, place, is_guided: kit.is_guided) }
}

pub fn Play.release(edit self) {
  @gesture = :idle
  @garden.forget_faded_furrows()
}

pub fn Play.withdraw_hand(edit self) {
  if not @is_pressing() { @hand = none }
}

// Lets the sand slide, and returns where it has changed since the last frame.
pub fn Play.advance(edit self) -> List<Area> {
  @garden.settle()
  @garden.drain_changes()
}

pub fn Play.scene(self, kit: Kit) -> Scene {
  var scene = Scene { stones: @garden.tray.stones }
  hand = @hand else return scene
  if @gesture is :raking(stroke) and stroke.rake is some(rake) {
    scene.rake = ShownRake { head: rake.head, pose: rake.pose }
  } else {
    scene.rake = ShownRake {
      head: kit.head,
      pose: Pose { center: hand, facing: @course },
      lift: 6.0,
    }
  }

  scene
}
