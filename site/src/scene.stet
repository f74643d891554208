// What there is to draw besides the sand, as plain values.
import ./garden/bedding
import ./garden/fence { Fence }
import ./garden/grid { Point, distance, is_on_sand }
import ./garden/islands { islands_among }
import ./garden/lanes
import ./garden/rake { Head, Pose }
import ./garden/stone { Stone }
import ./play { Play }
import ./tools { Kit }

pub data Scene {
  stones: List<Stone>,
  fences: List<Fence>,
  shows_shelter: Bool,
  held: Held?,
  // Where to mark the hand, if it has no cursor to show it.
  hand: Point?,
  // These mark the guide that the rake is following.
  glints: List<Glint>,
  // These mark the shore that the stone in the hand would make.
  shore: List<Glint>,
  // How long the breeze has been blowing, if it's to be seen.
  wind: F64?,
}

pub data Glint { at: Point, brightness: F64 }

// What's in the hand. `lift` is how far a tool is above the sand. A thing is faint if it can't
// be put where it is, or if it's only a preview.
pub type Held =
  | rake(head: Head, pose: Pose, lift: F64)
  | stone(Stone, is_faint: Bool)
  | fence(Fence, is_faint: Bool)
  | trowel(center: Point, lift: F64)

const hover_height = 6.0

pub fn Scene.of(play: Play, kit: Kit, shows_wind: Bool, shows_hand: Bool = false) -> Scene {
  Scene {
    stones: play.garden.tray.stones,
    fences: play.garden.fences,
    shows_shelter: kit.tool == :fence,
    held: held_in(play, kit),
    hand: if shows_hand { play.hand } else { none },
    glints: glints_in(play) else [],
    shore: shore_in(play, kit) else [],
    wind: if shows_wind { play.breeze_seconds } else { none },
  }
}

// Where a tool is touching the sand, if one is.
pub fn Scene.contact(self) -> Point? {
  match try @held {
    :rake(_, pose, lift) if lift == 0.0 => pose.center
    :trowel(center, lift) if lift == 0.0 => center
    else => none
  }
}

// They fade with distance from the rake.
fn glints_in(play: Play) -> List<Glint>? {
  :raking(stroke) = play.gesture else return none
  rake = try stroke.rake()
  points = lanes.points_along(play.garden, stroke.terrain(), try stroke.lane())
  points.map(at => Glint {
    at,
    brightness: (1.5 - distance(at, rake.pose.center) / 90.0).clamp(0.0, 1.0),
  })
}

fn shore_in(play: Play, kit: Kit) -> List<Glint>? {
  if play.gesture is not :carrying(_, _) { return none }
  some(:stone(stone, false)) = held_in(play, kit) else return none
  islands = islands_among(play.garden.tray.stones + [stone], kit.head)
  island = try islands.first_where(it => it.stones.has(stone))
  lanes.points_round(island.shore).map(at => Glint { at, brightness: 1.0 })
}

fn held_in(play: Play, kit: Kit) -> Held? {
  if play.gesture is :watching(gardener) {
    return gardener.stroke?.rake().map(rake => Held.rake(rake.head, rake.pose, 0.0))
  }

  hand = try play.hand
  match play.gesture {
    :raking(stroke) if stroke.rake() is some(rake) => :rake(rake.head, rake.pose, 0.0)
    :carrying(stone, _) if is_on_sand(hand) => {
      fitted = bedding.fitted(stone, stone.center)
      :stone(fitted, play.garden.objection_to_stone(fitted) is not none)
    }
    :carrying(stone, _) => :stone(stone, true)
    :fencing(from, to) => {
      fence = Fence.between(from, to)
      :fence(fence, play.garden.objection_to_fence(fence) is not none)
    }
    :smoothing(_, _) => :trowel(hand, 0.0)
    else => hovering(play, kit, hand)
  }
}

fn hovering(play: Play, kit: Kit, hand: Point) -> Held? {
  match kit.tool {
    :rake => :rake(kit.head, Pose { center: hand, facing: play.course }, hover_height)
    :stone if is_on_sand(hand) and play.garden.stone_at(hand) is none => {
      :stone(bedding.fitted(play.next_stone(kit, hand), hand), true)
    }
    :trowel => :trowel(hand, hover_height)
    :stone | :fence => none
  }
}
