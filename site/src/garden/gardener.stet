// An unseen hand that rakes a list of passes, with the same rake as anyone else.
import ./garden { Garden }
import ./patterns { Pass, spacing, terrain_in }
import ./stroke { Stroke }

// `speed` is in cells a second, and `owed` is the distance that's due but not yet raked.
pub type Gardener {
  passes: List<Pass>,
  speed: F64,
  pub readonly stroke: Stroke? = none,
  next_point: Int = 0,
  owed: F64 = 0.0,
}

pub fn Gardener.new(take passes: List<Pass>, speed: F64) -> Gardener { Gardener { passes, speed } }

pub fn Gardener.is_done(self) -> Bool { @passes.is_empty() }

pub fn Gardener.work(edit self, edit garden: Garden, seconds: F64) {
  @owed += seconds * @speed
  while @owed >= spacing and not @is_done() {
    @owed -= spacing
    @step(edit garden)
  }
}

pub fn rake_at_once(edit garden: Garden, take passes: List<Pass>) {
  var gardener = Gardener(passes, 0.0)
  while not gardener.is_done() { gardener.step(edit garden) }
}

// The gardener's hand is steady, so it needs no guides. Its passes end where something is in the
// way, so it takes no sweeps.
fn Gardener.step(edit self, edit garden: Garden) {
  place = @passes[0].path[@next_point]
  if edit @stroke is some(stroke) {
    stroke.pull(edit garden, place, is_guided: false)
  } else {
    terrain = terrain_in(garden)
    @stroke = Stroke(garden.number_a_stroke(), @passes[0].head, terrain, place, takes_sweeps: false)
  }

  @next_point += 1
  if @next_point == @passes[0].path.size {
    if @stroke.take() is some(stroke) { stroke.finish(edit garden) }
    _ = @passes.remove(0)
    @next_point = 0
  }
}
