// Draws the sand. Only the parts that have changed are colored again.
import browser
import random
import ../garden/grid { Area, height, whole_tray, width }
import ../garden/patches { Patches }
import ../garden/tray { Tray }
import ./pen { Bitmap, Pen }
import ./relief { Lighting, influence }

const speckle_side = 256

pub type Ground { colors: Bitmap, speckle: Bitmap }

pub fn Ground.new() -> Ground {
  Ground { colors: Bitmap(width, height), speckle: new_speckle() }
}

pub fn Ground.recolor(self, tray: Tray, lighting: Lighting, changes: [Area]) {
  if changes.is_empty() { return }
  var stale = Patches()
  for area in changes { stale.mark(area.grown(influence)) }
  areas = stale.drain()
  @colors.update((edit pixels) => {
    for area in areas { lighting.paint(edit pixels, tray, area) }
  })
}

// A cell is larger than a pixel, so light and dark specks are laid over the top to look like
// grains.
pub fn Ground.draw(self, pen: Pen, pixels_per_cell: F64) {
  pen.draw_image(@colors.canvas, -0.5, -0.5)
  specks = pen.create_pattern(@speckle.canvas, "repeat") else return
  speck_size = max((pixels_per_cell / 1.6).round(), 1.0) / pixels_per_cell
  pen.save()
  pen.translate(-0.5, -0.5)
  pen.scale(speck_size, speck_size)
  pen.image_smoothing_enabled = false
  pen.fill_style = specks
  pen.fill_rect(0, 0, F64(width) / speck_size, F64(height) / speck_size)
  pen.restore()
}

fn new_speckle() -> Bitmap {
  bitmap = Bitmap(speckle_side, speckle_side)
  bitmap.update((edit pixels) => {
    var rng = random.new(1)
    for at in 0..pixels.size by 4 {
      dice = rng.float()
      is_glint = dice > 0.93
      pixels[at..at + 3].fill(if is_glint { 255 } else { 12 })
      pixels[at + 3] = u8((if dice < 0.008 { 62.0 } else { dice * 26.0 }).to_int_clamped(0, 255))
    }
  })

  bitmap
}
