// The canvas, its pointer, and the loop that keeps it drawn.
import browser
import widgets/toasts
import ./garden/grid { Point }
import ./keys
import ./picture/layout { Layout }
import ./picture/light { light_at }
import ./picture/painter { Painter }
import ./scene { Scene }
import ./sound
import ./state

// More pixels than this to each of the page's would cost time, and add nothing to sand.
const sharpest = 2.0

pub view Stage() {
  live stones = state.play.garden.tray.stones.size.with_noun("stone", "stones")
  live fences = state.play.garden.fences.size.with_noun("fence", "fences")

  <div class="stage">
    <canvas
      id="tray"
      role="application"
      tabindex="0"
      aria-label="A tray of sand, with {@stones} and {@fences}"
      class.pressing={state.play.is_pressing()}
      on.pointerdown={if event.button == 0 { state.press(:pointer(event.id), place_of(event)) }}
      on.pointermove={state.move_to(:pointer(event.id), place_of(event))}
      on.pointerup={state.release(:pointer(event.id))}
      on.pointercancel={state.cancel(:pointer(event.id))}
      on.pointerleave={state.withdraw_hand()}
      on.keydown={keys.press_on_tray(event)}
      on.keyup={keys.lift(event)}
      on.blur={keys.leave_tray()}
      on.mount={await animate(element)}
    ></canvas>
  </div>
}

fn place_of(event: PointerEvent) -> Point {
  Layout { width: event.width, height: event.height }.place_at(event.x, event.y)
}

fn animate(canvas: HTMLCanvasElement) {
  var painter = Painter(canvas.get_context("2d") else return)
  var last_frame = await Window.next_frame()
  loop {
    // A hidden tab gets no frames, so a long gap counts as a short one.
    now = await Window.next_frame()
    match_screen(canvas)
    play_frame(edit painter, min(now - last_frame, 100.0) / 1000.0)
    last_frame = now
  }
}

fn play_frame(edit painter: Painter, seconds: F64) {
  keys.move_hand(painter.layout(), seconds)
  changes = state.advance(seconds)
  shows_wind = state.is_breezy and not Window.matches_media("(prefers-reduced-motion: reduce)")
  var scene = Scene.of(state.play, state.kit, shows_wind, shows_hand: state.holder == :keys)
  if save_picture.running { scene.shore.clear() }
  painter.draw(state.play.garden.tray, changes, scene, light_at(state.hour))
  wind = if state.is_breezy { state.play.breeze_seconds } else { none }
  sound.follow(scene.contact(), wind, seconds)
}

pub action save_picture() {
  skip if running

  // A stone may be in the hand, so this lets a whole frame be drawn without the dots of its shore.
  for _ in 0..2 { _ = await Window.next_frame() }

  picture = await document.element("canvas#tray").blob("image/png") else {
    toasts.show("This browser wouldn't make the picture.", kind: :error)
    return
  }

  Files.download(File([picture], "quiet-sand.png", type: "image/png"))
}

// Setting a canvas's size wipes it, so this does that only when it has changed.
fn match_screen(canvas: HTMLCanvasElement) {
  ratio = min(window.device_pixel_ratio, sharpest)
  width = (F64(canvas.client_width) * ratio).round().to_int_clamped(1, 8192)
  height = (F64(canvas.client_height) * ratio).round().to_int_clamped(1, 8192)
  if canvas.width != width or canvas.height != height {
    canvas.width = width
    canvas.height = height
  }
}
