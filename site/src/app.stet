import browser
import ./garden/garden { Garden }
import ./garden/grid { Point }
import ./picture/layout { Layout }
import ./picture/light { light_at }
import ./picture/painter { Painter }
import ./play { Play }

var play = Play(Garden())

fn place_of(event: PointerEvent) -> Point {
  Layout { width: event.width, height: event.height }.place_at(event.x, event.y)
}

fn animate(canvas: HTMLCanvasElement) {
  var painter = Painter(canvas.get_context("2d") else return)
  loop {
    changes = @play.advance()
    painter.draw(@play.garden.tray, changes, @play.scene(), light_at(16.5))
    _ = await Window.next_frame()
  }
}

view Page() {
  <canvas
    width="1137"
    height="778"
    role="img"
    aria-label="A tray of sand"
    on.pointerdown={@play.press(:medium, place_of(event))}
    on.pointermove={@play.move_to(place_of(event))}
    on.pointerup={@play.release()}
    on.mount={await animate(element)}
  ></canvas>
}
