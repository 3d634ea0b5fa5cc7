// The canvas, and what a pointer does on it.
import browser
import extra/gestures { Pointers }
import ./session

pub var canvas: HTMLCanvasElement? = none
var pointers = Pointers()

fn move(event: PointerEvent) {
  if @pointers.move(event) is some(motion) { session.look(motion) }
}

fn release(event: PointerEvent) {
  if @pointers.lift(event) {
    session.splash(session.viewport.place_under(event.x, event.y))
  }
}

pub view Stage() {
  <canvas
    role="img"
    aria-label="A rock in the sea, where limpets tend gardens of algae."
    on.mount={@canvas = element}
    on.pointerdown={if event.button == 0 { @pointers.press(event) }}
    on.pointermove={move(event)}
    on.pointerup={release(event)}
    on.pointercancel={@pointers.cancel(event)}
    on.wheel.prevent={session.look(gestures.wheel(event, always_zooms: true))}
  ></canvas>
}
