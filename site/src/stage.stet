// The canvas, and what a pointer does on it.
import browser
import shading { Vec2 }
import extra/gestures { Pointers }
import ./session

pub var canvas: HTMLCanvasElement? = none
var pointers = Pointers()

// The owner that's under the pointer. During a drag, it's the one that the drag began on.
var target: Size? = none

fn place_of(event: PointerEvent) -> Vec2 { session.viewport.place_under(event.x, event.y) }

fn aim(event: PointerEvent) {
  if @pointers.count() == 0 { @target = session.shore.owner_under(place_of(event))?.number }
}

fn press(event: PointerEvent) {
  if event.button != 0 or session.hand is not none { return }
  aim(event)
  @pointers.press(event)

  // A second finger makes it a pinch, which shouldn't pick anyone up.
  if @pointers.count() > 1 { @target = none }
}

fn move(event: PointerEvent) {
  aim(event)
  motion = @pointers.move(event) else return
  if @target is some(owner) { session.carry(owner, place_of(event)) } else { session.look(motion) }
}

fn release(event: PointerEvent) {
  if @pointers.lift(event) {
    if @target is none { session.splash(place_of(event)) } else { session.choose(@target) }
  }

  if @pointers.count() == 0 { session.let_go() }
}

fn cancel(event: PointerEvent) {
  @pointers.cancel(event)
  if @pointers.count() == 0 { session.let_go() }
}

pub view Stage() {
  <canvas
    role="img"
    aria-label="A rock in the sea, where limpets tend gardens of algae."
    class.can-grab={@target is not none}
    class.grabbing={session.hand is not none}
    on.mount={@canvas = element}
    on.pointerdown={press(event)}
    on.pointermove={move(event)}
    on.pointerup={release(event)}
    on.pointercancel={cancel(event)}
    on.wheel.prevent={session.look(gestures.wheel(event, always_zooms: true))}
  ></canvas>
}
