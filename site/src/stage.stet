// The canvas, and what a pointer or the keys do on it.
import browser
import page
import shading { Vec2, vec2 }
import extra/gestures { Pointers }
import ./life/terrain
import ./session

pub var canvas: HTMLCanvasElement? = none
var pointers = Pointers()

// The owner that's under the pointer. During a drag, it's the one that the drag began on.
var target: Size? = none

// The place that the keys point at. Its steps are too short to skip over an owner.
var sight = terrain.middle
const sight_step: F32 = 2

fn place_of(event: PointerEvent) -> Vec2 { session.viewport.place_under(event.x, event.y) }

fn aim(event: PointerEvent) {
  if @pointers.count() == 0 { @target = session.shore.owner_under(place_of(event))?.number }
}

fn press(event: PointerEvent) {
  if event.button != 0 or session.hand is not none { return }
  aim(event)
  @pointers.press(event)

  // A second finger makes it a pinch, which shouldn't pick anyone up.
  if @pointers.count() > 1 { @target = none }
}

fn move(event: PointerEvent) {
  aim(event)
  motion = @pointers.move(event) else return
  if @target is some(owner) { session.carry(owner, place_of(event)) } else { session.look(motion) }
}

fn tap(at: Vec2, owner: Size?) {
  if owner is none { session.splash(at) } else { session.choose(owner) }
}

fn release(event: PointerEvent) {
  if @pointers.lift(event) { tap(place_of(event), @target) }
  if @pointers.count() == 0 { let_go(event) }
}

fn cancel(event: PointerEvent) {
  @pointers.cancel(event)
  if @pointers.count() == 0 { let_go(event) }
}

// The canvas follows a drag even over a panel, so the bucket never hears of a drop itself.
fn let_go(event: PointerEvent) {
  is_over_bucket = page.rect(".bucket") is some(box)
    and box.x <= event.client_x <= box.x + box.width
    and box.y <= event.client_y <= box.y + box.height
  if is_over_bucket { session.let_go_in_bucket() } else { session.let_go() }
}

fn press_key(event: KeyEvent) {
  if event.ctrl or event.alt or event.meta { return }
  match event.key {
    "ArrowLeft" => move_sight(vec2(-1, 0))
    "ArrowRight" => move_sight(vec2(1, 0))
    "ArrowUp" => move_sight(vec2(0, -1))
    "ArrowDown" => move_sight(vec2(0, 1))
    "Enter" | " " if event.repeat => return event.prevent_default()
    "Enter" => tap(@sight, session.shore.owner_under(@sight)?.number)
    " " => pick_up_or_let_go()
    else => session.look(gestures.key(event, 0.0, 0.0) else return)
  }

  // The picture follows the sight, so it doesn't matter what point a key zoomed about.
  session.center_on(@sight)
  event.prevent_default()
}

fn move_sight(way: Vec2) {
  @sight = (@sight + way * sight_step).max(Vec2.zero()).min(terrain.size)
  if session.hand is some(held) { session.carry(held.owner, @sight) }
}

fn pick_up_or_let_go() {
  if session.hand is not none {
    session.let_go()
  } else if session.shore.owner_under(@sight) is some(limpet) {
    session.carry(limpet.number, @sight)
  }
}

pub view Stage() {
  live pixel = session.viewport.pixel_of(@sight)

  <canvas
    role="application"
    tabindex="0"
    aria-describedby="keys"
    aria-label="A rock in the sea, where limpets tend gardens of algae."
    class.can-grab={@target is not none}
    class.grabbing={session.hand is not none}
    on.mount={@canvas = element}
    on.pointerdown={press(event)}
    on.pointermove={move(event)}
    on.pointerup={release(event)}
    on.pointercancel={cancel(event)}
    // A touch is otherwise followed by a click, which would land on a card that it has just opened.
    on.touchend.prevent={}
    on.wheel.prevent={session.look(gestures.wheel(event, always_zooms: true))}
    on.keydown={press_key(event)}
  ></canvas>
  <div class="sight" style.left="{@pixel.x}px" style.top="{@pixel.y}px"></div>
  <p id="keys" class="keys panel">
    "Arrows aim. Enter taps. Space lifts or lets go. + and − zoom."
  </p>
}
