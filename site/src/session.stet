// The page's state: the shore, the clock that drives it, and the viewer's window on it.
import page
import shading { Vec2 }
import extra/gestures { Motion }
import ./life/owner { Owner }
import ./life/places { center_of }
import ./life/plot { plot_number }
import ./life/shore { News, Shore }
import ./picture/painter { Hand, Shot }
import ./picture/spray { Burst }
import ./rules/tide { ticks_per_second }
import ./rules/turf { Height }
import ./viewport { Spot, Viewport }

pub table Pace | label: Str | factor: F64 {
  paused       | "Pause"    | 0.0
  normal       | "1×"       | 1.0
  brisk        | "3×"       | 3.0
  racing       | "10×"      | 10.0
}

// Stet's list of toasts holds no more than this at once.
const most_toasts = 3

pub var shore = Shore.established()
pub var pace = Pace.normal
pub var viewport = Viewport()
pub var hand: Hand? = none
var chosen_number: Size? = none
var bursts = List<Burst>()

// This is the time for waves and other things that only move in the picture. It starts again every
// hour, since a shader's numbers have few digits.
var seconds = 0.0

// How much of the next tick has already passed.
var part_tick = 0.0

pub live chosen = if @chosen_number is some(number) { @shore.find_owner(number) } else { none }

// No owner is in the hand and on the rock at once.
tested claim if @hand is some(held) { @shore.find_owner(held.owner)?.activity == :lifted }

pub fn pass_time(elapsed: F64) {
  @seconds = (@seconds + elapsed).floor_mod(3600.0)
  for edit burst in @bursts { burst.progress += F32(elapsed) / spray.seconds }
  @bursts.retain(burst => burst.progress < 1)

  @part_tick += elapsed * @pace.factor * F64(ticks_per_second)
  while @part_tick >= 1.0 {
    @shore.step()
    @part_tick -= 1.0
  }

  hold(@hand)
}

pub fn take_news() -> List<News> { @shore.take_news() }

pub fn set_pace(wanted: Pace) { @pace = wanted }

pub fn set_height(height: Height) { @shore.set_height(height) }

pub fn splash(at: Vec2) {
  @shore.splash(at)
  @bursts.push(Burst { at })
}

pub fn choose(owner: Size?) {
  @chosen_number = owner
  show_chosen()
}

pub fn choose_next() {
  next = if @chosen_number is some(number) { plot_number(number + 1) } else { 0 }
  @viewport.center_on(@shore.owners[next].scar.at)
  choose(@shore.owners[next].number)
}

// The panels are measured once the owner's card is among them. If there's too little room, the view
// first gives up on avoiding the toasts, and then on the garden.
action show_chosen() {
  restart if running

  await next_draw()
  limpet = @chosen else return
  if page.rect("canvas") is some(window) { resize(window.width, window.height) }
  panels = panel_boxes()
  with_toasts = panels + toast_boxes()

  shell = Spot { at: limpet.whereabouts(), radius: limpet.body.radius }
  garden = if @viewport.is_zoomed_in() { [] } else { garden_under(shell, limpet) }
  for spots in [garden + [shell], [shell]] {
    if @viewport.reveal(spots, with_toasts) or @viewport.reveal(spots, panels) { return }
  }
}

// `page.rect` only measures the first match, so each panel is picked out by its own classes. The
// notice about WebGPU only shows when there's no picture to hide.
fn panel_boxes() -> List<page.Rect> {
  Window.find(".panel:not(.no-gpu)", "class")
    .filter_map(((classes, _)) => page.rect(".{classes.replace(" ", ".")}"))
}

// The toasts' list takes up all the room that the panels leave, so it's each toast that's measured.
fn toast_boxes() -> List<page.Rect> {
  List
    .filled_by(most_toasts, index => ".toast:nth-child({index + 1})")
    .filter_map(selector => page.rect(selector))
}

// It's empty unless the shell is on the owner's garden. Each spot takes in its patch's corners.
fn garden_under(shell: Spot, limpet: Owner) -> List<Spot> {
  garden =
    @shore.rock.garden(limpet.number).map(patch => Spot { at: center_of(patch), radius: 0.71 })
  if garden.any(patch => (patch.at - shell.at).length() < shell.radius) { garden } else { [] }
}

pub fn lift(owner: Size) { @shore.lift(owner) }

pub fn carry(owner: Size, to: Vec2) {
  @shore.lift(owner)
  hold(Hand { owner, at: to })
}

// The hand is left empty if its owner has died, been put back or been succeeded.
fn hold(wanted: Hand?) {
  is_lifted = wanted is some(held) and @shore.find_owner(held.owner)?.activity == :lifted
  @hand = if is_lifted { wanted } else { none }
}

// An owner that's let go over the sea stays lifted, which the page shows as being in the bucket.
pub fn let_go() {
  if @hand.take() is some(held) { @shore.put_down(held.owner, held.at) }
}

pub fn let_go_in_bucket() { @hand = none }

pub fn put_back(owner: Size) {
  if @shore.find_owner(owner) is some(limpet) { @shore.put_down(owner, limpet.scar.at) }
  hold(@hand)
}

pub fn resize(width: F64, height: F64) { @viewport.resize(width, height) }

pub fn look(motion: Motion) { @viewport.follow(motion) }

pub fn center_on(at: Vec2) { @viewport.center_on(at) }

pub fn shot() -> Shot {
  Shot {
    camera: @viewport.camera(),
    time: F32(@seconds),
    between: F32(@part_tick),
    bursts: @bursts,
    hand: @hand,
    chosen: @chosen_number,
  }
}
