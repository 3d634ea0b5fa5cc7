// Draws every bite as a row of tiny scratches. They stay on the GPU, so only new ones are sent.
import gpu
import graphics { RenderPass }
import shading { Quad, Rgba, Vec2, mix, rgb, saturate, sin, smoothstep, vec2 }
import ../life/bites { Bite, Bites, capacity }
import ./patterns { over, paint }
import ./survey { Reading, Survey }

fn half_width_of(bite: Bite) -> F32 {
  if bite.kind == :poach { 0.15 } else { 0.095 }
}

// Bite number n is kept in slot n % capacity.
pub type ToothMarks { slots: gpu.Buffer<Bite>, sent: Size = 0 }

pub fn ToothMarks.new() -> ToothMarks {
  unused = Bite { from: Vec2.zero(), to: Vec2.zero(), tick: 0, kind: :trim }
  ToothMarks { slots: gpu.Buffer.filled_by(capacity, _ => unused) }
}

pub fn ToothMarks.catch_up(edit self, made: Bites) {
  if made.count == @sent { return }
  fresh = gpu.Buffer.of(made.since(@sent))
  first_slot = (made.count - fresh.size) % capacity
  @slots.each((slot, edit bite) => {
    position = if slot < first_slot { slot + capacity - first_slot } else { slot - first_slot }
    if fresh.items().get(position) is some(newer) { bite = newer }
  })

  @sent = made.count
}

// The corners of a quad's two triangles.
const corners: [Vec2; 6] = [
  vec2(-1, -1), vec2(1, -1), vec2(-1, 1), vec2(-1, 1), vec2(1, -1), vec2(1, 1),
]

// The marks are one long list of triangles. A GPU that's drawn in software takes many times longer
// over the same marks as separate quads.
pub fn ToothMarks.draw(self, edit pass: RenderPass, maps: Survey, now: F32, blur: F32) {
  camera = pass.camera
  pass.draw(
    :triangles,
    corners.size * min(@sent, capacity),
    1,
    :premultiplied,
    (number, _) => {
      bite = try @slots.items().get(number / corners.size)
      if freshness(bite, now) <= 0 { return none }
      (quad, corner) = (
        Quad.stroke(bite.from, bite.to, 2 * half_width_of(bite) + blur),
        corners[number % corners.size],
      )
      at = quad.center + quad.across * corner.x + quad.down * corner.y
      (camera.project(at), (at, bite))
    },
    (_, (at, bite), _) => scratch(bite, at, maps.read(at), blur) * freshness(bite, now),
  )
}

// Scrapes fade sooner than trims, or they would pile up into a blur on the open rock.
fn freshness(bite: Bite, now: F32) -> F32 {
  smoothstep(if bite.kind == :trim { 6000 } else { 2200 }, 0, now - bite.tick)
}

// A pale groove with dark edges. Its separate teeth only show when they're wider than a pixel.
fn scratch(bite: Bite, at: Vec2, here: Reading, blur: F32) -> Rgba {
  (stroke, half_width) = (bite.to - bite.from, half_width_of(bite))
  along = saturate((at - bite.from).dot(stroke) / stroke.length_squared())
  distance = (at - bite.from - stroke * along).length()
  teeth =
    mix(0.7, smoothstep(-0.9, 0, sin(along * stroke.length() * 42)), smoothstep(0.07, 0.03, blur))
  groove = smoothstep(blur * 0.7, -blur * 0.7, distance - half_width * (0.5 + teeth * 0.5))
  edge = paint(here.green * 0.16, smoothstep(2 * half_width + blur, half_width, distance) * 0.2)

  // A trim is lost if its lawn is scraped away, and a scrape is lost once the algae grows back.
  if bite.kind == :trim {
    pale = here.green.mix(rgb(0.75, 0.95, 0.4), 0.6)
    over(paint(pale, groove * 0.8), edge) * smoothstep(0.03, 0.15, here.height)
  } else {
    // Wanderers' marks are kept faint on the open rock, which is covered in them.
    strength = if bite.kind == :poach { 1 } else { 0.28 + 0.72 * here.inside }
    over(paint(rgb(0.85, 0.68, 0.44), groove * 0.85), edge) * smoothstep(0.62, 0.2, here.height)
      * strength
  }
}
