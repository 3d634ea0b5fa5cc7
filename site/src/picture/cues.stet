// Marks over the water that show what the animals are up to.
import gpu
import graphics { RenderPass }
import shading { Quad, Rgb, Rgba, Vec2, abs, black, rgb, smoothstep, white }
import ../life/owner { Owner }
import ../life/shore { Shore }
import ./patterns { over, paint }
import ./shells { pose_between }

const gold: Rgb = rgb(1, 0.76, 0.12)
const anger: Rgb = rgb(1, 0.2, 0.08)
const hunger: Rgb = rgb(0.72, 0.12, 1)

// The ripple from a catch spreads for this long.
const ripple_ticks = 20

// A dot is a ring whose radius is 0.
data Ring { at: Vec2, radius: F32, half_width: F32, color: Rgb, strength: F32 = 1 }

pub fn draw(edit pass: RenderPass, world: Shore, chosen: Size?, between: F32, blur: F32) {
  now = world.rock.water.now
  rings = impacts(world, between)
    + world.owners.flat_map(limpet => around(limpet, limpet.number == chosen, now, between))
  pass.draw_quads(
    gpu.Buffer.of(rings),
    :premultiplied,
    ring => Quad.square(ring.at, ring.radius + ring.half_width + 0.4),
    (pixel, ring) => ring.color_at(pixel.position_2d(), blur),
  )
}

fn around(limpet: Owner, is_chosen: Bool, now: Int, between: F32) -> List<Ring> {
  (at, radius) = (pose_between(limpet.body, between).at, limpet.body.radius)
  var rings = List<Ring>()
  if limpet.activity == :homing { rings.append(way_home(limpet, at)) }
  if limpet.is_present() and limpet.reserve.is_hungry {
    rings.push(Ring { at, radius: radius * 0.55, half_width: radius * 0.12, color: hunger })
  }

  // A charge that begins from close by is over in a tick, so its ring stays while the ripple lasts.
  ripple = catch_ripple(limpet, now, between)
  if ripple is some(ring) { rings.push(ring) }
  if limpet.activity == :shoving or (ripple is not none and limpet.is_present()) {
    rings.push(Ring { at, radius: radius + 0.35, half_width: 0.1, color: anger })
  }

  if is_chosen {
    marked = if limpet.activity == :lifted { limpet.scar.at } else { at }
    rings.push(Ring { at: marked, radius: radius + 0.9, half_width: 0.14, color: white })
  }

  rings
}

// The dots are counted from the scar, so they stay put while the owner crawls over them.
fn way_home(limpet: Owner, at: Vec2) -> List<Ring> {
  away = at - limpet.scar.at
  count = ((away.length() - limpet.body.radius) / 0.8 + 1).to_int_clamped(0, 200)
  List.filled_by(count, k => Ring {
    at: limpet.scar.at + away.normalize_or_zero() * (F32(k) * 0.8),
    radius: 0,
    half_width: if k == 0 { 0.42 } else { 0.2 },
    color: gold,
  })
}

// A ripple spreads from a shoved wanderer as its slide dies away.
fn impacts(world: Shore, between: F32) -> List<Ring> {
  world.wanderers.filter(limpet => limpet.is_sliding()).map(limpet => {
    strength = smoothstep(0.03, 0.25, limpet.slide_velocity.length())
    radius = 2.6 - limpet.slide_velocity.length() * 3.4
    Ring {
      at: pose_between(limpet.body, between).at,
      radius,
      half_width: 0.1,
      color: white,
      strength,
    }
  })
}

fn catch_ripple(limpet: Owner, now: Int, between: F32) -> Ring? {
  touch = try limpet.last_catch_made
  if now - touch.tick > ripple_ticks { return none }
  progress = (F32(now - touch.tick - 1) + between) / F32(ripple_ticks)
  Ring {
    at: touch.at,
    radius: 0.9 + progress * 3.2,
    half_width: 0.12,
    color: white,
    strength: smoothstep(1, 0.6, progress),
  }
}

fn Ring.color_at(self, at: Vec2, blur: F32) -> Rgba {
  outside = abs((at - @at).length() - @radius) - @half_width
  shade = paint(black, smoothstep(0.3, 0, outside) * 0.45)
  over(paint(@color, smoothstep(blur * 0.6, -blur * 0.6, outside)), shade) * @strength
}
