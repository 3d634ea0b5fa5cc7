// Marks over the water that show what the animals are up to.
import gpu
import graphics { RenderPass }
import shading { Quad, Rgb, Rgba, Vec2, abs, black, rgb, smoothstep, white }
import ../life/owner { Owner }
import ../life/shore { Shore }
import ./patterns { over, paint }
import ./shells { pose_between }

const gold: Rgb = rgb(1, 0.76, 0.12)
const anger: Rgb = rgb(1, 0.2, 0.08)

// A dot is a ring whose radius is 0.
data Ring { at: Vec2, radius: F32, half_width: F32, color: Rgb, strength: F32 = 1 }

pub fn draw(edit pass: RenderPass, world: Shore, chosen: Size?, between: F32, blur: F32) {
  rings = impacts(world, between)
    + world.owners.flat_map(limpet => around(limpet, limpet.number == chosen, between))
  pass.draw_quads(
    gpu.Buffer.of(rings),
    :premultiplied,
    ring => Quad.square(ring.at, ring.radius + ring.half_width + 0.4),
    (pixel, ring) => ring.color_at(pixel.position_2d(), blur),
  )
}

fn around(limpet: Owner, is_chosen: Bool, between: F32) -> List<Ring> {
  (at, radius) = (pose_between(limpet.body, between).at, limpet.body.radius)
  var rings = List<Ring>()
  if limpet.activity == :homing { rings.append(way_home(limpet, at)) }
  if limpet.activity == :shoving {
    rings.push(Ring { at, radius: radius + 0.35, half_width: 0.1, color: anger })
  }

  if is_chosen {
    marked = if limpet.activity == :lifted { limpet.scar.at } else { at }
    rings.push(Ring { at: marked, radius: radius + 0.9, half_width: 0.14, color: white })
  }

  rings
}

// The dots are counted from the scar, so they stay put while the owner crawls over them.
fn way_home(limpet: Owner, at: Vec2) -> List<Ring> {
  away = at - limpet.scar.at
  count = ((away.length() - limpet.body.radius) / 0.8 + 1).to_int_clamped(0, 200)
  List.filled_by(count, k => Ring {
    at: limpet.scar.at + away.normalize_or_zero() * (F32(k) * 0.8),
    radius: 0,
    half_width: if k == 0 { 0.42 } else { 0.2 },
    color: gold,
  })
}

// A ripple spreads from a shoved wanderer as its skid dies away.
fn impacts(world: Shore, between: F32) -> List<Ring> {
  world.wanderers.filter(limpet => limpet.is_skidding()).map(limpet => {
    strength = smoothstep(0.03, 0.25, limpet.skid.length())
    radius = 2.6 - limpet.skid.length() * 3.4
    Ring {
      at: pose_between(limpet.body, between).at,
      radius,
      half_width: 0.1,
      color: white,
      strength,
    }
  })
}

fn Ring.color_at(self, at: Vec2, blur: F32) -> Rgba {
  outside = abs((at - @at).length() - @radius) - @half_width
  shade = paint(black, smoothstep(0.3, 0, outside) * 0.45)
  over(paint(@color, smoothstep(blur * 0.6, -blur * 0.6, outside)), shade) * @strength
}
