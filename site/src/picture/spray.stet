// The burst of white water where the viewer splashes. The water that it leaves is the sea's to
// draw.
import gpu
import graphics { RenderPass }
import math { tau }
import shading { Quad, Rgba, Vec2, direction, exp, noise, random, saturate, smoothstep }
import ../life/rock { splash_radius }
import ./patterns { net, paint, wobble }
import ./sea { foam_white }

pub const seconds: F32 = 1.5
const drops_per_burst = 110

// `progress` goes from 0 to 1 over the burst's life.
pub data Burst { at: Vec2, progress: F32 = 0 }
data Drop { tail: Vec2, head: Vec2, radius: F32 }

pub fn draw(edit pass: RenderPass, bursts: List<Burst>) {
  pass.draw_quads(
    gpu.Buffer.of(bursts),
    :premultiplied,
    burst => Quad.square(burst.at, splash_radius * 1.4),
    (pixel, burst) => burst.crown_at(pixel.position_2d()),
  )
  pass.draw_quads(
    gpu.Buffer.of(
      bursts.flat_map(burst => List.filled_by(drops_per_burst, k => burst.drop_number(k)))
    ),
    :premultiplied,
    drop => Quad.stroke(drop.tail, drop.head, drop.radius),
    (pixel, _) => paint(foam_white, smoothstep(0.5, 0.3, (pixel.uv - 0.5).length())),
  )
}

// Water flies out fast, and then slows.
fn spread(progress: F32) -> F32 { 1 - exp(-max(progress, 0) * 6) }

fn Burst.crown_at(self, at: Vec2) -> Rgba {
  ragged = 0.85 + 0.35 * noise((at - @at).normalize_or_zero() * 3.5 + @at)
  outward = (at - @at).length() / (splash_radius * spread(@progress) * ragged + 0.01)
  amount = smoothstep(0.1, 1, outward) * smoothstep(1.03, 1, outward) * (1 - @progress).powi(2)
  lace = net(at * 0.9 + wobble(at * 1.3) * 0.6) + 0.06
  paint(foam_white, smoothstep(0, 0.15, amount * 0.8 - lace) * 0.75 + amount * 0.2)
}

fn Burst.drop_number(self, number: Int) -> Drop {
  flight =
    direction(random(number) * tau + @at.x) * splash_radius * (0.4 + random(number + 500) * 1.2)
  Drop {
    tail: @at + flight * spread(@progress - 0.03) * 0.99,
    head: @at + flight * spread(@progress + 0.001),
    radius: (0.1 + random(number + 900) * 0.24) * saturate(1.6 - @progress * 2),
  }
}
