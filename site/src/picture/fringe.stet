// The weed and the still animals around the foot of the rock. They're scenery, and live below the
// turf line where no limpet goes.
import gpu
import graphics { RenderPass }
import math { tau }
import shading {
  Quad, Rgb, Rgba, Vec2, abs, black, cos, direction, mix, noise, random, rgb, sin, smoothstep, vec2,
}
import ../life/terrain
import ./patterns { daylight, over, paint, sunward }

// Each kind grows in clumps between two levels of the tide. Later kinds are drawn over earlier
// ones.
table Kind | clumps: Int | per_clump: Int | lowest: F32 | highest: F32 | radius: F32 {
  kelp     | 24          | 7              | -70         | 0            | 3.1
  mussel   | 24          | 20             | 35          | 85           | 0.62
  barnacle | 26          | 9              | 78          | 94           | 0.3
  anemone  | 15          | 2              | 15          | 70           | 1.2
  starfish | 9           | 1              | 25          | 50           | 2
}

// `outward` points from the rock to the sea, and `seed` is from 0 to 1.
data Dweller { kind: Kind, at: Vec2, outward: Vec2, radius: F32, elevation: F32, seed: F32 }

pub type Fringe { dwellers: gpu.Buffer<Dweller> }

pub fn Fringe.new() -> Fringe {
  Fringe { dwellers: gpu.Buffer.of(Kind.all.flat_map(colony)) }
}

pub fn starfish_places() -> List<Vec2> { colony(:starfish).map(dweller => dweller.at) }

fn colony(kind: Kind) -> List<Dweller> {
  List.filled_by(kind.clumps * kind.per_clump, index => {
    (clump, seed) = (index / kind.per_clump, Int(kind) * 10_000 + index * 4)
    turn = (F32(clump) + random(clump + Int(kind) * 100) * 1.3) / F32(kind.clumps)
    angle = turn * tau + (random(seed) - 0.5) * 0.085
    elevation = mix(kind.lowest, kind.highest, random(seed + 1))
    Dweller {
      kind,
      at: on_contour(angle, elevation),
      outward: direction(angle + (random(seed + 2) - 0.5) * 1.7),
      radius: kind.radius * (0.7 + random(seed + 3) * 0.5),
      elevation,
      seed: random(-seed),
    }
  })
}

// Finds where the rock falls to this elevation in one direction, by halving the distance.
fn on_contour(angle: F32, elevation: F32) -> Vec2 {
  var inner = terrain.middle, outer = terrain.middle + direction(angle) * terrain.size
  for _ in 0..11 {
    halfway = inner.mix(outer, 0.5)
    if terrain.elevation_at(halfway) > elevation { inner = halfway } else { outer = halfway }
  }

  inner
}

pub fn Fringe.draw(self, edit pass: RenderPass, tide_level: F32, time: F32, blur: F32) {
  pass.draw_quads(
    @dwellers,
    :premultiplied,
    dweller => dweller.quad(time),
    (pixel, dweller) => {
      (local, edge) = (pixel.uv * 2.6 - 1.3, blur / dweller.radius)
      match dweller.kind {
        :kelp => dweller.kelp(local, time, edge)
        :mussel => dweller.mussel(local, edge)
        :barnacle => dweller.barnacle(local, edge)
        :anemone => dweller.anemone(local, tide_level, time, edge)
        :starfish => dweller.starfish(local, edge)
      }
    },
  )
}

// A blade of kelp is long and narrow, and swings about its root.
fn Dweller.quad(self, time: F32) -> Quad {
  across = @outward * @radius * 1.3
  if @kind != :kelp {
    return Quad { center: @at, across, down: across.perpendicular() }
  }

  along = across.rotate(direction(sin(time * 0.9 + @at.x * 0.08 + @seed) * 0.3))
  Quad { center: @at + along / 1.3, across: along, down: along.perpendicular() * 0.3 }
}

// In each of these, `local` has x pointing outward, and is 1 at the dweller's radius.
fn Dweller.kelp(self, local: Vec2, time: F32, edge: F32) -> Rgba {
  aside = local.y + sin(local.x * 3.2 - time * 1.7 + @seed * 20) * 0.22 * (local.x + 1)
  half_width =
    (1 - local.x * local.x) * (0.52 + local.x * 0.2 + sin(local.x * 26 + aside * 3) * 0.04)
  color = rgb(0.16, 0.07, 0.012).mix(rgb(0.75, 0.42, 0.04), @seed * 0.6 + local.x * 0.2 + 0.2)
  folds = 0.85 + sin(local.x * 26 - abs(aside) * 7) * 0.12 + smoothstep(0.12, 0, abs(aside)) * 0.4
  paint(color * folds, smoothstep(edge * 3, -edge * 3, abs(aside) - half_width))
}

fn Dweller.mussel(self, local: Vec2, edge: F32) -> Rgba {
  egg = vec2(local.x, local.y / (0.54 + local.x * 0.16))
  light = daylight((egg * 0.9).rotate(@outward))
  color = rgb(0.02, 0.025, 0.06).mix(rgb(0.07, 0.1, 0.24), @seed) * light
  @with_shadow(
    color + rgb(0.1, 0.13, 0.2) * smoothstep(1.15, 1.36, light.r),
    egg.length(),
    local,
    edge,
  )
}

fn Dweller.barnacle(self, local: Vec2, edge: F32) -> Rgba {
  wall = rgb(0.56, 0.5, 0.42) * daylight(local.normalize_or_zero().rotate(@outward) * 0.7)
  color = wall * (0.4 + 0.6 * smoothstep(0.3, 0.5, abs(local.x) + abs(local.y) * 2))
  @with_shadow(color, local.length() + cos(angle_of(local) * 6) * 0.06, local, edge)
}

// It spreads its tentacles under water, and shrinks to a blob when the tide leaves it.
fn Dweller.anemone(self, local: Vec2, tide_level: F32, time: F32, edge: F32) -> Rgba {
  (spread, distance) = (smoothstep(0, 50, tide_level - @elevation), local.length())
  tentacles = cos(angle_of(local) * 17 + sin(time * 1.6 + @seed * 9 + local.x * 2) * distance * 2.5)
  tips = rgb(1, 0.3, 0.5).mix(rgb(0.45, 1, 0.7), shading.step(0.5, @seed))
  color = rgb(0.4, 0.03, 0.07).mix(tips * (0.8 + tentacles * 0.2), smoothstep(0.2, 0.7, distance))
  reach = 0.45 + spread * (0.33 + tentacles * 0.22)
  @with_shadow(color * smoothstep(0, 0.16, distance), distance / reach, local, edge * 2)
}

fn Dweller.starfish(self, local: Vec2, edge: F32) -> Rgba {
  from_arm = abs(sin(angle_of(local) * 2.5 + local.length() * (@seed - 0.5)))
  outline = local.length() * (1 + (from_arm * from_arm + 0.02).sqrt() * 1.9) / 1.25
  skin = rgb(0.5, 0.1, 0.55).mix(rgb(1, 0.6, 0.08), shading.step(0.6, @seed))
  color = skin.mix(rgb(1, 0.9, 0.8), smoothstep(0.68, 0.85, noise(local * 13)) * 0.7)
  @with_shadow(color * (1.1 - outline * outline * 0.55), outline, local, edge * 2.5)
}

fn angle_of(local: Vec2) -> F32 { local.y.atan2(local.x + 0.0001) }

// `outline` is 1 at the edge of the body.
fn Dweller.with_shadow(self, color: Rgb, outline: F32, local: Vec2, edge: F32) -> Rgba {
  sunny_side = local.rotate(@outward).normalize_or_zero().dot(sunward.xy())
  shadow = paint(black, smoothstep(1.3, 0.9, outline) * (0.4 - sunny_side * 0.45))
  over(paint(color.max(black), smoothstep(edge, -edge, outline - 1)), shadow)
}

test "each dweller is at its own level, below the turf" {
  for dweller in Kind.all.flat_map(colony) {
    expect terrain.elevation_at(dweller.at).is_near(dweller.elevation, 4)
    expect dweller.elevation < terrain.turf_line
  }
}
