// Limpets as they look from above, and the scars that owners wear into the rock.
import gpu
import graphics { RenderPass }
import shading {
  Quad, Rgb, Rgba, Vec2, abs, black, cos, noise, random, rgb, saturate, sin, smoothstep, sqrt, vec2,
}
import ../life/body { Body, Pose }
import ../life/owner { Owner }
import ../life/wanderer { Wanderer }
import ./patterns { daylight, mottle, over, paint, sunward }

const flesh: Rgb = rgb(0.95, 0.62, 0.3)
const worn_shell: Rgb = rgb(0.9, 0.84, 0.7)
const owner_tints: [Rgb; 3] = [rgb(0.13, 0.055, 0.03), rgb(0.27, 0.1, 0.03), rgb(0.09, 0.06, 0.08)]

// `seed` is from 0 to 1, and gives each shell its own outline and markings.
pub data Shell {
  pose: Pose,
  radius: F32,
  openness: F32,
  seed: F32,
  tint: Rgb,
  rays: Rgb,
  altitude: F32 = 0,
}

// `between` is how far the picture has got from the last tick to this one. A shell bleaches as its
// owner dries, or once it has starved.
pub fn Shell.of_owner(limpet: Owner, between: F32) -> Shell {
  tint = owner_tints[limpet.number % owner_tints.size]
  moisture = if limpet.is_alive() { limpet.moisture } else { 0 }
  Shell {
    pose: pose_between(limpet.body, between),
    radius: limpet.body.radius,
    openness: limpet.body.openness,
    seed: random(limpet.number),
    tint: worn_shell.mix(tint, sqrt(F32(moisture) / F32(owner.full_moisture))),
    rays: rgb(0.8, 0.68, 0.48),
  }
}

pub fn Shell.of_wanderer(limpet: Wanderer, between: F32) -> Shell {
  seed = random(limpet.number)
  Shell {
    pose: pose_between(limpet.body, between),
    radius: limpet.body.radius,
    openness: limpet.body.openness,
    seed,
    tint: rgb(0.62, 0.05, 0.04).mix(rgb(0.8, 0.16, 0.02), seed),
    rays: rgb(0.95, 0.34, 0.12),
  }
}

// Nearer to the viewer, it looks larger and its shadow falls farther off.
pub fn Shell.held_over(self, at: Vec2) -> Shell {
  Shell { ..self, pose: Pose { ..@pose, at }, radius: @radius * 1.6, openness: 1, altitude: 0.7 }
}

pub fn pose_between(moving: Body, between: F32) -> Pose {
  Pose {
    at: moving.last_pose.at.mix(moving.pose.at, between),
    heading: moving.last_pose.heading.mix(moving.pose.heading, between).normalize_or_zero(),
  }
}

// `blur` is the width of a pixel, in patches.
pub fn draw(edit pass: RenderPass, shells: List<Shell>, time: F32, blur: F32) {
  pass.draw_quads(
    gpu.Buffer.of(shells),
    :premultiplied,
    shell => Quad.square(shell.pose.at, shell.radius * (1.8 + shell.altitude)),
    (pixel, shell) => shell.color_at(pixel.position_2d(), time, blur / shell.radius),
  )
}

// A scar has the very outline of its owner's shell.
pub fn draw_scars(edit pass: RenderPass, owners: [Owner]) {
  pass.draw_quads(
    gpu.Buffer.of(owners.map(limpet => Shell { ..Shell.of_owner(limpet, 0), pose: limpet.scar })),
    :premultiplied,
    shell => Quad.square(shell.pose.at, shell.radius * 1.3),
    (pixel, shell) => shell.scar_at(pixel.position_2d()),
  )
}

// A place as the animal sees it: x is ahead, and 1 is the shell's radius.
fn Shell.local(self, at: Vec2) -> Vec2 {
  offset = (at - @pose.at) / @radius
  vec2(offset.dot(@pose.heading), @pose.heading.cross(offset))
}

// This is 0 at the middle of the shell and 1 on its scalloped rim.
fn Shell.outward(self, local: Vec2) -> F32 {
  lumps = noise(local.normalize_or_zero() * 1.6 + @seed * 90) * 0.09
  (local * vec2(1, 1.2)).length() / (0.95 + lumps + @ribs(local) * 0.02)
}

// The apex is ahead of the middle, and the ribs run down from it.
fn from_apex(local: Vec2) -> Vec2 { local - vec2(0.2001, 0) }

fn Shell.rib_angle(self, local: Vec2) -> F32 {
  from_apex(local).y.atan2(from_apex(local).x) * (17 + (@seed * 8).floor())
}

fn Shell.ribs(self, local: Vec2) -> F32 { cos(@rib_angle(local)) }

fn Shell.color_at(self, at: Vec2, time: F32, blur: F32) -> Rgba {
  local = @local(at)
  cast_from = @local(at + sunward.xy() * @radius * (0.25 + @openness * 0.14 + @altitude))
  shadow = paint(black, 0.6 * smoothstep(1.25, 0.75, @outward(cast_from)))
  shell = paint(@surface(local), smoothstep(blur, -blur, @outward(local) - 1))
  over(shell, over(paint(flesh, @soft_parts(local, time, blur)), shadow))
}

fn Shell.surface(self, local: Vec2) -> Rgb {
  (outward, downhill) = (@outward(local), from_apex(local).normalize_or_zero())
  age = shading.mix(from_apex(local).length(), outward, saturate(outward))
  streaks = noise(downhill * 4.2 + @seed * 50) + (noise(local * 7 + @seed * 30) - 0.5) * 0.35
  markings = @tint.mix(@rays, smoothstep(0.46, 0.62, streaks))
  crown = smoothstep(0.36, 0.2, age + (streaks - 0.5) * 0.15)
  color = markings.mix(worn_shell, crown).mix(@tint * 0.5, smoothstep(0.88, 1, outward))

  lean = downhill * (0.75 + sin(age * 34) * 0.1) * smoothstep(0, 0.14, age)
    + downhill.perpendicular() * sin(@rib_angle(local)) * 0.34 * age
  light = daylight(lean.rotate(@pose.heading))
  color * light + smoothstep(1.22, 1.36, light.r) * 0.06
}

// The fringe of the mantle and the two feelers, which only show while the shell is raised.
fn Shell.soft_parts(self, local: Vec2, time: F32, blur: F32) -> F32 {
  fringe = 0.96 + @openness * (0.1 + 0.025 * sin(@rib_angle(local) * 2 + time * 4))
  along = saturate((local.x - 0.8) / 0.75)
  wave = sin(time * 3.4 + @seed * 40 + shading.sign(local.y) - along * 2.5) * 0.13
  beside = abs(abs(local.y) - 0.17 - along * (0.3 + wave))
  feelers = smoothstep(blur, -blur, beside - 0.065 * (1.15 - along)) * smoothstep(0, 0.05, along)
    * smoothstep(0, 0.1, @openness - along)
  max(smoothstep(blur, -blur, @outward(local) - fringe) * 0.8, feelers)
}

fn Shell.scar_at(self, at: Vec2) -> Rgba {
  outward = @outward(@local(at))
  lean = (@pose.at - at).normalize_or_zero() * smoothstep(0.72, 1.02, outward) * 1.1
  groove = 1 - 0.4 * smoothstep(0.09, 0, abs(outward - 1))
  stone = rgb(0.38, 0.3, 0.21) * (0.65 + mottle(at * 3.5) * 0.7) * daylight(lean) * groove
  paint(stone, smoothstep(1.13, 1.05, outward))
}
