// Draws a frame, layer by layer. A Painter holds all that's kept on the GPU.
import browser
import graphics { Frame, RenderPass, Texture }
import shading { Camera2d, Vec2, black, transparent }
import ../life/shore { Shore }
import ../rules/tide { Tide }
import ./algae
import ./cues
import ./fringe { Fringe }
import ./sea { Sea }
import ./shells { Shell }
import ./sky { Sky }
import ./spray { Burst }
import ./stone
import ./survey { Survey }
import ./tooth_marks { ToothMarks }

// How the world is seen in one frame. `time` is in seconds, and `between` is how far the picture
// has got from the last tick to this one.
pub data Shot {
  camera: Camera2d,
  time: F32,
  between: F32,
  bursts: List<Burst>,
  hand: Hand?,
  chosen: Size?,
}

// The owner that the viewer is holding, and the place that it's held over.
pub data Hand { owner: Size, at: Vec2 }

pub type Painter { stone: Texture, fringe: Fringe, marks: ToothMarks }

pub fn Painter.new() -> Painter {
  Painter { stone: stone.paint(), fringe: Fringe(), marks: ToothMarks() }
}

pub fn Painter.draw(edit self, canvas: HTMLCanvasElement, world: Shore, shot: Shot) {
  @marks.catch_up(world.rock.bites)
  var frame = Frame.new(canvas)
  maps = Survey(edit frame, world.rock)
  blur = shot.camera.size.y / F32(frame.height)
  level = level_between(world.rock.water.tide, shot.between)

  dry = frame.render_to_texture(frame.width, frame.height, transparent, (edit pass) => {
    pass.camera = shot.camera
    @draw_ground(edit pass, maps, blur)
    @marks.draw(edit pass, maps, F32(world.rock.water.now), blur)
    @fringe.draw(edit pass, level, shot.time, blur)
    shells.draw_scars(edit pass, world.owners)
    shells.draw(edit pass, shells_on_rock(world, shot.between), shot.time, blur)
  })

  water = Sea { camera: shot.camera, level, time: shot.time, sky: Sky.at(world.rock.water.now) }
  frame.render_to_screen(black, (edit pass) => {
    pass.camera = shot.camera
    pass.fill(pixel => {
      at = pixel.position_2d()
      water.color_at(at, stone.sample(@stone, at).a, maps.read(at).puddle, dry)
    })

    cues.draw(edit pass, world, shot.chosen, shot.between, blur)
    spray.draw(edit pass, shot.bursts)
    if shell_in_hand(world, shot) is some(held) { shells.draw(edit pass, [held], shot.time, blur) }
  })
}

// The ground has an alpha of 0, so the sea can tell it from the things that stand on it.
fn Painter.draw_ground(self, edit pass: RenderPass, maps: Survey, blur: F32) {
  pass.fill_with_alpha(:replace, pixel => {
    at = pixel.position_2d()
    algae.cover(stone.sample(@stone, at).rgb(), at, maps.read(at), blur).with_alpha(0)
  })
}

fn level_between(now: Tide, between: F32) -> F32 {
  F32(now.level) + (if now.is_rising { between } else { -between })
}

fn shells_on_rock(world: Shore, between: F32) -> List<Shell> {
  world.wanderers.map(limpet => Shell.of_wanderer(limpet, between))
    + world.owners
      .filter(limpet => limpet.activity != :lifted)
      .map(limpet => Shell.of_owner(limpet, between))
}

fn shell_in_hand(world: Shore, shot: Shot) -> Shell? {
  hand = try shot.hand
  Shell.of_owner(try world.find_owner(hand.owner), 1).held_over(hand.at)
}
