// Draws a frame, layer by layer. A Painter holds all that's kept on the GPU.
import browser
import graphics { Frame, Texture }
import shading { Camera2d, black, transparent }
import ../life/shore { Shore }
import ./algae
import ./sea { Sea }
import ./stone
import ./survey { Survey }

pub type Painter { stone: Texture }

pub fn Painter.new() -> Painter { Painter { stone: stone.paint() } }

pub fn Painter.draw(self, canvas: HTMLCanvasElement, shown: Shore, camera: Camera2d, time: F32) {
  var frame = Frame.new(canvas)
  maps = Survey(edit frame, shown.rock)
  dry = frame.render_to_texture(frame.width, frame.height, transparent, (edit pass) => {
    pass.camera = camera
    pass.fill(pixel => {
      at = pixel.position_2d()
      algae.cover(stone.sample(@stone, at).rgb(), at, maps.read(at))
    })
  })

  water = Sea { camera, level: F32(shown.rock.water.tide.level), time }
  frame.render_to_screen(black, (edit pass) => {
    pass.camera = camera
    pass.fill(pixel => {
      at = pixel.position_2d()
      water.color_at(at, stone.sample(@stone, at).a, dry)
    })
  })
}
