// Draws a frame, layer by layer. A Painter holds all that's kept on the GPU.
import browser
import graphics { Frame, Texture }
import shading { Camera2d, black, transparent }
import ../life/rock { Rock }
import ./sea { Sea }
import ./stone

pub type Painter { stone: Texture }

pub fn Painter.new() -> Painter { Painter { stone: stone.paint() } }

pub fn Painter.draw(self, canvas: HTMLCanvasElement, shown: Rock, camera: Camera2d, time: F32) {
  var frame = Frame.new(canvas)
  dry = frame.render_to_texture(frame.width, frame.height, transparent, (edit pass) => {
    pass.camera = camera
    pass.fill(pixel => stone.sample(@stone, pixel.position_2d()).rgb())
  })

  water = Sea { camera, level: F32(shown.water.tide.level), time }
  frame.render_to_screen(black, (edit pass) => {
    pass.camera = camera
    pass.fill(pixel => {
      at = pixel.position_2d()
      water.color_at(at, stone.sample(@stone, at).a, dry)
    })
  })
}
