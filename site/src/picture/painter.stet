// Draws a frame, layer by layer. A Painter holds all that's kept on the GPU.
import browser
import graphics { Frame, Texture }
import shading { Camera2d, black }
import ./stone

pub type Painter { stone: Texture }

pub fn Painter.new() -> Painter { Painter { stone: stone.paint() } }

pub fn Painter.draw(self, canvas: HTMLCanvasElement, camera: Camera2d) {
  Frame.new(canvas).render_to_screen(black, (edit pass) => {
    pass.camera = camera
    pass.fill(pixel => stone.sample(@stone, pixel.position_2d()).rgb())
  })
}
