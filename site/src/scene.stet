// The plain as it's seen from the air. All of this lives on the GPU, and can be made again from the
// World if the GPU is lost.
import browser
import graphics { Frame }
import shading { Camera2d, black }
import ./crust
import ./fields { Fields }
import ./sky { Sky }
import ./world { World }

pub type Scene { fields: Fields, time: F64 = 0.0, rain: F32 = 0.6 }

pub fn Scene.new() -> Scene { Scene { fields: Fields() } }

// Brings the scene up to date with a world that has run on for this long.
pub fn Scene.follow(edit self, world: World, seconds: F64) {
  @time += seconds
  @fields.update(world.samples())
}

pub fn Scene.draw(self, canvas: HTMLCanvasElement, camera: Camera2d) {
  frame = Frame.new(canvas)
  sky = Sky { time: F32(@time), rain: @rain, pixel: camera.size.y / F32(frame.height) }
  frame.render_to_screen(black, (edit pass) => {
    pass.camera = camera
    pass.fill(pixel => {
      at = pixel.position_2d()
      crust.color_at(at, @fields.at(at), sky) * sky.light(at)
    })
  })
}
