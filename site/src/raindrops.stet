// The falling rain. It has no state, since the time alone says where each drop is.
import gpu
import graphics { Fragment }
import shading { Camera2d, Quad, Rgba, floor, fract, random, smoothstep, srgb, vec2 }
import ./sky { Sky }

const count = 700
const color = srgb(0xf0f8ff)

pub data Drop { number: u32 }

pub fn new() -> gpu.Buffer<Drop> {
  gpu.Buffer.filled_by(count, k => Drop { number: u32.wrap(k) })
}

// The whole part counts this drop's falls, and the rest is how far it is through this one.
fn Drop.falls(self, sky: Sky) -> F32 { sky.time * 1.7 + random(@number) }

// We look straight down, so the drops shrink away from us toward the middle of the view.
pub fn Drop.quad(self, sky: Sky, camera: Camera2d) -> Quad {
  if F32(@number) >= sky.rain.powi(2) * count { return Quad.square(camera.top_left, 0) }

  seed = @number *% 7919 +% u32.wrap(floor(@falls(sky)).to_int_clamped()) *% 104_729
  landing = vec2(random(seed), random(seed +% 1))
  upward = (landing - vec2(0.85, 1.1)) * 0.13
  height = 1 - fract(@falls(sky))
  (tail, head) = (landing + upward * (height * 1.2 + 0.1), landing + upward * height)
  Quad.stroke(
    camera.top_left + tail * camera.size,
    camera.top_left + head * camera.size,
    camera.size.y * 0.0006 + sky.pixel * 0.5,
  )
}

pub fn Drop.color_at(self, pixel: Fragment, sky: Sky) -> Rgba {
  body = smoothstep(1, 0, (pixel.uv.y * 2 - 1).abs()) * pixel.uv.x
  color.with_alpha(body * smoothstep(0, 0.5, fract(@falls(sky))) * 0.5)
}
