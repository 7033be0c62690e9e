// The dashed ring that shows what the tool under the mouse would reach.
import graphics { Fragment }
import shading { Quad, Rgba, Vec2, sin, smoothstep, srgb }
import ./sky { Sky }

const chalk = srgb(0xfffaf0)
const outline = srgb(0x3a2414)

pub data Marker { at: Vec2, reach: F32 }

pub fn Marker.quad(self) -> Quad { Quad.square(@at, @reach + 1) }

pub fn Marker.color_at(self, pixel: Fragment, sky: Sky) -> Rgba {
  offset = pixel.position_2d() - @at
  from_ring = (offset.length() - @reach).abs()
  dash = smoothstep(-0.7, -0.3, sin(offset.y.atan2(offset.x) * 14))
  line = sky.coverage(from_ring - sky.pixel)
  outline.mix(chalk, line)
    .with_alpha(max(line, sky.coverage(from_ring - sky.pixel * 2) * 0.4) * dash)
}
