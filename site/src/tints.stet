// The tints that mark each plot that an experiment has gained or lost.
import gpu
import shading { Rgba, Vec2, srgb, transparent }
import ./difference { Change }
import ./land { whole_plain }

// The legend in style.css has the same colors. A blue would be taken for water.
const gained = srgb(0x7350ff)
const lost = srgb(0xff2d6f)

const opacity = 0.8

// `changes` has the number of each plot's Change.
pub fn color_at(at: Vec2, changes: gpu.Buffer<u32>) -> Rgba {
  column = at.x.floor().to_int_clamped(0, whole_plain.columns - 1)
  row = at.y.floor().to_int_clamped(0, whole_plain.rows - 1)
  change = changes.items()[row * whole_plain.columns + column]
  if change == Int(Change.gained) { return gained.with_alpha(opacity) }
  if change == Int(Change.lost) { lost.with_alpha(opacity) } else { transparent }
}
