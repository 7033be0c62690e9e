// The shrubs that stand where the growth is thickest. They're drawn from the grass, as tufts are,
// but they're slower to grow, and their bare branches mark where a band has been.
import gpu
import graphics { Fragment }
import shading {
  Quad, Rgba, Vec2, fract, mix, noise, random, saturate, sin, smoothstep, srgb, vec2,
}
import ./fields { Fields, ease }
import ./sky { Sky, shadow_direction }

const count = 2600

const shade = srgb(0x16351f)
const dark_leaf = srgb(0x41703c)
const pale_leaf = srgb(0x7d9a4a)
const dead_wood = srgb(0x6b5444)

// `luck` is fixed, and makes each shrub different. `size` and `leaves` run from 0 to 1.
pub data Shrub { at: Vec2, luck: F32, size: F32 = 0, leaves: F32 = 0 }

pub fn new() -> gpu.Buffer<Shrub> {
  gpu.Buffer.filled_by(count, k => Shrub { at: fields.spread_evenly(k, 2.5), luck: random(k + 1) })
}

pub fn follow(edit shrubs: gpu.Buffer<Shrub>, fields: Fields, days: F32) {
  shrubs.each((_, edit shrub) => {
    grass = fields.at(shrub.at).grass
    needed = 2.6 + shrub.luck * 4
    grown = smoothstep(needed, needed + 1.5, grass)
    if grown > shrub.size {
      shrub.size = ease(shrub.size, grown, days / 70)
    } else if grass < 1.5 {
      shrub.size = ease(shrub.size, 0, days / 330)
    }

    shrub.leaves = ease(shrub.leaves, smoothstep(0.7, 2.2, grass), days / 14)
  })
}

fn Shrub.radius(self) -> F32 {
  if @size < 0.1 { 0 } else { @size.sqrt() * (0.95 + fract(@luck * 53).powi(3) * 1.3) }
}

pub fn Shrub.quad(self) -> Quad { Quad.square(@at, @radius()) }

pub fn Shrub.shadow_quad(self) -> Quad {
  Quad.square(@at + shadow_direction * (@radius() * 0.7), @radius() * 1.1)
}

pub fn Shrub.shadow_at(self, pixel: Fragment) -> Rgba {
  depth = smoothstep(0.95, 0.55, (pixel.uv * 2 - 1).length()) * mix(0.06, 0.62, @leaves)
  (shade * 0.5).with_alpha(depth * smoothstep(0.1, 0.3, @size))
}

pub fn Shrub.color_at(self, pixel: Fragment, sky: Sky) -> Rgba? {
  offset = pixel.uv * 2 - 1
  lumps = @lumps(offset)
  crown = sky.coverage((offset.length() - (0.6 + lumps * 0.4) * @leaves.sqrt()) * @radius())
    * smoothstep(0.03, 0.2, @leaves)
  coverage = max(crown, @branches(offset, sky))
  if coverage < 0.02 { return none }

  // A lump faces the sun if the crown is lower just on the sun's side of it.
  facing =
    (lumps - @lumps(offset - shadow_direction * 0.12)) * 1.5 - offset.dot(shadow_direction) * 0.55
  speckle = (noise(pixel.position_2d().rotate(vec2(7, 5))) - 0.5) * sky.shows(0.12) * 0.7
  foliage = shade.mix(dark_leaf.mix(pale_leaf, fract(@luck * 17)), saturate(0.5 + facing + speckle))
  (dead_wood.mix(foliage, crown) * sky.light(@at)).with_alpha(
    coverage * smoothstep(0.1, 0.3, @size)
  )
}

fn Shrub.lumps(self, offset: Vec2) -> F32 {
  noise(offset * 2.6 + @luck * 300) * 0.7 + noise(offset.rotate(vec2(5, 4)) + @luck * 500) * 0.3
}

// Seven crooked branches spread from the trunk, and thin toward their tips.
fn Shrub.branches(self, offset: Vec2, sky: Sky) -> F32 {
  reach = offset.length()
  angle = offset.y.atan2(offset.x) + @luck * 40 + (@lumps(offset) - 0.5) * 0.9
  from_branch = sin(angle * 3.5).abs() * reach / 3.5
  sky.coverage((from_branch - 0.06 * (0.9 - reach)) * @radius()) * smoothstep(0.85, 0.6, reach)
    * 0.85
}
