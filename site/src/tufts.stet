// The tufts that the grass is drawn as. Each has a fixed place, and grows and fades with the grass
// there. One that has died stands for a while as straw, so a band leaves a pale wake as it climbs.
import gpu
import graphics { Fragment }
import shading {
  Quad, Rgb, Rgba, Vec2, cos, direction, fract, mix, noise, random, saturate, sin, smoothstep, srgb,
  vec2,
}
import ./fields { Fields, ease }
import ./sky { Sky, shadow_direction }

const count = 60_000

const straw = srgb(0xe6cf8c)
const olive = srgb(0xa39c45)
const leaf = srgb(0x55803a)
const shoot = srgb(0x8fb94e)
const blossom = srgb(0xfff0b8)

// `luck` is fixed, and makes each tuft different. It and the rest run from 0 to 1. `life` is 0 for
// straw, and `sap` is how well the tuft is watered.
pub data Tuft { at: Vec2, luck: F32, size: F32 = 0, life: F32 = 0, sap: F32 = 0 }

pub fn new() -> gpu.Buffer<Tuft> {
  gpu.Buffer.filled_by(count, k => Tuft { at: fields.spread_evenly(k, 0.5), luck: random(k) })
}

pub fn follow(edit tufts: gpu.Buffer<Tuft>, fields: Fields, days: F32) {
  tufts.each((_, edit tuft) => {
    here = fields.at(tuft.at)

    // Some ground is kinder than the rest, which frays the edges of a band.
    needed = (0.06 + tuft.luck * 2) * mix(0.1, 1.7, noise(tuft.at / 1.9))
    thriving = smoothstep(needed, needed * 1.4 + 0.6, here.grass)

    // Straw rots slowly in dry ground, so a drought leaves the ghost of the pattern.
    lingering = (14 + fract(tuft.luck * 71).powi(3) * 380) * mix(6, 1, smoothstep(3, 9, here.soil))
    tuft.size = ease(tuft.size, thriving, days / if thriving > tuft.size { 7 } else { lingering })
    tuft.life = ease(tuft.life, saturate(thriving / (tuft.size + 0.01)), days / 10)

    // Grass breaks even at 15 mm of soil water.
    tuft.sap =
      ease(tuft.sap, smoothstep(11.5, 22, here.soil + (fract(tuft.luck * 29) - 0.5) * 3), days / 10)
  })
}

// Gusts sweep across the plain, and bend the grass as they pass.
fn gust(at: Vec2, time: F32) -> F32 {
  smoothstep(0.35, 0.9, noise(vec2(at.x / 9 - time * 0.9, at.y / 14 - time * 0.15)))
}

pub fn Tuft.quad(self, sky: Sky) -> Quad {
  radius = if @size < 0.08 { 0 } else { @size.sqrt() * mix(0.7, 1, fract(@luck * 37)) }
  lean = vec2(0.22, 0.04) * (gust(@at, sky.time) + sin(sky.time * 3 + @luck * 90) * 0.15)
  Quad.square(@at + lean * radius, radius)
}

pub fn Tuft.color_at(self, pixel: Fragment, sky: Sky) -> Rgba? {
  offset = pixel.uv * 2 - 1
  reach = offset.length()

  // Blades fan out from the middle, and some are longer than others.
  angle = offset.y.atan2(offset.x) + @luck * 60 + reach * 0.35
  blades = (1 - sin(angle * 6.5).abs()) * (0.72 + 0.28 * cos(angle * 5 + @luck * 200))
  outline = mix(0.62, mix(0.16, 0.36, @life) + blades * 0.64, max(sky.shows(0.22), 0.45))
  coverage = sky.coverage((reach - outline) * 0.8)
  if coverage < 0.02 { return none }

  sunward = -offset.dot(shadow_direction)
  brightness = 0.55 + reach * 0.65 + sunward * 0.45 + gust(@at, sky.time) * 0.25
  color = (@hue() * brightness).mix(blossom, @bloom(reach, sky))
  (color * sky.light(@at)).with_alpha(coverage * smoothstep(0.08, 0.3, @size))
}

fn Tuft.hue(self) -> Rgb {
  living = olive.mix(leaf, smoothstep(0.05, 0.45, @sap)).mix(shoot, smoothstep(0.55, 1, @sap))
  straw.mix(living, smoothstep(0.25, 0.85, @life)) * mix(0.75, 1.2, fract(@luck * 91))
}

// A few of the best watered tufts flower.
fn Tuft.bloom(self, reach: F32, sky: Sky) -> F32 {
  if fract(@luck * 413) > 0.06 { return 0 }
  sky.coverage(reach - 0.16) * smoothstep(0.6, 0.85, @sap * @life)
}
