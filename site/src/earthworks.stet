// How a hollow looks: a bank of fresh earth, and the pool behind it.
import graphics { Fragment }
import shading { Quad, Rgba, Vec2, noise, smoothstep, sqrt, srgb, transparent, vec2 }
import ./fields { Fields }
import ./hollows { Hollow, outside_crescent, outside_rim, radius }
import ./sky { Sky, shadow_direction }

const bank_earth = srgb(0xc58a58)
const mud = srgb(0x6e4128)
const shallows = srgb(0x74bccb)
const deeps = srgb(0x2b7ba6)

// `freshness` falls from 1 to 0 as the hollow silts up.
pub data Earthwork { center: Vec2, facing: Vec2, freshness: F32 }

pub fn of(hollow: Hollow) -> Earthwork {
  freshness = F32(hollow.depth) / F32(hollows.depth_when_dug)
  Earthwork { center: hollow.center, facing: hollow.facing, freshness }
}

pub fn Earthwork.quad(self) -> Quad { Quad.square(@center, radius * 1.6) }

pub fn Earthwork.color_at(self, pixel: Fragment, fields: Fields, sky: Sky) -> Rgba {
  at = pixel.position_2d()
  here = fields.at(at)

  // It was dug by hand, so its edges wobble.
  offset = at - @center + (vec2(noise(at * 0.9), noise(at * 0.9 + 17)) - 0.5) * 0.45
  inside = -outside_crescent(offset, @facing)
  hidden = smoothstep(0.5, 3, here.grass)
  floor = mud.with_alpha(smoothstep(-0.5, 0.7, inside) * 0.95 * (1 - hidden))
  pooled = over(@pool(at, inside, fields.at(@center + @facing).surface, sky), floor)
  color = over(@bank(at, offset, sky), pooled)
  (color.rgb() * sky.light(at)).with_alpha(color.a * smoothstep(0, 0.3, @freshness))
}

// The pool spreads from the deepest part of the crescent as it fills.
fn Earthwork.pool(self, at: Vec2, inside: F32, surface: F32, sky: Sky) -> Rgba {
  under_water = inside - 1.6 * (1 - sqrt(smoothstep(0, 130, surface) * @freshness))
  ripples = smoothstep(0.6, 0.9, noise(at * vec2(1.3, 2.6) + vec2(1.1, -0.7) * sky.time))
  water = shallows.mix(deeps, smoothstep(0, 1.1, under_water)) + shallows * (ripples * 0.4)
  water.with_alpha(sky.coverage(-under_water) * 0.95)
}

// The bank follows the lower rim, and tapers toward the horns.
fn Earthwork.bank(self, at: Vec2, offset: Vec2, sky: Sky) -> Rgba {
  from_pivot = offset + @facing * (radius * 0.55)
  outward = from_pivot.normalize_or_zero()
  half_width = smoothstep(-0.35, 0.55, outward.dot(@facing)) * 0.75
  if half_width < 0.05 { return transparent }

  // This runs from -1 at the bank's inner foot to 1 at its outer one.
  across = outside_rim(offset, @facing) / half_width - 0.8
  sunward = -across.clamp(-1, 1) * outward.dot(shadow_direction)
  clods = noise(at * 3.1) * 0.3 + noise(at * 8) * 0.2 * sky.shows(0.12)
  earth = (bank_earth * (0.72 + sunward * 0.55 + clods)).with_alpha(
    sky.coverage((across.abs() - 1) * half_width)
  )
  shadow = smoothstep(2, 0.9, across.abs()) * smoothstep(0, -0.6, sunward) * half_width * 0.7
  over(earth, (mud * 0.25).with_alpha(shadow))
}

// One partly clear color laid over another.
fn over(top: Rgba, bottom: Rgba) -> Rgba {
  alpha = top.a + bottom.a * (1 - top.a)
  bottom.rgb().mix(top.rgb(), top.a / max(alpha, 0.001)).with_alpha(alpha)
}
