// How a goat looks from above. Its shape is measured in half-lengths from its middle, with x
// running toward its nose.
import graphics { Fragment }
import shading { Quad, Rgba, Vec2, fract, mix, noise, saturate, sin, smoothstep, srgb, vec2 }
import ./herd { Goat }
import ./sky { Sky, shadow_direction }

const cream = srgb(0xfffaf0)
const chestnut = srgb(0x8a4a26)
const soot = srgb(0x2a2220)

// The goats are drawn larger than life, so that they can be seen from the air.
fn half_length(goat: Goat) -> F32 { mix(1.05, 1.5, fract(goat.luck * 7)) }

pub fn quad(goat: Goat) -> Quad { Quad.square(goat.at, half_length(goat) * 1.7) }

pub fn color_at(goat: Goat, pixel: Fragment, sky: Sky) -> Rgba {
  at = pixel.position_2d()
  place = on_goat(goat, at)
  outside = outside_goat(goat, place, sky)
  body = sky.coverage(outside * half_length(goat))
  shadow =
    smoothstep(0.16, -0.08, outside_goat(goat, on_goat(goat, at - shadow_direction * 0.4), sky))

  patches = smoothstep(
    0.62,
    0.68,
    noise(place * 2.2 + goat.luck * 99) + dark_head(place) * fract(goat.luck * 31),
  )
  coat = cream.mix(chestnut.mix(soot, shading.step(0.6, fract(goat.luck * 13))), patches)
  horns = sky.coverage(
    outside_limb(vec2(place.x, place.y.abs()), vec2(0.72, 0.05), vec2(0.46, 0.13), 0.025)
  )
  roundness = 0.62 + 0.38 * saturate(-outside * 7)
  color = (soot * 0.3).mix(coat.mix(soot, horns * 0.7) * roundness * sky.light(at), body)
  color.with_alpha(max(body, shadow * 0.55))
}

// Many goats have a dark head on a pale body.
fn dark_head(place: Vec2) -> F32 { smoothstep(0.3, 0.6, place.x) * 0.7 }

fn on_goat(goat: Goat, at: Vec2) -> Vec2 {
  offset = (at - goat.at) / half_length(goat)
  vec2(offset.dot(goat.heading), goat.heading.cross(offset))
}

// How far a place is outside the goat, which is negative inside it.
fn outside_goat(goat: Goat, place: Vec2, sky: Sky) -> F32 {
  tug = if goat.is_eating { sin(sky.time * 7 + goat.luck * 50) * 0.06 } else { 0 }
  swing = sin(goat.steps * 5) * shading.sign(place.y) * 0.22
  side = vec2(place.x, place.y.abs())
  barrel = outside_limb(place, vec2(-0.48, 0), vec2(0.16, 0), 0.3)
  head = outside_limb(place, vec2(0.3, 0), vec2(0.92, tug), 0.14)
  ears = outside_limb(side, vec2(0.68, 0.1), vec2(0.62, 0.3), 0.055)
  tail = outside_limb(place, vec2(-0.7, 0), vec2(-0.93, tug), 0.055)
  forelegs = outside_limb(side, vec2(0.15, 0.2), vec2(0.2 + swing, 0.3), 0.05)
  hind_legs = outside_limb(side, vec2(-0.5, 0.2), vec2(-0.55 - swing, 0.3), 0.05)
  min(min(barrel, head), min(min(ears, tail), min(forelegs, hind_legs)))
}

fn outside_limb(place: Vec2, from: Vec2, to: Vec2, radius: F32) -> F32 {
  along = saturate((place - from).dot(to - from) / (to - from).length_squared())
  (place - from.mix(to, along)).length() - radius
}
