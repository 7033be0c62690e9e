// The color of the ground: red crust in the open, and dark damp earth under the grass.
import shading { Rgb, Vec2, direction, floor, noise, smoothstep, srgb, vec2 }
import ./fields { Fields }
import ./sward
import ./sky { Sky, shadow_direction }

const laterite = srgb(0xb9754c)
const sand = srgb(0xd9b383)
const silt = srgb(0xe8cf9f)
const sheen = srgb(0x8cc6dc)
const husk = srgb(0x5c2f1a)
const litter = srgb(0x8d7a3c)
const thatch = srgb(0x33491f)

pub fn color_at(at: Vec2, fields: Fields, sky: Sky) -> Rgb {
  here = fields.at(at)
  grain = noise(at * 2.3) - 0.5 + (noise(at * 7.9) - 0.5) * sky.shows(0.13)
  dampness = smoothstep(4, 34, here.soil)
  bare = bare_color(at) * (1 + grain * 0.17 - cracks(at, sky) * (0.5 - dampness * 0.4))
  damp = bare.mix(bare * bare * 1.15, dampness * 0.55).mix(sheen, puddles(at, here.surface, sky))
  shadow = smoothstep(0.6, 3.5, fields.at(at - shadow_direction * 0.8).grass * (1 + grain))
  ragged_grass = here.grass * (1 + grain * 0.7)
  littered = (damp * (1 - shadow * 0.5)).mix(litter, smoothstep(0.02, 0.9, ragged_grass) * 0.4)
  littered.mix(thatch, smoothstep(0.7, 3, ragged_grass)).mix(husk, sown_seed(at, here.seeds, sky))
}

// Sand lies in drifts over the red earth, and runoff has combed pale silt down the slope.
fn bare_color(at: Vec2) -> Rgb {
  drifts = noise(at / 31) * 0.55 + noise(at.rotate(vec2(0.08, 0.05))) * 0.3 + noise(at / 3.1) * 0.15
  meander = noise(at / 6) * 3.2
  combing = noise(vec2((at.x + meander) * 0.9, at.y * 0.09))
  laterite.mix(sand, smoothstep(0.2, 0.75, drifts)).mix(silt, smoothstep(0.5, 1, combing) * 0.3)
}

// Water fills the lowest dips in the crust first, and more of them as it deepens. This is how much
// of the sky it reflects.
fn puddles(at: Vec2, surface: F32, sky: Sky) -> F32 {
  dips = noise(at * vec2(0.7, 1.1) + 31) * 0.6 + noise(at * 1.9) * 0.25 + noise(at / 5) * 0.15
  level = smoothstep(25, 210, surface).sqrt() * 0.4
  ripples = noise(at * 3 - vec2(0.4, 2.5) * sky.time)
  smoothstep(0, 0.05, level - dips) * (0.55 + ripples * 0.25)
}

// The few seeds that grass sheds are buried, but sown seed lies on top. Each small square of ground
// has a place for one, and this is how much of the pixel it covers.
fn sown_seed(at: Vec2, seeds: F32, sky: Sky) -> F32 {
  place = at.rotate(vec2(1.5, 0.9))
  square = place.map(floor)
  share = (seeds - F32(sward.most_seeds_shed)) / F32(sward.most_seeds)
  if noise(square) >= share * 0.55 { return 0 }

  center = square + 0.25 + vec2(noise(square + 19), noise(square + 43)) * 0.5
  offset = (place - center).rotate(direction(noise(square + 71) * 9)) / 1.75
  sky.coverage((offset * vec2(1, 1.7)).length() - max(0.12, sky.pixel * 1.1))
}

// The crust breaks into plates, each around a point of its own. A crack is wherever the two nearest
// points are equally far. It's 1 in a crack and 0 elsewhere.
fn cracks(at: Vec2, sky: Sky) -> F32 {
  clarity = sky.shows(0.12)
  if clarity == 0 { return 0 }

  place = at * 1.5
  var nearest: F32 = 9, second: F32 = 9
  for k in 0..9 {
    cell = place.map(floor) + vec2(F32(k % 3 - 1), F32(k / 3 - 1))
    distance = (cell + vec2(noise(cell), noise(cell + 57)) - place).length()
    second = min(second, max(nearest, distance))
    nearest = min(nearest, distance)
  }

  smoothstep(0.09, 0.01, second - nearest) * clarity * smoothstep(0.25, 0.65, noise(at / 4.3))
}
