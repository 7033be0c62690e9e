// Glints on the runoff, which show where the surface water is going. They carry no water
// themselves.
import gpu
import graphics { Fragment }
import shading { Quad, Rgba, Vec2, noise, random, saturate, smoothstep, srgb, vec2 }
import ./fields { Fields, ease, plain_size }
import ./land
import ./sky { Sky }

const count = 11_000
const lifetime_in_days = 130

// Glints are slower than the water, which is too quick to follow by eye.
const pace = 0.3

const quad_width = 0.4

const deep = srgb(0x3f93b5)
const sparkle = srgb(0xd8f5ff)

// `velocity` is in plots a day. `luck` is fixed. It, `age` and `wetness` run from 0 to 1.
pub data Glint { at: Vec2, luck: F32, age: F32, velocity: Vec2 = Vec2.zero(), wetness: F32 = 0 }

pub fn new() -> gpu.Buffer<Glint> {
  gpu.Buffer.filled_by(count, k => Glint {
    at: fields.spread_evenly(k, 1),
    luck: random(k + 1),
    age: random(k),
  })
}

// `slope` runs from 0 for level to 1 for the steepest.
pub fn follow(edit glints: gpu.Buffer<Glint>, fields: Fields, slope: F32, today: u32, days: F32) {
  step = min(days, 12)
  glints.each((k, edit glint) => {
    here = fields.at(glint.at)
    flow = current(glint.at, slope, deepening_at(glint.at, fields))
    glint.velocity = glint.velocity.mix(flow, saturate(step * 0.25))
    glint.at += glint.velocity * step
    glint.wetness = ease(glint.wetness, smoothstep(4, 48, here.surface), days / 4)

    // It soon sinks in among roots, and starts again somewhere else.
    glint.age += step / lifetime_in_days * (1 + min(here.grass, 3) * 3)
    if glint.age >= 1 {
      seed = u32.wrap(k) *% 7919 +% today *% 104_729
      glint = Glint {
        at: vec2(random(seed), random(seed +% 1)) * plain_size,
        luck: glint.luck,
        age: glint.age % 1,
      }
    }
  })
}

// Water slides down the slope and spreads toward where it's shallower. Small bumps make it wander.
fn current(at: Vec2, slope: F32, deepening: Vec2) -> Vec2 {
  flow = land.downhill(at) * (slope * 0.5) - deepening * 2
  (flow + flow.perpendicular() * ((noise(at * vec2(0.55, 0.3)) - 0.5) * 1.5)) * pace
}

// The share by which the surface water deepens with each plot to the east, and to the south.
fn deepening_at(at: Vec2, fields: Fields) -> Vec2 {
  (east, south) = (vec2(1.5, 0), vec2(0, 1.5))
  vec2(
    fields.at(at + east).surface - fields.at(at - east).surface,
    fields.at(at + south).surface - fields.at(at - south).surface,
  ) / (3 * (fields.at(at).surface + 5))
}

pub fn Glint.quad(self) -> Quad {
  Quad.stroke(@at - @velocity * 19 - vec2(0, 0.05), @at, quad_width)
}

pub fn Glint.color_at(self, pixel: Fragment, sky: Sky) -> Rgba {
  head = pixel.uv.x

  // The ground decides where it winds, so one glint follows another down the same channel.
  winding = (noise(pixel.position_2d() * 0.9) - 0.5) * quad_width * 1.3
  from_middle = ((pixel.uv.y * 2 - 1) * quad_width - winding).abs()
  body = sky.coverage(from_middle - max(0.02 + head * 0.05, sky.pixel * 0.6)) * max(head, 0).sqrt()
    * smoothstep(1, 0.88, head)

  // Fewer are drawn as the rain gets lighter, so that a drought looks dry.
  showing = smoothstep(0, 0.15, sky.rain * 1.45 - @luck)
  running = smoothstep(0.005, 0.06, @velocity.length())
  presence = smoothstep(0, 0.15, @age) * smoothstep(1, 0.8, @age) * @wetness * running * showing
  (deep.mix(sparkle, head.powi(3)) * sky.light(@at)).with_alpha(body * presence * 0.9)
}
