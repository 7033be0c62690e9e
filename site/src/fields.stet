// The state of each plot, as a texture that shaders can read anywhere on the plain.
import gpu
import graphics { Texture }
import shading { Rgba, Vec2, exp, mix, random, vec2 }
import ./land { whole_plain }
import ./samples { Sample }

pub const plain_size = vec2(F32(whole_plain.columns), F32(whole_plain.rows))

pub type Fields { texture: Texture }

pub fn Fields.new() -> Fields {
  Fields { texture: graphics.create_writable_texture(whole_plain.columns, whole_plain.rows) }
}

pub fn Fields.update(self, packed: List<u32>) {
  plots = gpu.Buffer.of(packed)
  @texture.fill((column, row) => Rgba.from_bytes(plots.items()[row * whole_plain.columns + column]))
}

pub fn Fields.at(self, place: Vec2) -> Sample {
  samples.unpack(@texture.sample(place / plain_size))
}

// The kth of a series of places that cover the plain evenly, however many are taken. Each is then
// moved at random by up to `jitter`, so that they don't form rows.
pub fn spread_evenly(k: Size, jitter: F32) -> Vec2 {
  // These are the steps of Martin Roberts's R2 sequence, as fractions of 2^32.
  (x, y) = (u32.wrap(k) *% 3_242_174_889, u32.wrap(k) *% 2_447_445_414)
  nudge = vec2(random(k *% 2 +% 7001), random(k *% 2 +% 7002)) - 0.5
  vec2(F32(x), F32(y)) / 4_294_967_296.0 * plain_size + nudge * (2 * jitter)
}

// Moves toward a goal. A `pace` of 1 closes about two thirds of the gap.
pub fn ease(from: F32, goal: F32, pace: F32) -> F32 { mix(goal, from, exp(-pace)) }
