// The state of each plot, as a texture that shaders can read anywhere on the plain.
import gpu
import graphics { Texture }
import shading { Rgba, Vec2, vec2 }
import ./land { whole_plain }
import ./samples { Sample }

pub const plain_size = vec2(F32(whole_plain.columns), F32(whole_plain.rows))

pub type Fields { texture: Texture }

pub fn Fields.new() -> Fields {
  Fields { texture: graphics.create_writable_texture(whole_plain.columns, whole_plain.rows) }
}

pub fn Fields.update(self, packed: List<u32>) {
  plots = gpu.Buffer.of(packed)
  @texture.fill((column, row) => Rgba.from_bytes(plots.items()[row * whole_plain.columns + column]))
}

pub fn Fields.at(self, place: Vec2) -> Sample {
  samples.unpack(@texture.sample(place / plain_size))
}
