// The state of each plot, packed into four bytes for the GPU. It's only for drawing, so it's
// rounded, and very large amounts are cut off.
import shading { Rgba }
import ./plain { Plain }
import ./sward
import ./water { millimeter }

const grass_step = sward.thick / 16
const soil_step = millimeter / 4

// What's at one place. The water is in millimeters, and the grass is 1 where it just counts as
// cover.
pub data Sample { grass: F32, soil: F32, surface: F32, seeds: F32 }

pub fn pack_all(plain: Plain) -> List<u32> {
  List.filled_by(plain.grid.size(), plot => {
    byte(plain.sward.grass[plot] / grass_step)
      | (byte(plain.water.soil[plot] / soil_step) << 8)
      | (byte(plain.water.surface[plot] / millimeter) << 16)
      | (byte(plain.sward.seeds[plot]) << 24)
  })
}

fn byte(amount: Size) -> u32 { u32(min(amount, 255)) }

// A texel has each of the bytes as a share of 255.
pub fn unpack(texel: Rgba) -> Sample {
  bytes = texel * 255
  Sample {
    grass: bytes.r * (F32(grass_step) / F32(sward.thick)),
    soil: bytes.g * (F32(soil_step) / F32(millimeter)),
    surface: bytes.b,
    seeds: bytes.a,
  }
}
