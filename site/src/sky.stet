// The light that falls on the plain. Everything is lit by it, so that it all looks like one place.
import shading { Rgb, Vec2, mix, noise, rgb, smoothstep, vec2 }

// The sun is in the north-west, so this is the way that shadows fall.
pub const shadow_direction = vec2(0.62, 0.78)

// `time` is in seconds, and `rain` runs from 0 for none to 1 for the most. `pixel` is the width of
// one of the screen's pixels, in plots.
pub data Sky { time: F32, rain: F32, pixel: F32 }

// A drought's light is hot and even. More rain brings more clouds, whose shadows drift east.
pub fn Sky.light(self, at: Vec2) -> Rgb {
  drifted = at - vec2(2.2, 0.5) * @time
  cloud = noise(drifted / 47) * 0.7 + noise(drifted / 17 + 5.3) * 0.3
  edge = mix(0.95, 0.42, @rain)
  sun = rgb(1.16, 1.1, 1).mix(rgb(1.04, 1.04, 1), @rain)
  sun.mix(rgb(0.76, 0.73, 0.74), smoothstep(edge - 0.06, edge + 0.14, cloud))
}

// How much of a detail this many plots wide to draw, which is none if it would only flicker.
pub fn Sky.shows(self, width: F32) -> F32 { smoothstep(1.2, 3.5, width / @pixel) }

// How much of a pixel a shape covers, if the pixel is this far outside its edge.
pub fn Sky.coverage(self, outside: F32) -> F32 { smoothstep(0.7, -0.7, outside / @pixel) }
