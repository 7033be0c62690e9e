// A map of the water in the soil, which can be laid over the picture. It outlines the grass, to
// show how the two line up, and has the land's contours.
import shading { Rgb, Vec2, fract, smoothstep, srgb, vec2 }
import ./fields { Fields }
import ./land
import ./sky { Sky }

// The legend in style.css has the same colors, at 0, 10, 20 and 30 mm.
const parched = srgb(0x2a1712)
const dry = srgb(0x4b3a5c)
const moist = srgb(0x2596b0)
const soaked = srgb(0xdcfaf4)

const outline = srgb(0xc4f06a)
const contour = srgb(0xf1e4cb)
const contour_spacing = 8

pub fn color_at(at: Vec2, fields: Fields, sky: Sky) -> Rgb {
  color_of_soil(fields.at(at).soil)
    .mix(contour, on_contour(at, sky) * 0.13)
    .mix(outline, on_edge_of_grass(at, fields, sky) * 0.9)
}

fn color_of_soil(millimeters: F32) -> Rgb {
  parched
    .mix(dry, smoothstep(0, 10, millimeters))
    .mix(moist, smoothstep(10, 20, millimeters))
    .mix(soaked, smoothstep(20, 30, millimeters))
}

// Both of these find the distance to a line, from how far a value is from the line's and how
// quickly it changes.

fn on_contour(at: Vec2, sky: Sky) -> F32 {
  from_level = (fract(land.height(at) / contour_spacing) - 0.5).abs() * contour_spacing
  sky.coverage(from_level / (land.downhill(at).length() + 0.001) - sky.pixel * 0.4)
}

fn on_edge_of_grass(at: Vec2, fields: Fields, sky: Sky) -> F32 {
  (east, south) = (vec2(0.5, 0), vec2(0, 0.5))
  thickening = vec2(
    fields.at(at + east).grass - fields.at(at - east).grass,
    fields.at(at + south).grass - fields.at(at - south).grass,
  )
  from_edge = (fields.at(at).grass - 1.03).abs() / (thickening.length() + 0.001)
  sky.coverage(from_edge - sky.pixel * 0.6)
}
