// The plain as it's seen from the air. All of this can be made again from the Study, if the GPU is
// lost.
import browser
import gpu
import graphics { Frame, RenderPass }
import shading { Camera2d, srgb }
import ./controls { Showing }
import ./crust
import ./earthworks { Earthwork }
import ./fields { Fields, plain_size }
import ./goats
import ./herd { Goat }
import ./marker { Marker }
import ./raindrops { Drop }
import ./rivulets { Glint }
import ./shrubs { Shrub }
import ./sky { Sky }
import ./soil_map
import ./study { Ending, Study }
import ./tints
import ./tufts { Tuft }
import ./world { Sight }

const margin_color = srgb(0x15100c)

// `soil_shown` runs from 0 to 1 as the map of soil water fades in. `start` is the picture as
// it was when an experiment began, unless that was on another GPU.
pub type Scene {
  mine: Picture,
  control: Picture? = none,
  start: Picture? = none,
  changes: gpu.Buffer<u32>? = none,
  drops: gpu.Buffer<Drop>,
  soil_shown: F32 = 0,
}

// What's drawn of one plain. Its plants remember the days that they've been through.
type Picture {
  fields: Fields,
  tufts: gpu.Buffer<Tuft>,
  shrubs: gpu.Buffer<Shrub>,
  glints: gpu.Buffer<Glint>,
  earthworks: List<Earthwork> = [],
  goats: List<Goat> = [],
  day: Size = 0,
  time: F64 = 0.0,
  rain: F32 = 0,
}

pub fn Scene.new() -> Scene { Scene { mine: Picture(), drops: raindrops.new() } }

fn Picture.new() -> Picture {
  Picture { fields: Fields(), tufts: tufts.new(), shrubs: shrubs.new(), glints: rivulets.new() }
}

// A copy of the plants, the glints and the clouds. The rest comes when it next follows a plain.
fn Picture.twin(self) -> Picture {
  Picture {
    fields: Fields(),
    tufts: @tufts,
    shrubs: @shrubs,
    glints: @glints,
    day: @day,
    time: @time,
  }
}

pub fn Scene.start_experiment(edit self) { (@control, @start) = (@mine.twin(), @mine.twin()) }

pub fn Scene.end_experiment(edit self, ending: Ending) {
  @control = none
  start = @start.take()
  if ending == :go_back { @mine = start else Picture() }
}

// Brings the scene up to date with a world that has run on for this long. Both plains are followed,
// so that either can be shown at once.
pub fn Scene.follow(edit self, study: Study, seconds: F64) {
  @mine.follow(study.sight(), seconds)
  if study.sight_of_control() is some(sight) {
    // A scene that's made after a lost GPU didn't see the experiment start, so it has no control.
    if @control is none { @control = Picture() }
    if edit @control is some(picture) { picture.follow(sight, seconds) }
  }
}

fn Picture.follow(edit self, sight: Sight, seconds: F64) {
  @time += seconds
  @fields.update(sight.samples)
  @earthworks = sight.hollows.map(earthworks.of)
  @goats = sight.goats

  // A new picture is many days behind, so its plants are full grown at once.
  days = F32(sight.day - @day)
  @day = sight.day
  tufts.follow(edit @tufts, @fields, days)
  shrubs.follow(edit @shrubs, @fields, days)

  conditions = sight.conditions
  rivulets.follow(edit @glints, @fields, F32(conditions.slope) / 100, u32.wrap(@day), days)
  @rain = F32(conditions.rainfall) / 1000
}

// Takes the plots that are gained and lost, or none if they aren't to be tinted.
pub fn Scene.tint(edit self, changes: List<u32>?) {
  @changes = changes.map(plots => gpu.Buffer.of(plots))
}

pub fn Scene.fade_soil_map(edit self, is_wanted: Bool, seconds: F64) {
  @soil_shown = shading.saturate(@soil_shown + F32(seconds) * (if is_wanted { 4 } else { -4 }))
}

// The layers are drawn from the ground up.
pub fn Scene.draw(
  self,
  canvas: HTMLCanvasElement,
  showing: Showing,
  camera: Camera2d,
  marker: Marker?,
) {
  picture = if showing == :control and @control is some(control) { control } else { @mine }
  frame = Frame.new(canvas)
  sky = Sky {
    time: F32(picture.time),
    rain: picture.rain,
    pixel: camera.size.y / F32(frame.height),
  }

  (left, right) = span_of_plain(camera.top_left.x, camera.size.x, plain_size.x, frame.width)
  (top, bottom) = span_of_plain(camera.top_left.y, camera.size.y, plain_size.y, frame.height)
  frame.render_to_screen(margin_color, (edit pass) => {
    pass.camera = camera
    pass.set_scissor(left, top, right - left, bottom - top)
    picture.draw_ground(edit pass, sky)
    picture.draw_tufts(edit pass, sky)

    // The hollows are drawn over the grass, so that they can be found once it has filled them.
    picture.draw_earthworks(edit pass, sky)
    picture.draw_shrubs(edit pass, sky)
    if @soil_shown > 0 { picture.draw_soil_map(edit pass, sky, @soil_shown) }
    if @changes is some(changes) { draw_tints(edit pass, changes) }
    picture.draw_goats(edit pass, sky)
    @draw_rain(edit pass, sky, camera)
    if marker is some(shown) { draw_marker(edit pass, shown, sky) }
  })
}

// The pixels where the plain begins and ends, along one side of a picture that shows `shown` plots
// from `first` on.
fn span_of_plain(first: F32, shown: F32, plots: F32, pixels: Size) -> (Size, Size) {
  scale = F32(pixels) / shown
  (
    (-first * scale).round().to_int_clamped(0, pixels),
    ((plots - first) * scale).round().to_int_clamped(0, pixels),
  )
}

fn Picture.draw_ground(self, edit pass: RenderPass, sky: Sky) {
  pass.fill(
    pixel => crust.color_at(pixel.position_2d(), @fields, sky) * sky.light(pixel.position_2d())
  )
  pass.draw_quads(
    @glints,
    :alpha,
    glint => glint.quad(),
    (pixel, glint) => glint.color_at(pixel, sky),
  )
}

fn Picture.draw_tufts(self, edit pass: RenderPass, sky: Sky) {
  pass.draw_quads(
    @tufts,
    :alpha,
    tuft => tuft.quad(sky),
    (pixel, tuft) => tuft.color_at(pixel, sky),
  )
}

fn Picture.draw_earthworks(self, edit pass: RenderPass, sky: Sky) {
  pass.draw_quads(
    gpu.Buffer.of(@earthworks),
    :alpha,
    work => work.quad(),
    (pixel, work) => work.color_at(pixel, @fields, sky),
  )
}

fn Picture.draw_shrubs(self, edit pass: RenderPass, sky: Sky) {
  pass.draw_quads(
    @shrubs,
    :alpha,
    shrub => shrub.shadow_quad(),
    (pixel, shrub) => shrub.shadow_at(pixel),
  )
  pass.draw_quads(
    @shrubs,
    :alpha,
    shrub => shrub.quad(),
    (pixel, shrub) => shrub.color_at(pixel, sky),
  )
}

fn Picture.draw_soil_map(self, edit pass: RenderPass, sky: Sky, opacity: F32) {
  pass.fill_with_alpha(
    :alpha,
    pixel => soil_map.color_at(pixel.position_2d(), @fields, sky).with_alpha(opacity * 0.96),
  )
}

fn draw_tints(edit pass: RenderPass, changes: gpu.Buffer<u32>) {
  pass.fill_with_alpha(:alpha, pixel => tints.color_at(pixel.position_2d(), changes))
}

fn Picture.draw_goats(self, edit pass: RenderPass, sky: Sky) {
  pass.draw_quads(
    gpu.Buffer.of(@goats),
    :alpha,
    goat => goats.quad(goat),
    (pixel, goat) => goats.color_at(goat, pixel, sky),
  )
}

fn Scene.draw_rain(self, edit pass: RenderPass, sky: Sky, camera: Camera2d) {
  pass.draw_quads(
    @drops,
    :alpha,
    drop => drop.quad(sky, camera),
    (pixel, drop) => drop.color_at(pixel, sky),
  )
}

fn draw_marker(edit pass: RenderPass, marker: Marker, sky: Sky) {
  pass.draw_quads(
    gpu.Buffer.of([marker]),
    :alpha,
    ring => ring.quad(),
    (pixel, ring) => ring.color_at(pixel, sky),
  )
}
