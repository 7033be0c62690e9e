// Helpers for the tests that open the page and look at its picture.
import shading { Rgba, Vec2, vec2 }
import test_tabs { BoundingBox, BrowserTab, TestColor, css, open_blank_tab, wait }
import ./fields { plain_size }
import ./land { whole_plain }
import ./samples { Sample }
import ./world { World }

// The usual window gives the canvas the plain's own shape, so it shows all, at five pixels a plot.
// A page that opens paused is on the opening's first day. The GPU is drawn in software, so nothing
// is drawn until a test calls `look`.
pub fn open_page(
  width: Size = 1170,
  height: Size = 560,
  is_paused: Bool = false,
  has_touch_screen: Bool = false,
  has_gpu: Bool = true,
) -> BrowserTab {
  tab = open_blank_tab()
  if has_gpu { tab.add_gpu() }
  if has_touch_screen { tab.add_touch_screen() }
  tab.resize(width, height)
  tab.visit("/")
  if has_gpu { tab.set_gpu_drawing(false) }
  if is_paused { tab.click("Pause") }
  wait(50ms)
  tab
}

// Frames come at fixed times, so two tabs get the same ones only if they open on the same beat.
pub fn wait_for_beat() { wait(Duration.from_ms(2000 - Clock.now().ms() % 2000)) }

// Long enough for the world to obey, and for the page to show it. That's two frames at the usual
// rate.
pub fn wait_for_frame() { wait(34ms) }

pub fn look(tab: BrowserTab) {
  tab.set_gpu_drawing(true)
  wait_for_frame()
  tab.set_gpu_drawing(false)
}

// From the top left corner of the canvas, unless a helper names something else.
pub type Pixel = (F64, F64)

// Where a place on the plain is drawn, in a view that shows all. A test of any other view has to
// give its own pixels.
pub fn on_canvas(tab: BrowserTab, place: Vec2) -> Pixel {
  expect tab.is_disabled("Show all")
  (canvas, plain) = (tab.bounding_box(css("canvas")), plain_size.to_f64())
  scale = min(canvas.width / plain.x, canvas.height / plain.y)
  (
    (canvas.width - plain.x * scale) / 2.0 + F64(place.x) * scale,
    (canvas.height - plain.y * scale) / 2.0 + F64(place.y) * scale,
  )
}

pub fn color_of(tab: BrowserTab, place: Vec2) -> TestColor {
  (x, y) = on_canvas(tab, place)
  tab.color_at(css("canvas"), x, y)
}

// The colors of a row of pixels, going east.
pub fn colors_from(tab: BrowserTab, first: Pixel, pixels: Size) -> List<TestColor> {
  List.filled_by(pixels, k => tab.color_at(css("canvas"), first.0 + F64(k), first.1))
}

pub fn colors_along(tab: BrowserTab, from: Vec2, pixels: Size = 150) -> List<TestColor> {
  colors_from(tab, on_canvas(tab, from), pixels)
}

pub fn is_green(color: TestColor) -> Bool { color.g > color.r and color.g > color.b + 15 }

pub fn is_earth(color: TestColor) -> Bool { color.r > 130 and color.r > color.g > color.b }

pub fn is_water(color: TestColor) -> Bool { color.b > color.r + 8 and color.b > 120 }

// The places in the opening world that meet a condition.
pub fn every_place_where(is_wanted: fn(Sample) -> Bool) -> List<Vec2> {
  var places = List<Vec2>()
  for plot, packed in World().samples() {
    if is_wanted(samples.unpack(Rgba.from_bytes(packed))) {
      places.push(land.center_of(whole_plain, plot))
    }
  }

  places
}

// Twenty of those, from all over the plain.
pub fn places_where(is_wanted: fn(Sample) -> Bool) -> List<Vec2> {
  places = every_place_where(is_wanted)
  List.filled_by(20, k => places[(2 * k + 1) * places.size / 40])
}

// Lets about this many days pass, in as few frames as the page allows.
pub fn pass_days(tab: BrowserTab, days: Size) {
  tab.click("Fast forward")
  tab.set_frame_rate(40)
  wait(25ms * (days / 6))
  tab.set_frame_rate(60)
  tab.click("Play")
}

pub fn point_at(tab: BrowserTab, place: Vec2) {
  (x, y) = on_canvas(tab, place)
  tab.point_at(css("canvas"), x, y)
}

pub type Hand = mouse | finger

// Presses a pixel of the canvas, or of the element `on`, and lets go.
pub fn Hand.press(
  self,
  tab: BrowserTab,
  at: Pixel,
  on: Str? = none,
  hold: Duration? = none,
  drag_to: Pixel? = none,
) {
  target = on else css("canvas")
  match self {
    :mouse => {
      tab.point_at(target, at.0, at.1)
      tab.pointer_down()
      if hold is some(time) { wait(time) }
      if drag_to is some((x, y)) { tab.point_at(target, x, y) }
      tab.pointer_up()
    }
    :finger => {
      tab.finger_down(target, at.0, at.1)
      if hold is some(time) { wait(time) }
      if drag_to is some((x, y)) { tab.finger_move(target, x, y) }
      tab.finger_up()
    }
  }
}

// Clicks a place with a tool, and then takes the mouse away so that its ring isn't in the picture.
pub fn use_tool(tab: BrowserTab, tool: Str, place: Vec2) {
  tab.click(tool)
  Hand.mouse.press(tab, on_canvas(tab, place))
  tab.hover(tool)
}

// Four rows of five, which are too far apart for one hollow to crowd another.
pub fn twenty_places() -> List<Vec2> {
  List.filled_by(20, k => vec2(F32(20 + 30 * (k % 5)), F32(30 + 20 * (k / 5))))
}

pub fn dig_twenty(tab: BrowserTab) {
  for place in twenty_places() { use_tool(tab, "Dig", place) }
}

// Presses a button, and gives the world a frame to obey.
pub fn order(tab: BrowserTab, button: Str) {
  tab.click(button)
  wait_for_frame()
}

pub fn end_experiment(tab: BrowserTab, answer: Str) {
  tab.click("End the experiment")
  order(tab, answer)
}

fn day_in(tab: BrowserTab, section: Str) -> Int {
  heading = tab.texts(css(".{section} h2"))[0].replace(",", "")
  heading.words().list().filter_map(word => word.to_int()).first() else panic("it gives a day")
}

// Plays until this section's heading gives exactly this day, and pauses.
pub fn play_until(tab: BrowserTab, day: Size, section: Str = "experiment") {
  while day_in(tab, section) < day {
    left = day - day_in(tab, section)
    if left > 30 { pass_days(tab, left - 20) } else { tab.click("Play") }
    wait(Duration.from_ms(if left > 30 { 0 } else { max(left - 2, 1) * 16 }))
    order(tab, "Pause")
  }

  expect day_in(tab, section) == day
}

// The day, my cover and the control's, and the plots gained and lost.
pub fn experiment_figures(tab: BrowserTab) -> List<Text> {
  tab.texts(css(".experiment :is(h2 span, dd)"))
}

pub const opening_question =
  "Lower the rain and then raise it. Does the grass come back the way that it went?"

// The points of a line of the trace, or of the record's chart.
pub fn drawn(tab: BrowserTab, line: Str) -> List<Text> {
  drawing = tab.attribute(css("polyline.{line}"), "points") else panic("the line is on the page")
  drawing.words().list().map(point => "{point}")
}

pub fn middle(box: BoundingBox) -> Pixel { (box.x + box.width / 2.0, box.y + box.height / 2.0) }
