// The crescent-shaped hollows that the student digs. A hollow's horns point uphill, so that runoff
// flows in between them, and the earth that's dug out is banked along its lower rim.
import shading { Vec2, vec2 }
import ./grid { Grid }
import ./land
import ./water { millimeter }

pub const radius: F32 = 5.5

// A hollow silts up by a millimeter every ten days, so it lasts about eight years.
pub const depth_when_dug = 300 * millimeter
const silt_in_a_day = 100

// `facing` is a unit vector that points downhill.
pub data Hollow { center: Vec2, facing: Vec2, depth: Size = depth_when_dug }

// On the level shelf there's hardly any downhill, so a hollow there faces south.
fn Hollow.new(center: Vec2) -> Hollow {
  Hollow { center, facing: (land.downhill(center) + vec2(0, 0.3)).normalize_or_zero() }
}

// The crescent is a disc with a larger one taken out of its uphill side. This is how far a place is
// outside it, and is negative inside.
pub fn outside_crescent(from_center: Vec2, facing: Vec2) -> F32 {
  max(
    outside_rim(from_center, facing),
    radius * 1.12 - (from_center + facing * (radius * 1.08)).length(),
  )
}

pub fn outside_rim(from_center: Vec2, facing: Vec2) -> F32 {
  (from_center + facing * (radius * 0.55)).length() - radius
}

// `depths` has the depth of each plot, which is 0 outside the hollows.
pub type Hollows { pub readonly all: List<Hollow> = [], pub readonly depths: List<Size> }

pub fn Hollows.new(plots: Size) -> Hollows { Hollows { depths: List.filled(plots, 0) } }

// Whether every earlier hollow is here just as it was, unless it shares a plot with one that's dug
// at this place.
pub spec fn Hollows.are_spared_by_dig(self, grid: Grid, place: Vec2, earlier: Hollows) -> Bool {
  every hollow in earlier.all {
    (any kept in @all { identical(kept, hollow) })
      or any plot in hollow.plots(grid) { Hollow(place).plots(grid).has(plot) }
  }
}

// Each hollow needs ground to catch runoff from, so none is dug near one that's still deep.
pub fn Hollows.is_too_close(self, place: Vec2) -> Bool {
  @all.any(hollow => hollow.crowds(place) and hollow.depth > depth_when_dug / 2)
}

// Digs a hollow, and returns its plots. There are none if it's off the plain or too close to
// another. It takes the place of any older ones that it both crowds and cuts into.
pub fn Hollows.dig(edit self, grid: Grid, center: Vec2) -> List<Size> {
  claim every plot in result { (land.center_of(grid, plot) - center).length() <= 9 }
  claim @are_spared_by_dig(grid, center, old self)

  if land.plots_within(grid, center, 1).is_empty() { return [] }
  if @is_too_close(center) { return [] }

  hollow = Hollow(center)
  plots = hollow.plots(grid)
  @all.retain(
    other => not (other.crowds(center) and other.plots(grid).any(plot => plots.has(plot)))
  )
  @all.push(hollow)
  @lay_out(grid)
  plots
}

// Two hollows may share a plot at their horns. It gets the depth of the later one, which is deeper.
fn Hollows.lay_out(edit self, grid: Grid) {
  @depths.fill(0)
  for hollow in @all {
    for plot in hollow.plots(grid) { @depths[plot] = hollow.depth }
  }
}

fn Hollow.crowds(self, place: Vec2) -> Bool { (@center - place).length() < radius * 2.1 }

fn Hollow.plots(self, grid: Grid) -> List<Size> {
  land.plots_within(grid, @center, radius * 1.5)
    .filter(plot => outside_crescent(land.center_of(grid, plot) - @center, @facing) < 0.2)
}

pub fn Hollows.silt_up(edit self) {
  if @all.is_empty() { return }
  for edit depth in @depths { depth = max(depth - silt_in_a_day, 0) }
  for edit hollow in @all { hollow.depth = max(hollow.depth - silt_in_a_day, 0) }
  @all.retain(hollow => hollow.depth > 0)
}
