// A view from the air, for the tests that look for patterns. Each plot is green or bare.
import shading { Rgba }
import ./grid { Grid, Side }
import ./land { whole_plain }
import ./plain { Plain }
import ./samples
import ./sward
import ./world { World }

pub data Aerial { grid: Grid, is_green: List<Bool> }

pub fn Aerial.of_plain(plain: Plain) -> Aerial {
  Aerial { grid: plain.grid, is_green: plain.sward.grass.map(grass => grass >= sward.thick) }
}

// This goes by what the GPU is given to draw.
pub fn Aerial.of_world(world: World) -> Aerial {
  is_green = world.samples().map(packed => samples.unpack(Rgba.from_bytes(packed)).grass > 0.99)
  Aerial { grid: whole_plain, is_green }
}

fn Aerial.plots(self) -> List<Size> { List.filled_by(@grid.size(), plot => plot) }

// In tenths of a percent.
pub fn Aerial.cover(self) -> Size { @is_green.count(is_green => is_green) * 1000 / @grid.size() }

// The number of plots in each connected patch of grass, largest first.
pub fn Aerial.patches(self) -> List<Size> {
  var unseen = copy @is_green, sizes = List<Size>()
  for first in @plots() {
    var waiting: List<Size> = [first], size = 0
    while waiting.pop() is some(plot) {
      if not unseen[plot] { continue }
      unseen[plot] = false
      size += 1
      for side in Side.all { waiting.push(@grid.beside(plot, side)) }
    }

    if size > 0 { sizes.push(size) }
  }

  sizes.sorted().reversed()
}

// The same, of bare ground.
pub fn Aerial.gaps(self) -> List<Size> {
  Aerial { grid: @grid, is_green: @is_green.map(is_green => not is_green) }.patches()
}

// How many green plots have bare ground on this side.
pub fn Aerial.edges_facing(self, side: Side) -> Size {
  @plots().count(plot => @is_green[plot] and not @is_green[@grid.beside(plot, side)])
}

// How many plots have turned green since earlier, that then had grass on this side of them.
pub fn Aerial.greened_from(self, side: Side, earlier: Aerial) -> Size {
  @plots().count(
    plot => @is_green[plot]
      and not earlier.is_green[plot]
      and earlier.is_green[@grid.beside(plot, side)]
  )
}

test "patches and gaps are joined at their sides, and not at their corners" {
  rows = ["##..#", "..#.#", "##.##"]
  aerial = Aerial {
    grid: Grid { columns: 5, rows: 3 },
    is_green: rows.join("").bytes.map(c => c == '#'),
  }

  expect aerial.patches() == [4, 2, 2, 1] and aerial.gaps() == [3, 2, 1]
  expect (aerial.edges_facing(:north), aerial.edges_facing(:east)) == (4, 3)
}
