// All that lives and changes in the world. It knows nothing of the page or the GPU. It runs as
// Wasm, which is several times faster here than JavaScript, so the page only calls what's exported.
import shading { Vec2, fract, noise, step }
import ./land { whole_plain }
import ./plain { Conditions, Plain }
import ./samples
import ./sward

const opening = Conditions { rainfall: 640, slope: 75 }

// Runoff would leave the top of the slope too dry for seed, so the world begins with a soaking.
const soaking = Conditions { rainfall: 800, slope: 20 }

pub unique type World { plain: Plain, conditions: Conditions = opening }

// Bands take years to line up by themselves, so the first seed is sown along the contours. The
// grass then grows from it by the usual rules, before anyone is watching.
export fn World.new() -> World {
  var plain = Plain(whole_plain)
  for plot in 0..whole_plain.size() {
    if is_sown_first(land.center_of(whole_plain, plot)) { plain.sow(plot, sward.most_seeds) }
  }

  for _ in 0..100 { plain.pass_day(soaking) }
  for _ in 0..265 { plain.pass_day(opening) }
  World { plain }
}

// The level shelf is sown in clumps. Some of the bands are half a step out, so that they fork.
fn is_sown_first(at: Vec2) -> Bool {
  if land.downhill(at).length() < 0.55 { return noise(at / 4.2) > 0.6 }
  offset = noise(at / 19 + 4.1) * 1.1 + step(0.55, noise(at / 34 + 2.2)) * 0.5
  fract(land.height(at) / 13.5 + offset) < 0.3
}

export fn World.pass_day(edit self) { @plain.pass_day(@conditions) }

export fn World.samples(self) -> List<u32> { samples.pack_all(@plain) }

export fn World.day(self) -> Size { @plain.day }

export fn World.conditions(self) -> Conditions { @conditions }
