// All that lives and changes in the world. It knows nothing of the page or the GPU. It runs as
// Wasm, which is several times faster here than JavaScript, so the page only calls what's exported.
import shading { Vec2, fract, noise }
import ./land { whole_plain }
import ./plain { Conditions, Plain }
import ./samples
import ./sward

const opening = Conditions { rainfall: 600, slope: 80 }

// Runoff would leave the top of the slope too dry for seed, so the world begins with a soaking.
const soaking = Conditions { rainfall: 900, slope: 15 }

pub unique type World { plain: Plain, conditions: Conditions = opening }

// Bands take years to line up by themselves, so the first seed is sown along the contours. The
// grass then grows from it by the usual rules, before anyone is watching.
export fn World.new() -> World {
  var plain = Plain(whole_plain)
  for plot in 0..whole_plain.size() {
    if is_sown_first(land.center_of(whole_plain, plot)) { plain.sow(plot, sward.most_seeds) }
  }

  for _ in 0..110 { plain.pass_day(soaking) }
  for _ in 0..170 { plain.pass_day(opening) }
  World { plain }
}

fn is_sown_first(at: Vec2) -> Bool {
  fract(land.height(at) / 12.5 + noise(at / 19 + 4.1) * 1.1) < 0.3
}

export fn World.pass_day(edit self) { @plain.pass_day(@conditions) }

export fn World.samples(self) -> List<u32> { samples.pack_all(@plain) }
