// The controls for the rain and the slope.
import ./controls
import ./plain { Conditions }
import ./runoff { Rainfall, Slope }

table Pattern | label: Str | rainfall: Rainfall | slope: Slope {
  spots       | "Spots"    | 380                | 0
  maze        | "Maze"     | 670                | 0
  gaps        | "Gaps"     | 810                | 0
  bands       | "Bands"    | 640                | 75
}

pub view WeatherPanel(obeyed: Conditions) {
  live aim = controls.aim_as_ordered(obeyed)

  <section class="stack" aria-label="Weather">
    <label>
      <span class="reading">"Rainfall" <output>"{@aim.rainfall} mm a year"</output></span>
      <input
        type="range"
        aria-label="Rainfall"
        min="0"
        max="1000"
        step="10"
        value={@aim.rainfall}
        on.input={controls.give(:set_rainfall(value))}
      />
    </label>
    <label>
      <span class="reading">"Slope" <output>{describe(@aim.slope)}</output></span>
      <input
        type="range"
        aria-label="Slope"
        min="0"
        max="100"
        step="5"
        value={@aim.slope}
        on.input={controls.give(:set_slope(value))}
      />
    </label>
    <div class="segmented" role="group" aria-label="Conditions that make a pattern">
      for pattern in Pattern.all {
        <button
          aria-pressed={@aim.rainfall == pattern.rainfall and @aim.slope == pattern.slope}
          on.click={choose(pattern)}
        >
          {pattern.label}
        </button>
      }
    </div>
  </section>
}

fn choose(pattern: Pattern) {
  controls.give(:set_rainfall(pattern.rainfall))
  controls.give(:set_slope(pattern.slope))
}

fn describe(slope: Slope) -> Text {
  if slope == 0 { "level" } else { "{runoff.fall_in_percent(slope)}%" }
}
