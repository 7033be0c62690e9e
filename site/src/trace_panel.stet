// The chart of cover against rainfall, and the button that runs a drought to fill it in.
import ./climate { Phase }
import ./controls
import ./trace { Chart, Mark }
import ./trace_words { describe, finding, percent }

// The corners of the plotted area, in the chart's own units.
const left = 32.0
const right = 284.0
const top = 8.0
const bottom = 128.0

pub view TracePanel(chart: Chart, drought: Phase?) {
  <section class="stack trace" aria-label="Decline and recovery">
    <h2 class="reading">"Grass cover" <span>"{percent(chart.now.cover)}%"</span></h2>
    <svg viewBox="0 0 290 146" role="img" aria-label="Grass cover against rainfall">
      <Axes/>
      <polyline class="decline" points={points(chart.decline)}/>
      <polyline class="recovery" points={points(chart.recovery)}/>
      <circle cx={x_of(chart.now.rainfall)} cy={y_of(chart.now.cover)} r="3.5"/>
    </svg>
    <p class="finding">{finding(chart.widest_gap)}</p>
    // One button starts and stops it, so that the keyboard's focus isn't lost in between.
    <button
      class.primary={drought is none}
      on.click={controls.give(if drought is none { :start_drought } else { :stop_drought })}
    >
      if drought is some(phase) { "{describe(phase)} · Stop" } else { "Run a drought" }
    </button>
  </section>
}

view Axes() {
  <g class="axes">
    for cover in [0, 500, 1000] {
      <line x1={left} x2={right} y1={y_of(cover)} y2={y_of(cover)}/>
      <text x={left - 5.0} y={y_of(cover) + 3.5} text-anchor="end">"{percent(cover)}%"</text>
    }
    for rainfall in [0, 250, 500, 750] {
      <text x={x_of(rainfall)} y={bottom + 15.0} text-anchor="middle">"{rainfall}"</text>
    }
    <text x={right} y={bottom + 15.0} text-anchor="end">"mm"</text>
    <text class="decline" x={left + 4.0} y={top + 15.0}>"← Decline"</text>
    <text class="recovery" x={left + 4.0} y={top + 29.0}>"→ Recovery"</text>
  </g>
}

fn x_of(rainfall: Int) -> F64 { left + (right - left) * F64(rainfall) / 1000.0 }

fn y_of(cover: Int) -> F64 { bottom - (bottom - top) * F64(cover) / 1000.0 }

fn points(marks: [Mark]) -> Text {
  marks.map(mark => "{x_of(mark.rainfall).to_fixed(1)},{y_of(mark.cover).to_fixed(1)}").join(" ")
}

expect points([Mark { rainfall: 0, cover: 0 }, Mark { rainfall: 500, cover: 1000 }])
  == "32.0,128.0 158.0,8.0"
