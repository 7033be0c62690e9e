// The page: the plain with its buttons over it, and the student's notebook beside it.
import browser
import site
import widgets/tooltips
import ./clock_bar { ClockBar }
import ./ledger_panel { LedgerPanel }
import ./play
import ./trace_panel { TracePanel }
import ./weather_panel { WeatherPanel }

const config = site.Config { wasm: ["site/src/world"] }

view Page() {
  <main class="dark">
    <div class="stage">
      <canvas
        role="img"
        aria-label="A dry plain from the air, with grass in bands that climb the slope"
        on.mount={await play.run(element)}
      ></canvas>
      if play.graphics_card == :missing {
        <p class="notice" role="alert">"This page needs a browser that has WebGPU."</p>
      }
      if play.readings is some(readings) { <ClockBar year={readings.year}/> }
    </div>
    <aside class="notebook">
      <hgroup>
        <h1>"Stripes of Thirsty Grass"</h1>
        <p>
          "Rain slides off the bare crust and sinks in beside roots, so each clump feeds itself and starves the ground below."
        </p>
      </hgroup>
      if play.readings is some(readings) {
        <WeatherPanel aim={readings.aim}/>
        <TracePanel chart={readings.chart} drought={readings.drought}/>
        <LedgerPanel ledger={readings.ledger}/>
      }
    </aside>
    <tooltips.Tooltips/>
  </main>
}
