// The page: the plain with its buttons over it, and the student's notebook beside it.
import site
import widgets/tooltips
import ./double_click
import ./experiment_panel { ExperimentPanel }
import ./keys { KeysButton }
import ./ledger_panel { LedgerPanel }
import ./play
import ./stage { Stage }
import ./study
import ./trace_panel { TracePanel }
import ./weather_panel { WeatherPanel }

const config = site.Config { wasm: ["site/src/study"] }

view Page() {
  // Every order reaches the world by way of `play.run`, which has its own claim.
  claim never uses study.Study.obey except [play.run]
  claim never uses study.Study.start_experiment except [play.run]
  claim never uses study.Study.end_experiment except [play.run]

  <main
    class="dark"
    on.keydown={keys.press(event)}
    on.pointerdown={double_click.press(event)}
    on.pointerup={double_click.lift(event)}
  >
    <Stage/>
    <aside class="notebook">
      <hgroup>
        <h1>"Stripes of Thirsty Grass"</h1>
        <p>
          "Rain slides off the bare crust and sinks in beside roots, so each clump feeds itself and starves the ground below."
        </p>
      </hgroup>
      if play.readings is some(readings) {
        <WeatherPanel obeyed={readings.aim}/>
        <TracePanel chart={readings.chart} drought={readings.drought}/>
        <ExperimentPanel comparison={play.comparison}/>
        <LedgerPanel
          ledger={readings.ledger}
          days_counted={readings.days_counted}
          control={play.comparison?.control_ledger}
        />
      }
      <KeysButton/>
    </aside>
    <tooltips.Tooltips/>
  </main>
}
