// The notebook's section that starts an experiment, measures it and ends it.
import browser
import widgets/dialog
import ./controls
import ./record
import ./record_chart { RecordChart }
import ./study { Comparison, Ending }

pub view ExperimentPanel(comparison: Comparison?) {
  var is_asking = false

  fn start_or_ask() {
    @is_asking = comparison is not none
    if comparison is none { controls.start_experiment() }
  }

  <section class="stack experiment" aria-label="Experiment">
    if comparison is some(now) {
      <Figures now={now}/>
      <RecordChart rows={now.rows}/>
    } else {
      <p>"What does your work change? Compare your plain with a copy that's left alone."</p>
    }
    <div class="row">
      if comparison is some(now) {
        <button on.click={Files.download(File([record.to_csv(now.rows)], "experiment.csv"))}>
          "Download"
        </button>
      }
      // One button starts and ends it, so that the keyboard's focus isn't lost in between.
      <button on.click={start_or_ask()}>
        if comparison is none { "Start an experiment" } else { "End the experiment" }
      </button>
    </div>
  </section>
  if @is_asking and comparison is not none { <EndDialog on.close={@is_asking = false}/> }
}

view Figures(now: Comparison) {
  <h2 class="reading">"Experiment" <span>"Day {now.days.with_commas()}"</span></h2>
  <dl>
    <div><dt><i class="mine"></i>"My cover"</dt><dd>{describe_cover(now.my_cover)}</dd></div>
    <div>
      <dt><i class="control"></i>"The control's cover"</dt>
      <dd>{describe_cover(now.control_cover)}</dd>
    </div>
    <div>
      <dt><i class="gained"></i>"Plots gained"</dt><dd>{now.tally.gained.with_commas()}</dd>
    </div>
    <div><dt><i class="lost"></i>"Plots lost"</dt><dd>{now.tally.lost.with_commas()}</dd></div>
  </dl>
}

// A cover is in tenths of a percent.
fn describe_cover(cover: Size) -> Text { "{cover / 10}.{cover % 10}%" }

view EndDialog(on.close) {
  fn end(ending: Ending) {
    controls.end_experiment(ending)
    on.close()
  }

  <dialog.Dialog class="ending" aria-label="How to end the experiment" on.close={on.close()}>
    <p>
      "Either ending drops the control and the record. "
      "Going back also undoes all that has happened since the start."
    </p>
    <footer>
      <button on.click={end(:keep_mine)}>"Keep my plain"</button>
      <button on.click={end(:go_back)}>"Go back to the start"</button>
      <button autofocus on.click={on.close()}>"Cancel"</button>
    </footer>
  </dialog.Dialog>
}
