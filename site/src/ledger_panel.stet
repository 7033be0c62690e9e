// Where the rain has gone, and the buttons that start and stop a count of it.
import ./controls
import ./ledger { Ledger }

table Place     | label: Str       | color: Literal {
  used          | "Used by plants" | "var(--grass)"
  evaporated    | "Evaporated"     | "var(--dust)"
  gone_downhill | "Gone downhill"  | "#7f8fd1"
  soil          | "In the soil"    | "#2fa39a"
  surface       | "On the surface" | "var(--water)"
}

fn Place.depth_in(self, ledger: Ledger) -> Int {
  match self {
    :used => ledger.used
    :evaporated => ledger.evaporated
    :gone_downhill => ledger.gone_downhill
    :soil => ledger.soil
    :surface => ledger.surface
  }
}

// Both plains have had the same rain, so the control's column needs no total of its own.
pub view LedgerPanel(ledger: Ledger, days_counted: Size?, control: Ledger?) {
  <section class="stack ledger" aria-label="Where the rain has gone">
    <h2 class="reading">
      match days_counted {
        some(days) => "Rain over {days.with_noun("day")}"
        none => "All the rain so far"
      }
      <span>"{ledger.rained.with_commas()} mm"</span>
    </h2>
    <div class="shares" aria-hidden="true">
      for place in Place.all {
        depth = place.depth_in(ledger)
        if days_counted is none or depth > 0 {
          <div style.flex-grow={depth} style.background-color={place.color}></div>
        }
      }
    </div>
    if control is not none {
      <p class="headings" aria-hidden="true"><span>"Mine"</span><span>"Control"</span></p>
    }
    <dl>
      for place in Place.all {
        <div>
          <dt><i style.background-color={place.color}></i>{place.label}</dt>
          <dd>"{place.depth_in(ledger).with_commas()} mm"</dd>
          if control is some(other) {
            <dd>
              "{place.depth_in(other).with_commas()} mm"
              <span class="sr-only">" on the control"</span>
            </dd>
          }
        </div>
      }
    </dl>
    <CountButtons is_counting={days_counted is not none}/>
  </section>
}

view CountButtons(is_counting: Bool) {
  // "Stop counting" is about to go, and would take the keyboard's focus with it.
  fn stop() {
    controls.give(:stop_count)
    Window.focus("count-from-now")
  }

  <div class="row">
    <button id="count-from-now" on.click={controls.give(:start_count)}>"Count from now"</button>
    if is_counting { <button on.click={stop()}>"Stop counting"</button> }
  </div>
  if is_counting {
    <p>"A minus means that the soil or the surface holds less than when the count began."</p>
  }
}
