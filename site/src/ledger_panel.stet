// Where all the rain has gone.
import ./ledger { Ledger }

table Place     | label: Str       | color: Literal {
  used          | "Used by plants" | "var(--grass)"
  evaporated    | "Evaporated"     | "var(--dust)"
  gone_downhill | "Gone downhill"  | "#7f8fd1"
  soil          | "In the soil"    | "#2fa39a"
  surface       | "On the surface" | "var(--water)"
}

fn Place.depth_in(self, ledger: Ledger) -> Size {
  match self {
    :used => ledger.used
    :evaporated => ledger.evaporated
    :gone_downhill => ledger.gone_downhill
    :soil => ledger.soil
    :surface => ledger.surface
  }
}

// Both plains have had the same rain, so the control's column needs no total of its own.
pub view LedgerPanel(ledger: Ledger, control: Ledger?) {
  <section class="stack ledger" aria-label="Where the rain has gone">
    <h2 class="reading">"All the rain so far" <span>"{ledger.rained.with_commas()} mm"</span></h2>
    <div class="shares" aria-hidden="true">
      for place in Place.all {
        <div style.flex-grow={place.depth_in(ledger)} style.background-color={place.color}></div>
      }
    </div>
    if control is not none {
      <p class="headings" aria-hidden="true"><span>"Mine"</span><span>"Control"</span></p>
    }
    <dl>
      for place in Place.all {
        <div>
          <dt><i style.background-color={place.color}></i>{place.label}</dt>
          <dd>"{place.depth_in(ledger).with_commas()} mm"</dd>
          if control is some(other) {
            <dd>
              "{place.depth_in(other).with_commas()} mm"
              <span class="sr-only">" on the control"</span>
            </dd>
          }
        </div>
      }
    </dl>
  </section>
}
