// The buttons that choose which plain is shown during an experiment, and the tints' legend.
import ./controls { Showing }

pub view PlainSwitch() {
  <div class="bar plain-switch">
    <div role="group" aria-label="Plain to show">
      for choice in Showing.all {
        <button
          class="ghost"
          aria-pressed={controls.showing == choice}
          on.click={controls.show(choice)}
        >
          {choice.label}
        </button>
      }
    </div>
    if controls.showing == :difference {
      <p class="tints">
        <span><i class="gained"></i>"Gained: grass only on mine"</span>
        <span><i class="lost"></i>"Lost: only on the control"</span>
      </p>
    }
  </div>
}
