// The buttons that choose which plain is shown during an experiment.
import ./controls { Showing }

pub view PlainSwitch() {
  <div class="bar plain-switch">
    <div role="group" aria-label="Plain to show">
      for choice in Showing.all {
        <button
          class="ghost"
          aria-pressed={controls.showing == choice}
          on.click={controls.show(choice)}
        >
          {choice.label}
        </button>
      }
    </div>
  </div>
}
