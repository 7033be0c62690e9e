// The year, and the buttons that set how fast time passes.
import icons { Icon }
import ./controls { Pace }

pub view ClockBar(year: Size) {
  <div class="bar clock" role="group" aria-label="Time">
    <strong class="year">"Year {year}"</strong>
    <PaceButton pace={:paused} label="Pause"><Icon name={icons.pause}/></PaceButton>
    <PaceButton pace={:steady} label="Play"><Icon name={icons.play}/></PaceButton>
    <PaceButton pace={:fast} label="Fast forward"><Icon name={icons.fast_forward}/></PaceButton>
  </div>
}

view PaceButton(pace: Pace, label: Str, children: view()) {
  <button
    class="ghost icon"
    aria-label={label}
    data-tip={label}
    aria-pressed={controls.pace == pace}
    on.click={controls.set_pace(pace)}
  >
    children()
  </button>
}
