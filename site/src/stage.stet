// The canvas that the plain is drawn on, and the buttons that float over it.
import browser
import extra/zoomable/buttons
import ./clock_bar { ClockBar }
import ./controls
import ./keys
import ./map_switch { MapSwitch }
import ./navigation
import ./pinch
import ./plain_switch { PlainSwitch }
import ./play { Graphics }
import ./pointer
import ./ring
import ./tool_bar { ToolBar }
import ./world { Life }

pub view Stage() {
  <div
    class="stage"
    on.pointerdown={pinch.add_finger(event)}
    on.pointerup={pinch.remove_finger(event)}
    on.pointercancel={pinch.remove_finger(event)}
  >
    <canvas
      role="application"
      tabindex="0"
      class.movable={controls.tool == :move}
      aria-label="A dry plain from the air, with grass in bands that climb the slope"
      on.mount={await play.run(element)}
      on.pointerdown={pointer.press(event)}
      on.pointermove={pointer.move(event)}
      on.pointerup={pointer.lift(event)}
      on.pointercancel={pointer.cancel(event)}
      on.pointerleave={ring.hide()}
      on.contextmenu={event.prevent_default()}
      on.wheel.prevent={navigation.turn_wheel(event)}
      on.keydown={keys.press_on_plain(event)}
      on.keyup={keys.lift_on_plain(event)}
      on.blur={ring.hide()}
    ></canvas>
    if trouble(play.graphics_card) is some(words) {
      <p class="notice" role="alert">{words}</p>
    } else if controls.showing != :control
        and play.readings is some(readings)
        and advice(readings.life) is some(words) {
      <p class="notice" role="status">{words}</p>
    }
    if play.readings is some(readings) { <ClockBar year={readings.year}/> }
    <div class="switches">
      <MapSwitch/>
      if play.comparison is not none { <PlainSwitch/> }
    </div>
    <ToolBar/>
    <div class="zoom">
      <buttons.Buttons
        can_zoom_in={navigation.viewport.can_zoom_in()}
        can_zoom_out={navigation.viewport.can_zoom_out()}
        on.zoom={navigation.zoom_by(value)}
      />
    </div>
  </div>
}

table trouble(card: Graphics) -> Str? {
  :searching or :found(_) => none
  :missing                => "This page needs a browser that has WebGPU."
  :lost                   => "The browser has taken its GPU away. Your plain will carry on when that's back."
}

table advice(life: Life) -> Str? {
  :green   => none
  :dormant => "The grass has gone, and its seed is waiting for heavy rain. Sow in a hollow to wake it sooner."
  :sparse  => "Only a few blades of grass are left, and there's no seed. Sow some."
  :dead    => "There's no grass and no seed left, so rain alone can't bring it back. Sow some."
}
