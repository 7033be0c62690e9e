// The keyboard's shortcuts, the keys that work on the plain, and the sheet that lists them.
import extra/gestures
import widgets/dialog
import widgets/shortcuts { Command }
import ./controls
import ./navigation
import ./play
import ./pointer
import ./ring
import ./tools { Tool }

type Action = pick_up(Tool) | soil | next_plain | pause | fast | help

const commands: List<Command<Action>> = [
  Command { id: :pick_up(:graze), label: "Graze", keys: "g" },
  Command { id: :pick_up(:sow), label: "Sow", keys: "s" },
  Command { id: :pick_up(:dig), label: "Dig", keys: "d" },
  Command { id: :pick_up(:move), label: "Move about", keys: "m" },
  Command { id: :soil, label: "Show or hide the soil water", keys: "w" },
  Command { id: :next_plain, label: "In an experiment, switch the plain", keys: "c" },
  Command { id: :pause, label: "Pause or play", keys: "p" },
  Command { id: :fast, label: "Fast forward or play", keys: "f" },
  Command { id: :help, label: "List these keys", keys: "?" },
]

// An arrow moves the ring by this share of what it would move the view.
const share_of_a_pan = 0.25

var listener = shortcuts.Listener()
var shows_sheet = false

pub fn press(event: KeyEvent) {
  if event.repeat { return }
  chosen = @listener.press(event, commands) else return
  match chosen {
    :pick_up(tool) => controls.pick_up(tool)
    :soil => controls.toggle_soil()
    :next_plain => if play.comparison is not none { controls.show_next() }
    :pause => controls.set_pace(if controls.pace == :paused { :steady } else { :paused })
    :fast => controls.set_pace(if controls.pace == :fast { :steady } else { :fast })
    :help => @shows_sheet = true
  }
}

// The arrows move the ring, and Enter uses the tool there. Move has no ring, so its arrows move the
// view.
pub fn press_on_plain(event: KeyEvent) {
  if event.key == "Enter" and ring.pixel is some((x, y)) { pointer.click_tool(x, y) }

  motion = gestures.key(event, navigation.viewport.width, navigation.viewport.height) else return
  event.prevent_default()
  if controls.tool == :move or motion.scale != 1.0 {
    navigation.follow(motion)
  } else {
    ring.nudge(-motion.dx * share_of_a_pan, -motion.dy * share_of_a_pan)
  }
}

// The ring appears when Tab brings the focus to the canvas, but not when a finger does.
pub fn lift_on_plain(event: KeyEvent) {
  if event.key == "Tab" { ring.nudge(0.0, 0.0) }
}

pub view KeysButton() {
  <button class="link keys" on.click={@shows_sheet = true}>"Keyboard shortcuts"</button>
  if @shows_sheet {
    <dialog.Dialog aria-label="Keyboard shortcuts" on.close={@shows_sheet = false}>
      <shortcuts.Sheet commands={commands}/>
      <p>
        "Tab to the plain, move the ring with the arrows, and press Enter to use the tool there. "
        "With Move, the arrows move the view. To zoom, press +, - or 0."
      </p>
      <footer><button on.click={@shows_sheet = false}>"Close"</button></footer>
    </dialog.Dialog>
  }
}
