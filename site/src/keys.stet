// The keyboard's shortcuts, and the sheet that lists them.
import widgets/dialog
import widgets/shortcuts { Command }
import ./controls
import ./play
import ./tools { Tool }

type Action = pick_up(Tool) | soil | next_plain | pause | fast | help

const commands: List<Command<Action>> = [
  Command { id: :pick_up(:graze), label: "Graze", keys: "g" },
  Command { id: :pick_up(:sow), label: "Sow", keys: "s" },
  Command { id: :pick_up(:dig), label: "Dig", keys: "d" },
  Command { id: :pick_up(:look), label: "Move about", keys: "m" },
  Command { id: :soil, label: "Show or hide the soil water", keys: "w" },
  Command { id: :next_plain, label: "In an experiment, switch the plain", keys: "c" },
  Command { id: :pause, label: "Pause or play", keys: "p" },
  Command { id: :fast, label: "Fast forward or play", keys: "f" },
  Command { id: :help, label: "List these keys", keys: "?" },
]

var listener = shortcuts.Listener()
var shows_sheet = false

pub fn press(event: KeyEvent) {
  if event.repeat { return }
  chosen = @listener.press(event, commands) else return
  match chosen {
    :pick_up(tool) => controls.pick_up(tool)
    :soil => controls.toggle_soil()
    :next_plain => if play.comparison is not none { controls.show_next() }
    :pause => controls.set_pace(if controls.pace == :paused { :steady } else { :paused })
    :fast => controls.set_pace(if controls.pace == :fast { :steady } else { :fast })
    :help => @shows_sheet = true
  }
}

pub view KeysButton() {
  <button class="link keys" on.click={@shows_sheet = true}>"Keyboard shortcuts"</button>
  if @shows_sheet {
    <dialog.Dialog aria-label="Keyboard shortcuts" on.close={@shows_sheet = false}>
      <shortcuts.Sheet commands={commands}/>
      <p>
        "Tab to the plain, move the ring with the arrows, and press Enter to use the tool there. "
        "With Move, the arrows move the view. To zoom, press +, - or 0."
      </p>
      <footer><button on.click={@shows_sheet = false}>"Close"</button></footer>
    </dialog.Dialog>
  }
}
