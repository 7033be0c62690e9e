// The buttons that choose a tool, and a line on how to use the chosen one.
import icons { Icon }
import ./controls
import ./refusal
import ./tools { Tool }

// The line over the tools.
live line: Str = match controls.showing {
  :control => "The control is left alone."
  _ if refusal.is_being_told => refusal.words
  else => controls.tool.hint
}

pub view ToolBar() {
  <div class="tools">
    <p class="hint" aria-live="polite">{@line}</p>
    <div class="bar" role="group" aria-label="Tools">
      for tool in Tool.all {
        <button
          class="ghost"
          aria-pressed={controls.tool == tool}
          on.click={controls.pick_up(tool)}
        >
          match tool {
            :graze => <Icon name={icons.scissors}/>
            :sow => <Icon name={icons.sprout}/>
            :dig => <Icon name={icons.shovel}/>
            :move => <Icon name={icons.hand}/>
          }
          {tool.label}
        </button>
      }
    </div>
  </div>
}
