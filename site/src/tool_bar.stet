// The buttons that choose a tool, and a line on how to use the chosen one.
import icons { Icon }
import ./controls
import ./tools { Tool }

pub view ToolBar() {
  <div class="tools">
    <p class="hint" aria-live="polite">{controls.hint}</p>
    <div class="bar" role="group" aria-label="Tools">
      for tool in Tool.all {
        <button
          class="ghost"
          aria-pressed={controls.tool == tool}
          on.click={controls.pick_up(tool)}
        >
          match tool {
            :graze => <Icon name={icons.scissors}/>
            :sow => <Icon name={icons.sprout}/>
            :dig => <Icon name={icons.shovel}/>
            :look => <Icon name={icons.hand}/>
          }
          {tool.label}
        </button>
      }
    </div>
  </div>
}
