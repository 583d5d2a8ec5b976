// The buttons under the picture, and their keys.
import icons { Icon }
import widgets/shortcuts { Command, Listener }
import ./tools { Tool }

live commands = Tool.all.map(tool => Command { id: tool, label: tool.label, keys: key_of(tool) })
pub var has_cramps = true
var listener = Listener()

fn key_of(tool: Tool) -> Text { tool.name.first_bytes(1) }

pub fn press_key(event: KeyEvent) {
  if @listener.press(event, @commands) is some(tool) { tools.pick(tool) }
}

pub view Toolbar() {
  <div class="toolbar">
    <div class="segmented" role="group" aria-label="Tools">
      for tool in Tool.all {
        <button
          aria-pressed={tools.tool == tool}
          data-tip={tool.label}
          data-tip-keys={key_of(tool).upper_ascii()}
          on.click={tools.pick(tool)}
        >
          <ToolIcon tool={tool}/>
          {tool.label}
        </button>
      }
    </div>
    <p class="hint muted">{tools.tool.hint}</p>
    <label data-tip="Parts of the tissue work by themselves now and then">
      <input type="checkbox" role="switch" checked={edit @has_cramps}/>
      "Cramps"
    </label>
  </div>
}

view ToolIcon(tool: Tool) {
  match tool {
    :work => <Icon name={icons.flame}/>
    :rest => <Icon name={icons.moon}/>
    :pinch => <Icon name={icons.chevrons_right_left}/>
    :bypass => <Icon name={icons.spline}/>
    :look => <Icon name={icons.microscope}/>
  }
}
