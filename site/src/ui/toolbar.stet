// The controls under the picture, and their keys.
import icons { Icon }
import widgets/dialog { Dialog }
import widgets/shortcuts { Command, Listener }
import ./guide { Guide }
import ./session
import ./tools { Tool }

type Action = pick(Tool) | pause | open_guide

pub var has_cramps = true
pub var is_paused = false

// Each body grows from its own seed, and starting over takes the next.
pub var seed = 1

var shows_guide = false
var listener = Listener()

live commands = Tool.all.map(command_for) + [
  Command { id: Action.pause, label: "Pause or play", keys: "k" },
  Command { id: Action.open_guide, label: "Things to try", keys: "?" },
]

fn command_for(tool: Tool) -> Command<Action> {
  Command { id: :pick(tool), label: tool.label, keys: tool.name.first_bytes(1) }
}

fn perform(chosen: Action) {
  match chosen {
    :pick(tool) => tools.pick(tool)
    :pause => @is_paused = not @is_paused
    :open_guide => @shows_guide = true
  }
}

pub fn press_key(event: KeyEvent) {
  if @listener.press(event, @commands) is some(chosen) and not event.repeat { perform(chosen) }
}

action start_over() {
  skip if running

  if not session.has_work_to_lose() or await may_clear_work() { grow_next_body() }
}

fn may_clear_work() -> Bool {
  await dialog.confirm(
    "Start over? This clears your pinches, bypasses, brushwork and readings.",
    accept: "Start over",
    decline: "Keep going",
    is_destructive: true,
  )
}

fn grow_next_body() { @seed += 1 }

pub view Toolbar() {
  <div class="toolbar">
    <div class="segmented" role="group" aria-label="Tools">
      for tool in Tool.all { <ToolButton tool={tool}/> }
    </div>
    <Settings/>
    <p class="hint">{tools.tool.hint}</p>
  </div>
  if @shows_guide {
    <Dialog class="guide" aria-label="Things to try" on.close={@shows_guide = false}>
      <Guide/>
      <shortcuts.Sheet commands={@commands}/>
      <button class="primary" on.click={@shows_guide = false}>"Close"</button>
    </Dialog>
  }
}

view ToolButton(tool: Tool) {
  <button
    aria-pressed={tools.tool == tool}
    data-tip={tool.label}
    data-tip-keys={command_for(tool).keys.upper_ascii()}
    on.click={perform(:pick(tool))}
  >
    match tool {
      :work => <Icon name={icons.flame}/>
      :rest => <Icon name={icons.moon}/>
      :pinch => <Icon name={icons.chevrons_right_left}/>
      :bypass => <Icon name={icons.spline}/>
      :look => <Icon name={icons.microscope}/>
      :measure => <Icon name={icons.gauge}/>
    }
    {tool.label}
  </button>
}

view Settings() {
  <div class="row">
    <label data-tip="Parts of the tissue work by themselves now and then">
      <input type="checkbox" role="switch" checked={edit @has_cramps}/>
      "Cramps"
    </label>
    <button class="ghost pause" on.click={perform(:pause)}>
      if @is_paused { "Play" } else { "Pause" }
    </button>
    <button class="ghost" on.click={start_over()}>"Start over"</button>
    <button class="ghost" on.click={perform(:open_guide)}>"Things to try"</button>
  </div>
}
