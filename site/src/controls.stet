// The buttons beside the stage, and the keys that work them.
import icons { Icon }
import widgets/shortcuts { Command }
import ./help
import ./play
import ./rules/hand { Tool }
import ./sound

type Action = pick_up(Tool) | work_awning | undo | explain

table label(control: Action) -> Str {
  :pick_up(:claw) => "Claw"
  :pick_up(:balm) => "Balm"
  :pick_up(:jar)  => "More itch"
  :work_awning    => "Rain"
  :undo           => "Undo"
  :explain        => "Help"
}

const commands: List<Command<Action>> = [
  command(:pick_up(:claw), "c"),
  command(:pick_up(:balm), "b"),
  command(:pick_up(:jar), "m"),
  command(:work_awning, "r"),
  command(:undo, "u"),
  command(:explain, "?"),
]

fn command(id: Action, keys: shortcuts.Keys) -> Command<Action> {
  Command { id, label: label(id), keys }
}

var listener = shortcuts.Listener()

pub fn run_shortcut(event: KeyEvent) {
  if event.repeat { return }
  match @listener.press(event, commands) else return {
    :pick_up(tool) => play.pick_up(tool)
    :work_awning => play.work_awning()
    :undo => play.undo()
    :explain => help.open()
  }
}

pub view Shortcuts() { <shortcuts.Sheet commands={commands}/> }

table advice(tool: Tool) -> Str {
  :claw => "Drag slowly, and the itch follows your warm trail. Scrub, and it runs wild."
  :balm => "Smear a bank to steer the rain, or dab to hold the itch. Heat melts it."
  :jar  => "Press on the bear to pour in more. It won't thank you."
}

view ToolIcon(tool: Tool) {
  match tool {
    :claw => <Icon name={icons.paw_print}/>
    :balm => <Icon name={icons.leaf}/>
    :jar => <Icon name={icons.sparkles}/>
  }
}

pub view Controls() {
  <aside>
    <div class="tools" role="group" aria-label="Tools">
      for tool in Tool.all {
        <button
          class="plain tool-{tool.name}"
          aria-pressed={play.tool == tool}
          on.click={play.pick_up(tool)}
        >
          <ToolIcon tool={tool}/>
          {label(:pick_up(tool))}
        </button>
      }
      <button class="plain tool-rain" aria-pressed={play.is_raining} on.click={play.work_awning()}>
        <Icon name={icons.cloud_rain}/>
        {label(:work_awning)}
      </button>
      <button class="plain undo" disabled={not play.can_undo} on.click={play.undo()}>
        <Icon name={icons.undo_2}/>
        {label(:undo)}
      </button>
    </div>
    <p class="advice">{advice(play.tool)}</p>
  </aside>
  <div class="extras">
    <button
      class="ghost icon"
      aria-label="Sound"
      aria-pressed={sound.is_on}
      on.click={sound.toggle()}
    >
      <Icon name={if sound.is_on { icons.volume_2 } else { icons.volume_x }}/>
    </button>
    <button class="ghost icon" aria-label={label(:explain)} on.click={help.open()}>
      <Icon name={icons.circle_question_mark}/>
    </button>
  </div>
}
