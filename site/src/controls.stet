// The buttons beside the stage.
import icons { Icon }
import ./help
import ./play
import ./rules/hand { Tool }
import ./sound

table label(tool: Tool) -> Str {
  :claw => "Claw"
  :balm => "Balm"
  :jar  => "More itch"
}

table advice(tool: Tool) -> Str {
  :claw => "Drag slowly, and the itch follows your warm trail. Scrub, and it runs wild."
  :balm => "Smear a bank to steer the rain, or dab to hold the itch. Heat melts it."
  :jar  => "Press on the bear to pour in more. It won't thank you."
}

view ToolIcon(tool: Tool) {
  match tool {
    :claw => <Icon name={icons.paw_print}/>
    :balm => <Icon name={icons.leaf}/>
    :jar => <Icon name={icons.sparkles}/>
  }
}

pub view Controls() {
  <aside>
    <div class="tools" role="group" aria-label="Tools">
      for tool in Tool.all {
        <button
          class="plain tool-{tool.name}"
          aria-pressed={play.tool == tool}
          on.click={play.pick_up(tool)}
        >
          <ToolIcon tool={tool}/>
          {label(tool)}
        </button>
      }
      <button class="plain tool-rain" aria-pressed={play.is_raining} on.click={play.work_awning()}>
        <Icon name={icons.cloud_rain}/>
        "Rain"
      </button>
      <button class="plain undo" disabled={not play.can_undo} on.click={play.undo()}>
        <Icon name={icons.undo_2}/>
        "Undo"
      </button>
    </div>
    <p class="advice">{advice(play.tool)}</p>
  </aside>
  <div class="extras">
    <button
      class="ghost icon"
      aria-label="Sound"
      aria-pressed={sound.is_on}
      on.click={sound.toggle()}
    >
      <Icon name={if sound.is_on { icons.volume_2 } else { icons.volume_x }}/>
    </button>
    <button class="ghost icon" aria-label="Help" on.click={help.open()}>
      <Icon name={icons.circle_question_mark}/>
    </button>
  </div>
}
