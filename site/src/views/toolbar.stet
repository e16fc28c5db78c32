// The tools above the map.
import icons { Icon }
import ../state/chimes
import ../state/district
import ../state/tools { Tool }
import ./help

fn icon_of(tool: Tool) -> icons.Drawing {
  match tool {
    :hand => icons.alarm_clock
    :road => icons.route
    :homes => icons.house
    :elementary | :middle | :high => icons.school
    :erase => icons.eraser
    :look => icons.eye
  }
}

pub view Toolbar() {
  <header class="toolbar">
    <div class="segmented" role="group" aria-label="Tools">
      for tool in Tool.all {
        <button
          aria-label={tool.label}
          aria-pressed={tool == tools.tool}
          data-tip={tool.hint}
          data-tip-keys={tool.key}
          on.click={tools.choose(tool)}
        >
          <Icon name={icon_of(tool)} class="level-{tool.name}"/>
          <span>{tool.label}</span>
        </button>
      }
    </div>
    <div class="actions">
      <button
        class="ghost icon"
        aria-label="Undo"
        data-tip="Undo"
        disabled={tools.is_gripping or not district.can_undo}
        on.click={district.undo_change()}
      >
        <Icon name={icons.undo_2}/>
      </button>
      <button
        class="ghost icon"
        aria-label="Redo"
        data-tip="Redo"
        disabled={tools.is_gripping or not district.can_redo}
        on.click={district.redo_change()}
      >
        <Icon name={icons.redo_2}/>
      </button>
      <button
        class="ghost"
        aria-label="New town"
        disabled={tools.is_gripping}
        on.click={district.found_another()}
      >
        <Icon name={icons.dices}/>
        <span>"New town"</span>
      </button>
      <button
        class="ghost icon"
        aria-label="Sound"
        data-tip="Hear the bells"
        aria-pressed={chimes.is_on}
        on.click={chimes.toggle()}
      >
        <Icon name={if chimes.is_on { icons.bell_ring } else { icons.bell_off }}/>
      </button>
      <button class="ghost icon" aria-label="Help" data-tip="How it works" on.click={help.open()}>
        <Icon name={icons.circle_question_mark}/>
      </button>
    </div>
  </header>
}
