// How to play, and the keyboard's shortcuts.
import widgets/dialog { Dialog }
import widgets/shortcuts { Command }
import ../rules/routes { seats }
import ../state/district
import ../state/morning
import ../state/tools { Tool }

type Action = choose(Tool) | play | undo | redo | help

const commands: List<Command<Action>> = Tool.all.map(tool => Command {
  id: Action.choose(tool),
  label: tool.label,
  keys: tool.key,
})
  + [
    Command { id: Action.play, label: "Play or pause", keys: "p" },
    Command { id: Action.undo, label: "Undo", keys: "mod+z" },
    Command { id: Action.redo, label: "Redo", keys: "mod+shift+z" },
    Command { id: Action.help, label: "Help", keys: "?" },
  ]

var listener = shortcuts.Listener()
var is_open = false

pub fn open() { @is_open = true }

// The town mustn't change under a drag, so the keys wait until that's over.
pub fn press(event: KeyEvent) {
  if tools.is_gripping { return }
  match @listener.press(event, commands) else return {
    :choose(tool) => tools.choose(tool)
    :play => morning.toggle_playing()
    :undo => district.undo_change()
    :redo => district.redo_change()
    :help => open()
  }
}

pub view Help() {
  if @is_open {
    <Dialog class="help" aria-label="How it works" on.close={@is_open = false}>
      // Help opens scrolled to whatever has the focus.
      <h2 tabindex="-1" autofocus>"How it works"</h2>
      <p>"How few buses can you get by with, and who has to get up for it?"</p>
      <p>
        "Each child rides to the nearest school that matches the color of their roof, {seats} to a bus. "
        "If every school starts at once, nearly every run needs its own bus. "
        "Stagger the bells, and a bus that has finished one run can reach the next."
      </p>
      <p>
        "A yellow line is a run, and a dotted one is a bus driving empty. "
        "Each neighborhood is the color of the sky that its children wake to. "
        "Point at a house to read about its child's morning, or press a bus to follow it."
      </p>
      <p>
        "Is a house behind a school or its clock? Choose Look, or press 8, and the schools fade. "
        "Then point at the house, or move the keyboard's ring onto it. Turn brings the clocks back."
      </p>
      <p>
        "A house in a red ring has no road to school. "
        "One in a white diamond is too far away for the ride limit, and its child gets a seat anyway."
      </p>
      <p>
        "Each school's bell stays in its window: choose the earliest and the latest under its slider. "
        "The lock holds a school at its bell, and a second press opens its window fully."
      </p>
      <p>
        "Earlier and Later move every bell five minutes, with the same buses. "
        "If one would leave its window, none moves."
      </p>
      <p>
        "Setting “Nobody up before” moves no bell, but an alarm clock marks each school that wakes children sooner. "
        "Find better bells first makes those late enough, as far as their windows allow, even if that costs buses. "
        "Then it saves buses within your limits."
      </p>
      <p>
        "With no mouse, tab to the map and move its ring with the arrows. "
        "Enter presses, Space holds or lets go, Escape takes a drag back, and + and - zoom."
      </p>
      <shortcuts.Sheet commands={commands}/>
      <button class="primary" on.click={@is_open = false}>"Back to the town"</button>
    </Dialog>
  }
}
