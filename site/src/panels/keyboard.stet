// The keys that work anywhere on the page. Those that aim the needle belong to the figure.
import widgets/shortcuts { Command }
import ../rules/route { ticks_per_second }
import ../state/chalk
import ../state/plan
import ../state/treadle
import ../state/turning
import ./pedals

type Shortcut =
  | go_on
  | earlier
  | later
  | pause_longer
  | pause_less
  | add_after
  | remove
  | undo
  | redo
  | call_off

const commands: List<Command<Shortcut>> = [
  Command { id: :go_on, label: "Press the treadle, skip or unpick", keys: "t" },
  Command { id: :earlier, label: "Show a second earlier", keys: "," },
  Command { id: :later, label: "Show a second later", keys: "." },
  Command { id: :pause_longer, label: "Pause longer at the selected stop", keys: "p" },
  Command { id: :pause_less, label: "Pause less", keys: "shift+p" },
  Command { id: :add_after, label: "Add a stop after the selected one", keys: "i" },
  Command { id: :remove, label: "Remove the stop", keys: "backspace" },
  Command { id: :call_off, label: "Call off a drag", keys: "escape" },
  Command { id: :undo, label: "Undo", keys: "mod+z" },
  Command { id: :redo, label: "Redo", keys: "mod+shift+z" },
]

var listener = shortcuts.Listener()

pub fn hear(event: KeyEvent) {
  shortcut = @listener.press(event, commands) else return
  if shortcut == :add_after and not (plan.selected is some(index) and plan.can_add_after(index)) {
    return
  }

  // A drag began from the route as it was, and would overwrite any other change.
  chalk.put_down()
  match shortcut {
    :go_on => if not event.repeat { turning.go_on() }
    :earlier => turning.inspect(pedals.shown_tick - ticks_per_second)
    :later => turning.inspect(pedals.shown_tick + ticks_per_second)
    else => if treadle.clock is none { change_route(shortcut) }
  }
}

fn change_route(shortcut: Shortcut) {
  match (shortcut, plan.selected) {
    (:undo, _) => plan.undo_change()
    (:redo, _) => plan.redo_change()
    (:pause_longer, some(index)) => plan.adjust_stop(index, seconds: 1)
    (:pause_less, some(index)) => plan.adjust_stop(index, seconds: -1)
    (:add_after, some(index)) => plan.add_stop_after(index)
    (:remove, some(index)) => plan.remove_stop(index)
    else => return
  }
}

pub view KeyList() {
  <details class="keys wide-only">
    <summary>"Dragging, and the keys"</summary>
    <p>
      "Drag a stop to move it, or the small square between two stops to put in another. While the figure has the focus, the arrows aim, Enter marks a stop, and Shift with an arrow moves the selected one."
    </p>
    <shortcuts.Sheet commands={commands}/>
  </details>
}
